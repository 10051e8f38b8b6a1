type Number = u16 where it < 5
type Pick = Int where 0 <= it < 3
type Step = join(Number, [Bool; 3]) | leave(Number, Pick)

const used_lanes: [Lane; 3] = [0, 31, 63]

fn Rings.drain(edit self, lane: Lane) -> List<u16> {
  var order = List<u16>()
  while @first(lane) is some(station) {
    order.push(station)
    @leave(station, lane)
  }

  order
}

test "each lane behaves like a list with no repeats" (steps: List<Step>) {
  var rings = Rings.new(5), model = List.filled(3, List<u16>())
  for step in steps {
    match step {
      :join(station, picked) => {
        var lanes: Lanes = 0
        for pick, lane in used_lanes {
          if not picked[pick] { continue }
          lanes |= only(lane)
          model[pick].push_unique(station)
        }

        rings.join(station, lanes)
      }
      :leave(station, pick) => {
        rings.leave(station, used_lanes[pick])
        model[pick].retain(other => other != station)
      }
    }

    var drained = copy rings
    for pick, lane in used_lanes {
      expect drained.size(lane) == model[pick].size and drained.drain(lane) == model[pick]
    }
  }
}

test "a station can join every lane at once" {
  var rings = Rings.new(3)
  rings.join(2, only(7))
  rings.join(0, u64.max_value())
  rings.join(2, u64.max_value())
  for lane in 0..lane_count {
    expect rings.drain(lane) == if lane == 7 { [2, 0] } else { [0, 2] }
  }
}
