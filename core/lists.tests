type Number = u16 where it < 3
type Pick = Int where 0 <= it < 3

const used_lanes: [Lane; 3] = [0, 31, 63]

test "each lane behaves like a list of standings" (steps: List<(Number, Pick, Standing)>) {
  var lists = Lists.new(3), model = [[Standing {}; 3]; 3]
  for (changed, picked, new_standing) in steps {
    lists.set(changed, used_lanes[picked], new_standing)
    model[picked][changed] = new_standing
    for pick, lane in used_lanes {
      for station, standing in model[pick] {
        expect lists.get(u16(station), lane) == standing
        expect (lists.lanes(u16(station)) & only(lane) != 0) == standing.is_listed
      }

      listed = model[pick].filter(standing => standing.is_listed)
      expect lists.is_covered(lane)
        == (listed.size < 3 and listed.all(standing => standing.is_held))
    }
  }
}
