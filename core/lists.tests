type Number = u16 where it < 3
type Pick = Int where 0 <= it < 3
type Step = set(Number, Standing) | list_all | note_record(Number) | start_picture | clear

const used_lanes: [Lane; 3] = [0, 31, 63]

test "each lane behaves like a list of standings" (steps: List<(Pick, Step)>) {
  var lists = Lists.new(3), model = [[Standing {}; 3]; 3]
  for (pick, step) in steps {
    take_step(edit lists, used_lanes[pick], edit model[pick], step)
    for other, lane in used_lanes { expect_same(lists, lane, model[other]) }
  }
}

fn take_step(edit lists: Lists, lane: Lane, edit model: [Standing; 3], step: Step) {
  match step {
    :set(station, standing) => {
      lists.set(station, lane, standing)
      model[station] = standing
    }
    :list_all => for station, edit standing in model {
      standing = Standing { ..standing, is_listed: true }
      lists.set(u16(station), lane, standing)
    }
    :note_record(station) => {
      lists.note_record(station, lane)
      is_listed = model[station].is_listed
      model[station] = Standing { is_listed, is_sent: is_listed, is_held: is_listed }
    }
    :start_picture => {
      lists.start_picture(lane)
      for edit standing in model { standing = Standing { ..standing, is_held: false } }
    }
    :clear => {
      lists.clear(lane)
      model = [Standing {}; 3]
    }
  }
}

fn expect_same(lists: Lists, lane: Lane, model: [Standing; 3]) {
  for station, standing in model {
    expect lists.get(u16(station), lane) == standing
    expect lists.is_listed(u16(station), lane) == standing.is_listed
    expect (lists.lanes(u16(station)) & only(lane) != 0) == standing.is_listed
  }

  listed = model.filter(standing => standing.is_listed)
  expect lists.is_list_held(lane) == (listed.size < 3 and listed.all(standing => standing.is_held))
}
