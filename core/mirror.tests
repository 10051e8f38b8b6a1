// Packet 9 starts a picture of two stations, and has all of station 1.
const first_packet: List<u8> = [0b01, 9, 0, 2, 0, 1, 0, 0b11_1111, 3, 2, 10, 1, 0, 1]

// Packet 10 drains the queue. It has all of station 0, and 300 free docks at station 1.
const second_packet: List<u8> = [0b10, 10, 0, 0, 0, 0b11_1111, 0, 0, 0, 0, 0, 0, 1, 0, 0x44, 44, 1]

// The first packet's picture, under another sequence number.
fn picture(sequence: u16) -> List<u8> { concat([[0b01], sequence.le_bytes(), first_packet[3..]]) }

fn started() -> Mirror {
  var mirror = Mirror.new()
  expect mirror.apply(first_packet) == [1]
  mirror
}

test "a mirror learns stations as they arrive, and merges the fields that change" {
  expect not Mirror.new().has_full_picture() and not Mirror.new().is_caught_up

  var mirror = started()
  expect mirror.station_count() == 2 and mirror.get(0) is none and mirror.get(2) is none
  expect mirror.get(1) == Station { bikes: 3, ebikes: 2, free_docks: 10, broken_bikes: 1 }
  expect not mirror.has_full_picture() and not mirror.is_caught_up

  expect mirror.apply(second_packet) == [0, 1]
  expect mirror.get(0) == Station { is_open: false }
  expect mirror.get(1) == Station { bikes: 3, ebikes: 2, free_docks: 300, broken_bikes: 1 }
  expect mirror.has_full_picture() and mirror.is_caught_up
}

test "a packet that's lost or repeated is noticed" {
  var fresh = Mirror.new(), mirror = started()
  expect fresh.apply(second_packet) fails OutOfSequence { expected: none, found: 10 }
  expect mirror.apply([0, 11, 0]) fails OutOfSequence { expected: some(10), found: 11 }
  _ = mirror.apply(second_packet)
  expect mirror.apply(second_packet) fails OutOfSequence { expected: some(11), found: 10 }
}

test "a new picture replaces the old one" {
  var mirror = started()
  _ = mirror.apply(second_packet)
  expect mirror.apply(picture(11)) == [1, 0]
  expect mirror == Mirror { ..started(), next_sequence: 12 }
}

test "a picture of a smaller city reports the stations that are gone" {
  var mirror = started()
  expect mirror.apply([0b01, 10, 0, 1, 0]) == [1] and mirror.station_count() == 1
}

test "a picture may skip ahead, even past the wrap, but never go back" {
  (last, next, is_accepted) = each(
    (9, 10, true),
    (9, 11, true),
    (9, 32_777, true),
    (65_530, 3, true),
    (9, 9, false),
    (9, 0, false),
    (9, 32_778, false),
    (3, 65_530, false),
  )

  var mirror = Mirror.new()
  _ = mirror.apply(picture(u16(last)))
  if is_accepted {
    expect mirror.apply(picture(u16(next))) == [1]
  } else {
    expect mirror.apply(picture(u16(next))) fails OutOfSequence { .. }
  }
}

test "a bad record refuses the whole packet" {
  unknown_station: List<u8> = [2, 0, 0b11_1111, 0, 0, 0, 0, 0, 0]
  part_of_a_new_station: List<u8> = [0, 0, 0b1, 5]
  cut_short: List<u8> = [1, 0, 0b11, 5]
  bad = each(unknown_station, part_of_a_new_station, cut_short)

  var mirror = started()
  expect mirror.apply(concat([[0, 10, 0, 1, 0, 0b1, 7], bad])) fails Malformed { offset: 7 }
  expect mirror.apply(concat([picture(10), bad])) fails Malformed { offset: 14 }
  expect mirror == started()
}

test "a notice makes a mirror forget a station, and is reported even if it wasn't known" {
  var mirror = started()
  expect mirror.apply([0, 10, 0, 1, 0, 0x80, 0, 0, 0x80]) == [1, 0]
  expect mirror.get(0) is none and mirror.get(1) is none and mirror.station_count() == 2
}

test "a notice for no station, or part of a station after its notice, refuses the whole packet" {
  var mirror = started()
  expect mirror.apply([0, 10, 0, 1, 0, 0x80, 2, 0, 0x80]) fails Malformed { offset: 6 }
  expect mirror.apply([0, 10, 0, 1, 0, 0x80, 1, 0, 0b1, 7]) fails Malformed { offset: 6 }
  expect mirror == started()
}

test "a mirror that lacks some stations has the full picture just when its last packet said so" {
  var mirror = started()
  _ = mirror.apply([0b100, 10, 0])
  expect mirror.has_full_picture() and not mirror.is_caught_up
  _ = mirror.apply([0, 11, 0])
  expect not mirror.has_full_picture()
}
