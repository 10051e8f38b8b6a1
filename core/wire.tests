import ./station { Station }

fn bytes_of(record: Record) -> List<u8> {
  var packet = List.filled(record.size(), u8(0))
  expect record.write(edit packet, 0) == packet.size
  packet
}

test "headers, worked by hand" {
  var packet = [u8(0); 5]
  Header { sequence: 0x0102, station_count: none, is_drained: true }.write(edit packet)
  expect packet == [0b10, 2, 1, 0, 0]
  Header { sequence: 7, station_count: 520, is_drained: false }.write(edit packet)
  expect packet == [0b01, 7, 0, 8, 2]
  Header { sequence: 7, station_count: 520, is_drained: false, holds_list: true }.write(edit packet)
  expect packet == [0b101, 7, 0, 8, 2]
}

test "a record is wide only if a value that it sends needs two bytes" {
  values = Station { bikes: 255, ebikes: 256, free_docks: 4 }.values()
  expect bytes_of(Record { station: 258, content: :fields(0b10_0101), values })
    == [2, 1, 0b10_0101, 255, 4, 1]
  expect bytes_of(Record { station: 9, content: :fields(0b110), values })
    == [9, 0, 0b100_0110, 0, 1, 4, 0]
}

test "a header reads back as it was written" (header: Header) {
  var packet = List.filled(header.size(), u8(0))
  header.write(edit packet)
  expect read_header(packet) == header
  for size in 0..packet.size {
    expect read_header(packet[..size]) fails Malformed { offset: 0 }
  }
}

test "a record reads back as it was written" (number: u16, mask: Mask, state: Station) {
  packet = bytes_of(Record { station: number, content: :fields(mask), values: state.values() })
  (record, end) = read_record(packet, 0)
  expect end == packet.size and record.station == number and record.content == :fields(mask)
  for field, value in state.values() {
    expect record.values[field] == if has_field(mask, field) { value } else { 0 }
  }

  for size in 0..end {
    expect read_record(packet[..size], 0) fails Malformed { offset: 0 }
  }
}

test "the smallest packet has just enough room for the longest header and record" {
  header = Header { sequence: 0, station_count: 1, is_drained: false }
  record = Record {
    station: 0,
    content: :fields(all_fields),
    values: Station { bikes: 65_535 }.values(),
  }

  var packet = [u8(0); min_packet_size]
  expect record.write(edit packet, header.size() + 1) is none and packet.all(byte => byte == 0)
  expect record.write(edit packet, header.size()) == min_packet_size
}

test "unknown flags, and an is_open that's neither 0 nor 1, are refused" {
  expect read_header([0b1000, 0, 0]) fails Malformed { offset: 0 }
  expect read_record([9, 0, 0, 0b1000_0001, 5], 1) fails Malformed { offset: 1 }
  expect read_record([0, 0, 0b10_0000, 2], 0) fails Malformed { offset: 0 }
}

test "a notice, worked by hand" {
  notice = Record { station: 258, content: :notice, values: [0; 6] }
  expect bytes_of(Record { ..notice, values: [300; 6] }) == [2, 1, 0b1000_0000]
  expect read_record([2, 1, 0b1000_0000], 0) == (notice, 3)
  expect read_record([2, 1, 0b1100_0000], 0) fails Malformed { offset: 0 }
}
