// The subscriber's end of the feed, which rebuilds the stations' state from packets.

// Packets come from outside, so no packet may crash this module or the readers that it calls.
must not panic

import ./station { Station, Values, all_fields, field_count, from_values, has_field }
import ./wire { Header, Malformed, Record }

// Sequence numbers wrap around, so half of them count as ahead of the expected one, and the other
// half as behind it.
const max_lost_packets = 32_767

// A subscriber's copy of the stations. It follows one subscription, since each starts at packet 0.
pub type Mirror {
  stations: List<Values?> = [],  // Each is none until its first record arrives.
  next_sequence: u16? = none,

  // Whether the last packet that was applied left the feed with nothing more to send.
  pub readonly is_caught_up: Bool = false,
}

// A packet was lost, repeated or reordered. expected is none if no full picture has started yet.
pub data OutOfSequence { expected: u16?, found: u16 }

OutOfSequence is Shown {
  fn text(self) -> Text {
    expected = @expected else return "packet {@found} arrived before the start of a full picture"
    "packet {@found} arrived in place of packet {expected}"
  }
}

pub fn Mirror.new() -> Mirror { Mirror {} }

// This is 0 until the first packet arrives.
pub fn Mirror.station_count(self) -> Size { @stations.size }

// Returns none if there's no such station, or it hasn't been heard of yet.
pub fn Mirror.get(self, number: Int) -> Station? { from_values(try (try @stations.get(number))) }

// Whether every station has been heard of. Some of them may have changed since.
pub fn Mirror.has_full_picture(self) -> Bool {
  @next_sequence is not none and @stations.all(values => values is not none)
}

// Applies a packet, and returns the numbers of its stations in the order that they were sent. A
// packet that starts a full picture replaces all that was known.
pub fn Mirror.apply(edit self, packet: [u8]) -> List<u16> fails Malformed | OutOfSequence {
  claim if fails { identical(self, old self) }

  header = wire.read_header(packet)
  if not @is_in_sequence(header) {
    fail OutOfSequence { expected: @next_sequence, found: header.sequence }
  }

  var records = List<Record>()
  if header.station_count is some(count) {
    blank = List<Values?>.filled(count, none)
    records = read_records(packet, header.size(), blank)
    @stations = blank
  } else {
    records = read_records(packet, header.size(), @stations)
  }

  for record in records { merge(edit @stations[record.station], record) }
  @next_sequence = header.sequence +% 1
  @is_caught_up = header.is_drained
  records.map(record => record.station)
}

// A full picture makes up for lost packets, so it may skip ahead. It may never go back, or a late
// or repeated one would bring back old values.
fn Mirror.is_in_sequence(self, header: Header) -> Bool {
  starts_picture = header.station_count is not none
  expected = @next_sequence else return starts_picture
  lost = header.sequence -% expected
  lost == 0 or (starts_picture and lost <= max_lost_packets)
}

fn read_records(packet: [u8], start: Size, stations: [Values?]) -> List<Record> fails Malformed {
  claim if succeeds { result.all(record => record.station < stations.size) }

  var records = List<Record>(), offset = start
  while offset < packet.size {
    (record, end) = wire.read_record(packet, offset)
    if record.station >= stations.size { fail Malformed { offset } }

    // Part of a station that's not known yet would leave its other fields made up.
    if stations[record.station] is none and record.mask != all_fields { fail Malformed { offset } }
    records.push(record)
    offset = end
  }

  records
}

fn merge(edit known: Values?, record: Record) {
  var values = known else record.values
  for field in 0..field_count {
    if has_field(record.mask, field) { values[field] = record.values[field] }
  }

  known = values
}
