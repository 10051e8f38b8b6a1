// The subscriber's end of the feed, which rebuilds the stations' state from packets.

// Packets come from outside, so no packet may crash this module or the readers that it calls.
must not panic

import ./station { Station, Values, all_fields, field_count, from_values, has_field }
import ./wire { Header, Malformed, Record, records_bytes }

// Sequence numbers wrap around, so half of them count as ahead of the expected one, and the other
// half as behind it.
const max_lost_packets = 32_767

// A subscriber's copy of the stations. It follows one subscription, since each starts at packet 0.
pub type Mirror {
  stations: List<Values?> = [],  // Each is none until its first record, and after a notice.
  next_sequence: u16? = none,
  holds_list: Bool = false,  // As the last packet's header said.

  // Whether the last packet that was applied left the feed with nothing more to send. It stays true
  // if a later one is lost, so on a link that loses packets, ask for a listed station now and then.
  pub readonly is_caught_up: Bool = false,
}
  claim @stations.size <= 65_535

// A packet was lost, repeated or reordered. expected is none if no full picture has started yet.
pub data OutOfSequence { expected: u16?, found: u16 }

OutOfSequence is Shown {
  fn text(self) -> Text {
    expected = @expected else return "packet {@found} arrived before the start of a full picture"
    "packet {@found} arrived in place of packet {expected}"
  }
}

pub fn Mirror.new() -> Mirror { Mirror {} }

// This is 0 until the first packet arrives.
pub fn Mirror.station_count(self) -> Size { @stations.size }

// Returns none if there's no such station, or it hasn't been heard of yet, or it has been dropped.
pub fn Mirror.get(self, number: Int) -> Station? { from_values(try (try @stations.get(number))) }

// Whether it holds every station that was listed as its last packet was filled. Some of them may
// have changed since.
pub fn Mirror.has_full_picture(self) -> Bool {
  claim result
    == (holds_list(self)
      or (@next_sequence is not none
        and every number in 0..@station_count() { @get(number) is not none }))

  @holds_list or (@next_sequence is not none and @stations.all(values => values is not none))
}

// Applies a packet, and returns the numbers of its stations in the order that they were sent,
// including those that it drops. A packet that starts a full picture replaces all that was known,
// so every other station that was known until then follows those, in order of number.
pub fn Mirror.apply(edit self, packet: [u8]) -> List<u16> fails Malformed | OutOfSequence {
  claim if fails { identical(self, old self) }
  claim if wire.read_header(packet) returns header {
    (fails OutOfSequence) == (not may_come_next(old self, header))
      and (fails or (is_next(self, header.sequence +% 1) and @is_caught_up == header.is_drained))
      and (fails or holds_list(self) == header.holds_list)
  }

  // Whatever the packet, a display that redraws just these stations agrees with the mirror.
  claim if succeeds {
    every number: Int {
      @get(number) == (old self).get(number) or any station in result { station == number }
    }
  }

  // A good packet is accepted, and does just what its records say.
  claim every header: Header {
    every sent: List<Record> {
      before = starting_point(old self, header)
      if packet == header.bytes() + records_bytes(sent)
          and may_come_next(old self, header)
          and are_usable(sent, before) {
        succeeds
          and is_report(result, sent.map(record => record.station), old self, header)
          and is_update(before, @stations, sent)
      }
    }
  }

  header = wire.read_header(packet)
  if not @is_in_sequence(header) {
    fail OutOfSequence { expected: @next_sequence, found: header.sequence }
  }

  var records = List<Record>(), forgotten = List<u16>()
  if header.station_count is some(count) {
    blank = List<Values?>.filled(count, none)
    records = read_records(packet, header.size(), blank)
    forgotten = known_others(@stations, records)
    @stations = blank
  } else {
    records = read_records(packet, header.size(), @stations)
  }

  merge_all(edit @stations, records)
  @next_sequence = header.sequence +% 1
  @is_caught_up = header.is_drained
  @holds_list = header.holds_list
  records.map(record => record.station) + forgotten
}

// Returns the numbers of the known stations that have none of these records.
fn known_others(stations: [Values?], records: [Record]) -> List<u16> {
  proved require stations.size <= 65_535

  claim are_known_others(result, stations, records.map(record => record.station))

  carried = Set.of(records.map(record => record.station))
  var others = List<u16>()
  for number, values in stations {
    if values is not none and not carried.has(u16(number)) { others.push(u16(number)) }
  }

  others
}

// A full picture makes up for lost packets, so it may skip ahead. It may never go back, or a late
// or repeated one would bring back old values.
fn Mirror.is_in_sequence(self, header: Header) -> Bool {
  claim result == may_come_next(self, header)

  starts_picture = header.station_count is not none
  expected = @next_sequence else return starts_picture
  lost = header.sequence -% expected
  lost == 0 or (starts_picture and lost <= max_lost_packets)
}

fn read_records(packet: [u8], start: Size, stations: [Values?]) -> List<Record> fails Malformed {
  claim if succeeds { result.all(record => record.station < stations.size) }
  claim every sent: List<Record> {
    if start <= packet.size
        and packet[start..] == records_bytes(sent)
        and are_usable(sent, stations) {
      succeeds and say_the_same(result, sent)
    }
  }

  var records = List<Record>(), offset = start, dropped = Set<u16>()
  while offset < packet.size {
    invariant every sent: List<Record> {
      if start <= packet.size
          and packet[start..] == records_bytes(sent)
          and are_usable(sent, stations) {
        offset <= packet.size
          and records.size <= sent.size
          and say_the_same(records, sent[..records.size])
          and packet[offset..] == records_bytes(sent[records.size..])
      }
    }

    invariant every station: u16 {
      if dropped.has(station) {
        any earlier in records { earlier.station == station }
      }
    }

    (record, end) = wire.read_record(packet, offset)
    if record.station >= stations.size { fail Malformed { offset } }

    match record.content {
      :notice => dropped.add(record.station)
      :fields(mask) => if mask != all_fields {
        // Part of a station that's not known would leave its other fields made up.
        is_known = stations[record.station] is not none and not dropped.has(record.station)
        if not is_known { fail Malformed { offset } }
      }
    }

    records.push(record)
    offset = end
  }

  records
}

fn merge_all(edit stations: [Values?], records: [Record]) {
  require records.all(record => record.station < stations.size)

  claim if are_distinct(records) { is_update(old stations, stations, records) }
  claim every station in 0..stations.size {
    stations[station] == (old stations)[station]
      or any record in records { record.station == station }
  }

  for record in records { merge(edit stations[record.station], record) }
}

fn merge(edit known: Values?, record: Record) {
  claim is_merge(old known, known, record)

  :fields(mask) = record.content else {
    known = none
    return
  }

  var values = known else record.values
  for field in 0..field_count {
    if has_field(mask, field) { values[field] = record.values[field] }
  }

  known = values
}

// The claims use these definitions, which are never compiled.

pub spec fn known_stations(mirror: Mirror) -> [Values?] { mirror.stations }

pub spec fn holds_list(mirror: Mirror) -> Bool { mirror.holds_list }

pub spec fn is_next(mirror: Mirror, sequence: u16) -> Bool { mirror.next_sequence == sequence }

pub spec fn may_come_next(mirror: Mirror, header: Header) -> Bool {
  if header.station_count is none {
    is_next(mirror, header.sequence)
  } else {
    takes_picture(mirror, header.sequence)
  }
}

pub spec fn takes_picture(mirror: Mirror, sequence: u16) -> Bool {
  expected = mirror.next_sequence else return true
  expected <= sequence < expected + 32_768 or sequence + 65_536 < expected + 32_768
}

// What a packet's records are merged into.
pub spec fn starting_point(mirror: Mirror, header: Header) -> [Values?] {
  count = header.station_count else return mirror.stations
  range_list(0, count).map(_ => none)
}

// Whether a report has a packet's stations, and then just the others that it makes a mirror forget.
pub spec fn is_report(report: [u16], carried: [u16], before: Mirror, header: Header) -> Bool {
  if header.station_count is none { return report == carried }
  carried.is_prefix_of(report)
    and are_known_others(report[carried.size..], before.stations, carried)
}

// Whether these are all of the known stations that weren't carried, in order of number.
spec fn are_known_others(others: [u16], stations: [Values?], carried: [u16]) -> Bool {
  (every i in 1..others.size { others[i - 1] < others[i] }) and every station: u16 {
    others.has(station)
      == (station < stations.size and stations[station] is not none and not carried.has(station))
  }
}

pub spec fn are_usable(records: [Record], stations: [Values?]) -> Bool {
  are_distinct(records) and every record in records {
    record.is_valid()
      and record.station < stations.size
      and (stations[record.station] is not none
        or record.content == :fields(all_fields)
        or record.content == :notice)
  }
}

spec fn are_distinct(records: [Record]) -> Bool {
  every j in 0..records.size {
    every i in 0..j { records[i].station != records[j].station }
  }
}

spec fn say_the_same(read: [Record], sent: [Record]) -> Bool {
  read.size == sent.size and every i in 0..sent.size { read[i].says_same_as(sent[i]) }
}

// Whether each record has been merged into its station, and the other stations are as they were.
pub spec fn is_update(before: [Values?], after: [Values?], records: [Record]) -> Bool {
  after.size == before.size
    and (every record in records {
      record.station < after.size
        and is_merge(before[record.station], after[record.station], record)
    })
    and every station in 0..after.size {
      after[station] == before[station] or any record in records { record.station == station }
    }
}

spec fn is_merge(before: Values?, after: Values?, record: Record) -> Bool {
  :fields(mask) = record.content else return after is none
  values = after else return false
  every field in 0..field_count {
    if has_field(mask, field) {
      values[field] == record.values[field]
    } else {
      before is none or (before is some(earlier) and values[field] == earlier[field])
    }
  }
}
