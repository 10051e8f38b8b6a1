// The packet format. A packet is a header, and then records up to its end. Numbers are
// little-endian.
//
// Header:
//   1 byte    flags. Bit 0: a full picture starts here. Bit 1: this packet drained the queue.
//             Bit 2: only some stations are listed, and with this packet the mirror has them all
//   2 bytes   sequence number, which goes up by one for each packet and wraps around
//   2 bytes   how many stations there are, only if a full picture starts here
//
// Record:
//   2 bytes   station number
//   1 byte    bits 0 to 5: which fields follow. Bit 6: each takes two bytes, and not one
//   the rest  those of bikes, ebikes, free_docks, broken_bikes, broken_docks and is_open (0 or 1)
//
// Notice, which is a record that makes the mirror forget a station:
//   2 bytes   station number
//   1 byte    just bit 7
//
// Other bits are zero. There's no checksum, which is left to the link.

import ./station { Mask, Values, all_fields, field_count, fields_where, has_field, is_open_field }

const starts_picture_flag: u8 = 0b01
const drained_flag: u8 = 0b10
const holds_list_flag: u8 = 0b100
const wide_flag: u8 = 0b100_0000
const notice_flag: u8 = 0b1000_0000

// The longest header and the longest record. A packet of this size can always make progress.
pub const min_packet_size = 5 + 3 + 2 * field_count

// A record with one field. Only a notice is shorter.
pub const min_record_size = 3 + 1

// station_count is there only in the packet that starts a full picture. holds_list is never set
// when every station is listed, since a mirror can then see for itself whether it has them all.
pub data Header { sequence: u16, station_count: u16?, is_drained: Bool, holds_list: Bool = false }

// Only the values of the content's fields are sent. The others are read back as 0. They're kept
// outside Content, since records were slower to read when a case held them.
pub data Record { station: u16, content: Content, values: Values }

// A notice makes the mirror forget the station. A record with no fields is no notice, and changes
// nothing. The feed never writes one, but it can be read.
pub type Content = notice | fields(Mask)

// The offset is that of the header or record that couldn't be read.
pub data Malformed { offset: Size }

Malformed is Shown {
  fn text(self) -> Text { "the packet is malformed at byte {@offset}" }
}

pub fn Header.size(self) -> Size {
  if @station_count is none { 3 } else { 5 }
}

pub fn Header.write(self, edit packet: [u8]) {
  require @size() <= packet.size

  claim packet == @bytes() + (old packet)[@size()..]

  packet[0] = if @is_drained { drained_flag } else { 0 }
  if @holds_list { packet[0] |= holds_list_flag }
  packet.store_le16(1, @sequence)
  if @station_count is some(count) {
    packet[0] |= starts_picture_flag
    packet.store_le16(3, count)
  }
}

pub fn read_header(packet: [u8]) -> Header fails Malformed {
  claim if succeeds {
    result.size() <= packet.size and appears_at(packet, result.bytes(), 0)
  }

  claim every header: Header {
    if appears_at(packet, header.bytes(), 0) { succeeds and result == header }
  }

  sequence = packet.le16(1) else fail Malformed { offset: 0 }
  flags = packet[0]
  if flags & ~(starts_picture_flag | drained_flag | holds_list_flag) != 0 {
    fail Malformed { offset: 0 }
  }

  var header = Header {
    sequence,
    station_count: none,
    is_drained: flags & drained_flag != 0,
    holds_list: flags & holds_list_flag != 0,
  }

  if flags & starts_picture_flag != 0 {
    header.station_count = packet.le16(3) else fail Malformed { offset: 0 }
  }

  header
}

// Writes the record at an offset, and returns where it ends. If it doesn't fit, this writes nothing
// and returns none.
pub inline fn Record.write(self, edit packet: [u8], offset: Size) -> Size? {
  claim (result is none) == (offset + @bytes().size > packet.size)
  claim if result is some(end) {
    end == offset + @bytes().size and packet[..end] == (old packet)[..offset] + @bytes()
  } else {
    packet == old packet
  }

  :fields(mask) = @content else return write_notice(@station, edit packet, offset)
  end = offset + @size()
  if end > packet.size { return none }

  is_wide = needs_two_bytes(mask, @values)
  packet.store_le16(offset, @station)
  packet[offset + 2] = if is_wide { mask | wide_flag } else { mask }
  var at = offset + 3
  for field in 0..field_count {
    invariant at == offset + 3 + @field_bytes(field).size
    invariant packet[..at] == (old packet)[..offset] + @lead_bytes() + @field_bytes(field)

    if not has_field(mask, field) { continue }
    if is_wide { packet.store_le16(at, @values[field]) } else { packet[at] = u8(@values[field]) }
    at += if is_wide { 2 } else { 1 }
  }

  end
}

inline fn write_notice(station: u16, edit packet: [u8], offset: Size) -> Size? {
  if offset + 3 > packet.size { return none }

  packet.store_le16(offset, station)
  packet[offset + 2] = notice_flag
  offset + 3
}

pub fn Record.size(self) -> Size {
  claim result == @bytes().size

  :fields(mask) = @content else return 3
  3 + mask.count_ones() * if needs_two_bytes(mask, @values) { 2 } else { 1 }
}

fn needs_two_bytes(mask: Mask, values: Values) -> Bool {
  claim result == (value_size(mask, values) == 2)

  // Few stations have a value above 255 at all, which is quick to rule out.
  if (values[0] | values[1] | values[2] | values[3] | values[4] | values[5]) <= 0xff {
    return false
  }

  mask & fields_where(field => values[field] > 0xff) != 0
}

// Returns the record at an offset, and where it ends.
pub inline fn read_record(packet: [u8], offset: Size) -> (Record, Size) fails Malformed {
  claim if succeeds { offset < result.1 <= packet.size }
  claim every sent: Record {
    if sent.is_valid() and appears_at(packet, sent.bytes(), offset) {
      succeeds and result.0.says_same_as(sent) and result.1 == offset + sent.bytes().size
    }
  }

  if offset + 3 > packet.size { fail Malformed { offset } }
  flags = packet[offset + 2]
  if flags & ~(all_fields | wide_flag) != 0 and flags != notice_flag { fail Malformed { offset } }

  mask: Mask = flags & all_fields
  var record = Record {
    station: packet.load_le16(offset),
    content: if flags == notice_flag { :notice } else { :fields(mask) },
    values: [0; 6],
  }

  width = if flags & wide_flag != 0 { 2 } else { 1 }
  var at = offset + 3
  for field in 0..field_count {
    invariant every sent: Record {
      if sent.is_valid() and appears_at(packet, sent.bytes(), offset) {
        at == offset + 3 + sent.field_bytes(field).size and every done in 0..field {
          if has_field(mask, done) { record.values[done] == sent.values[done] }
        }
      }
    }

    if not has_field(mask, field) { continue }
    if at + width > packet.size { fail Malformed { offset } }
    record.values[field] = if width == 2 { packet.load_le16(at) } else { packet[at] }
    at += width
  }

  if record.values[is_open_field] > 1 { fail Malformed { offset } }
  (record, at)
}

// The format, as the claims use it. None of this is compiled.

spec fn two_bytes(number: u16) -> [u8] { [u8(number % 256), u8(number / 256)] }

pub spec fn Header.bytes(self) -> [u8] {
  drained: u8 = if @is_drained { 2 } else { 0 }
  flags = if @holds_list { drained + 4 } else { drained }
  count = @station_count else return [flags] + two_bytes(@sequence)
  [flags + 1] + two_bytes(@sequence) + two_bytes(count)
}

pub spec fn Record.bytes(self) -> [u8] {
  claim 3 <= result.size <= 15
  claim if @content is :fields(mask) and mask != 0 { result.size >= min_record_size }

  @lead_bytes() + @field_bytes(field_count)
}

pub spec fn records_bytes(records: [Record]) -> [u8] { records.flat_map(record => record.bytes()) }

spec fn Record.lead_bytes(self) -> [u8] {
  :fields(mask) = @content else return two_bytes(@station) + [128]
  two_bytes(@station) + [if value_size(mask, @values) == 2 { mask + 64 } else { mask }]
}

// The bytes of those of the first count fields that are sent.
spec fn Record.field_bytes(self, count: Int) -> [u8] {
  require 0 <= count <= field_count

  claim result.size <= 2 * count

  :fields(mask) = @content else return []
  if count == 0 { return [] }
  earlier = @field_bytes(count - 1)
  if has_field(mask, count - 1) {
    earlier + two_bytes(@values[count - 1])[..value_size(mask, @values)]
  } else {
    earlier
  }
}

spec fn value_size(mask: Mask, values: Values) -> Int {
  if any field in 0..field_count { has_field(mask, field) and values[field] > 255 } { 2 } else { 1 }
}

pub spec fn Record.is_valid(self) -> Bool { @values[is_open_field] <= 1 }

pub spec fn Record.says_same_as(self, other: Record) -> Bool {
  @station == other.station
    and @content == other.content
    and if @content is :fields(mask) {
      every field in 0..field_count {
        if has_field(mask, field) { @values[field] == other.values[field] }
      }
    }
}
