// Fills a subscriber's packet from its queue.

part of group

// Returns the packet's size, or 0 if there's nothing to send.
pub fn Group.fill(edit self, lane: Lane, current: [Values], edit packet: [u8]) -> Size {
  require packet.size >= wire.min_packet_size
  require @is_open(lane) and current.size == @masks.size

  spec before = (old self).queue(lane)
  claim @is_open(lane) and @differs_only_in(lane, old self)
  claim result <= packet.size and packet[..result] == before.packet(current, packet.size)
  claim @queue(lane) == before.after_packet(current, packet.size)

  stream = @streams[lane]
  if @backlog(lane) == 0 and not stream.starts_picture and not stream.promised_more { return 0 }

  station_count = if stream.starts_picture { some(u16(current.size)) } else { none }
  var header = Header { sequence: stream.sequence, station_count, is_drained: false }
  start = header.size()
  var size = @send_first(lane, current, edit packet, start)
  spec asked = before.sent_on_request(current, packet.size)
  spec answer = before.answer(current, packet.size)
  spec var sent = before.sent_as_urgent(current, packet.size)

  // This stops at the first record that doesn't fit, so that small ones can't overtake it.
  while @waiting.first(lane) is some(station) {
    invariant @is_open(lane) and @differs_only_in(lane, old self)
    invariant @queue(lane) == before.without(asked + sent)
    invariant start <= size <= packet.size
    invariant packet[start..size] == answer + before.bytes(sent, current)
    invariant before.sent_in_turn(current, packet.size)
      == sent + before.fitting(@waiting.order(lane), current, packet.size - size)

    proof without_first(@waiting.order(lane))
    proof before.without_one_more(asked + sent, station)
    prove @queue(lane).record(station, current) == before.record(station, current)
    size = @send(@record(station, lane, current), lane, edit packet, size) else break
    spec sent = sent + [station]
  }

  prove sent == before.sent_in_turn(current, packet.size)

  header.is_drained = @backlog(lane) == 0
  header.holds_list = @lists.is_list_held(lane)
  header.write(edit packet)
  @streams[lane] = Stream {
    ..@streams[lane],
    sequence: header.sequence +% 1,
    starts_picture: false,
    promised_more: not header.is_drained,
  }

  size
}

// Writes the requested station and then the urgent ones that go first, and returns where their
// records end.
inline fn Group.send_first(
  edit self,
  lane: Lane,
  current: [Values],
  edit packet: [u8],
  start: Size,
) -> Size {
  proved require @is_open(lane) and current.size == @masks.size
  proved require packet.size >= wire.min_packet_size
  proved require packet.size - start == @queue(lane).room(packet.size)

  spec before = (old self).queue(lane)
  spec asked = before.sent_on_request(current, packet.size)
  spec answer = before.answer(current, packet.size)
  spec first = before.sent_as_urgent(current, packet.size)
  claim @is_open(lane) and @differs_only_in(lane, old self)
  claim @queue(lane) == before.without(asked + first)
  claim start <= result <= packet.size
  claim packet[start..result] == answer + before.bytes(first, current)

  proof before.without_nothing()
  requested = @streams[lane].requested
  if requested is none and @urgent.size(lane) == 0 { return start }

  // Even a request or a share of 100% leaves room for the station that has waited longest, or it
  // might wait for ever.
  oldest = @waiting.first(lane) else panic("a requested or urgent station is also waiting")
  reserved = if requested == oldest { 0 } else { @record(oldest, lane, current).size() }
  urgent_start = @send_requested(lane, current, edit packet, start, reserved)

  // The urgent records may have less room without the oldest than if it's one of them.
  share = @streams[lane].urgent_share
  with_oldest = urgent_room(packet.size - start, share, urgent_start - start)
  without_oldest = urgent_room(packet.size - start, share, urgent_start - start + reserved)

  prove @urgent.order(lane) == without(before.urgent, asked)
  prove first == before.fitting_first(
    before.each_fitting(@urgent.order(lane), current, without_oldest, with_oldest),
    current,
    without_oldest,
    with_oldest,
  )

  // This saves going through all of the urgent stations for nothing, as with a share of 0.
  prove every station in @urgent.order(lane) { before.is_listed(station) }
  prove with_oldest >= wire.min_record_size
    or before.each_fitting(@urgent.order(lane), current, without_oldest, with_oldest) == []
  if with_oldest < wire.min_record_size { return urgent_start }

  var size = urgent_start, limit = urgent_start + without_oldest, next = @urgent.first(lane)
  spec var sent = List<u16>()
  spec var passed = List<u16>()
  spec var left = @urgent.order(lane)
  while next is some(station) {
    decreases left.size
    invariant @is_open(lane) and @differs_only_in(lane, old self)
    invariant @queue(lane) == before.without(asked + sent)
    invariant @urgent.order(lane) == passed + left and next == left.first()
    invariant start <= size <= limit <= urgent_start + with_oldest
    invariant packet[start..size] == answer + before.bytes(sent, current)
    invariant {
      able = before.each_fitting(left, current, without_oldest, with_oldest)
      first
        == sent
          + before.fitting_first(able, current, limit - size, urgent_start + with_oldest - size)
    }

    prove @urgent.order(lane)[passed.size] == station
    prove @queue(lane).record(station, current) == before.record(station, current)
    proof before.each_fitting_splits(left, current, without_oldest, with_oldest)
    next = @urgent.after(station, lane)

    // A record that's too big even by itself would hold back all the others, packet after packet.
    room = if station == oldest { with_oldest } else { without_oldest }
    record = @record(station, lane, current)
    if record.size() > room {
      spec passed = passed + [station]
    } else {
      if station == oldest { limit = urgent_start + with_oldest }
      proof without_one(@urgent.order(lane), passed.size)
      proof before.without_one_more(asked + sent, station)
      size = @send(record, lane, edit packet[..limit], size) else break
      spec sent = sent + [station]
    }

    spec left = left[1..]
  }

  prove sent == first
  size
}

// Writes the requested station whole, if that leaves the reserved bytes free, and returns where its
// record ends. Otherwise the station still has its other turns.
inline fn Group.send_requested(
  edit self,
  lane: Lane,
  current: [Values],
  edit packet: [u8],
  start: Size,
  reserved: Size,
) -> Size {
  proved require @is_open(lane) and current.size == @masks.size
  proved require packet.size - start == @queue(lane).room(packet.size)
  proved require reserved == @queue(lane).reserved(current) and start + reserved <= packet.size

  spec before = (old self).queue(lane)
  spec asked = before.sent_on_request(current, packet.size)
  claim @is_open(lane) and @differs_only_in(lane, old self)
  claim @queue(lane) == before.without(asked)
  claim start <= result <= packet.size - reserved
  claim packet[start..result] == before.answer(current, packet.size)

  proof before.without_nothing()
  station = @streams[lane].requested else return start
  record = Record { station, content: :fields(all_fields), values: current[station] }
  if start + record.size() + reserved > packet.size { return start }

  @send(record, lane, edit packet, start) else panic("the record fits")
}

// Returns how many of a packet's bytes for records may go to urgent stations first, if some are
// reserved for others.
fn urgent_room(room: Size, share: Percent, reserved: Size) -> Size {
  require reserved <= room

  claim result * 100 <= room * share
  claim result + reserved <= room
  claim (result + 1) * 100 > room * share or result + reserved == room

  min(room * share / 100, room - reserved)
}

// What a waiting station carries in its urgent or ordinary turn.
inline fn Group.record(self, station: u16, lane: Lane, current: [Values]) -> Record {
  proved require station < @station_count()

  content: Content = if not @lists.is_listed(station, lane) {
    :notice
  } else if @masks[station][lane] == 0 {
    // Nothing has changed, so it waits only because it was asked for. It goes whole.
    :fields(all_fields)
  } else {
    :fields(@masks[station][lane])
  }

  Record { station, content, values: current[station] }
}

// Moves a station from the queue to the packet if its record fits, and returns where that ends.
inline fn Group.send(
  edit self,
  record: Record,
  lane: Lane,
  edit packet: [u8],
  offset: Size,
) -> Size? {
  proved require @is_open(lane) and record.station < @station_count()

  spec bytes = record.bytes()
  claim @is_open(lane) and @differs_only_in(lane, old self)
  claim (result is none) == (offset + bytes.size > packet.size)
  claim if result is some(end) {
    end == offset + bytes.size
      and packet[..end] == (old packet)[..offset] + bytes
      and @queue(lane) == (old self).queue(lane).without([record.station])
  } else {
    packet == old packet and identical(self, old self)
  }

  end = try record.write(edit packet, offset)
  station = record.station
  if @streams[lane].requested == station { @streams[lane].requested = none }
  @lists.note_record(station, lane)
  @masks[station][lane] = 0
  @waiting.leave(station, lane)
  @urgent.leave(station, lane)
  end
}
