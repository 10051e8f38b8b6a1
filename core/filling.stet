// Fills a subscriber's packet from its queue. After the header come the requested station, then
// urgent ones, and then the others in the order that they began to wait. The requested and urgent
// ones are said to go first.

part of group

// Returns the packet's size, or 0 if there's nothing to send.
pub fn Group.fill(edit self, lane: Lane, current: [Values], edit packet: [u8]) -> Size {
  require packet.size >= wire.min_packet_size
  require @is_open(lane) and current.size == @masks.size

  spec before = (old self).queue(lane)
  claim @is_open(lane) and @differs_only_in(lane, old self)
  claim result <= packet.size and packet[..result] == before.packet(current, packet.size)
  claim @queue(lane) == before.after_packet(current, packet.size)

  stream = @streams[lane]
  if @backlog(lane) == 0 and not stream.starts_picture and not stream.promised_more { return 0 }

  station_count = if stream.starts_picture { some(u16(current.size)) } else { none }
  var header = Header { sequence: stream.sequence, station_count, is_drained: false }
  first_end = @send_first(lane, current, edit packet, header.size())
  size = @send_in_order(lane, current, edit packet, first_end)
  proof before.rest_follows_first(current, packet.size)

  header.is_drained = @backlog(lane) == 0
  header.holds_list = @lists.is_list_held(lane)
  header.write(edit packet)
  @streams[lane] = Stream {
    ..@streams[lane],
    sequence: header.sequence +% 1,
    starts_picture: false,
    promised_more: not header.is_drained,
  }

  size
}

// Writes the stations that go first, and returns where their records end.
inline fn Group.send_first(
  edit self,
  lane: Lane,
  current: [Values],
  edit packet: [u8],
  start: Size,
) -> Size {
  proved require @is_open(lane) and current.size == @masks.size
  proved require packet.size >= wire.min_packet_size
  proved require packet.size - start == @queue(lane).room(packet.size)

  spec before = (old self).queue(lane)
  spec asked = before.sent_on_request(current, packet.size)
  spec urgent = before.sent_as_urgent(current, packet.size)
  claim @is_open(lane) and @differs_only_in(lane, old self)
  claim @queue(lane) == before.without(before.sent_first(current, packet.size))
  claim start <= result <= packet.size
  claim packet[start..result] == before.answer(current, packet.size) + before.bytes(urgent, current)

  proof before.without_nothing()
  requested = @streams[lane].requested
  if requested is none and @urgent.size(lane) == 0 { return start }

  // Even a request or a share of 100% leaves room for the station that has waited longest, or it
  // might wait for ever.
  oldest = @waiting.first(lane) else panic("a requested or urgent station is also waiting")
  reserved = if requested == oldest { 0 } else { @record(oldest, lane, current).size() }
  answer_end = @send_requested(lane, current, edit packet, start, reserved)
  allowance = Allowance {
    share: share_of(packet.size - start, @streams[lane].urgent_share),
    spare: packet.size - answer_end - reserved,
    oldest,
  }

  prove allowance.plain() == before.allowance(current, packet.size)
  proof before.keeps_allowed(asked, @urgent.order(lane), current, allowance.plain())
  proof before.keeps_bytes(asked, urgent, current)
  proof before.without_more(asked, urgent)
  prove if @urgent.order(lane).has(oldest) {
    @queue(lane).record(oldest, current).bytes().size == reserved
  } by {
    before.keeps_record(asked, oldest, current)
  }

  @send_urgent(lane, current, edit packet, answer_end, allowance)
}

// Writes the requested station whole, if that leaves the reserved bytes free, and returns where its
// record ends. Otherwise the station still has its other turns.
inline fn Group.send_requested(
  edit self,
  lane: Lane,
  current: [Values],
  edit packet: [u8],
  start: Size,
  reserved: Size,
) -> Size {
  proved require @is_open(lane) and current.size == @masks.size
  proved require packet.size - start == @queue(lane).room(packet.size)
  proved require reserved == @queue(lane).reserved(current) and start + reserved <= packet.size

  spec before = (old self).queue(lane)
  spec asked = before.sent_on_request(current, packet.size)
  claim @is_open(lane) and @differs_only_in(lane, old self)
  claim @queue(lane) == before.without(asked)
  claim start <= result <= packet.size - reserved
  claim packet[start..result] == before.answer(current, packet.size)

  proof before.without_nothing()
  station = @streams[lane].requested else return start
  record = Record { station, content: :fields(all_fields), values: current[station] }
  if start + record.size() + reserved > packet.size { return start }

  @send(record, lane, edit packet, start) else panic("the record fits")
}

// The bytes that urgent records may still take in a packet.
type Allowance {
  share: Size,  // What's left of the subscriber's share.
  spare: Size,  // What's left of the packet, apart from the bytes that are kept for the oldest.
  oldest: u16,  // Since it has those, its record takes only from the share.
}

fn Allowance.fits(self, station: u16, size: Size) -> Bool {
  (size <= @spare or station == @oldest) and size <= @share
}

fn Allowance.spend(edit self, station: u16, size: Size) {
  proved require @fits(station, size)

  @share -= size
  if station != @oldest { @spare -= size }
}

// The same allowance, as the plain queue has it.
spec fn Allowance.plain(self) -> queue.Allowance {
  queue.Allowance { share: @share, spare: @spare, oldest: @oldest }
}

// A share is never rounded up.
fn share_of(room: Size, share: Percent) -> Size {
  claim result * 100 <= room * share < (result + 1) * 100

  room * share / 100
}

// Writes urgent stations in the order that they became so, as far as the allowance goes, and
// returns where their records end.
inline fn Group.send_urgent(
  edit self,
  lane: Lane,
  current: [Values],
  edit packet: [u8],
  start: Size,
  allowance: Allowance,
) -> Size {
  proved require @is_open(lane) and current.size == @masks.size
  proved require {
    reserved = @queue(lane).record(allowance.oldest, current).bytes().size
    most = allowance.spare + if @urgent.order(lane).has(allowance.oldest) { reserved } else { 0 }
    start + most <= packet.size
  }

  spec before = (old self).queue(lane)
  spec reserved = before.record(allowance.oldest, current).bytes().size
  spec allowed = before.allowed(before.urgent, current, allowance.plain())
  claim @is_open(lane) and @differs_only_in(lane, old self)
  claim @queue(lane) == before.without(allowed)
  claim start <= result <= packet.size
  claim packet[..result] == (old packet)[..start] + before.bytes(allowed, current)

  proof before.without_nothing()

  // This saves going through all of the urgent stations for nothing, as with a share of 0.
  if min(allowance.share, packet.size - start) < wire.min_record_size {
    prove every station in before.urgent { before.is_listed(station) }
    prove before.fitting_alone(before.urgent, current, allowance.plain()) == []
    return start
  }

  var end = start, left = allowance, next = @urgent.first(lane)
  spec var sent = List<u16>()
  spec var passed = List<u16>()
  spec var unseen = @urgent.order(lane)
  while next is some(station) {
    decreases unseen.size
    invariant @is_open(lane) and @differs_only_in(lane, old self)
    invariant @queue(lane) == before.without(sent)
    invariant @urgent.order(lane) == passed + unseen and next == unseen.first()
    invariant left.oldest == allowance.oldest and start <= end
    invariant end + left.spare + (if unseen.has(left.oldest) { reserved } else { 0 }) <= packet.size
    invariant packet[..end] == (old packet)[..start] + before.bytes(sent, current)
    invariant {
      able = before.fitting_alone(unseen, current, allowance.plain())
      allowed == sent + before.fitting_together(able, current, left.plain())
    }

    prove @urgent.order(lane)[passed.size] == station
    proof before.keeps_record(sent, station, current)
    proof before.fitting_alone_splits(unseen, current, allowance.plain())
    next = @urgent.after(station, lane)
    record = @listed_record(station, lane, current)  // A notice is never urgent.
    size = record.size()
    if not allowance.fits(station, size) {
      // It's too big even by itself, so it would hold back all the others, packet after packet.
      spec passed = passed + [station]
    } else {
      if not left.fits(station, size) { break }
      proof without_one(@urgent.order(lane), passed.size)
      proof before.without_more(sent, [station])
      left.spend(station, size)
      end = @send(record, lane, edit packet, end) else panic("the allowance is within the packet")
      spec sent = sent + [station]
    }

    spec unseen = unseen[1..]
  }

  prove sent == allowed
  end
}

// Writes stations from the front of the queue, and returns where their records end. It stops at the
// first that doesn't fit, so that small records can't overtake it.
inline fn Group.send_in_order(
  edit self,
  lane: Lane,
  current: [Values],
  edit packet: [u8],
  start: Size,
) -> Size {
  proved require @is_open(lane) and current.size == @masks.size and start <= packet.size

  spec before = (old self).queue(lane)
  spec fitting = before.fitting(before.waiting, current, packet.size - start)
  claim @is_open(lane) and @differs_only_in(lane, old self)
  claim @queue(lane) == before.without(fitting)
  claim start <= result <= packet.size
  claim packet[..result] == (old packet)[..start] + before.bytes(fitting, current)

  proof before.without_nothing()
  var end = start
  spec var sent = List<u16>()
  while @waiting.first(lane) is some(station) {
    invariant @queue(lane) == before.without(sent)
    invariant packet[..end] == (old packet)[..start] + before.bytes(sent, current)
    invariant fitting == sent + before.fitting(@waiting.order(lane), current, packet.size - end)

    proof without_first(@waiting.order(lane))
    proof before.without_more(sent, [station])
    proof before.keeps_record(sent, station, current)
    end = @send(@record(station, lane, current), lane, edit packet, end) else break
    spec sent = sent + [station]
  }

  prove sent == fitting
  end
}

// What a waiting station carries in its urgent or ordinary turn. One that isn't listed goes as a
// notice.
inline fn Group.record(self, station: u16, lane: Lane, current: [Values]) -> Record {
  proved require station < @station_count()

  if @lists.is_listed(station, lane) { return @listed_record(station, lane, current) }
  Record { station, content: :notice, values: current[station] }
}

// A listed station goes as its unsent fields. If it has none, it waits only because it was asked
// for, and goes whole.
inline fn Group.listed_record(self, station: u16, lane: Lane, current: [Values]) -> Record {
  proved require station < @station_count() and @lists.of(lane)[station].is_listed

  unsent = @masks[station][lane]
  mask = if unsent == 0 { all_fields } else { unsent }
  Record { station, content: :fields(mask), values: current[station] }
}

// Moves a station from the queue to the packet if its record fits, and returns where that ends.
inline fn Group.send(
  edit self,
  record: Record,
  lane: Lane,
  edit packet: [u8],
  offset: Size,
) -> Size? {
  proved require @is_open(lane) and record.station < @station_count()

  spec bytes = record.bytes()
  claim @is_open(lane) and @differs_only_in(lane, old self)
  claim (result is none) == (offset + bytes.size > packet.size)
  claim if result is some(end) {
    end == offset + bytes.size
      and packet[..end] == (old packet)[..offset] + bytes
      and @queue(lane) == (old self).queue(lane).without([record.station])
  } else {
    packet == old packet and identical(self, old self)
  }

  end = try record.write(edit packet, offset)
  station = record.station
  if @streams[lane].requested == station { @streams[lane].requested = none }
  @lists.note_record(station, lane)
  @masks[station][lane] = 0
  @waiting.leave(station, lane)
  @urgent.leave(station, lane)
  end
}
