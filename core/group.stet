// The queues of up to 64 subscribers, and the filling of their packets.
//
// A queue holds no values. It only says which stations are waiting, and which of their fields.

import ./lists { Lists, Standing }
import ./queue { Queue, all_joined }
import ./rings {
  Lane, Lanes, Rings, has_lane, lane_count, only, without, without_first, without_one,
}
import ./station { Mask, Values, all_fields, from_values, is_unusable }
import ./wire { Content, Header, Record }

pub type Percent = Int where 0 <= it <= 100

// How a subscriber's next packet is to be made.
type Stream {
  urgent_share: Percent = 0,
  sequence: u16 = 0,
  starts_picture: Bool = true,
  promised_more: Bool = false,  // The last packet said that more was to come.
  requested: u16? = none,       // The station that was last asked for, until it's sent or dropped.
}

pub type Group {
  in_use: Lanes,
  streams: [Stream; lane_count],

  lists: Lists,

  // The unsent fields, by station and then by lane. 0 only says that there are none, and not
  // whether the station waits. A mask only counts for a listed station, in a lane that's in use.
  masks: List<[Mask; lane_count]>,

  // The stations, in the order that they began to wait. One that isn't listed waits as a notice.
  waiting: Rings,

  // Those of them that have become empty, full or closed, or were so when they were listed again,
  // oldest first. They stay in waiting too, and go by whichever turn comes first.
  urgent: Rings,

  // Room to note which stations are on a new list, so that replacing one allocates nothing.
  on_new_list: List<Bool>,
}
  claim @waiting.station_count() == @masks.size and @urgent.station_count() == @masks.size
  claim @lists.station_count() == @masks.size and @on_new_list.size == @masks.size
  claim every lane in 0..lane_count {
    if has_lane(@in_use, lane) {
      every station in 0..@masks.size {
        standing = @lists.of(lane)[station]
        is_waiting = @waiting.order(lane).has(u16(station))
        if standing.is_listed {
          is_waiting or @masks[station][lane] == 0
        } else {
          is_waiting == standing.is_sent
        }
      }
    } else {
      @waiting.order(lane).size == 0
    }
  }
  claim every lane in 0..lane_count {
    every station in @urgent.order(lane) {
      @waiting.order(lane).has(station) and @lists.of(lane)[station].is_listed
    }
  }
  claim every lane in 0..lane_count {
    if has_lane(@in_use, lane) and @streams[lane].requested is some(station) {
      station < @masks.size
        and @lists.of(lane)[station].is_listed
        and @waiting.order(lane).has(station)
    }
  }

pub fn Group.new(station_count: u16) -> Group {
  claim result.station_count() == station_count
  claim every lane in 0..lane_count { not result.is_open(lane) }

  Group {
    in_use: 0,
    streams: [Stream {}; lane_count],
    lists: Lists.new(station_count),
    masks: List.filled(station_count, [Mask(0); lane_count]),
    waiting: Rings.new(station_count),
    urgent: Rings.new(station_count),
    on_new_list: List.filled(station_count, false),
  }
}

pub fn Group.is_open(self, lane: Lane) -> Bool {
  claim result == has_lane(@in_use, lane)

  @in_use & only(lane) != 0
}

// The lane starts with an empty list.
pub fn Group.open(edit self, lane: Lane, urgent_share: Percent) {
  require not @is_open(lane)

  claim @is_open(lane) and @queue(lane) == Queue.empty(@station_count(), urgent_share)
  claim @differs_only_in(lane, old self)

  @lists.clear(lane)
  @in_use |= only(lane)
  @streams[lane] = Stream { urgent_share }
}

pub fn Group.close(edit self, lane: Lane) {
  claim not @is_open(lane) and @differs_only_in(lane, old self)

  @in_use &= ~only(lane)
  while @waiting.first(lane) is some(station) {
    decreases @waiting.size(lane)
    invariant every other in @urgent.order(lane) { @waiting.order(lane).has(other) }
    invariant every other in 0..lane_count {
      other == lane
        or (@waiting.order(other) == (old @waiting).order(other)
          and @urgent.order(other) == (old @urgent).order(other))
    }

    @waiting.leave(station, lane)
    @urgent.leave(station, lane)
  }
}

pub fn Group.list_all(edit self, lane: Lane, current: [Values]) {
  require @is_open(lane) and current.size == @masks.size

  claim @is_open(lane) and @differs_only_in(lane, old self)
  claim @queue(lane) == (old self).queue(lane).with_all_listed(current)

  for station in 0..@masks.size {
    invariant @queue(lane)
      == (old self).queue(lane).with_each_listed(range_list(0, station), current)

    @list(u16(station), lane, current)
  }
}

pub fn Group.list_each(edit self, lane: Lane, numbers: [Int], current: [Values]) {
  require @is_open(lane) and current.size == @masks.size
  require numbers.all(number => 0 <= number < @masks.size)

  claim @is_open(lane) and @differs_only_in(lane, old self)
  claim @queue(lane) == (old self).queue(lane).with_each_listed(numbers, current)

  for number in numbers { @list(u16(number), lane, current) }
}

pub fn Group.drop_others(edit self, lane: Lane, numbers: [Int]) {
  require @is_open(lane) and numbers.all(number => 0 <= number < @masks.size)

  claim @is_open(lane) and @differs_only_in(lane, old self)
  claim @queue(lane) == (old self).queue(lane).with_others_dropped(numbers, @station_count())

  note_stations(edit @on_new_list, numbers)
  for station in 0..@masks.size {
    invariant @queue(lane) == (old self).queue(lane).with_others_dropped(numbers, station)

    if not @on_new_list[station] { @drop(u16(station), lane) }
  }
}

fn note_stations(edit is_noted: [Bool], numbers: [Int]) {
  proved require every number in numbers { 0 <= number < is_noted.size }

  claim every station in 0..is_noted.size { is_noted[station] == numbers.has(station) }

  for edit flag in is_noted { flag = false }
  for number in numbers { is_noted[number] = true }
}

inline fn Group.list(edit self, station: u16, lane: Lane, current: [Values]) {
  proved require @is_open(lane) and station < @station_count() == current.size

  claim @is_open(lane) and @differs_only_in(lane, old self)
  claim @queue(lane) == (old self).queue(lane).with_listed(station, current)

  standing = @lists.get(station, lane)
  if standing.is_listed { return }

  @lists.set(station, lane, Standing { ..standing, is_listed: true })
  @masks[station][lane] = all_fields
  @waiting.join(station, only(lane))

  // Its notice hasn't gone, so the mirror may still offer bikes or docks that riders can't have.
  if standing.is_sent and is_unusable(from_values(current[station])) {
    @urgent.join(station, only(lane))
  }
}

inline fn Group.drop(edit self, station: u16, lane: Lane) {
  proved require @is_open(lane) and station < @station_count()

  claim @is_open(lane) and @differs_only_in(lane, old self)
  claim @queue(lane) == (old self).queue(lane).with_dropped(station)
  claim @on_new_list == old @on_new_list

  standing = @lists.get(station, lane)
  if not standing.is_listed { return }

  @lists.set(station, lane, Standing { ..standing, is_listed: false })
  if @streams[lane].requested == station { @streams[lane].requested = none }
  @urgent.leave(station, lane)
  if standing.is_sent { @waiting.join(station, only(lane)) } else { @waiting.leave(station, lane) }
}

// A full picture is just every field of every listed station waiting, so later changes merge into
// it.
pub fn Group.queue_picture(edit self, lane: Lane) {
  require @is_open(lane)

  claim @is_open(lane) and @queue(lane) == (old self).queue(lane).with_picture()
  claim @differs_only_in(lane, old self)

  @streams[lane].starts_picture = true
  queue_every_field(edit @masks, edit @waiting, @lists, lane)
  @lists.start_picture(lane)
}

fn queue_every_field(
  edit masks: [[Mask; lane_count]],
  edit waiting: Rings,
  lists: Lists,
  lane: Lane,
) {
  proved require waiting.station_count() == masks.size == lists.station_count()

  claim waiting.station_count() == masks.size
  claim every station in 0..masks.size {
    every other in 0..lane_count {
      masks[station][other] == if other == lane { all_fields } else { (old masks)[station][other] }
    }
  }

  claim every other in 0..lane_count {
    before = (old waiting).order(other)
    waiting.order(other)
      == if other == lane { all_joined(before, lists.of(lane), masks.size) } else { before }
  }

  for station in 0..masks.size {
    invariant waiting.station_count() == masks.size
    invariant every other in 0..lane_count {
      before = (old waiting).order(other)
      waiting.order(other)
        == if other == lane { all_joined(before, lists.of(lane), station) } else { before }
    }

    masks[station][lane] = all_fields
    if lists.is_listed(u16(station), lane) { waiting.join(u16(station), only(lane)) }
  }
}

pub fn Group.is_listed(self, station: u16, lane: Lane) -> Bool {
  require station < @masks.size

  claim result == @queue(lane).is_listed(station)

  @lists.is_listed(station, lane)
}

pub fn Group.request(edit self, station: u16, lane: Lane) {
  require @is_open(lane) and station < @masks.size and @is_listed(station, lane)

  claim @is_open(lane) and @differs_only_in(lane, old self)
  claim @queue(lane) == (old self).queue(lane).with_request(station)

  @streams[lane].requested = station
  @waiting.join(station, only(lane))
}

pub fn Group.backlog(self, lane: Lane) -> Size {
  claim result == @queue(lane).waiting.size and result <= @station_count()

  @waiting.size(lane)
}

// Queues a change for every subscriber that has listed the station.
pub fn Group.mark(edit self, station: u16, changed: Mask, is_urgent: Bool) {
  require station < @masks.size and changed != 0

  claim @is_marked(old self, station, changed, is_urgent)

  add_fields(edit @masks[station], changed)
  lanes = @in_use & @lists.lanes(station)
  @waiting.join(station, lanes)
  if is_urgent { @urgent.join(station, lanes) }
}

// This includes the lanes whose masks mean nothing, so that it's a few vector instructions.
inline fn add_fields(edit masks: [Mask; lane_count], changed: Mask) {
  claim every lane in 0..lane_count { masks[lane] == (old masks)[lane] | changed }

  for edit mask in masks { mask |= changed }
}

// Returns the packet's size, or 0 if there's nothing to send.
pub fn Group.fill(edit self, lane: Lane, current: [Values], edit packet: [u8]) -> Size {
  require packet.size >= wire.min_packet_size
  require @is_open(lane) and current.size == @masks.size

  spec before = (old self).queue(lane)
  claim @is_open(lane) and @differs_only_in(lane, old self)
  claim result <= packet.size and packet[..result] == before.packet(current, packet.size)
  claim @queue(lane) == before.after_packet(current, packet.size)

  stream = @streams[lane]
  if @backlog(lane) == 0 and not stream.starts_picture and not stream.promised_more { return 0 }

  station_count = if stream.starts_picture { some(u16(current.size)) } else { none }
  var header = Header { sequence: stream.sequence, station_count, is_drained: false }
  start = header.size()
  var size = @send_first(lane, current, edit packet, start)
  spec asked = before.sent_on_request(current, packet.size)
  spec answer = before.answer(current, packet.size)
  spec var sent = before.sent_as_urgent(current, packet.size)

  // This stops at the first record that doesn't fit, so that small ones can't overtake it.
  while @waiting.first(lane) is some(station) {
    invariant @is_open(lane) and @differs_only_in(lane, old self)
    invariant @queue(lane) == before.without(asked + sent)
    invariant start <= size <= packet.size
    invariant packet[start..size] == answer + before.bytes(sent, current)
    invariant before.sent_in_turn(current, packet.size)
      == sent + before.fitting(@waiting.order(lane), current, packet.size - size)

    proof without_first(@waiting.order(lane))
    proof before.without_one_more(asked + sent, station)
    prove @queue(lane).record(station, current) == before.record(station, current)
    size = @send(@record(station, lane, current), lane, edit packet, size) else break
    spec sent = sent + [station]
  }

  prove sent == before.sent_in_turn(current, packet.size)

  header.is_drained = @backlog(lane) == 0
  header.holds_list = @lists.is_list_held(lane)
  header.write(edit packet)
  @streams[lane] = Stream {
    ..@streams[lane],
    sequence: header.sequence +% 1,
    starts_picture: false,
    promised_more: not header.is_drained,
  }

  size
}

// Writes the requested station and then the urgent ones that go first, and returns where their
// records end.
inline fn Group.send_first(
  edit self,
  lane: Lane,
  current: [Values],
  edit packet: [u8],
  start: Size,
) -> Size {
  proved require @is_open(lane) and current.size == @masks.size
  proved require packet.size >= wire.min_packet_size
  proved require packet.size - start == @queue(lane).room(packet.size)

  spec before = (old self).queue(lane)
  spec asked = before.sent_on_request(current, packet.size)
  spec answer = before.answer(current, packet.size)
  spec first = before.sent_as_urgent(current, packet.size)
  claim @is_open(lane) and @differs_only_in(lane, old self)
  claim @queue(lane) == before.without(asked + first)
  claim start <= result <= packet.size
  claim packet[start..result] == answer + before.bytes(first, current)

  proof before.without_nothing()
  requested = @streams[lane].requested
  if requested is none and @urgent.size(lane) == 0 { return start }

  // Even a request or a share of 100% leaves room for the station that has waited longest, or it
  // might wait for ever.
  oldest = @waiting.first(lane) else panic("a requested or urgent station is also waiting")
  reserved = if requested == oldest { 0 } else { @record(oldest, lane, current).size() }
  urgent_start = @send_requested(lane, current, edit packet, start, reserved)

  // The urgent records may have less room without the oldest than if it's one of them.
  share = @streams[lane].urgent_share
  with_oldest = urgent_room(packet.size - start, share, urgent_start - start)
  without_oldest = urgent_room(packet.size - start, share, urgent_start - start + reserved)

  prove @urgent.order(lane) == without(before.urgent, asked)
  prove first == before.fitting_first(
    before.each_fitting(@urgent.order(lane), current, without_oldest, with_oldest),
    current,
    without_oldest,
    with_oldest,
  )

  // This saves going through all of the urgent stations for nothing, as with a share of 0.
  prove every station in @urgent.order(lane) { before.is_listed(station) }
  prove with_oldest >= wire.min_record_size
    or before.each_fitting(@urgent.order(lane), current, without_oldest, with_oldest) == []
  if with_oldest < wire.min_record_size { return urgent_start }

  var size = urgent_start, limit = urgent_start + without_oldest, next = @urgent.first(lane)
  spec var sent = List<u16>()
  spec var passed = List<u16>()
  spec var left = @urgent.order(lane)
  while next is some(station) {
    decreases left.size
    invariant @is_open(lane) and @differs_only_in(lane, old self)
    invariant @queue(lane) == before.without(asked + sent)
    invariant @urgent.order(lane) == passed + left and next == left.first()
    invariant start <= size <= limit <= urgent_start + with_oldest
    invariant packet[start..size] == answer + before.bytes(sent, current)
    invariant {
      able = before.each_fitting(left, current, without_oldest, with_oldest)
      first
        == sent
          + before.fitting_first(able, current, limit - size, urgent_start + with_oldest - size)
    }

    prove @urgent.order(lane)[passed.size] == station
    prove @queue(lane).record(station, current) == before.record(station, current)
    proof before.each_fitting_splits(left, current, without_oldest, with_oldest)
    next = @urgent.after(station, lane)

    // A record that's too big even by itself would hold back all the others, packet after packet.
    room = if station == oldest { with_oldest } else { without_oldest }
    record = @record(station, lane, current)
    if record.size() > room {
      spec passed = passed + [station]
    } else {
      if station == oldest { limit = urgent_start + with_oldest }
      proof without_one(@urgent.order(lane), passed.size)
      proof before.without_one_more(asked + sent, station)
      size = @send(record, lane, edit packet[..limit], size) else break
      spec sent = sent + [station]
    }

    spec left = left[1..]
  }

  prove sent == first
  size
}

// Writes the requested station whole, if that leaves the reserved bytes free, and returns where its
// record ends. Otherwise the station still has its other turns.
inline fn Group.send_requested(
  edit self,
  lane: Lane,
  current: [Values],
  edit packet: [u8],
  start: Size,
  reserved: Size,
) -> Size {
  proved require @is_open(lane) and current.size == @masks.size
  proved require packet.size - start == @queue(lane).room(packet.size)
  proved require reserved == @queue(lane).reserved(current) and start + reserved <= packet.size

  spec before = (old self).queue(lane)
  spec asked = before.sent_on_request(current, packet.size)
  claim @is_open(lane) and @differs_only_in(lane, old self)
  claim @queue(lane) == before.without(asked)
  claim start <= result <= packet.size - reserved
  claim packet[start..result] == before.answer(current, packet.size)

  proof before.without_nothing()
  station = @streams[lane].requested else return start
  record = Record { station, content: :fields(all_fields), values: current[station] }
  if start + record.size() + reserved > packet.size { return start }

  @send(record, lane, edit packet, start) else panic("the record fits")
}

// Returns how many of a packet's bytes for records may go to urgent stations first, if some are
// reserved for others.
fn urgent_room(room: Size, share: Percent, reserved: Size) -> Size {
  require reserved <= room

  claim result * 100 <= room * share
  claim result + reserved <= room
  claim (result + 1) * 100 > room * share or result + reserved == room

  min(room * share / 100, room - reserved)
}

// What a waiting station carries in its urgent or ordinary turn.
inline fn Group.record(self, station: u16, lane: Lane, current: [Values]) -> Record {
  proved require station < @station_count()

  content: Content = if not @lists.is_listed(station, lane) {
    :notice
  } else if @masks[station][lane] == 0 {
    // Nothing has changed, so it waits only because it was asked for. It goes whole.
    :fields(all_fields)
  } else {
    :fields(@masks[station][lane])
  }

  Record { station, content, values: current[station] }
}

// Moves a station from the queue to the packet if its record fits, and returns where that ends.
inline fn Group.send(
  edit self,
  record: Record,
  lane: Lane,
  edit packet: [u8],
  offset: Size,
) -> Size? {
  proved require @is_open(lane) and record.station < @station_count()

  spec bytes = record.bytes()
  claim @is_open(lane) and @differs_only_in(lane, old self)
  claim (result is none) == (offset + bytes.size > packet.size)
  claim if result is some(end) {
    end == offset + bytes.size
      and packet[..end] == (old packet)[..offset] + bytes
      and @queue(lane) == (old self).queue(lane).without([record.station])
  } else {
    packet == old packet and identical(self, old self)
  }

  end = try record.write(edit packet, offset)
  station = record.station
  if @streams[lane].requested == station { @streams[lane].requested = none }
  @lists.note_record(station, lane)
  @masks[station][lane] = 0
  @waiting.leave(station, lane)
  @urgent.leave(station, lane)
  end
}

// The claims use these definitions, which are never compiled.

pub spec fn Group.station_count(self) -> Int { @masks.size }

pub spec fn Group.queue(self, lane: Lane) -> Queue {
  claim result.masks.size == @station_count()
  claim if @is_open(lane) { result.is_sound() }

  stream = @streams[lane]
  Queue {
    waiting: @waiting.order(lane),
    urgent: @urgent.order(lane),
    masks: range_list(0, @masks.size).map(station => if @lists.of(lane)[station].is_listed {
      @masks[station][lane]
    } else {
      Mask(0)
    }),
    standings: @lists.of(lane),
    requested: stream.requested,
    urgent_share: stream.urgent_share,
    sequence: stream.sequence,
    starts_picture: stream.starts_picture,
    promised_more: stream.promised_more,
  }
}

pub spec fn Group.differs_only_in(self, lane: Lane, before: Group) -> Bool {
  @station_count() == before.station_count() and every other in 0..lane_count {
    other == lane
      or (@is_open(other) == before.is_open(other) and @queue(other) == before.queue(other))
  }
}

// Whether each open lane's queue has had a change added.
pub spec fn Group.is_marked(
  self,
  before: Group,
  station: u16,
  changed: Mask,
  is_urgent: Bool,
) -> Bool {
  station < @station_count() == before.station_count()
    and (every lane in 0..lane_count { @is_open(lane) == before.is_open(lane) })
    and every lane in 0..lane_count {
      if @is_open(lane) {
        @queue(lane) == before.queue(lane).with_change(station, changed, is_urgent)
      }
    }
}
