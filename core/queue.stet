// One subscriber's queue as plain lists, and what each event does to it. The claims on Group and
// Feed say that the real queues behave like this. None of it is compiled.

part proofs/sending

import ./lists { Standing, is_list_held }
import ./rings { has_no_repeats, joined, without, without_twice }
import ./station { Mask, Station, Values, all_fields, changed_fields, from_values }
import ./wire { Header, Record }

pub spec data Queue {
  waiting: List<u16>,  // In the order that they began to wait.
  urgent: List<u16>,   // In the order that they became urgent.
  masks: List<Mask>,   // Each station's unsent fields.
  standings: List<Standing>,
  requested: u16?,
  urgent_share: Int,
  sequence: u16,
  starts_picture: Bool,
  promised_more: Bool,
}

// A station waits if it has unsent fields, is requested or needs a notice, and has just one place.
pub spec fn Queue.is_sound(self) -> Bool {
  @standings.size == @masks.size <= 65_535
    and has_no_repeats(@waiting)
    and has_no_repeats(@urgent)
    and (every station in @waiting { station < @masks.size })
    and (every station in @urgent { @waiting.has(station) and @is_listed(station) })
    and (if @requested is some(station) { @is_listed(station) and @waiting.has(station) })
    and every station in 0..@masks.size {
      if @is_listed(station) {
        @waiting.has(u16(station)) or @masks[station] == 0
      } else {
        @waiting.has(u16(station)) == @standing(station).is_sent and @masks[station] == 0
      }
    }
}

pub spec fn Queue.standing(self, station: Int) -> Standing {
  @standings.get(station) else Standing {}
}

pub spec fn Queue.is_listed(self, station: Int) -> Bool { @standing(station).is_listed }

pub spec fn Queue.empty(station_count: Int, urgent_share: Int) -> Queue {
  Queue {
    waiting: [],
    urgent: [],
    masks: range_list(0, station_count).map(_ => Mask(0)),
    standings: range_list(0, station_count).map(_ => Standing {}),
    requested: none,
    urgent_share,
    sequence: 0,
    starts_picture: true,
    promised_more: false,
  }
}

pub spec fn Queue.with_published(self, station: u16, before: Station, after: Station) -> Queue {
  require station < @masks.size

  if after == before { return self }
  becomes_empty = before.bikes + before.ebikes > 0 and after.bikes + after.ebikes == 0
  becomes_full = before.free_docks > 0 and after.free_docks == 0
  closes = before.is_open and not after.is_open
  changed = changed_fields(before.values(), after.values())
  @with_change(station, changed, becomes_empty or becomes_full or closes)
}

pub spec fn Queue.with_change(self, station: u16, changed: Mask, is_urgent: Bool) -> Queue {
  require station < @masks.size

  if not @is_listed(station) { return self }
  Queue {
    ..self,
    waiting: joined(@waiting, station),
    urgent: if is_urgent { joined(@urgent, station) } else { @urgent },
    masks: @masks.with_item_at(station, @masks[station] | changed),
  }
}

pub spec fn Queue.with_request(self, station: u16) -> Queue {
  Queue { ..self, waiting: joined(@waiting, station), requested: station }
}

pub spec fn Queue.with_picture(self) -> Queue {
  require @standings.size <= 65_535

  Queue {
    ..self,
    waiting: all_joined(@waiting, @standings, @standings.size),
    masks: @standings.map(standing => if standing.is_listed { all_fields } else { Mask(0) }),
    standings: @standings.map(standing => Standing { ..standing, is_held: false }),
    starts_picture: true,
  }
}

// The order once the listed stations below count have joined it, from the lowest up.
pub spec fn all_joined(order: [u16], standings: [Standing], count: Int) -> [u16] {
  require 0 <= count <= standings.size <= 65_535

  claim order.is_prefix_of(result)
  claim every station: u16 {
    result.has(station)
      == (order.has(station) or (station < count and standings[station].is_listed))
  }

  if count == 0 { return order }
  earlier = all_joined(order, standings, count - 1)
  if standings[count - 1].is_listed { joined(earlier, u16(count - 1)) } else { earlier }
}

// What a list does to the queue.

pub spec fn Queue.with_list(self, numbers: [Int], current: [Values]) -> Queue {
  @with_each_listed(numbers, current).with_others_dropped(numbers, @masks.size)
}

pub spec fn Queue.with_all_listed(self, current: [Values]) -> Queue {
  @with_each_listed(range_list(0, @masks.size), current)
}

pub spec fn Queue.with_each_listed(self, numbers: [Int], current: [Values]) -> Queue {
  last = numbers.last() else return self
  @with_each_listed(numbers[..numbers.size - 1], current).with_listed(last, current)
}

pub spec fn Queue.with_listed(self, station: Int, current: [Values]) -> Queue {
  if not @has_station(station) or @is_listed(station) { return self }
  Queue {
    ..self,
    waiting: joined(@waiting, u16(station)),
    urgent: if @is_urgent_if_listed(station, current) {
      joined(@urgent, u16(station))
    } else {
      @urgent
    },
    masks: @masks.with_item_at(station, all_fields),
    standings: @standings.with_item_at(station, Standing { ..@standing(station), is_listed: true }),
  }
}

// Whether a station's notice is waiting, and it's empty, full or closed.
pub spec fn Queue.is_urgent_if_listed(self, station: Int, current: [Values]) -> Bool {
  values = current.get(station) else return false
  state = from_values(values)
  @has_station(station)
    and not @is_listed(station)
    and @standing(station).is_sent
    and (state.bikes + state.ebikes == 0 or state.free_docks == 0 or not state.is_open)
}

// Drops the stations below count that aren't among the numbers, from the lowest up.
pub spec fn Queue.with_others_dropped(self, numbers: [Int], count: Int) -> Queue {
  if count <= 0 { return self }
  earlier = @with_others_dropped(numbers, count - 1)
  if numbers.has(count - 1) { earlier } else { earlier.with_dropped(count - 1) }
}

pub spec fn Queue.with_dropped(self, station: Int) -> Queue {
  if not @has_station(station) or not @is_listed(station) { return self }
  standing = @standing(station)
  Queue {
    ..self,
    waiting: if standing.is_sent {
      joined(@waiting, u16(station))
    } else {
      without(@waiting, [u16(station)])
    },
    urgent: without(@urgent, [u16(station)]),
    masks: @masks.with_item_at(station, 0),
    standings: @standings.with_item_at(station, Standing { ..standing, is_listed: false }),
    requested: if @requested == u16(station) { none } else { @requested },
  }
}

pub spec fn Queue.has_station(self, station: Int) -> Bool {
  0 <= station < @masks.size <= 65_535 and @standings.size == @masks.size
}

// What a packet of some size takes from the queue.

pub spec fn Queue.is_idle(self) -> Bool {
  @waiting.size == 0 and not @starts_picture and not @promised_more
}

pub spec fn Queue.packet(self, current: [Values], size: Int) -> [u8] {
  require @masks.size <= 65_535

  if @is_idle() { return [] }
  header = @header(@sent(current, size))
  header.bytes() + @answer(current, size) + @bytes(@sent_in_turn(current, size), current)
}

pub spec fn Queue.after_packet(self, current: [Values], size: Int) -> Queue {
  if @is_idle() { return self }
  left = @without(@sent(current, size))
  Queue {
    ..left,
    sequence: @sequence +% 1,
    starts_picture: false,
    promised_more: left.waiting.size > 0,
  }
}

// A packet's stations: those that go first, and then the others from the front of the queue.
pub spec fn Queue.sent(self, current: [Values], size: Int) -> [u16] {
  claim if @is_sound() {
    has_no_repeats(result) and every station in result { @waiting.has(station) }
  }

  @sent_on_request(current, size) + @sent_in_turn(current, size)
}

// Those that go in their urgent or ordinary turn.
pub spec fn Queue.sent_in_turn(self, current: [Values], size: Int) -> [u16] {
  urgent = @sent_as_urgent(current, size)
  room = @room(size) - @answer(current, size).size - @bytes(urgent, current).size
  urgent + @fitting(without(@waiting, @sent_first(current, size)), current, room)
}

// Those that go first, ahead of the waiting order: the requested one, and then urgent ones.
pub spec fn Queue.sent_first(self, current: [Values], size: Int) -> [u16] {
  claim if @is_sound() {
    has_no_repeats(result) and every station in result { @waiting.has(station) }
  }

  prove if @is_sound() { has_no_repeats(@sent_as_urgent(current, size)) }
  prove every station in @sent_as_urgent(current, size) {
    not @sent_on_request(current, size).has(station)
  }

  @sent_on_request(current, size) + @sent_as_urgent(current, size)
}

// The requested station, if there is one and its whole record leaves room for the oldest.
pub spec fn Queue.sent_on_request(self, current: [Values], size: Int) -> [u16] {
  station = @requested else return []
  needed = whole_record(station, current).bytes().size + @reserved(current)
  if needed <= @room(size) { [station] } else { [] }
}

// The bytes of the requested station, if it goes first.
pub spec fn Queue.answer(self, current: [Values], size: Int) -> [u8] {
  station = @sent_on_request(current, size).first() else return []
  whole_record(station, current).bytes()
}

pub spec fn Queue.sent_as_urgent(self, current: [Values], size: Int) -> [u16] {
  urgent = without(@urgent, @sent_on_request(current, size))
  @allowed(urgent, current, @allowance(current, size))
}

// The bytes that are kept for the oldest station, which needs none if it's the requested one.
pub spec fn Queue.reserved(self, current: [Values]) -> Int {
  oldest = @waiting.first() else return 0
  if @requested == oldest { 0 } else { @record(oldest, current).bytes().size }
}

// The bytes that urgent records may still take in a packet.
pub spec data Allowance {
  share: Int,    // What's left of the subscriber's share.
  spare: Int,    // What's left of the packet, apart from the bytes that are kept for the oldest.
  oldest: u16?,  // Since it has those, its record takes only from the share.
}

pub spec fn Queue.allowance(self, current: [Values], size: Int) -> Allowance {
  Allowance {
    share: @room(size) * @urgent_share / 100,
    spare: @room(size) - @answer(current, size).size - @reserved(current),
    oldest: @waiting.first(),
  }
}

pub spec fn Allowance.fits(self, station: u16, size: Int) -> Bool {
  size <= @share and (@oldest == station or size <= @spare)
}

pub spec fn Allowance.after(self, station: u16, size: Int) -> Allowance {
  Allowance {
    ..self,
    share: @share - size,
    spare: if @oldest == station { @spare } else { @spare - size },
  }
}

// The stations of an order that an allowance lets go. It passes over those that are too big even by
// themselves, and stops at the first of the others that doesn't fit.
pub spec fn Queue.allowed(self, order: [u16], current: [Values], allowance: Allowance) -> [u16] {
  @fitting_together(@fitting_alone(order, current, allowance), current, allowance)
}

pub spec fn Queue.fitting_alone(
  self,
  order: [u16],
  current: [Values],
  allowance: Allowance,
) -> [u16] {
  claim every station in result { order.has(station) }
  claim if has_no_repeats(order) { has_no_repeats(result) }

  order.filter(station => allowance.fits(station, @record(station, current).bytes().size))
}

pub spec fn Queue.fitting_together(
  self,
  order: [u16],
  current: [Values],
  allowance: Allowance,
) -> [u16] {
  decreases order.size

  claim result.is_prefix_of(order)

  station = order.first() else return []
  size = @record(station, current).bytes().size
  if not allowance.fits(station, size) { return [] }
  [station] + @fitting_together(order[1..], current, allowance.after(station, size))
}

// The bytes after the header.
pub spec fn Queue.room(self, size: Int) -> Int {
  size - if @starts_picture { 5 } else { 3 }
}

// The stations from the front of an order, up to the first whose record doesn't fit.
pub spec fn Queue.fitting(self, order: [u16], current: [Values], room: Int) -> [u16] {
  decreases order.size

  claim result.is_prefix_of(order)

  station = order.first() else return []
  size = @record(station, current).bytes().size
  if size > room { [] } else { [station] + @fitting(order[1..], current, room - size) }
}

pub spec fn Queue.header(self, sent: [u16]) -> Header {
  require @masks.size <= 65_535

  Header {
    sequence: @sequence,
    station_count: if @starts_picture { some(u16(@masks.size)) } else { none },
    is_drained: without(@waiting, sent).size == 0,
    holds_list: is_list_held(@without(sent).standings),
  }
}

pub spec fn whole_record(station: u16, current: [Values]) -> Record {
  Record { station, content: :fields(all_fields), values: current.get(station) else [0; 6] }
}

// What a station carries in its urgent or ordinary turn: a notice, or its unsent fields, or all of
// them if it has none.
pub spec fn Queue.record(self, station: u16, current: [Values]) -> Record {
  whole = whole_record(station, current)
  if not @is_listed(station) { return Record { ..whole, content: :notice } }
  unsent = @masks.get(station) else 0
  if unsent == 0 { whole } else { Record { ..whole, content: :fields(unsent) } }
}

// A packet's records.
pub spec fn Queue.records(self, current: [Values], size: Int) -> [Record] {
  @sent_on_request(current, size).map(station => whole_record(station, current))
    + @sent_in_turn(current, size).map(station => @record(station, current))
}

pub spec fn Queue.bytes(self, stations: [u16], current: [Values]) -> [u8] {
  stations.flat_map(station => @record(station, current).bytes())
}

pub spec fn Queue.without(self, sent: [u16]) -> Queue {
  Queue {
    ..self,
    waiting: without(@waiting, sent),
    urgent: without(@urgent, sent),
    masks: range_list(0, @masks.size)
      .map(station => if sent.any(other => other == station) { Mask(0) } else { @masks[station] }),
    standings: range_list(0, @standings.size).map(station => {
      standing = @standings[station]
      if sent.any(other => other == station) { standing.after_record() } else { standing }
    }),
    requested: if @requested is some(station) and sent.has(station) { none } else { @requested },
  }
}
