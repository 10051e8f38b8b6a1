// The feed's promises, proved of a real Feed and a real Mirror through any run of events. This file
// is only here for its proofs, and the package's users can't import it.

part proofs/in_step, proofs/lists, proofs/turns

import ./dockfeed { Feed, Mirror, Percent, Station, Subscriber, min_packet_size }
import ./core/lists { Standing, is_list_held }
import ./core/mirror as mirrors {
  are_usable, holds_list, is_next, is_update, known_stations, starting_point, takes_picture,
  may_come_next,
}
import ./core/queue { Allowance, Queue, whole_record }
import ./core/rings { has_no_repeats, joined, without, without_first }
import ./core/station {
  Mask, Values, all_fields, field_count, from_values, has_field, is_open_field,
}
import ./core/wire { Header, Record, records_bytes }

pub type PacketSize = Size where it >= min_packet_size

// A list of stations, which the feed may refuse.
pub type Choice = all | only(List<Int>)

spec fn Choice.has(self, number: Int) -> Bool {
  :only(numbers) = self else return true
  numbers.has(number)
}

spec fn Choice.is_valid(self, station_count: Int) -> Bool {
  :only(numbers) = self else return true
  every number in numbers { 0 <= number < station_count }
}

// All that can happen to a feed while I'm subscribed to it, including calls that it refuses.
pub type Event =
  | publish(Int, Station)
  | subscribe(Choice, Percent)
  | choose(Choice)
  | choose_for_other(Subscriber, Choice)
  | unsubscribe_other(Subscriber)
  | resync(Subscriber)
  | request(Subscriber, Int)
  | fill_for_other(Subscriber, Size)
  | receive(PacketSize)

// My list is the last one that I gave with no unknown station in it, or else all stations.
spec fn my_list(first: Choice, events: [Event], station_count: Int) -> Choice {
  last = events.last() else return if first.is_valid(station_count) { first } else { :all }
  if last is :choose(choice) and choice.is_valid(station_count) { return choice }
  my_list(first, events[..events.size - 1], station_count)
}

// I join any feed, at any time. My mirror accepts each packet, and once my backlog is 0, it holds
// exactly the current state of the stations on my list, and no other station.
pub fn drained_mirror_is_exact(
  edit feed: Feed,
  choice: Choice,
  share: Percent,
  events: [Event],
) -> ProofOnly<Bool> {
  claim succeeds and result

  var mirror = Mirror.new()
  me = join_and_play(edit feed, choice, share, edit mirror, events)
  spec list = my_list(choice, events, feed.station_count())
  if feed.backlog(me) > 0 { return proof_only(true) }
  proof_only(every number: Int { mirror.get(number) == wanted(feed, list, number) })
}

spec fn wanted(feed: Feed, list: Choice, number: Int) -> Station? {
  if list.has(number) { feed.get(number) } else { none }
}

// A packet gives me the current values of stations on my list, and only makes me forget any others.
pub fn only_my_stations_are_sent(
  edit feed: Feed,
  choice: Choice,
  share: Percent,
  events: [Event],
  size: PacketSize,
) -> ProofOnly<Bool> {
  claim succeeds and result

  var mirror = Mirror.new()
  me = join_and_play(edit feed, choice, share, edit mirror, events)
  spec list = my_list(choice, events, feed.station_count())
  sent = receive(edit feed, me, edit mirror, size)
  proof_only(every number in sent { mirror.get(number) == wanted(feed, list, number) })
}

// After a packet, my mirror has the full picture just if it holds every station on my list. Whether
// or not there was one to send, it's caught up just if my backlog is 0.
pub fn my_mirror_knows_how_it_stands(
  edit feed: Feed,
  choice: Choice,
  share: Percent,
  events: [Event],
  size: PacketSize,
) -> ProofOnly<Bool> {
  claim succeeds and result

  var mirror = Mirror.new()
  me = join_and_play(edit feed, choice, share, edit mirror, events)
  spec list = my_list(choice, events, feed.station_count())
  spec has_packet = not feed.queue(me).is_idle()
  _ = receive(edit feed, me, edit mirror, size)
  backlog = feed.backlog(me)
  spec knows_list = every number in 0..feed.station_count() {
    not list.has(number) or mirror.get(number) is not none
  }

  proof_only(
    mirror.is_caught_up == (backlog == 0)
      and mirror.station_count() == feed.station_count()
      and (not has_packet or mirror.has_full_picture() == knows_list)
  )
}

// When a station changes, even for the hundredth time, everything in my queue stays where it is.
pub fn change_moves_nothing(edit feed: Feed, me: Subscriber, number: Int, state: Station) {
  claim if (old feed).has(me) {
    feed.has(me)
      and (old feed).queue(me).waiting.is_prefix_of(feed.queue(me).waiting)
      and (old feed).queue(me).urgent.is_prefix_of(feed.queue(me).urgent)
  }

  feed.publish(number, state)
}

// If riders could take a bike at a station on my list, or leave one, and now can't, it's urgent.
pub fn bad_news_is_urgent(edit feed: Feed, me: Subscriber, number: u16, state: Station) {
  claim if (old feed).has(me)
      and (old feed).queue(me).is_listed(number)
      and (old feed).get(number) is some(before)
      and is_bad_news(before, state) {
    feed.has(me) and feed.queue(me).urgent.has(number)
  }

  feed.publish(number, state)
}

spec fn is_bad_news(before: Station, after: Station) -> Bool {
  (can_take_bike(before) and not can_take_bike(after))
    or (can_leave_bike(before) and not can_leave_bike(after))
}

spec fn can_take_bike(station: Station) -> Bool {
  station.is_open and station.bikes + station.ebikes > 0
}

spec fn can_leave_bike(station: Station) -> Bool { station.is_open and station.free_docks > 0 }

// Whatever has happened, if my mirror says that riders can take a bike at a station on my list, or
// leave one, and they can't, then that station is urgent.
pub fn false_hope_is_urgent(
  edit feed: Feed,
  choice: Choice,
  share: Percent,
  events: [Event],
) -> ProofOnly<Bool> {
  claim succeeds and result

  var mirror = Mirror.new()
  me = join_and_play(edit feed, choice, share, edit mirror, events)
  spec list = my_list(choice, events, feed.station_count())
  proof_only(
    every number: u16 {
      if list.has(number)
          and mirror.get(number) is some(shown)
          and feed.get(number) is some(actual)
          and is_bad_news(shown, actual) {
        feed.queue(me).urgent.has(number)
      }
    }
  )
}

// A new list leaves what's waiting in order, and ahead of all that it adds, apart from stations
// that it drops before they were sent. A station on both lists has the same fields waiting, if any.
// A new one waits whole. The urgent order only loses those that were dropped, and only gains, at
// the back, those that are listed again while their notice waits and are empty, full or closed.
pub fn new_list_keeps_places(edit feed: Feed, me: Subscriber, choice: Choice) {
  claim if succeeds {
    (old feed).has(me)
      and feed.has(me)
      and is_relisted(feed.queue(me), (old feed).queue(me), choice)
      and keeps_places(feed.queue(me), (old feed).queue(me), choice)
      and has_right_urgent(feed.queue(me), (old feed).queue(me), choice, feed.values())
  }

  choose(edit feed, me, choice)
  proof choice_relists((old feed).queue(me), choice, feed.values())
  proof choice_keeps_places((old feed).queue(me), choice, feed.values())
}

// Whether just the chosen stations are listed, the new ones wait whole, and the rest of them have
// the same fields waiting as before.
spec fn is_relisted(after: Queue, before: Queue, choice: Choice) -> Bool {
  has_same_stream(after, before) and every station in 0..before.masks.size {
    was = before.standing(station)
    after.standing(station) == Standing { ..was, is_listed: choice.has(station) }
      and if choice.has(station) {
        after.masks[station] == if was.is_listed { before.masks[station] } else { all_fields }
      }
  }
}

spec fn keeps_places(after: Queue, before: Queue, choice: Choice) -> Bool {
  staying =
    before.waiting.filter(station => choice.has(station) or before.standing(station).is_sent)
  staying.is_prefix_of(after.waiting)
    and before.urgent.filter(station => choice.has(station)).is_prefix_of(after.urgent)
}

spec fn has_right_urgent(after: Queue, before: Queue, choice: Choice, current: [Values]) -> Bool {
  every station: u16 {
    after.urgent.has(station)
      == (choice.has(station)
        and (before.urgent.has(station) or before.is_urgent_if_listed(station, current)))
  }
}

// A station with n others ahead of it reaches me within n + 1 packets, whatever happens meanwhile,
// unless I drop it before it was ever sent. That goes for a notice too.
pub fn no_station_waits_for_ever(
  edit feed: Feed,
  choice: Choice,
  share: Percent,
  earlier: [Event],
  station: u16,
  later: [Event],
) -> ProofOnly<Bool> {
  claim succeeds and result

  var mirror = Mirror.new()
  me = join_and_play(edit feed, choice, share, edit mirror, earlier)
  spec waiting = feed.queue(me).waiting
  spec var packets_without_it = 0
  spec var has_arrived = false
  spec var is_withdrawn = false
  for event in later {
    invariant if waiting.has(station) and not has_arrived and not is_withdrawn {
      feed.queue(me).waiting.has(station)
        and ahead_of(station, feed.queue(me).waiting) + packets_without_it
          <= ahead_of(station, waiting)
    }

    spec before = feed.queue(me)
    spec current = feed.values()
    sent = play(edit feed, me, edit mirror, event)
    spec has_arrived = has_arrived or sent.has(station)
    if event is :receive(size) {
      proof packet_moves_it_up(before, current, size, station)
      spec packets_without_it += 1
    }

    proof choice_event_moves_nothing_back(before, event, current, station)
    spec is_withdrawn = is_withdrawn or withdraws(event, before, station)
  }

  proof_only(
    not waiting.has(station)
      or has_arrived
      or is_withdrawn
      or packets_without_it <= ahead_of(station, waiting)
  )
}

spec fn withdraws(event: Event, queue: Queue, station: u16) -> Bool {
  event is :choose(choice)
    and choice.is_valid(queue.masks.size)
    and not choice.has(station)
    and not queue.standing(station).is_sent
}

spec fn ahead_of(station: u16, waiting: [u16]) -> Int { waiting.find(station) else waiting.size }

// After any requested station, my packet starts with the urgent ones, in the order that they became
// so, as far as the share that I asked for allows. The requested one uses none of it. One that's
// too big to go first even by itself holds back none of the others. The rest of the packet goes
// strictly by waiting order.
pub fn urgent_go_first_within_their_share(
  edit feed: Feed,
  choice: Choice,
  share: Percent,
  events: [Event],
  size: PacketSize,
) -> ProofOnly<Bool> {
  claim succeeds and result

  var mirror = Mirror.new()
  me = join_and_play(edit feed, choice, share, edit mirror, events)
  spec queue = feed.queue(me)
  spec current = feed.values()
  spec asked = queue.sent_on_request(current, size)
  spec urgent = queue.sent_as_urgent(current, size)
  spec able = able_to_go_as_urgent(queue, current, size, share)
  sent = receive(edit feed, me, edit mirror, size)

  proof urgent_are_the_most_allowed(queue, current, size)
  proof_only(
    (asked + urgent).is_prefix_of(sent)
      and (asked == [] or (queue.requested is some(station) and asked == [station]))
      and urgent.is_prefix_of(able)
      and queue.bytes(urgent, current).size * 100 <= queue.room(size) * share
      and (urgent == able or is_too_much(able[..urgent.size + 1], queue, current, size, share))
      and sent[asked.size + urgent.size..].is_prefix_of(without(queue.waiting, asked + urgent))
  )
}

spec fn able_to_go_as_urgent(queue: Queue, current: [Values], size: Int, share: Int) -> [u16] {
  without(queue.urgent, queue.sent_on_request(current, size))
    .filter(station => not is_too_much([station], queue, current, size, share))
}

// Whether these records would pass the share, or keep the one that has waited longest out of a
// packet that starts with the requested one.
spec fn is_too_much(
  stations: [u16],
  queue: Queue,
  current: [Values],
  size: Int,
  share: Int,
) -> Bool {
  oldest = queue.waiting.first() else return false
  others = if queue.requested == oldest { stations } else { joined(stations, oldest) }
  queue.bytes(stations, current).size * 100 > queue.room(size) * share
    or queue.answer(current, size).size + queue.bytes(others, current).size > queue.room(size)
}

// My request is open from when it's accepted until its station is sent or dropped, or I ask for
// another. Nothing else opens or ends one, such as a resync or somebody else's request.
pub fn request_stays_open(
  edit feed: Feed,
  choice: Choice,
  share: Percent,
  events: [Event],
  event: Event,
) -> ProofOnly<Bool> {
  claim succeeds and result

  var mirror = Mirror.new()
  me = join_and_play(edit feed, choice, share, edit mirror, events)
  spec before = feed.queue(me)
  sent = play(edit feed, me, edit mirror, event)
  proof_only(feed.queue(me).requested == open_request(before, me, event, sent))
}

spec fn open_request(before: Queue, me: Subscriber, event: Event, sent: [u16]) -> u16? {
  if event is :request(asker, number)
      and asker == me
      and before.has_station(number)
      and before.is_listed(number) {
    return u16(number)
  }

  station = before.requested else return none
  is_left_out =
    event is :choose(choice) and choice.is_valid(before.masks.size) and not choice.has(station)
  if is_left_out or sent.has(station) { none } else { station }
}

// The station that I've asked for is waiting, and arrives with its current values in any turn. It's
// first in my packet, and whole, if there's room for that beside the oldest, as there always is in
// 35 bytes. No packet carries a station twice.
pub fn requested_station_goes_first(
  edit feed: Feed,
  choice: Choice,
  share: Percent,
  events: [Event],
  size: PacketSize,
) -> ProofOnly<Bool> {
  claim succeeds and result

  var mirror = Mirror.new()
  me = join_and_play(edit feed, choice, share, edit mirror, events)
  spec queue = feed.queue(me)
  spec current = feed.values()
  sent = receive(edit feed, me, edit mirror, size)

  proof_only(
    has_no_repeats(sent)
      and if queue.requested is some(station) {
        queue.waiting.has(station)
          and (if sent.has(station) { mirror.get(station) == feed.get(station) })
          and if size >= 35 or fits_whole_beside_oldest(station, queue, current, size) {
            sent.first() == station
              and queue.records(current, size)[0].content == :fields(all_fields)
          }
      }
  )
}

spec fn fits_whole_beside_oldest(station: u16, queue: Queue, current: [Values], size: Int) -> Bool {
  oldest = queue.waiting.first() else return true
  other = if oldest == station { 0 } else { queue.record(oldest, current).bytes().size }
  whole_record(station, current).bytes().size + other <= queue.room(size)
}

// Asking for a station moves nothing in my queue, and makes no waiting record bigger.
pub fn asking_changes_no_record(edit feed: Feed, me: Subscriber, number: Int) {
  claim if (old feed).has(me) {
    before = (old feed).queue(me)
    feed.has(me)
      and before.waiting.is_prefix_of(feed.queue(me).waiting)
      and before.urgent == feed.queue(me).urgent
      and every station in before.waiting {
        feed.queue(me).record(station, feed.values()) == before.record(station, (old feed).values())
      }
  }

  feed.request(me, number)
}

// The rest of this file plays the events.

fn join_and_play(
  edit feed: Feed,
  choice: Choice,
  share: Percent,
  edit mirror: Mirror,
  events: [Event],
) -> Subscriber {
  proved require mirror == Mirror.new()

  claim succeeds and feed.has(result) and is_in_step(mirror, feed.queue(result), feed.values())
  claim succeeds and feed.queue(result).urgent_share == share
  claim succeeds and lists_just(feed.queue(result), my_list(choice, events, feed.station_count()))

  me = join(edit feed, choice, share, mirror)
  for done, event in events {
    // Whatever my mirror lacks is still queued, so once the queue is empty it lacks nothing.
    invariant feed.has(me) and is_in_step(mirror, feed.queue(me), feed.values())

    // The feed's idea of my list is always the last one that it accepted from me.
    invariant lists_just(feed.queue(me), my_list(choice, events[..done], feed.station_count()))

    _ = play(edit feed, me, edit mirror, event)
  }

  me
}

// If my list is refused, I join without one.
fn join(edit feed: Feed, choice: Choice, share: Percent, mirror: Mirror) -> Subscriber {
  proved require mirror == Mirror.new()

  claim feed.has(result) and is_in_step(mirror, feed.queue(result), feed.values())
  claim feed.queue(result).urgent_share == share and feed.queue(result).requested is none
  claim lists_just(feed.queue(result), my_list(choice, [], feed.station_count()))

  spec empty = Queue.empty(feed.station_count(), share)
  proof listing_each(empty, range_list(0, feed.station_count()), feed.values())
  :only(numbers) = choice else return feed.subscribe(share)
  proof listing_each(empty, numbers, feed.values())
  feed.subscribe_to(numbers, share) catch _ { feed.subscribe(share) }
}

spec fn lists_just(queue: Queue, list: Choice) -> Bool {
  every number in 0..queue.masks.size { queue.is_listed(number) == list.has(number) }
}

spec fn has_same_list(after: Queue, before: Queue) -> Bool {
  every number in 0..before.masks.size { after.is_listed(number) == before.is_listed(number) }
}

spec fn with_choice(queue: Queue, choice: Choice, current: [Values]) -> Queue {
  :only(numbers) = choice else return queue.with_all_listed(current)
  queue.with_list(numbers, current)
}

// Returns the stations that I was sent.
fn play(
  edit feed: Feed,
  me: Subscriber,
  edit mirror: Mirror,
  event: Event,
) -> ProofOnly<List<u16>> {
  proved require feed.has(me) and is_in_step(mirror, feed.queue(me), feed.values())

  spec before = (old feed).queue(me)
  claim succeeds and feed.has(me) and is_in_step(mirror, feed.queue(me), feed.values())
  claim feed.queue(me).urgent_share == before.urgent_share
  claim feed.station_count() == (old feed).station_count()
  claim succeeds and feed.queue(me).requested == open_request(before, me, event, result)
  claim if event is :choose(choice) and choice.is_valid(feed.station_count()) {
    lists_just(feed.queue(me), choice)
  } else {
    has_same_list(feed.queue(me), before)
  }

  claim succeeds
    and if event is :receive(size) {
      result == before.sent((old feed).values(), size)
        and feed.queue(me).waiting == without(before.waiting, result)
    } else if event is :choose(choice) and choice.is_valid(feed.station_count()) {
      feed.queue(me) == with_choice(before, choice, feed.values())
    } else {
      before.waiting.is_prefix_of(feed.queue(me).waiting)
    }

  match event {
    :publish(number, state) => publish(edit feed, me, mirror, number, state)
    :subscribe(:all, share) => _ = feed.subscribe(share)
    :subscribe(:only(numbers), share) => _ = feed.subscribe_to(numbers, share) catch _ { me }
    :choose(choice) => {
      choose(edit feed, me, choice) catch _ { return proof_only([]) }
      proof choice_relists(before, choice, feed.values())
      proof choice_keeps_request(before, choice, feed.values())
      proof choice_keeps_places(before, choice, feed.values())
      proof choice_keeps_step(mirror, before, feed.queue(me), feed.values(), choice)
    }
    :choose_for_other(other, choice) => if other != me {
      choose(edit feed, other, choice) catch _ {}
    }
    :unsubscribe_other(other) => if other != me {
      feed.unsubscribe(other) catch _ {}
    }
    :resync(anyone) => feed.resync(anyone) catch _ {}
    :request(anyone, number) => feed.request(anyone, number) catch _ {}
    :fill_for_other(other, size) => if other != me {
      var buffer = List.filled(size, u8(0))
      _ = feed.fill_packet(other, edit buffer) catch _ { 0 }
    }
    :receive(size) => return receive(edit feed, me, edit mirror, size)
  }

  proof_only([])
}

fn choose(edit feed: Feed, subscriber: Subscriber, choice: Choice) {
  claim fails == (not (old feed).has(subscriber) or not choice.is_valid((old feed).station_count()))
  claim if succeeds {
    feed.has(subscriber)
      and feed.queue(subscriber) == with_choice((old feed).queue(subscriber), choice, feed.values())
  } else {
    identical(feed, old feed)
  }

  claim feed.differs_only_for(subscriber, old feed)

  match choice {
    :all => feed.choose_all_stations(subscriber)
    :only(numbers) => feed.choose_stations(subscriber, numbers)
  }
}

fn publish(edit feed: Feed, me: Subscriber, mirror: Mirror, number: Int, state: Station) {
  proved require feed.has(me) and is_in_step(mirror, feed.queue(me), feed.values())

  claim feed.has(me) and is_in_step(mirror, feed.queue(me), feed.values())
  claim (old feed).queue(me).waiting.is_prefix_of(feed.queue(me).waiting)
  claim feed.queue(me).urgent_share == (old feed).queue(me).urgent_share
  claim feed.station_count() == (old feed).station_count()
  claim feed.queue(me).standings == (old feed).queue(me).standings
  claim feed.queue(me).requested == (old feed).queue(me).requested

  feed.publish(number, state) catch _ { return }
  prove feed.values() == (old feed).values().with_item_at(number, state.values())
  proof publish_keeps_step(
    mirror,
    (old feed).queue(me),
    (old feed).values(),
    u16(number),
    from_values((old feed).values()[number]),
    state,
  )
}

// Carries one packet to my mirror, and returns its stations. What it says of them is true now.
fn receive(
  edit feed: Feed,
  me: Subscriber,
  edit mirror: Mirror,
  size: PacketSize,
) -> ProofOnly<List<u16>> {
  proved require feed.has(me) and is_in_step(mirror, feed.queue(me), feed.values())

  spec before = (old feed).queue(me)
  spec current = (old feed).values()
  claim succeeds and result == before.sent(current, size)
  claim succeeds and every number in result {
    mirror.get(number) == if before.is_listed(number) { feed.get(number) } else { none }
  }

  claim mirror.is_caught_up == (feed.queue(me).waiting.size == 0)
  claim mirror.station_count() == feed.station_count()
  claim if not before.is_idle() {
    mirror.has_full_picture() == every number in 0..feed.station_count() {
      not before.is_listed(number) or mirror.get(number) is not none
    }
  }

  claim if not before.is_idle() { mirror.has_full_picture() or not mirror.is_caught_up }
  claim has_same_list(feed.queue(me), before)

  claim feed.has(me)
    and feed.values() == current
    and feed.queue(me) == before.after_packet(current, size)
  claim is_in_step(mirror, feed.queue(me), current)

  var buffer = List.filled(size, u8(0))
  used = feed.fill_packet(me, edit buffer)
  if used == 0 { return proof_only([]) }

  spec sent = before.sent(current, size)
  spec header = before.header(sent)
  spec records = before.records(current, size)
  proof is_acceptable(mirror, before, current, size)
  stations = accept(edit mirror, buffer[..used], proof_only(header), proof_only(records))
  proof stays_in_step(old mirror, mirror, before, current, size)
  proof flag_is_right(mirror, feed.queue(me), current)
  stations
}

// Returns the packet's own stations, with which the mirror's report begins.
fn accept(
  edit mirror: Mirror,
  packet: [u8],
  header: ProofOnly<Header>,
  records: ProofOnly<List<Record>>,
) -> ProofOnly<List<u16>> {
  proved require packet == header.bytes() + records_bytes(records) and records.size <= 65_535
  proved require may_come_next(mirror, header)
    and are_usable(records, starting_point(mirror, header))

  claim succeeds and result == records.map(record => record.station)
  claim is_update(starting_point(old mirror, header), known_stations(mirror), records)
  claim is_next(mirror, header.sequence +% 1)
  claim mirror.is_caught_up == header.is_drained and holds_list(mirror) == header.holds_list

  report = mirror.apply(packet)
  proof_only(report[..records.size])
}
