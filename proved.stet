// The feed's promises, proved of a real Feed and a real Mirror through any run of events. This file
// is only here for its proofs, and the package's users can't import it.

part proofs/in_step, proofs/turns

import ./dockfeed { Feed, Mirror, Percent, Station, Subscriber, min_packet_size }
import ./core/mirror as mirrors {
  are_usable, is_next, is_update, known_stations, starting_point, takes_picture, may_come_next,
}
import ./core/queue { Queue }
import ./core/rings { has_no_repeats, joined, without, without_first }
import ./core/station {
  Mask, Values, all_fields, field_count, from_values, has_field, is_open_field,
}
import ./core/wire { records_bytes }

pub type PacketSize = Size where it >= min_packet_size

// All that can happen to a feed while I'm subscribed to it, including calls that it refuses.
pub type Event =
  | publish(Int, Station)
  | subscribe(Percent)
  | unsubscribe_other(Subscriber)
  | resync(Subscriber)
  | fill_for_other(Subscriber, Size)
  | receive(PacketSize)

// I join any feed, at any time. My mirror accepts each packet, and once my queue has drained, it
// holds exactly the current state.
pub fn drained_mirror_is_exact(
  edit feed: Feed,
  share: Percent,
  events: [Event],
) -> ProofOnly<Bool> {
  claim succeeds and result

  var mirror = Mirror.new()
  me = join_and_play(edit feed, share, edit mirror, events)
  if feed.backlog(me) > 0 { return proof_only(true) }
  proof_only(every number: Int { mirror.get(number) == feed.get(number) })
}

// When a station changes, even for the hundredth time, everything in my queue stays where it is.
pub fn change_moves_nothing(edit feed: Feed, me: Subscriber, number: Int, state: Station) {
  claim if (old feed).has(me) {
    feed.has(me)
      and (old feed).queue(me).waiting.is_prefix_of(feed.queue(me).waiting)
      and (old feed).queue(me).urgent.is_prefix_of(feed.queue(me).urgent)
  }

  feed.publish(number, state)
}

// A station with n others ahead of it reaches me within n + 1 packets, whatever happens meanwhile.
pub fn no_station_waits_for_ever(
  edit feed: Feed,
  share: Percent,
  earlier: [Event],
  station: u16,
  later: [Event],
) -> ProofOnly<Bool> {
  claim succeeds and result

  var mirror = Mirror.new(), packets_without_it = 0
  me = join_and_play(edit feed, share, edit mirror, earlier)
  spec waiting = feed.queue(me).waiting
  for event in later {
    invariant if waiting.has(station) {
      feed.queue(me).waiting.has(station)
        and ahead_of(station, feed.queue(me).waiting) + packets_without_it
          <= ahead_of(station, waiting)
    }

    spec before = feed.queue(me)
    spec current = feed.values()
    if play(edit feed, me, edit mirror, event).has(station) { return proof_only(true) }
    if event is :receive(size) {
      proof packet_moves_it_up(before, current, size, station)
      packets_without_it += 1
    }
  }

  proof_only(not waiting.has(station) or packets_without_it <= ahead_of(station, waiting))
}

spec fn ahead_of(station: u16, waiting: [u16]) -> Int { waiting.find(station) else waiting.size }

// My packet starts with the stations that have become empty or full, in the order that they did, as
// far as the share that I asked for allows. One that's too big to go first even by itself holds
// back none of the others. The rest of the packet goes strictly by waiting order.
pub fn urgent_go_first_within_their_share(
  edit feed: Feed,
  share: Percent,
  events: [Event],
  size: PacketSize,
) -> ProofOnly<Bool> {
  claim succeeds and result

  var mirror = Mirror.new()
  me = join_and_play(edit feed, share, edit mirror, events)
  spec queue = feed.queue(me)
  spec current = feed.values()
  spec first = queue.sent_first(current, size)
  spec able = able_to_go_first(queue, current, size, share)
  sent = receive(edit feed, me, edit mirror, size)

  proof first_is_the_most_allowed(queue, current, size)
  proof_only(
    first.is_prefix_of(sent)
      and first.is_prefix_of(able)
      and queue.bytes(first, current).size * 100 <= queue.room(size) * share
      and (first == able or is_too_much(able[..first.size + 1], queue, current, size, share))
      and sent[first.size..].is_prefix_of(without(queue.waiting, first))
  )
}

spec fn able_to_go_first(queue: Queue, current: [Values], size: Int, share: Int) -> [u16] {
  queue.urgent.filter(station => not is_too_much([station], queue, current, size, share))
}

// Whether these records would pass the share, or keep the one that has waited longest out of the
// packet.
spec fn is_too_much(
  stations: [u16],
  queue: Queue,
  current: [Values],
  size: Int,
  share: Int,
) -> Bool {
  oldest = queue.waiting.first() else return false
  queue.bytes(stations, current).size * 100 > queue.room(size) * share
    or queue.bytes(joined(stations, oldest), current).size > queue.room(size)
}

// The rest of this file plays the events.

fn join_and_play(
  edit feed: Feed,
  share: Percent,
  edit mirror: Mirror,
  events: [Event],
) -> Subscriber {
  proved require mirror == Mirror.new()

  claim succeeds and feed.has(result) and is_in_step(mirror, feed.queue(result), feed.values())
  claim succeeds and feed.queue(result).urgent_share == share

  me = feed.subscribe(share)
  for event in events {
    // Whatever my mirror lacks is still queued, so once the queue is empty it lacks nothing.
    invariant feed.has(me) and is_in_step(mirror, feed.queue(me), feed.values())

    _ = play(edit feed, me, edit mirror, event)
  }

  me
}

// Returns the stations that I was sent.
fn play(edit feed: Feed, me: Subscriber, edit mirror: Mirror, event: Event) -> List<u16> {
  proved require feed.has(me) and is_in_step(mirror, feed.queue(me), feed.values())

  spec before = (old feed).queue(me)
  claim succeeds and feed.has(me) and is_in_step(mirror, feed.queue(me), feed.values())
  claim feed.queue(me).urgent_share == before.urgent_share
  claim succeeds
    and if event is :receive(size) {
      result == before.sent((old feed).values(), size)
        and feed.queue(me).waiting == without(before.waiting, result)
    } else {
      before.waiting.is_prefix_of(feed.queue(me).waiting)
    }

  match event {
    :publish(number, state) => publish(edit feed, me, mirror, number, state)
    :subscribe(share) => _ = feed.subscribe(share)
    :unsubscribe_other(other) => if other != me {
      feed.unsubscribe(other) catch _ {}
    }
    :resync(anyone) => feed.resync(anyone) catch _ {}
    :fill_for_other(other, size) => if other != me {
      var buffer = List.filled(size, u8(0))
      _ = feed.fill_packet(other, edit buffer) catch _ { 0 }
    }
    :receive(size) => return receive(edit feed, me, edit mirror, size)
  }

  []
}

fn publish(edit feed: Feed, me: Subscriber, mirror: Mirror, number: Int, state: Station) {
  proved require feed.has(me) and is_in_step(mirror, feed.queue(me), feed.values())

  claim feed.has(me) and is_in_step(mirror, feed.queue(me), feed.values())
  claim (old feed).queue(me).waiting.is_prefix_of(feed.queue(me).waiting)
  claim feed.queue(me).urgent_share == (old feed).queue(me).urgent_share

  feed.publish(number, state) catch _ { return }
  prove feed.values() == (old feed).values().with_item_at(number, state.values())
  proof report_keeps_step(
    mirror,
    (old feed).queue(me),
    (old feed).values(),
    u16(number),
    from_values((old feed).values()[number]),
    state,
  )
}

// Carries one packet to my mirror, and returns its stations. What it says of them is true now.
fn receive(edit feed: Feed, me: Subscriber, edit mirror: Mirror, size: PacketSize) -> List<u16> {
  proved require feed.has(me) and is_in_step(mirror, feed.queue(me), feed.values())

  spec before = (old feed).queue(me)
  spec current = (old feed).values()
  claim succeeds and result == before.sent(current, size)
  claim succeeds and every number in result { mirror.get(number) == feed.get(number) }
  claim if not before.is_idle() { mirror.is_caught_up == (feed.queue(me).waiting.size == 0) }
  claim if not before.is_idle() {
    mirror.station_count() == feed.station_count()
      and (mirror.has_full_picture() or not mirror.is_caught_up)
  }

  claim feed.has(me)
    and feed.values() == current
    and feed.queue(me) == before.after_packet(current, size)
  claim is_in_step(mirror, feed.queue(me), current)

  var buffer = List.filled(size, u8(0))
  used = feed.fill_packet(me, edit buffer)
  if used == 0 { return [] }

  spec sent = before.sent(current, size)
  spec header = before.header(sent)
  spec records = before.records(sent, current)
  proof is_acceptable(mirror, before, current, size)
  prove buffer[..used] == header.bytes() + records_bytes(records)
  prove wire.read_header(buffer[..used]) == header
  stations = mirror.apply(buffer[..used])
  proof stays_in_step(old mirror, mirror, before, current, sent)
  stations
}
