// Which stations are urgent, and how far they go first.

part of proved

// If riders could take a bike at a station on my list, or leave one, and now can't, it's urgent.
pub fn bad_news_is_urgent(edit feed: Feed, me: Subscriber, number: u16, state: Station) {
  claim if (old feed).has(me)
      and (old feed).queue(me).is_listed(number)
      and (old feed).get(number) is some(before)
      and is_bad_news(before, state) {
    feed.has(me) and feed.queue(me).urgent.has(number)
  }

  feed.publish(number, state)
}

spec fn is_bad_news(before: Station, after: Station) -> Bool {
  (can_take_bike(before) and not can_take_bike(after))
    or (can_leave_bike(before) and not can_leave_bike(after))
}

spec fn can_take_bike(station: Station) -> Bool {
  station.is_open and station.bikes + station.ebikes > 0
}

spec fn can_leave_bike(station: Station) -> Bool { station.is_open and station.free_docks > 0 }

// Whatever has happened, if my mirror says that riders can take a bike at a station on my list, or
// leave one, and they can't, then that station is urgent.
pub fn false_hope_is_urgent(
  edit feed: Feed,
  choice: Choice,
  share: Percent,
  events: [Event],
) -> ProofOnly<Bool> {
  claim succeeds and result

  var mirror = Mirror.new()
  me = join_and_play(edit feed, choice, share, edit mirror, events)
  spec list = my_list(choice, events, feed.station_count())
  proof_only(
    every number: u16 {
      if list.has(number)
          and mirror.get(number) is some(shown)
          and feed.get(number) is some(actual)
          and is_bad_news(shown, actual) {
        feed.queue(me).urgent.has(number)
      }
    }
  )
}

// After any requested station, my packet starts with the urgent ones, in the order that they became
// so, as far as the share that I asked for allows. The requested one uses none of it. One that's
// too big to go first even by itself holds back none of the others. The rest of the packet goes
// strictly by waiting order.
pub fn urgent_go_first_within_their_share(
  edit feed: Feed,
  choice: Choice,
  share: Percent,
  events: [Event],
  size: PacketSize,
) -> ProofOnly<Bool> {
  claim succeeds and result

  var mirror = Mirror.new()
  me = join_and_play(edit feed, choice, share, edit mirror, events)
  spec queue = feed.queue(me)
  spec current = feed.values()
  spec asked = queue.sent_on_request(current, size)
  spec urgent = queue.sent_as_urgent(current, size)
  spec able = able_to_go_as_urgent(queue, current, size, share)
  sent = receive(edit feed, me, edit mirror, size)

  proof urgent_are_the_most_allowed(queue, current, size)
  proof_only(
    (asked + urgent).is_prefix_of(sent)
      and (asked == [] or (queue.requested is some(station) and asked == [station]))
      and urgent.is_prefix_of(able)
      and queue.bytes(urgent, current).size * 100 <= queue.room(size) * share
      and (urgent == able or is_too_much(able[..urgent.size + 1], queue, current, size, share))
      and sent[asked.size + urgent.size..].is_prefix_of(without(queue.waiting, asked + urgent))
  )
}

spec fn able_to_go_as_urgent(queue: Queue, current: [Values], size: Int, share: Int) -> [u16] {
  without(queue.urgent, queue.sent_on_request(current, size))
    .filter(station => not is_too_much([station], queue, current, size, share))
}

// Whether these records would pass the share, or keep the one that has waited longest out of a
// packet that starts with the requested one.
spec fn is_too_much(
  stations: [u16],
  queue: Queue,
  current: [Values],
  size: Int,
  share: Int,
) -> Bool {
  oldest = queue.waiting.first() else return false
  others = if queue.requested == oldest { stations } else { joined(stations, oldest) }
  queue.bytes(stations, current).size * 100 > queue.room(size) * share
    or queue.answer(current, size).size + queue.bytes(others, current).size > queue.room(size)
}
