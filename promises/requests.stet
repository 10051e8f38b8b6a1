// What asking for a station does.

part of proved

// My request is open from when it's accepted until its station is sent or dropped, or I ask for
// another. Nothing else opens or ends one, such as a resync or somebody else's request.
pub fn request_stays_open(
  edit feed: Feed,
  choice: Choice,
  share: Percent,
  events: [Event],
  event: Event,
) -> ProofOnly<Bool> {
  claim succeeds and result

  var mirror = Mirror.new()
  me = join_and_play(edit feed, choice, share, edit mirror, events)
  spec before = feed.queue(me)
  sent = play(edit feed, me, edit mirror, event)
  proof_only(feed.queue(me).requested == open_request(before, me, event, sent))
}

spec fn open_request(before: Queue, me: Subscriber, event: Event, sent: [u16]) -> u16? {
  if event is :request(asker, number)
      and asker == me
      and before.has_station(number)
      and before.is_listed(number) {
    return u16(number)
  }

  station = before.requested else return none
  is_left_out =
    event is :choose(choice) and choice.is_valid(before.masks.size) and not choice.has(station)
  if is_left_out or sent.has(station) { none } else { station }
}

// The station that I've asked for is waiting, and arrives with its current values in any turn. It's
// first in my packet, and whole, if there's room for that beside the oldest, as there always is in
// 35 bytes. No packet carries a station twice.
pub fn requested_station_goes_first(
  edit feed: Feed,
  choice: Choice,
  share: Percent,
  events: [Event],
  size: PacketSize,
) -> ProofOnly<Bool> {
  claim succeeds and result

  var mirror = Mirror.new()
  me = join_and_play(edit feed, choice, share, edit mirror, events)
  spec queue = feed.queue(me)
  spec current = feed.values()
  sent = receive(edit feed, me, edit mirror, size)

  proof_only(
    has_no_repeats(sent)
      and if queue.requested is some(station) {
        queue.waiting.has(station)
          and (if sent.has(station) { mirror.get(station) == feed.get(station) })
          and if size >= 35 or fits_whole_beside_oldest(station, queue, current, size) {
            sent.first() == station
              and queue.records(current, size)[0].content == :fields(all_fields)
          }
      }
  )
}

spec fn fits_whole_beside_oldest(station: u16, queue: Queue, current: [Values], size: Int) -> Bool {
  oldest = queue.waiting.first() else return true
  other = if oldest == station { 0 } else { queue.record(oldest, current).bytes().size }
  whole_record(station, current).bytes().size + other <= queue.room(size)
}

// Asking for a station moves nothing in my queue, and makes no waiting record bigger.
pub fn asking_changes_no_record(edit feed: Feed, me: Subscriber, number: Int) {
  claim if (old feed).has(me) {
    before = (old feed).queue(me)
    feed.has(me)
      and before.waiting.is_prefix_of(feed.queue(me).waiting)
      and before.urgent == feed.queue(me).urgent
      and every station in before.waiting {
        feed.queue(me).record(station, feed.values()) == before.record(station, (old feed).values())
      }
  }

  feed.request(me, number)
}
