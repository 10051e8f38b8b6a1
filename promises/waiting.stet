// A waiting station keeps its place, and its turn comes.

part of proved

// When a station changes, even for the hundredth time, everything in my queue stays where it is.
pub fn change_moves_nothing(edit feed: Feed, me: Subscriber, number: Int, state: Station) {
  claim if (old feed).has(me) {
    feed.has(me)
      and (old feed).queue(me).waiting.is_prefix_of(feed.queue(me).waiting)
      and (old feed).queue(me).urgent.is_prefix_of(feed.queue(me).urgent)
  }

  feed.publish(number, state)
}

// A station with n others ahead of it reaches me within n + 1 packets, whatever happens meanwhile,
// unless I drop it before it was ever sent. That goes for a notice too.
pub fn no_station_waits_for_ever(
  edit feed: Feed,
  choice: Choice,
  share: Percent,
  earlier: [Event],
  station: u16,
  later: [Event],
) -> ProofOnly<Bool> {
  claim succeeds and result

  var mirror = Mirror.new()
  me = join_and_play(edit feed, choice, share, edit mirror, earlier)
  spec waiting = feed.queue(me).waiting
  spec var packets_without_it = 0
  spec var has_arrived = false
  spec var is_withdrawn = false
  for event in later {
    invariant if waiting.has(station) and not has_arrived and not is_withdrawn {
      feed.queue(me).waiting.has(station)
        and ahead_of(station, feed.queue(me).waiting) + packets_without_it
          <= ahead_of(station, waiting)
    }

    spec before = feed.queue(me)
    spec current = feed.values()
    sent = play(edit feed, me, edit mirror, event)
    spec has_arrived = has_arrived or sent.has(station)
    if event is :receive(size) {
      proof packet_moves_it_up(before, current, size, station)
      spec packets_without_it += 1
    }

    if event is :choose(list) {
      proof choice_moves_nothing_back(before, list, current, station)
    }

    // Between packets, nothing moves it back. Saying so makes the proof four times as quick.
    prove if before.waiting.has(station)
        and not sent.has(station)
        and not withdraws(event, before, station)
        and event is not :receive(_) {
      feed.queue(me).waiting.has(station)
        and ahead_of(station, feed.queue(me).waiting) <= ahead_of(station, before.waiting)
    }

    spec is_withdrawn = is_withdrawn or withdraws(event, before, station)
  }

  proof_only(
    not waiting.has(station)
      or has_arrived
      or is_withdrawn
      or packets_without_it <= ahead_of(station, waiting)
  )
}

spec fn withdraws(event: Event, queue: Queue, station: u16) -> Bool {
  event is :choose(choice)
    and choice.is_valid(queue.masks.size)
    and not choice.has(station)
    and not queue.standing(station).is_sent
}

spec fn ahead_of(station: u16, waiting: [u16]) -> Int { waiting.find(station) else waiting.size }
