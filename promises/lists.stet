// What replacing my list does to my queue.

part of proved

// A new list leaves what's waiting in order, and ahead of all that it adds, apart from stations
// that it drops before they were sent. A station on both lists has the same fields waiting, if any.
// A new one waits whole. The urgent order only loses those that were dropped, and only gains, at
// the back, those that are listed again while their notice waits and are empty, full or closed.
pub fn new_list_keeps_places(edit feed: Feed, me: Subscriber, choice: Choice) {
  claim if succeeds {
    (old feed).has(me)
      and feed.has(me)
      and has_new_list(feed.queue(me), (old feed).queue(me), choice)
      and keeps_places(feed.queue(me), (old feed).queue(me), choice)
      and has_right_urgent(feed.queue(me), (old feed).queue(me), choice, feed.values())
  }

  choose(edit feed, me, choice)
  proof choosing((old feed).queue(me), choice, feed.values())
}

// Whether just the chosen stations are listed, the new ones wait whole, and the rest of them have
// the same fields waiting as before.
spec fn has_new_list(after: Queue, before: Queue, choice: Choice) -> Bool {
  has_same_stream(after, before) and every station in 0..before.masks.size {
    was = before.standing(station)
    after.standing(station) == Standing { ..was, is_listed: choice.has(station) }
      and if choice.has(station) {
        after.masks[station] == if was.is_listed { before.masks[station] } else { all_fields }
      }
  }
}

spec fn has_same_stream(after: Queue, before: Queue) -> Bool {
  after.masks.size == before.masks.size
    and after.standings.size == before.standings.size
    and after.urgent_share == before.urgent_share
    and after.sequence == before.sequence
    and after.starts_picture == before.starts_picture
    and after.promised_more == before.promised_more
}

spec fn keeps_places(after: Queue, before: Queue, choice: Choice) -> Bool {
  staying =
    before.waiting.filter(station => choice.has(station) or before.standing(station).is_sent)
  staying.is_prefix_of(after.waiting)
    and before.urgent.filter(station => choice.has(station)).is_prefix_of(after.urgent)
}

spec fn has_right_urgent(after: Queue, before: Queue, choice: Choice, current: [Values]) -> Bool {
  every station: u16 {
    after.urgent.has(station)
      == (choice.has(station)
        and (before.urgent.has(station) or before.is_urgent_if_listed(station, current)))
  }
}
