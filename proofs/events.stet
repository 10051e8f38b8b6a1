// Plays events on a real Feed and a real Mirror, for the promises.

part of proved

fn join_and_play(
  edit feed: Feed,
  choice: Choice,
  share: Percent,
  edit mirror: Mirror,
  events: [Event],
) -> Subscriber {
  proved require mirror == Mirror.new()

  claim succeeds and feed.has(result) and is_in_step(mirror, feed.queue(result), feed.values())
  claim succeeds and feed.queue(result).urgent_share == share
  claim succeeds and lists_just(feed.queue(result), my_list(choice, events, feed.station_count()))

  me = join(edit feed, choice, share, mirror)
  for done, event in events {
    // Whatever my mirror lacks is still queued, so once the queue is empty it lacks nothing.
    invariant feed.has(me) and is_in_step(mirror, feed.queue(me), feed.values())

    // The feed's idea of my list is always the last one that it accepted from me.
    invariant lists_just(feed.queue(me), my_list(choice, events[..done], feed.station_count()))

    _ = play(edit feed, me, edit mirror, event)
  }

  me
}

// If my list is refused, I join without one.
fn join(edit feed: Feed, choice: Choice, share: Percent, mirror: Mirror) -> Subscriber {
  proved require mirror == Mirror.new()

  claim feed.has(result) and is_in_step(mirror, feed.queue(result), feed.values())
  claim feed.queue(result).urgent_share == share and feed.queue(result).requested is none
  claim lists_just(feed.queue(result), my_list(choice, [], feed.station_count()))

  spec empty = Queue.empty(feed.station_count(), share)
  proof listing_each(empty, range_list(0, feed.station_count()), feed.values())
  :only(numbers) = choice else return feed.subscribe(share)
  proof listing_each(empty, numbers, feed.values())
  feed.subscribe_to(numbers, share) catch _ { feed.subscribe(share) }
}

spec fn lists_just(queue: Queue, list: Choice) -> Bool {
  every number in 0..queue.masks.size { queue.is_listed(number) == list.has(number) }
}

spec fn has_same_list(after: Queue, before: Queue) -> Bool {
  every number in 0..before.masks.size { after.is_listed(number) == before.is_listed(number) }
}

spec fn with_choice(queue: Queue, choice: Choice, current: [Values]) -> Queue {
  :only(numbers) = choice else return queue.with_all_listed(current)
  queue.with_list(numbers, current)
}

// Returns the stations that I was sent.
fn play(
  edit feed: Feed,
  me: Subscriber,
  edit mirror: Mirror,
  event: Event,
) -> ProofOnly<List<u16>> {
  proved require feed.has(me) and is_in_step(mirror, feed.queue(me), feed.values())

  spec before = (old feed).queue(me)
  claim succeeds and feed.has(me) and is_in_step(mirror, feed.queue(me), feed.values())
  claim feed.queue(me).urgent_share == before.urgent_share
  claim feed.station_count() == (old feed).station_count()
  claim succeeds and feed.queue(me).requested == open_request(before, me, event, result)
  claim if event is :choose(choice) and choice.is_valid(feed.station_count()) {
    lists_just(feed.queue(me), choice)
  } else {
    has_same_list(feed.queue(me), before)
  }

  claim succeeds
    and if event is :receive(size) {
      result == before.sent((old feed).values(), size)
        and feed.queue(me).waiting == without(before.waiting, result)
    } else if event is :choose(choice) and choice.is_valid(feed.station_count()) {
      feed.queue(me) == with_choice(before, choice, feed.values())
    } else {
      before.waiting.is_prefix_of(feed.queue(me).waiting)
    }

  match event {
    :publish(number, state) => publish(edit feed, me, mirror, number, state)
    :subscribe(:all, share) => _ = feed.subscribe(share)
    :subscribe(:only(numbers), share) => _ = feed.subscribe_to(numbers, share) catch _ { me }
    :choose(choice) => {
      choose(edit feed, me, choice) catch _ { return proof_only([]) }
      proof choosing(before, choice, feed.values())
      proof choice_keeps_step(mirror, before, feed.queue(me), feed.values(), choice)
    }
    :choose_for_other(other, choice) => if other != me {
      choose(edit feed, other, choice) catch _ {}
    }
    :unsubscribe_other(other) => if other != me {
      feed.unsubscribe(other) catch _ {}
    }
    :resync(anyone) => feed.resync(anyone) catch _ {}
    :request(anyone, number) => feed.request(anyone, number) catch _ {}
    :fill_for_other(other, size) => if other != me {
      var buffer = List.filled(size, u8(0))
      _ = feed.fill_packet(other, edit buffer) catch _ { 0 }
    }
    :receive(size) => return receive(edit feed, me, edit mirror, size)
  }

  proof_only([])
}

fn choose(edit feed: Feed, subscriber: Subscriber, choice: Choice) {
  claim fails == (not (old feed).has(subscriber) or not choice.is_valid((old feed).station_count()))
  claim if succeeds {
    feed.has(subscriber)
      and feed.queue(subscriber) == with_choice((old feed).queue(subscriber), choice, feed.values())
  } else {
    identical(feed, old feed)
  }

  claim feed.differs_only_for(subscriber, old feed)

  match choice {
    :all => feed.choose_all_stations(subscriber)
    :only(numbers) => feed.choose_stations(subscriber, numbers)
  }
}

fn publish(edit feed: Feed, me: Subscriber, mirror: Mirror, number: Int, state: Station) {
  proved require feed.has(me) and is_in_step(mirror, feed.queue(me), feed.values())

  claim feed.has(me) and is_in_step(mirror, feed.queue(me), feed.values())
  claim (old feed).queue(me).waiting.is_prefix_of(feed.queue(me).waiting)
  claim feed.queue(me).urgent_share == (old feed).queue(me).urgent_share
  claim feed.station_count() == (old feed).station_count()
  claim feed.queue(me).standings == (old feed).queue(me).standings
  claim feed.queue(me).requested == (old feed).queue(me).requested

  feed.publish(number, state) catch _ { return }
  prove feed.values() == (old feed).values().with_item_at(number, state.values())
  proof publish_keeps_step(
    mirror,
    (old feed).queue(me),
    (old feed).values(),
    u16(number),
    from_values((old feed).values()[number]),
    state,
  )
}

// Carries one packet to my mirror, and returns its stations. What it says of them is true now.
fn receive(
  edit feed: Feed,
  me: Subscriber,
  edit mirror: Mirror,
  size: PacketSize,
) -> ProofOnly<List<u16>> {
  proved require feed.has(me) and is_in_step(mirror, feed.queue(me), feed.values())

  spec before = (old feed).queue(me)
  spec current = (old feed).values()
  claim succeeds and result == before.sent(current, size)
  claim succeeds and every number in result {
    mirror.get(number) == if before.is_listed(number) { feed.get(number) } else { none }
  }

  claim mirror.is_caught_up == (feed.queue(me).waiting.size == 0)
  claim mirror.station_count() == feed.station_count()
  claim if not before.is_idle() {
    mirror.has_full_picture() == every number in 0..feed.station_count() {
      not before.is_listed(number) or mirror.get(number) is not none
    }
  }

  claim if not before.is_idle() { mirror.has_full_picture() or not mirror.is_caught_up }
  claim has_same_list(feed.queue(me), before)

  claim feed.has(me)
    and feed.values() == current
    and feed.queue(me) == before.after_packet(current, size)
  claim is_in_step(mirror, feed.queue(me), current)

  var buffer = List.filled(size, u8(0))
  used = feed.fill_packet(me, edit buffer)
  if used == 0 { return proof_only([]) }

  spec sent = before.sent(current, size)
  spec header = before.header(sent)
  spec records = before.records(current, size)
  proof is_acceptable(mirror, before, current, size)
  stations = accept(edit mirror, buffer[..used], proof_only(header), proof_only(records))
  proof stays_in_step(old mirror, mirror, before, current, size)
  proof flag_is_right(mirror, feed.queue(me), current)
  stations
}

// Returns the packet's own stations, with which the mirror's report begins.
fn accept(
  edit mirror: Mirror,
  packet: [u8],
  header: ProofOnly<Header>,
  records: ProofOnly<List<Record>>,
) -> ProofOnly<List<u16>> {
  proved require packet == header.bytes() + records_bytes(records) and records.size <= 65_535
  proved require may_come_next(mirror, header)
    and are_usable(records, starting_point(mirror, header))

  claim succeeds and result == records.map(record => record.station)
  claim is_update(starting_point(old mirror, header), known_stations(mirror), records)
  claim is_next(mirror, header.sequence +% 1)
  claim mirror.is_caught_up == header.is_drained and holds_list(mirror) == header.holds_list

  report = mirror.apply(packet)
  proof_only(report[..records.size])
}
