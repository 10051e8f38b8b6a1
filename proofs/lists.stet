// What a new list does to each station, and to the order of the queue. core/queue.stet says so one
// station at a time, and these lemmas add that up.

part of proved

// Whether there's a mask and a standing for each station, and each station's number fits in a u16.
spec fn has_right_sizes(queue: Queue) -> Bool { queue.standings.size == queue.masks.size <= 65_535 }

// All that a choice does to a queue. Only this lemma takes it apart into listing and dropping.
proof fn choosing(queue: Queue, choice: Choice, current: [Values]) {
  require queue.is_sound()

  spec after = with_choice(queue, choice, current)
  claim has_new_list(after, queue, choice)
  claim keeps_places(after, queue, choice)
  claim has_right_urgent(after, queue, choice, current)
  claim after.requested
    == if queue.requested is some(station) and choice.has(station) { queue.requested } else { none }

  match choice {
    :all => listing_each(queue, range_list(0, queue.masks.size), current)
    :only(numbers) => {
      listed = queue.with_each_listed(numbers, current)
      listing_each(queue, numbers, current)
      dropping_others(listed, numbers, queue.masks.size)
      dropping_keeps_places(listed, queue.waiting, numbers, queue.masks.size)
      prove queue.waiting.filter(station => choice.has(station) or queue.standing(station).is_sent)
        == staying(queue.waiting, listed, numbers, queue.masks.size)
    }
  }
}

// A waiting station stays, and no further back, unless it's dropped before it was ever sent.
proof fn choice_moves_nothing_back(queue: Queue, choice: Choice, current: [Values], station: u16) {
  require queue.is_sound()

  spec after = with_choice(queue, choice, current)
  spec stays =
    queue.waiting.has(station) and (choice.has(station) or queue.standing(station).is_sent)
  claim if stays {
    after.waiting.has(station)
      and ahead_of(station, after.waiting) <= ahead_of(station, queue.waiting)
  }

  choosing(queue, choice, current)
  if stays {
    kept = queue.waiting.filter(other => choice.has(other) or queue.standing(other).is_sent)
    gone = without(queue.waiting, kept)
    prove kept == without(queue.waiting, gone)
    removing_never_moves_back(queue.waiting, gone, station)
  }
}

proof fn listing_each(queue: Queue, numbers: [Int], current: [Values]) {
  require has_right_sizes(queue)
  decreases numbers.size

  spec after = queue.with_each_listed(numbers, current)
  claim has_same_stream(after, queue) and after.requested == queue.requested
  claim queue.urgent.is_prefix_of(after.urgent) and queue.waiting.is_prefix_of(after.waiting)
  claim every station: u16 {
    after.urgent.has(station)
      == (queue.urgent.has(station)
        or (numbers.has(station) and queue.is_urgent_if_listed(station, current)))
  }

  claim every station in 0..queue.masks.size {
    was = queue.standings[station]
    is_new = numbers.has(station) and not was.is_listed
    after.standings[station] == Standing { ..was, is_listed: was.is_listed or is_new }
      and after.masks[station] == if is_new { all_fields } else { queue.masks[station] }
  }

  if numbers.size > 0 { listing_each(queue, numbers[..numbers.size - 1], current) }
}

proof fn dropping_others(queue: Queue, numbers: [Int], count: Int) {
  require has_right_sizes(queue)
  decreases count

  spec after = queue.with_others_dropped(numbers, count)
  claim has_same_stream(after, queue)
  claim every station in 0..queue.masks.size {
    was = queue.standings[station]
    is_kept = numbers.has(station) or station >= count
    after.standings[station] == Standing { ..was, is_listed: was.is_listed and is_kept }
      and (not is_kept or after.masks[station] == queue.masks[station])
  }

  claim after.requested
    == if queue.requested is some(station) and is_dropped(station, queue, numbers, count) {
      none
    } else {
      queue.requested
    }

  if count > 0 { dropping_others(queue, numbers, count - 1) }
}

// Those of an order that are left once the unchosen stations below count have been dropped.
spec fn undropped(order: [u16], queue: Queue, numbers: [Int], count: Int) -> [u16] {
  order.filter(station => not is_dropped(station, queue, numbers, count))
}

// The same, but with those that stay as notices.
spec fn staying(order: [u16], queue: Queue, numbers: [Int], count: Int) -> [u16] {
  order.filter(
    station => not is_dropped(station, queue, numbers, count) or queue.standing(station).is_sent
  )
}

spec fn is_dropped(station: Int, queue: Queue, numbers: [Int], count: Int) -> Bool {
  station < count and queue.is_listed(station) and not numbers.has(station)
}

proof fn dropping_keeps_places(queue: Queue, front: [u16], numbers: [Int], count: Int) {
  require has_right_sizes(queue), front.is_prefix_of(queue.waiting), 0 <= count <= queue.masks.size
  decreases count

  spec after = queue.with_others_dropped(numbers, count)
  claim staying(front, queue, numbers, count).is_prefix_of(after.waiting)
  claim after.urgent == undropped(queue.urgent, queue, numbers, count)

  if count > 0 {
    last = u16(count - 1)
    earlier = queue.with_others_dropped(numbers, last)
    dropping_keeps_places(queue, front, numbers, last)
    dropping_others(queue, numbers, last)

    one_more_dropped(front, queue, numbers, last)
    one_more_dropped(queue.urgent, queue, numbers, last)
    removing_keeps_prefix(staying(front, queue, numbers, last), earlier.waiting, [last])
  }
}

proof fn one_more_dropped(order: [u16], queue: Queue, numbers: [Int], last: u16) {
  decreases order.size

  spec is_gone = is_dropped(last, queue, numbers, last + 1)
  spec left = undropped(order, queue, numbers, last)
  spec stayed = staying(order, queue, numbers, last)
  claim undropped(order, queue, numbers, last + 1)
    == if is_gone { without(left, [last]) } else { left }
  claim staying(order, queue, numbers, last + 1)
    == if is_gone and not queue.standing(last).is_sent { without(stayed, [last]) } else { stayed }

  if order.size > 0 {
    one_more_dropped(order[1..], queue, numbers, last)
    prove order == [order[0]] + order[1..]
  }
}

proof fn removing_keeps_prefix(front: [u16], order: [u16], gone: [u16]) {
  require front.is_prefix_of(order)

  claim without(front, gone).is_prefix_of(without(order, gone))
}
