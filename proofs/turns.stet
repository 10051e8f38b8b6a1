// Why urgent stations get just their share, and why every station's turn comes: the one at the
// front of the queue is in every packet.

part of proved

proof fn packet_moves_it_up(queue: Queue, current: [Values], size: PacketSize, station: u16) {
  require queue.is_sound()

  spec sent = queue.sent(current, size)
  spec left = without(queue.waiting, sent)
  claim if queue.waiting.has(station) and not sent.has(station) {
    left.has(station) and ahead_of(station, left) < ahead_of(station, queue.waiting)
  }

  if queue.waiting.has(station) and not sent.has(station) {
    oldest_is_sent(queue, current, size)
    removing_never_moves_back(queue.waiting[1..], sent, station)
  }
}

proof fn oldest_is_sent(queue: Queue, current: [Values], size: PacketSize) {
  require queue.is_sound(), queue.waiting.size > 0

  claim queue.sent(current, size).has(queue.waiting[0])

  first = queue.sent_first(current, size)
  asked = queue.sent_on_request(current, size)
  left = queue.room(size) - queue.answer(current, size).size
  with_oldest = min(queue.room(size) * queue.urgent_share / 100, left)
  without_oldest = min(with_oldest, left - queue.reserved(current))
  able = queue.each_fitting(without(queue.urgent, asked), current, without_oldest, with_oldest)
  fitting_fits(queue, able, current, without_oldest, with_oldest)
  if not first.has(queue.waiting[0]) {
    prove without(queue.waiting, first).first() == queue.waiting[0]
  }
}

proof fn first_is_the_most_allowed(queue: Queue, current: [Values], size: PacketSize) {
  require queue.is_sound(), 0 <= queue.urgent_share <= 100

  spec first = queue.sent_as_urgent(current, size)
  spec able = able_to_go_first(queue, current, size, queue.urgent_share)
  claim first.is_prefix_of(able)
  claim queue.bytes(first, current).size * 100 <= queue.room(size) * queue.urgent_share
  claim first == able
    or is_too_much(able[..first.size + 1], queue, current, size, queue.urgent_share)

  if queue.waiting.size > 0 {
    asked = queue.sent_on_request(current, size)
    left = queue.room(size) - queue.answer(current, size).size
    with_oldest = min(queue.room(size) * queue.urgent_share / 100, left)
    without_oldest = min(with_oldest, left - queue.reserved(current))
    prove every station in queue.urgent {
      is_too_much([station], queue, current, size, queue.urgent_share)
        == (queue.record(station, current).bytes().size
          > if queue.waiting.first() == station { with_oldest } else { without_oldest })
    }

    prove able
      == queue.each_fitting(without(queue.urgent, asked), current, without_oldest, with_oldest)
    fitting_fits(queue, able, current, without_oldest, with_oldest)
    if first != able {
      too_much_is_what_doesnt_fit(able[..first.size + 1], queue, current, size)
    }
  } else {
    prove queue.urgent == [] and first == []
  }
}

proof fn too_much_is_what_doesnt_fit(
  stations: [u16],
  queue: Queue,
  current: [Values],
  size: PacketSize,
) {
  require queue.waiting.size > 0, queue.urgent_share >= 0

  spec left = queue.room(size) - queue.answer(current, size).size
  spec with_oldest = min(queue.room(size) * queue.urgent_share / 100, left)
  spec without_oldest = min(with_oldest, left - queue.reserved(current))
  claim is_too_much(stations, queue, current, size, queue.urgent_share)
    == (queue.bytes(stations, current).size
      > if stations.has(queue.waiting[0]) { with_oldest } else { without_oldest })
}

proof fn fitting_fits(
  queue: Queue,
  order: [u16],
  current: [Values],
  without_oldest: Int,
  with_oldest: Int,
) {
  require queue.waiting.size > 0, without_oldest <= with_oldest
  decreases order.size

  spec oldest = queue.waiting[0]
  spec fitting = queue.fitting_first(order, current, without_oldest, with_oldest)
  claim queue.bytes(fitting, current).size
    <= max(if fitting.has(oldest) { with_oldest } else { without_oldest }, 0)
  claim if fitting != order {
    more = order[..fitting.size + 1]
    queue.bytes(more, current).size > if more.has(oldest) { with_oldest } else { without_oldest }
  }

  if order.first() is some(station) {
    size = queue.record(station, current).bytes().size
    room = if station == oldest { with_oldest } else { without_oldest }
    fitting_fits(queue, order[1..], current, room - size, with_oldest - size)
  }
}

proof fn removing_never_moves_back(order: [u16], gone: [u16], station: u16) {
  require order.has(station), not gone.has(station)

  claim ahead_of(station, without(order, gone)) <= ahead_of(station, order)

  place = ahead_of(station, order)
  prove without(order[place..], gone).first() == station
}
