// Why urgent stations get just their share, and why every station's turn comes: the one at the
// front of the queue is in every packet.

part of proved

proof fn packet_moves_it_up(queue: Queue, current: [Values], size: PacketSize, station: u16) {
  require queue.is_sound()

  spec sent = queue.sent(current, size)
  spec left = without(queue.waiting, sent)
  claim if queue.waiting.has(station) and not sent.has(station) {
    left.has(station) and ahead_of(station, left) < ahead_of(station, queue.waiting)
  }

  if queue.waiting.has(station) and not sent.has(station) {
    oldest_is_sent(queue, current, size)
    removing_never_moves_back(queue.waiting[1..], sent, station)
  }
}

proof fn oldest_is_sent(queue: Queue, current: [Values], size: PacketSize) {
  require queue.is_sound(), queue.waiting.size > 0

  claim queue.sent(current, size).has(queue.waiting[0])

  first = queue.sent_first(current, size)
  allowance = queue.allowance(current, size)
  urgent = without(queue.urgent, queue.sent_on_request(current, size))
  fitting_together_is_the_most(
    queue,
    queue.fitting_alone(urgent, current, allowance),
    current,
    allowance,
  )
  if not first.has(queue.waiting[0]) {
    prove without(queue.waiting, first).first() == queue.waiting[0]
  }
}

proof fn urgent_are_the_most_allowed(queue: Queue, current: [Values], size: PacketSize) {
  require queue.is_sound(), 0 <= queue.urgent_share <= 100

  spec urgent = queue.sent_as_urgent(current, size)
  spec able = able_to_go_as_urgent(queue, current, size, queue.urgent_share)
  claim urgent.is_prefix_of(able)
  claim queue.bytes(urgent, current).size * 100 <= queue.room(size) * queue.urgent_share
  claim urgent == able
    or is_too_much(able[..urgent.size + 1], queue, current, size, queue.urgent_share)

  if queue.waiting.size > 0 {
    asked = queue.sent_on_request(current, size)
    allowance = queue.allowance(current, size)
    prove every station in without(queue.urgent, asked) {
      is_too_much([station], queue, current, size, queue.urgent_share)
        == not allowance.fits(station, queue.record(station, current).bytes().size)
    } by {
      too_much_is_what_doesnt_fit([station], queue, current, size)
    }

    prove able == queue.fitting_alone(without(queue.urgent, asked), current, allowance)
    fitting_together_is_the_most(queue, able, current, allowance)
    if urgent != able {
      too_much_is_what_doesnt_fit(able[..urgent.size + 1], queue, current, size)
    }
  } else {
    prove queue.urgent == [] and urgent == []
  }
}

// Whether these stations' records fit in an allowance, all at once.
spec fn all_fit(stations: [u16], queue: Queue, current: [Values], allowance: Allowance) -> Bool {
  bytes = queue.bytes(stations, current).size
  reserved = if allowance.oldest is some(oldest) and stations.has(oldest) {
    queue.record(oldest, current).bytes().size
  } else {
    0
  }

  bytes <= allowance.share and bytes - reserved <= allowance.spare
}

proof fn too_much_is_what_doesnt_fit(
  stations: [u16],
  queue: Queue,
  current: [Values],
  size: PacketSize,
) {
  require queue.waiting.size > 0, queue.urgent_share >= 0
  require not (queue.requested == queue.waiting[0] and stations.has(queue.waiting[0]))

  claim is_too_much(stations, queue, current, size, queue.urgent_share)
    == not all_fit(stations, queue, current, queue.allowance(current, size))
}

proof fn fitting_together_is_the_most(
  queue: Queue,
  order: [u16],
  current: [Values],
  allowance: Allowance,
) {
  require has_no_repeats(order), allowance.spare >= 0
  decreases order.size

  spec fitting = queue.fitting_together(order, current, allowance)
  claim fitting == [] or all_fit(fitting, queue, current, allowance)
  claim fitting == order or not all_fit(order[..fitting.size + 1], queue, current, allowance)

  if order.first() is some(station) {
    size = queue.record(station, current).bytes().size
    if allowance.fits(station, size) {
      fitting_together_is_the_most(queue, order[1..], current, allowance.after(station, size))
    }
  }
}

proof fn removing_never_moves_back(order: [u16], gone: [u16], station: u16) {
  require order.has(station), not gone.has(station)

  claim ahead_of(station, without(order, gone)) <= ahead_of(station, order)

  place = ahead_of(station, order)
  prove without(order[place..], gone).first() == station
}
