// Why urgent stations get just their share, and why every station's turn comes: the one at the
// front of the queue is in every packet.

part of proved

proof fn packet_moves_it_up(queue: Queue, current: [Values], size: PacketSize, station: u16) {
  require queue.is_sound()

  spec sent = queue.sent(current, size)
  spec left = without(queue.waiting, sent)
  claim if queue.waiting.has(station) and not sent.has(station) {
    left.has(station) and ahead_of(station, left) < ahead_of(station, queue.waiting)
  }

  if queue.waiting.has(station) and not sent.has(station) {
    oldest_is_sent(queue, current, size)
    removing_never_moves_back(queue.waiting[1..], sent, station)
  }
}

proof fn oldest_is_sent(queue: Queue, current: [Values], size: PacketSize) {
  require queue.waiting.size > 0

  claim queue.sent(current, size).has(queue.waiting[0])

  first = queue.sent_first(current, size)
  oldest_size = queue.record(queue.waiting[0], current).bytes().size
  room = min(queue.room(size) * queue.urgent_share / 100, queue.room(size) - oldest_size)
  fitting_fits(queue, queue.no_larger(queue.urgent, current, room), current, room)
  if not first.has(queue.waiting[0]) {
    prove without(queue.waiting, first).first() == queue.waiting[0]
  }
}

proof fn first_is_the_most_allowed(queue: Queue, current: [Values], size: PacketSize) {
  require queue.is_sound(), queue.urgent_share >= 0

  spec first = queue.sent_first(current, size)
  spec able = able_to_go_first(queue, current, size, queue.urgent_share)
  claim first.is_prefix_of(able)
  claim queue.bytes(first, current).size * 100 <= queue.room(size) * queue.urgent_share
  claim first == able
    or is_too_much(able[..first.size + 1], queue, current, size, queue.urgent_share)

  if queue.waiting.first() is some(oldest) {
    left = queue.room(size) - queue.record(oldest, current).bytes().size
    room = min(queue.room(size) * queue.urgent_share / 100, left)
    prove able == queue.no_larger(queue.urgent, current, room)
    fitting_fits(queue, able, current, room)
  }
}

proof fn fitting_fits(queue: Queue, order: [u16], current: [Values], room: Int) {
  decreases order.size

  spec fitting = queue.fitting(order, current, room)
  claim queue.bytes(fitting, current).size <= max(room, 0)
  claim fitting == order or queue.bytes(order[..fitting.size + 1], current).size > room

  if order.first() is some(station) {
    fitting_fits(queue, order[1..], current, room - queue.record(station, current).bytes().size)
  }
}

proof fn removing_never_moves_back(order: [u16], gone: [u16], station: u16) {
  require order.has(station), not gone.has(station)

  claim ahead_of(station, without(order, gone)) <= ahead_of(station, order)

  place = ahead_of(station, order)
  prove without(order[place..], gone).first() == station
}
