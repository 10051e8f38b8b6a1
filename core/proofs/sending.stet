// Lemmas for filling.stet, which takes a packet's stations out of the queue one at a time.

part of queue

pub proof fn Queue.without_nothing(self) { claim @without([]) == self }

pub proof fn Queue.without_more(self, sent: [u16], more: [u16]) {
  claim @without(sent).without(more) == @without(sent + more)

  // The same goes for both orders.
  without_twice(@waiting, sent, more)
  without_twice(@urgent, sent, more)
}

// Sending some stations doesn't change what another carries. The next four follow from that.
pub proof fn Queue.keeps_record(self, sent: [u16], station: u16, current: [Values]) {
  require not sent.has(station)

  claim @without(sent).record(station, current) == @record(station, current)
}

pub proof fn Queue.keeps_bytes(self, sent: [u16], order: [u16], current: [Values]) {
  require every station in order { not sent.has(station) }
  decreases order.size

  claim @without(sent).bytes(order, current) == @bytes(order, current)

  if order.size > 0 {
    @keeps_record(sent, order[0], current)
    @keeps_bytes(sent, order[1..], current)
  }
}

proof fn Queue.keeps_fitting(self, sent: [u16], order: [u16], current: [Values], room: Int) {
  require every station in order { not sent.has(station) }
  decreases order.size

  claim @without(sent).fitting(order, current, room) == @fitting(order, current, room)

  if order.size > 0 {
    @keeps_record(sent, order[0], current)
    @keeps_fitting(sent, order[1..], current, room - @record(order[0], current).bytes().size)
  }
}

pub proof fn Queue.keeps_allowed(
  self,
  sent: [u16],
  order: [u16],
  current: [Values],
  allowance: Allowance,
) {
  require every station in order { not sent.has(station) }

  claim @without(sent).allowed(order, current, allowance) == @allowed(order, current, allowance)

  prove every station in order {
    @without(sent).record(station, current) == @record(station, current)
  } by {
    @keeps_record(sent, station, current)
  }

  prove @without(sent).fitting_alone(order, current, allowance)
    == @fitting_alone(order, current, allowance)

  @keeps_fitting_together(sent, @fitting_alone(order, current, allowance), current, allowance)
}

proof fn Queue.keeps_fitting_together(
  self,
  sent: [u16],
  order: [u16],
  current: [Values],
  allowance: Allowance,
) {
  require every station in order { not sent.has(station) }
  decreases order.size

  claim @without(sent).fitting_together(order, current, allowance)
    == @fitting_together(order, current, allowance)

  if order.size > 0 {
    @keeps_record(sent, order[0], current)
    @keeps_fitting_together(
      sent,
      order[1..],
      current,
      allowance.after(order[0], @record(order[0], current).bytes().size),
    )
  }
}

pub proof fn Queue.fitting_alone_splits(
  self,
  order: [u16],
  current: [Values],
  allowance: Allowance,
) {
  require order.size > 0

  claim @fitting_alone(order, current, allowance)
    == @fitting_alone([order[0]], current, allowance)
      + @fitting_alone(order[1..], current, allowance)
}

// The stations that go in waiting order can be worked out from the queue that's left once the
// others have gone first.
pub proof fn Queue.rest_follows_first(self, current: [Values], size: Int) {
  spec first = @sent_first(current, size)
  spec urgent = @sent_as_urgent(current, size)
  spec left = @without(first)
  spec room = @room(size) - @answer(current, size).size - @bytes(urgent, current).size
  spec rest = left.fitting(left.waiting, current, room)
  claim first + rest == @sent(current, size)
    and left.without(rest) == @without(@sent(current, size))
  claim @bytes(urgent, current) + left.bytes(rest, current)
    == @bytes(@sent_in_turn(current, size), current)

  @keeps_fitting(first, left.waiting, current, room)
  @keeps_bytes(first, rest, current)
  @without_more(first, rest)
}
