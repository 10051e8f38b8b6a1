import dockfeed { Mirror, OutOfSequence, Subscriber }
import ./helpers { Client, caught_up, city, next_packet, stocked }

test "a subscriber that has left can't reach the one that takes its place" {
  var feed = city(3)
  gone = feed.subscribe()
  feed.unsubscribe(gone)
  var client = Client { subscriber: feed.subscribe() }

  expect not feed.has(gone) and feed.has(client.subscriber)
  expect Set<Subscriber>.of([gone, client.subscriber]).size == 2
  expect feed.backlog(gone) fails :unknown_subscriber
  expect feed.resync(gone) fails :unknown_subscriber
  expect feed.unsubscribe(gone) fails :unknown_subscriber
  expect next_packet(edit feed, gone, 100) fails :unknown_subscriber
  client.settle(edit feed)
}

test "a newcomer inherits nothing from the queue of one that left" {
  var feed = city(3)
  gone = caught_up(edit feed)
  feed.publish(2, stocked(0))
  feed.unsubscribe(gone.subscriber)
  feed.publish(1, stocked(0))

  var client = Client { subscriber: feed.subscribe() }
  expect client.receive(edit feed) == [0, 1, 2]
}

test "a resync makes up for a lost packet, and waiting stations keep their places" {
  var feed = city(4), client = caught_up(edit feed)
  feed.publish(0, stocked(1))
  _ = next_packet(edit feed, client.subscriber, 100)
  feed.publish(1, stocked(2))
  expect client.receive(edit feed) fails OutOfSequence { .. }

  feed.publish(2, stocked(3))
  feed.publish(3, stocked(0))
  feed.resync(client.subscriber)
  expect client.receive(edit feed) == [3, 2, 0, 1]
  client.settle(edit feed)
}

test "a picture's first packet also reports the stations that it makes the mirror forget" {
  var feed = city(10), client = caught_up(edit feed)
  feed.resync(client.subscriber)
  expect client.receive(edit feed, 51) == [0, 1, 2, 3, 4, 5, 6, 7, 8, 9] and client.last_size == 50
  for number in 0..10 {
    expect (client.mirror.get(number) is not none) == (number < 5)
  }

  expect client.receive(edit feed, 51) == [5, 6, 7, 8, 9] and client.last_size == 48
}

test "a resync serves a subscriber that has lost its mirror" {
  var feed = city(4), client = caught_up(edit feed)
  client.mirror = Mirror.new()
  feed.resync(client.subscriber)
  client.settle(edit feed, 20)
}

test "a repeat of a picture's first packet can't bring back an old value" {
  var feed = city(1), client = Client { subscriber: feed.subscribe() }
  first = next_packet(edit feed, client.subscriber, 100)
  _ = client.mirror.apply(first)
  feed.publish(0, stocked(4))
  client.settle(edit feed)

  expect client.mirror.apply(first) fails OutOfSequence { expected: some(2), found: 0 }
  expect client.mirror.get(0) == stocked(4)
}

test "a picture that a later one has overtaken is refused" {
  var feed = city(1), client = Client { subscriber: feed.subscribe() }
  late = next_packet(edit feed, client.subscriber, 100)
  feed.publish(0, stocked(4))
  feed.resync(client.subscriber)
  client.settle(edit feed)

  expect client.mirror.apply(late) fails OutOfSequence { expected: some(2), found: 0 }
}

test "another feed's subscriber is refused where this feed's place is vacant" {
  var other = city(3), feed = city(3)
  _ = other.subscribe()
  _ = feed.subscribe()

  // The place has either never been given out, or been left as often in both feeds.
  for _ in 0..each(0, 1) {
    other.unsubscribe(other.subscribe())
    feed.unsubscribe(feed.subscribe())
  }

  stranger = other.subscribe()
  expect not feed.has(stranger)
  expect feed.backlog(stranger) fails :unknown_subscriber
  expect feed.resync(stranger) fails :unknown_subscriber
  expect feed.unsubscribe(stranger) fails :unknown_subscriber
  expect next_packet(edit feed, stranger, 100) fails :unknown_subscriber

  var first = Client { subscriber: feed.subscribe() }
  var second = Client { subscriber: feed.subscribe() }
  first.settle(edit feed)
  second.settle(edit feed)
}
