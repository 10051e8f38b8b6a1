// Subscribers that choose their stations.

import dockfeed { Feed, Station }
import ./helpers { Client, next_packet }

const start = Station { bikes: 5, free_docks: 15 }

fn stations(count: Size) -> Feed { Feed.new(List.filled(count, start)) }

fn run_empty(edit feed: Feed, number: Int) { feed.publish(number, Station { free_docks: 20 }) }

// Delivers one packet, and returns its size and its stations.
fn deliver(edit client: Client, edit feed: Feed, size: Size = 100) -> (Size, List<u16>) {
  packet = next_packet(edit feed, client.subscriber, size)
  (packet.size, client.mirror.apply(packet))
}

// The client has been sent all that there is, and knows just these stations.
fn expect_settled(client: Client, edit feed: Feed, known: [Int]) {
  expect feed.backlog(client.subscriber) == 0
  expect next_packet(edit feed, client.subscriber, 100) == []
  expect client.mirror.is_caught_up and client.mirror.has_full_picture()
  expect client.mirror.station_count() == feed.station_count()
  for number in 0..feed.station_count() {
    expect client.mirror.get(number) == if known.has(number) { feed.get(number) } else { none }
  }
}

// A feed of ten stations, and a sign that has been sent 7, 2 and 4.
fn with_sign() -> (Feed, Client) {
  var feed = stations(10), sign = Client { subscriber: feed.subscribe_to([7, 2, 7, 4]) }
  expect feed.backlog(sign.subscriber) == 3
  expect deliver(edit sign, edit feed) == (32, [7, 2, 4])
  run_empty(edit feed, 0)
  (feed, sign)
}

test "a newcomer is sent just its list, in order, and each station once" {
  var (feed, sign) = with_sign()
  expect_settled(sign, edit feed, [2, 4, 7])
}

test "a newcomer with an empty list learns how many stations there are" {
  var feed = stations(10), sign = Client { subscriber: feed.subscribe_to([]) }
  expect deliver(edit sign, edit feed) == (5, [])
  expect_settled(sign, edit feed, [])
}

test "a mirror has the full picture once it holds its list, though more is waiting" {
  var feed = stations(10), van = Client { subscriber: feed.subscribe_to([3, 1]) }
  expect van.receive(edit feed, 20) == [3] and not van.mirror.has_full_picture()
  feed.publish(3, Station { bikes: 300, ebikes: 1, free_docks: 1 })
  expect van.receive(edit feed, 20) == [1]
  expect van.mirror.has_full_picture() and not van.mirror.is_caught_up
}

test "a resync queues only listed stations, in order of number behind those that wait" {
  var (feed, sign) = with_sign()
  feed.publish(4, Station { ..start, ebikes: 1 })
  feed.resync(sign.subscriber)
  expect sign.receive(edit feed, 23) == [4, 2] and not sign.mirror.has_full_picture()
  expect sign.receive(edit feed) == [7]
  expect_settled(sign, edit feed, [2, 4, 7])
}

test "a newcomer's list with an unknown station subscribes nobody" {
  var feed = stations(10), untouched = stations(10)
  expect feed.subscribe_to([1, 10, -1]) fails :unknown_station(10)
  expect feed.subscribe_to([-1, 10]) fails :unknown_station(-1)
  expect feed.subscribe_to([65_537]) fails :unknown_station(65_537)
  expect feed.subscribe() == untouched.subscribe()
}
