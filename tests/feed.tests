import dockfeed { Feed, Mirror, Station, max_stations, min_packet_size }
import ./helpers { Client, caught_up, city, next_packet, rent, stocked }

test "a station's changes are folded into one record, with the newest values" {
  var feed = city(3)
  client = caught_up(edit feed)
  for bikes in 1..=1000 { feed.publish(2, stocked(u16(bikes))) }
  feed.publish(2, Station { ..stocked(7), broken_docks: 1 })
  feed.publish(2, Station { ..stocked(7), broken_docks: 2 })
  expect feed.backlog(client.subscriber) == 1
  expect next_packet(edit feed, client.subscriber, 100) == [0b10, 1, 0, 2, 0, 0b1_0001, 7, 2]
  expect next_packet(edit feed, client.subscriber, 100) == []
}

test "publishing a state that hasn't changed queues nothing" {
  var feed = city(3)
  client = caught_up(edit feed)
  feed.publish(1, stocked(5))
  expect feed.backlog(client.subscriber) == 0
}

test "a busy station keeps its place" {
  var feed = city(4), client = caught_up(edit feed)
  for i, number in [3, 0, 3, 2, 3, 1, 0, 3] { feed.publish(number, stocked(u16(10 + i))) }
  expect client.receive(edit feed) == [3, 0, 2, 1]
}

test "a field that changes back is still sent, and a small record can't overtake a big one" {
  var feed = city(10), client = caught_up(edit feed)
  rent(edit feed, 3)
  feed.publish(3, stocked(5))
  feed.publish(1, Station {
    bikes: 300,
    ebikes: 300,
    free_docks: 300,
    broken_bikes: 300,
    broken_docks: 300,
  })

  rent(edit feed, 2)

  // Station 2 would fit in the first packet too.
  packet = next_packet(edit feed, client.subscriber, 20)
  expect packet == [0, 1, 0, 3, 0, 0b101, 5, 15] and client.mirror.apply(packet) == [3]
  expect client.receive(edit feed, 20) == [1] and client.last_size == 16
  expect client.receive(edit feed, 20) == [2] and client.last_size == 8
  client.expect_settled(edit feed)
}

test "a newcomer gets the full picture though every station changes between packets" {
  var feed = city(30), client = Client { subscriber: feed.subscribe() }
  for round in 0..30 {
    expect not client.mirror.has_full_picture()
    for number in 0..30 { feed.publish(number, stocked(u16(10 + round))) }

    // Only one whole station fits. After the last of them, there's room for two small changes.
    expected: List<u16> = if round < 29 { [u16(round)] } else { [29, 0, 1] }
    expect client.receive(edit feed, min_packet_size) == expected
    expect client.mirror.get(round) == stocked(u16(10 + round))
  }

  expect client.mirror.has_full_picture() and not client.mirror.is_caught_up
  client.settle(edit feed)
}

test "a feed with no stations still tells a newcomer so" {
  var feed = city(0)
  _ = caught_up(edit feed)
}

test "a feed can have the most stations that the format allows, and no more" {
  expect Feed.new(List.filled(max_stations + 1, Station {})) fails :too_many_stations

  var feed = city(max_stations), client = caught_up(edit feed)
  feed.publish(max_stations - 1, stocked(65_535))
  expect client.receive(edit feed) == [65_534] and client.mirror.get(65_534) == stocked(65_535)
}

test "sequence numbers wrap around" {
  var feed = city(1), client = caught_up(edit feed)
  for round in 0..66_000 {
    feed.publish(0, stocked(u16(1 + round % 2)))
    expect client.receive(edit feed, min_packet_size) == [0]
  }
}

test "a call that's refused loses nothing" {
  var feed = city(2), client = Client { subscriber: feed.subscribe() }
  expect feed.publish(-1, stocked(1)) fails :unknown_station(-1)
  expect feed.publish(2, stocked(1)) fails :unknown_station(2)
  expect next_packet(edit feed, client.subscriber, min_packet_size - 1) fails :buffer_too_small
  client.settle(edit feed)
}

test "each refusal says in words what was wrong" {
  var feed = city(10)
  var sign = Client { subscriber: feed.subscribe_to([7, 2, 4]) }
  var fresh = Mirror.new()
  first = next_packet(edit feed, sign.subscriber, 51)
  _ = sign.mirror.apply(first)

  expect feed.request(sign.subscriber, 10) fails e and "{e}" == "there's no station 10"
  expect feed.request(sign.subscriber, 3) fails e
    and "{e}" == "station 3 isn't on that subscriber's list"
  expect next_packet(edit feed, sign.subscriber, 19) fails e
    and "{e}" == "a packet needs a buffer of at least 20 bytes"
  expect sign.mirror.apply(first) fails e and "{e}" == "packet 0 arrived in place of packet 1"
  expect sign.mirror.apply([0, 1, 0, 3, 0, 0]) fails e
    and "{e}" == "the packet is malformed at byte 3"
  expect fresh.apply([0, 1, 0]) fails e
    and "{e}" == "packet 1 arrived before the start of a full picture"

  feed.unsubscribe(sign.subscriber)
  expect feed.request(sign.subscriber, 3) fails e and "{e}" == "that subscriber isn't in the feed"
}
