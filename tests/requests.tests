// Subscribers that ask for a station.

import dockfeed { Percent, Station, max_stations, min_packet_size }
import ./helpers { Client, caught_up, city, next_packet, rent, rent_everywhere, run_empty }

test "a requested station is sent whole, though nothing has changed" {
  var feed = city(10), phone = caught_up(edit feed)
  feed.request(phone.subscriber, 4)
  expect next_packet(edit feed, phone.subscriber, 100)
    == [0b10, 1, 0, 4, 0, 0b11_1111, 5, 0, 15, 0, 0, 1]
}

test "a repeated request counts once, for me alone, and brings the newest values" {
  var feed = city(10), phone = caught_up(edit feed)
  other = caught_up(edit feed)
  for _ in 0..3 { feed.request(phone.subscriber, 4) }
  expect feed.backlog(phone.subscriber) == 1 and feed.backlog(other.subscriber) == 0

  rent(edit feed, 4)
  expect phone.receive(edit feed) == [4] and phone.last_size == 12
  expect phone.mirror.get(4) == Station { bikes: 4, free_docks: 16 }
  phone.expect_settled(edit feed)
}

test "a newcomer's request goes ahead of its picture" {
  var feed = city(10), phone = Client { subscriber: feed.subscribe() }
  feed.request(phone.subscriber, 7)
  expect feed.backlog(phone.subscriber) == 10
  expect phone.receive(edit feed, 32) == [7, 0, 1] and phone.last_size == 32
  expect phone.receive(edit feed, 32) == [2, 3, 4]
  expect phone.receive(edit feed, 32) == [5, 6, 8]
  expect phone.receive(edit feed, 32) == [9]
  phone.expect_settled(edit feed)
}

test "a request goes ahead of the urgent stations, and uses none of their share" {
  var feed = city(10), phone = caught_up(edit feed, share: 10)
  for number in [1, 2] { rent(edit feed, number) }
  for number in [3, 6] { run_empty(edit feed, number) }
  feed.request(phone.subscriber, 2)
  expect phone.receive(edit feed, 100) == [2, 3, 1, 6] and phone.last_size == 27
  phone.expect_settled(edit feed)
}

test "a requested station uses none of the urgent share, even if it's urgent too" {
  var feed = city(10), phone = caught_up(edit feed, share: 10)
  rent(edit feed, 1)
  for number in [3, 6] { run_empty(edit feed, number) }
  feed.request(phone.subscriber, 3)
  expect phone.receive(edit feed, 100) == [3, 6, 1] and phone.last_size == 22
  phone.expect_settled(edit feed)
}

test "beside a request, the urgent share is still of all the bytes after the header" {
  // 11% of 97 bytes is room for two records, and 11% of the 88 after the request wouldn't be.
  var feed = city(10), phone = caught_up(edit feed, share: 11)
  rent(edit feed, 1)
  for number in [3, 6, 7] { run_empty(edit feed, number) }
  feed.request(phone.subscriber, 2)
  expect phone.receive(edit feed, 100) == [2, 3, 6, 1, 7]
}

test "a new request replaces an open one, whose unchanged station keeps its place and is whole" {
  var feed = city(10), phone = caught_up(edit feed)
  rent(edit feed, 1)
  feed.request(phone.subscriber, 6)
  rent(edit feed, 2)
  feed.request(phone.subscriber, 8)
  expect feed.backlog(phone.subscriber) == 4
  expect phone.receive(edit feed) == [8, 1, 6, 2] and phone.last_size == 31
  phone.expect_settled(edit feed)
}

test "a station whose request was replaced keeps its urgent place" {
  var feed = city(10), phone = caught_up(edit feed)
  rent(edit feed, 1)
  for number in [3, 6] { run_empty(edit feed, number) }
  for number in [3, 8] { feed.request(phone.subscriber, number) }
  expect phone.receive(edit feed) == [8, 3, 6, 1] and phone.last_size == 27
}

test "a station whose request was replaced, and that then changes, carries just the change" {
  var feed = city(10), phone = caught_up(edit feed)
  for number in [6, 8] { feed.request(phone.subscriber, number) }
  rent(edit feed, 6)
  expect phone.receive(edit feed) == [8, 6] and phone.last_size == 17
  phone.expect_settled(edit feed)
}

test "a request that's answered in an ordinary turn carries just the change, and ends" {
  var feed = city(10), phone = caught_up(edit feed)
  feed.request(phone.subscriber, 1)
  rent(edit feed, 8)
  feed.request(phone.subscriber, 8)

  // Station 1 takes 9 of the 17 bytes, which leaves no room for all of station 8.
  expect phone.receive(edit feed, 20) == [1, 8] and phone.last_size == 17
  phone.expect_settled(edit feed)

  for number in [1, 8] { rent(edit feed, number) }
  expect phone.receive(edit feed) == [1, 8] and phone.last_size == 13
}

test "sending a requested station ends the request" {
  var feed = city(10), phone = caught_up(edit feed)
  feed.request(phone.subscriber, 4)
  expect phone.receive(edit feed) == [4]
  for number in [1, 4] { rent(edit feed, number) }
  expect phone.receive(edit feed) == [1, 4] and phone.last_size == 13
}

test "dropping a requested station ends the request, and a list that has it doesn't" {
  var feed = city(10), van = caught_up(edit feed, list: [3, 1, 5])
  rent(edit feed, 3)
  feed.request(van.subscriber, 5)
  is_dropped = each(true, false)
  feed.choose_stations(van.subscriber, if is_dropped { [3, 1] } else { [3, 5] })
  feed.choose_stations(van.subscriber, [3, 1, 5])
  expect van.receive(edit feed) == if is_dropped { [3, 5] } else { [5, 3, 1] }
  expect van.last_size == if is_dropped { 17 } else { 26 }
  van.expect_settled(edit feed, [1, 3, 5])
}

test "a resync keeps a request" {
  var feed = city(10), phone = caught_up(edit feed)
  rent(edit feed, 2)
  feed.request(phone.subscriber, 9)
  feed.resync(phone.subscriber)
  expect phone.receive(edit feed) == [9, 2, 0, 1, 3, 4, 5, 6, 7, 8] and phone.last_size == 95
  phone.expect_settled(edit feed)
}

test "refused requests can be told apart, and leave an earlier one open" {
  var feed = city(10), van = caught_up(edit feed, list: [3, 1])
  rent(edit feed, 3)
  feed.request(van.subscriber, 1)
  expect feed.request(van.subscriber, 10) fails :unknown_station(10)
  expect feed.request(van.subscriber, 4) fails :unlisted_station(4)
  expect van.receive(edit feed) == [1, 3] and van.last_size == 17
  van.expect_settled(edit feed, [1, 3])

  feed.unsubscribe(van.subscriber)
  expect feed.request(van.subscriber, 10) fails :unknown_subscriber
}

test "a newcomer doesn't inherit the request of one that left" {
  var feed = city(10), gone = caught_up(edit feed)
  feed.request(gone.subscriber, 7)
  feed.unsubscribe(gone.subscriber)
  var van = Client { subscriber: feed.subscribe_to([3, 7]) }
  expect feed.request(gone.subscriber, 7) fails :unknown_subscriber
  expect van.receive(edit feed) == [3, 7]
}

test "a request that can't go beside the oldest station waits for a packet with room for both" {
  var feed = city(10), phone = caught_up(edit feed)
  for number in [1, 2, 3, 8] { feed.request(phone.subscriber, number) }

  // Each record takes 9 bytes, and the header 3.
  expect phone.receive(edit feed, 20) == [1]
  expect phone.receive(edit feed, 21) == [8, 2]
}

test "an urgent station that can't go first as a request still goes as urgent, which ends that" {
  var feed = city(500), phone = Client { subscriber: feed.subscribe() }
  expect phone.receive(edit feed, 20) == [0] and phone.last_size == 14
  run_empty(edit feed, 0)
  feed.request(phone.subscriber, 0)
  expect phone.receive(edit feed, 20) == [0, 1] and phone.last_size == 17
  expect phone.mirror.get(0) == feed.get(0) and feed.backlog(phone.subscriber) == 498
  expect phone.receive(edit feed, 20) == [2]
}

test "an urgent station whose request was replaced still fits in a small share" {
  var feed = city(500), phone = caught_up(edit feed, 15)
  rent_everywhere(edit feed)
  run_empty(edit feed, 499)
  for number in [499, 3] { feed.request(phone.subscriber, number) }
  expect phone.receive(edit feed, 51) == [3, 499, 0, 1, 2, 4, 5, 6] and phone.last_size == 47
  expect phone.mirror.get(499) == feed.get(499) and feed.backlog(phone.subscriber) == 492
}

type Number = Int where 0 <= it < 10
type Count = u16 where it == 0 or it == 4 or it == 300
type SmallPacket = Size where min_packet_size <= it <= 36

// Two phones join together, get some of the picture and miss the same changes. Only one of them
// asks, perhaps for another station straight after.
test "a station that I ask for arrives no later than if I hadn't, with its current values" (
  share: Percent,
  size: SmallPacket,
  packets_before: Number,
  changes: List<(Number, Count, Count)>,
  asked: Number,
  next: Number?,
) {
  var feed = city(10)
  var asker = Client { subscriber: feed.subscribe(share) }
  var other = Client { subscriber: feed.subscribe(share) }
  for _ in 0..packets_before {
    expect asker.receive(edit feed, size) == other.receive(edit feed, size)
  }

  for (number, bikes, free_docks) in changes { feed.publish(number, Station { bikes, free_docks }) }
  feed.publish(asked, Station { ebikes: 1 })
  feed.request(asker.subscriber, asked)
  if next is some(number) {
    for subscriber in [asker.subscriber, other.subscriber] { feed.request(subscriber, number) }
  }

  while not other.receive(edit feed, size).has(u16(asked)) { _ = asker.receive(edit feed, size) }
  _ = asker.receive(edit feed, size)
  expect asker.mirror.get(asked) == feed.get(asked)
}

test "asking before every packet can't starve the others" (share: Percent, extra: u8) {
  var feed = city(10), phone = caught_up(edit feed, share)
  wide = Station { bikes: 300, ebikes: 1, free_docks: 1, broken_bikes: 1, broken_docks: 1 }
  for number in 0..10 { feed.publish(number, wide) }

  size = min_packet_size + Int(extra)
  for round in 0..10 {
    feed.request(phone.subscriber, 9)
    sent = phone.receive(edit feed, size)
    expect phone.mirror.get(round) == wide
    if size >= 35 { expect sent[0] == 9 }
  }
}

test "urgent stations leave room for the oldest beside a request, unless it's the requested one" {
  var feed = city(10), phone = caught_up(edit feed, share: 100)
  for number in [1, 2] { rent(edit feed, number) }
  for number in [3, 6, 7] { run_empty(edit feed, number) }

  // There's room for the request and two more records.
  number = each(8, 1)
  feed.request(phone.subscriber, number)
  expect phone.receive(edit feed, 22) == if number == 1 { [1, 3, 6] } else { [8, 3, 1] }
}

test "urgent stations leave room for the oldest beside a request when the oldest is a notice" {
  var feed = city(10), van = caught_up(edit feed, share: 100, list: [7, 2, 4, 5])
  feed.choose_stations(van.subscriber, [7, 4, 5])
  for number in [7, 5] { run_empty(edit feed, number) }
  feed.request(van.subscriber, 4)

  packet = next_packet(edit feed, van.subscriber, 20)
  expect packet[3..]
    == concat([[4, 0, 0b11_1111, 5, 0, 15, 0, 0, 1], [7, 0, 0b101, 0, 20], [2, 0, 0x80]])
  expect van.mirror.apply(packet) == [4, 7, 2]
  expect van.receive(edit feed, 20) == [5] and van.last_size == 8
  van.expect_settled(edit feed, [4, 5, 7])
}

test "an urgent record that's too big to go beside a request holds back no other" {
  var feed = city(10), phone = caught_up(edit feed, share: 100)
  for number in [1, 2] { rent(edit feed, number) }
  feed.publish(3, Station { free_docks: 300 })
  run_empty(edit feed, 6)
  feed.request(phone.subscriber, 8)

  // The request and the oldest leave 5 bytes. Station 3 takes 7, and station 6 takes 5.
  expect phone.receive(edit feed, 22) == [8, 6, 1]
}

test "any station of the largest feed can be asked for" {
  var feed = city(max_stations), phone = Client { subscriber: feed.subscribe() }
  for round, number in [65_534, 32_768, 256] {
    feed.request(phone.subscriber, number)
    expect phone.receive(edit feed, 23) == [u16(number), u16(round)]
  }

  phone.settle(edit feed, 600_000)
}

test "a station whose notice is waiting can't be asked for" {
  var feed = city(10), van = caught_up(edit feed, list: [3, 1])
  feed.choose_stations(van.subscriber, [3])
  expect feed.request(van.subscriber, 1) fails :unlisted_station(1)
  expect van.receive(edit feed) == [1] and van.last_size == 6
  van.expect_settled(edit feed, [3])
}

test "a request for a number that's out of range is refused as an unknown station" {
  var feed = city(10), phone = caught_up(edit feed)
  number = each(-1, 10, 65_536, Int.min_value(), Int.max_value())
  expect feed.request(phone.subscriber, number) fails :unknown_station(named) and named == number
  phone.expect_settled(edit feed)
}
