// Subscribers that choose their stations.

import dockfeed { Feed, Malformed, OutOfSequence, Percent, Station, max_stations, min_packet_size }
import ./helpers { Client, caught_up, city, next_packet, rent, rent_everywhere, run_empty, stocked }

// Ten stations, and a sign that has been sent 7, 2 and 4. Station 0 has since run empty, so that
// each test also shows that a change off the list, even an urgent one, leaves no trace in the
// queue.
fn with_sign() -> (Feed, Client) {
  var feed = city(10)
  sign = caught_up(edit feed, list: [7, 2, 4])
  run_empty(edit feed, 0)
  (feed, sign)
}

test "a newcomer is sent just its list, in order, and each station once" {
  var feed = city(10), sign = Client { subscriber: feed.subscribe_to([7, 2, 7, 4]) }
  expect feed.backlog(sign.subscriber) == 3
  expect sign.receive(edit feed) == [7, 2, 4] and sign.last_size == 32

  // A station that isn't on the list is never sent, even if it's urgent.
  run_empty(edit feed, 0)
  sign.expect_settled(edit feed, [2, 4, 7])
}

test "a newcomer with an empty list learns how many stations there are" {
  var feed = city(10), sign = Client { subscriber: feed.subscribe_to([]) }
  expect sign.receive(edit feed) == [] and sign.last_size == 5
  sign.expect_settled(edit feed, [])
}

test "a mirror has the full picture once it holds its list, though more is waiting" {
  var feed = city(10), van = Client { subscriber: feed.subscribe_to([3, 1]) }
  expect van.receive(edit feed, 20) == [3] and not van.mirror.has_full_picture()
  feed.publish(3, Station { bikes: 300, ebikes: 1, free_docks: 1 })
  expect van.receive(edit feed, 20) == [1]
  expect van.mirror.has_full_picture() and not van.mirror.is_caught_up
}

test "a resync queues only listed stations, in order of number behind those that wait" {
  var (feed, sign) = with_sign()
  feed.publish(4, Station { ..stocked(5), ebikes: 1 })
  feed.resync(sign.subscriber)
  expect sign.receive(edit feed, 23) == [4, 2, 7] and sign.last_size == 23
  expect sign.mirror.get(7) is none and not sign.mirror.has_full_picture()
  expect sign.receive(edit feed) == [7]
  sign.expect_settled(edit feed, [2, 4, 7])
}

test "a newcomer's list with an unknown station subscribes nobody" {
  var feed = city(10), untouched = city(10)
  expect feed.subscribe_to([1, 10, -1]) fails :unknown_station(10)
  expect feed.subscribe_to([-1, 10]) fails :unknown_station(-1)
  expect feed.subscribe_to([65_537]) fails :unknown_station(65_537)
  expect feed.subscribe() == untouched.subscribe()
}

test "a new list keeps what's waiting, and then adds its new stations and its notices" {
  var (feed, sign) = with_sign()
  rent(edit feed, 4)
  rent(edit feed, 7)
  feed.choose_stations(sign.subscriber, [9, 7, 4])
  expect feed.backlog(sign.subscriber) == 4
  expect sign.receive(edit feed) == [4, 7, 9, 2] and sign.last_size == 25
  sign.expect_settled(edit feed, [4, 7, 9])
}

test "a notice takes its station's ordinary place, and is never urgent" {
  var (feed, sign) = with_sign()
  rent(edit feed, 4)
  run_empty(edit feed, 2)
  run_empty(edit feed, 7)
  feed.choose_stations(sign.subscriber, [4, 7])
  expect sign.receive(edit feed, 100) == [7, 4, 2]
  sign.expect_settled(edit feed, [4, 7])
}

test "a station that's listed again takes its notice's place, and is sent whole" {
  var (feed, sign) = with_sign()
  rent(edit feed, 4)
  feed.choose_stations(sign.subscriber, [7, 4])
  rent(edit feed, 7)
  rent(edit feed, 2)
  feed.choose_stations(sign.subscriber, [2, 7, 4])
  expect feed.backlog(sign.subscriber) == 3
  expect sign.receive(edit feed) == [4, 2, 7] and sign.last_size == 22
  expect sign.mirror.get(2) == Station { bikes: 4, free_docks: 16 }
  sign.expect_settled(edit feed, [2, 4, 7])
}

test "a station that's listed again keeps its old values in the full picture until it's sent" {
  var feed = city(10), sign = caught_up(edit feed, list: [7, 2, 4])
  for number in [4, 7] { rent(edit feed, number) }
  feed.choose_stations(sign.subscriber, [7, 4])
  rent(edit feed, 2)
  feed.choose_stations(sign.subscriber, [7, 2, 4])

  expect sign.receive(edit feed, 20) == [4, 7] and sign.last_size == 13
  expect sign.mirror.has_full_picture() and not sign.mirror.is_caught_up
  expect sign.mirror.get(2) == stocked(5)
  expect sign.receive(edit feed, 20) == [2] and sign.last_size == 12
  expect sign.mirror.get(2) == Station { bikes: 4, free_docks: 16 }
  sign.expect_settled(edit feed, [2, 4, 7])
}

test "an empty station that's dropped and listed again still goes first" {
  var feed = city(500), phone = caught_up(edit feed)
  rent_everywhere(edit feed)
  run_empty(edit feed, 499)
  feed.choose_stations(phone.subscriber, List.filled_by(499, number => number))
  feed.choose_all_stations(phone.subscriber)
  expect phone.receive(edit feed, 51) == [499, 0, 1, 2, 3, 4, 5, 6] and phone.last_size == 47
  expect phone.mirror.get(499) == feed.get(499)
}

test "a station that's listed again is passed over until the share has room for all of it" {
  var feed = city(500), phone = caught_up(edit feed, share: 15)
  rent_everywhere(edit feed)
  run_empty(edit feed, 499)
  feed.choose_stations(phone.subscriber, List.filled_by(499, number => number))
  feed.choose_all_stations(phone.subscriber)

  // The shares are 7, 8 and 9 bytes, and station 499 takes 9.
  expect phone.receive(edit feed, 51) == [0, 1, 2, 3, 4, 5, 6, 7, 8] and phone.last_size == 48
  expect phone.receive(edit feed, 62) == [9, 10, 11, 12, 13, 14, 15, 16, 17, 18, 19]
  expect phone.last_size == 58
  expect phone.receive(edit feed, 63) == [499, 20, 21, 22, 23, 24, 25, 26, 27, 28, 29]
  expect phone.last_size == 62 and phone.mirror.get(499) == feed.get(499)
}

test "a station that ran empty while its notice waited is urgent when listed, but a new one isn't" {
  var (feed, van) = with_sign()
  rent(edit feed, 4)
  feed.choose_stations(van.subscriber, [7, 4])
  rent(edit feed, 7)
  for number in [2, 9] { run_empty(edit feed, number) }
  feed.choose_stations(van.subscriber, [9, 2, 7, 4])
  expect van.receive(edit feed, 51) == [2, 4, 7, 9] and van.last_size == 31
  van.expect_settled(edit feed, [2, 4, 7, 9])
}

test "unusable stations that are listed again go last in the urgent order, and keep their places" {
  share = each(100, 0)
  var feed = city(10)
  feed.publish(1, Station { ..stocked(5), is_open: false })
  feed.publish(2, Station { bikes: 20 })
  var van = caught_up(edit feed, share)
  for number in [3, 4] { run_empty(edit feed, number) }
  feed.choose_stations(van.subscriber, [4, 5, 6, 7, 8, 9])

  // Station 3 has its bikes back, and 1 and 2 have been closed and full all along.
  feed.publish(3, stocked(5))
  feed.choose_stations(van.subscriber, [0, 3, 2, 1, 4, 5, 6, 7, 8, 9])
  expect van.receive(edit feed) == if share == 100 { [4, 2, 1, 3, 0] } else { [3, 4, 0, 1, 2] }
}

test "an empty station that's listed again after its notice has gone isn't urgent" {
  var (feed, sign) = with_sign()
  run_empty(edit feed, 2)
  feed.choose_stations(sign.subscriber, [7, 4])
  expect sign.receive(edit feed) == [2] and sign.last_size == 6
  rent(edit feed, 4)
  feed.choose_stations(sign.subscriber, [2, 7, 4])
  expect sign.receive(edit feed) == [4, 2]
}

test "listing empty stations again before every packet can't starve the others" (
  share: Percent,
  extra: u8,
) {
  var feed = city(40), phone = caught_up(edit feed, share)
  wide = Station { bikes: 300, free_docks: 1 }
  for number in 0..5 { feed.publish(number, wide) }
  for number in 5..40 { run_empty(edit feed, number) }

  for round in 0..5 {
    feed.choose_stations(phone.subscriber, [0, 1, 2, 3, 4])
    feed.choose_all_stations(phone.subscriber)
    _ = phone.receive(edit feed, min_packet_size + Int(extra))
    expect phone.mirror.get(round) == wide
  }
}

test "a station that's dropped, listed and dropped again still needs its notice" {
  var (feed, sign) = with_sign()
  feed.choose_stations(sign.subscriber, [7, 4])
  feed.choose_all_stations(sign.subscriber)
  feed.choose_stations(sign.subscriber, [7, 4])
  expect sign.receive(edit feed) == [2] and sign.last_size == 6
  sign.expect_settled(edit feed, [4, 7])
}

test "a resync makes up for a lost notice, and reports the station that it dropped" {
  var (feed, sign) = with_sign()
  feed.choose_stations(sign.subscriber, [7, 4])
  expect next_packet(edit feed, sign.subscriber, 100) == [0b110, 1, 0, 2, 0, 0x80]
  feed.resync(sign.subscriber)
  expect sign.receive(edit feed) == [4, 7, 2] and sign.last_size == 23
  sign.expect_settled(edit feed, [4, 7])
}

test "a sign on a quiet list can't know that a packet was lost, until it asks for a station" {
  var (feed, sign) = with_sign()
  run_empty(edit feed, 7)
  _ = next_packet(edit feed, sign.subscriber, 51)
  expect next_packet(edit feed, sign.subscriber, 51) == []
  expect sign.mirror.is_caught_up and sign.mirror.get(7) == stocked(5)

  feed.request(sign.subscriber, 2)
  answer = next_packet(edit feed, sign.subscriber, 51)
  expect answer.size == 12
  expect sign.mirror.apply(answer) fails OutOfSequence { .. }

  feed.resync(sign.subscriber)
  expect sign.receive(edit feed, 51) == [2, 4, 7] and sign.last_size == 32
  expect sign.mirror.get(7) == Station { bikes: 0, free_docks: 20 }
  sign.expect_settled(edit feed, [2, 4, 7])
}

test "a record with no fields is no notice, and is refused for a station that isn't known" {
  var feed = city(10), sign = caught_up(edit feed, list: [7, 2, 4])
  expect sign.mirror.apply([0, 1, 0, 3, 0, 0]) fails Malformed { offset: 3 }
  expect sign.mirror.apply([0, 1, 0, 2, 0, 0]) == [2] and sign.mirror.get(2) == stocked(5)
}

test "a notice keeps its place through a resync" {
  var (feed, sign) = with_sign()
  feed.choose_stations(sign.subscriber, [4, 2])
  feed.resync(sign.subscriber)
  expect sign.receive(edit feed) == [7, 2, 4] and sign.last_size == 26
  sign.expect_settled(edit feed, [2, 4])
}

test "a station that was sent before a resync still gets a notice when it's dropped" {
  var (feed, sign) = with_sign()
  feed.resync(sign.subscriber)
  if each(false, true) {
    expect sign.receive(edit feed, 20) == [2, 4, 7] and sign.last_size == 14
  }

  feed.choose_stations(sign.subscriber, [])
  expect feed.backlog(sign.subscriber) == 3
  expect sign.receive(edit feed).sorted() == [2, 4, 7]
  sign.expect_settled(edit feed, [])
}

test "a refused list changes nothing, an empty one drops all, and all can then be chosen again" {
  var (feed, sign) = with_sign()
  expect feed.choose_stations(sign.subscriber, [1, 10, -1]) fails :unknown_station(10)
  sign.expect_settled(edit feed, [2, 4, 7])

  feed.choose_stations(sign.subscriber, [])
  expect sign.receive(edit feed) == [2, 4, 7] and sign.last_size == 12
  sign.expect_settled(edit feed, [])

  feed.choose_all_stations(sign.subscriber)
  expect sign.receive(edit feed) == List.filled_by(10, number => u16(number))
  expect sign.last_size == 93
  sign.expect_settled(edit feed)
}

test "a list that leaves nothing waiting brings one packet, to say that the mirror has caught up" {
  var feed = city(10), van = Client { subscriber: feed.subscribe_to([3, 1]) }
  expect van.receive(edit feed, 20) == [3]
  expect not van.mirror.is_caught_up and not van.mirror.has_full_picture()
  feed.choose_stations(van.subscriber, [3])
  expect feed.backlog(van.subscriber) == 0
  expect van.receive(edit feed, 20) == [] and van.last_size == 3
  van.expect_settled(edit feed, [3])

  // It isn't told again.
  feed.choose_stations(van.subscriber, [3, 1])
  feed.choose_stations(van.subscriber, [3])
  van.expect_settled(edit feed, [3])
}

test "a list that's given before the first packet leaves its stations in their places" {
  var feed = city(500), sign = Client { subscriber: feed.subscribe() }
  feed.choose_stations(sign.subscriber, [499, 498, 497, 496, 495])
  expect feed.backlog(sign.subscriber) == 5
  expect sign.receive(edit feed, 51) == [495, 496, 497, 498, 499] and sign.last_size == 50
  sign.expect_settled(edit feed, [495, 496, 497, 498, 499])
}

test "a subscriber that has left can't choose, and passes no list on to the next in its place" {
  var (feed, gone) = with_sign()
  feed.choose_stations(gone.subscriber, [7, 4])
  feed.unsubscribe(gone.subscriber)
  var van = Client { subscriber: feed.subscribe_to([4, 1]) }
  expect feed.choose_stations(gone.subscriber, [3]) fails :unknown_subscriber
  expect feed.choose_stations(gone.subscriber, [10]) fails :unknown_subscriber
  expect feed.choose_all_stations(gone.subscriber) fails :unknown_subscriber

  feed.choose_stations(van.subscriber, [1])
  expect van.receive(edit feed) == [1]
  van.expect_settled(edit feed, [1])
}

test "every station of the largest feed can be listed again as urgent" {
  var feed = Feed.new(List.filled(max_stations, Station { free_docks: 20 }))
  var van = caught_up(edit feed, 100)
  backward = List.filled_by(max_stations, place => max_stations - 1 - place)
  feed.choose_stations(van.subscriber, [])
  feed.choose_stations(van.subscriber, backward)
  expect van.receive(edit feed, 600_000) == backward.map(number => u16(number))

  feed.resync(van.subscriber)
  expect van.receive(edit feed, 20) == backward.reversed().map(number => u16(number))
}

test "every station of the largest feed can be listed twice over, and then dropped" {
  var feed = city(max_stations)
  backward = List.filled_by(max_stations, place => max_stations - 1 - place)
  var van = Client { subscriber: feed.subscribe_to(backward + backward) }
  expect van.receive(edit feed, 600_000) == backward.map(number => u16(number))
  expect van.mirror.is_caught_up and van.mirror.has_full_picture()

  feed.choose_stations(van.subscriber, [65_534])
  expect van.receive(edit feed, 600_000) == List.filled_by(65_534, number => u16(number))
  van.expect_settled(edit feed, [65_534])
}
