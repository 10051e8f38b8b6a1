// Subscribers that ask for a station.

import dockfeed { Feed, Percent, Station }
import ./helpers { Client, caught_up, deliver, expect_settled, next_packet, rent, stations }

const all = [0, 1, 2, 3, 4, 5, 6, 7, 8, 9]

// A feed of ten stations, and a phone that has been sent all of them.
fn with_phone(share: Percent = 50) -> (Feed, Client) {
  var feed = stations(10)
  phone = caught_up(edit feed, share)
  (feed, phone)
}

// The same, with a van that has been sent its list.
fn with_van(list: [Int]) -> (Feed, Client) {
  var feed = stations(10), van = Client { subscriber: feed.subscribe_to(list) }
  _ = van.receive(edit feed)
  expect_settled(van, edit feed, list)
  (feed, van)
}

test "a requested station is sent whole, though nothing has changed" {
  var (feed, phone) = with_phone()
  feed.request(phone.subscriber, 4)
  expect next_packet(edit feed, phone.subscriber, 100)
    == [0b10, 1, 0, 4, 0, 0b11_1111, 5, 0, 15, 0, 0, 1]
}

test "a repeated request counts once, for me alone, and brings the newest values" {
  var (feed, phone) = with_phone()
  other = caught_up(edit feed)
  for _ in 0..3 { feed.request(phone.subscriber, 4) }
  expect feed.backlog(phone.subscriber) == 1 and feed.backlog(other.subscriber) == 0

  rent(edit feed, 4)
  expect deliver(edit phone, edit feed) == (12, [4])
  expect phone.mirror.get(4) == Station { bikes: 4, free_docks: 16 }
  expect_settled(phone, edit feed, all)
}

test "a station whose notice is waiting can't be asked for" {
  var (feed, van) = with_van([3, 1])
  feed.choose_stations(van.subscriber, [3])
  expect feed.request(van.subscriber, 1) fails :unlisted_station(1)
  expect deliver(edit van, edit feed) == (6, [1])
  expect_settled(van, edit feed, [3])
}

test "a number that's out of range is an unknown station" {
  var (feed, phone) = with_phone()
  number = each(-1, 10, 65_536, Int.min_value(), Int.max_value())
  expect feed.request(phone.subscriber, number) fails :unknown_station(named) and named == number
  expect_settled(phone, edit feed, all)
}
