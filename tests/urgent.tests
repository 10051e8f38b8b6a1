import dockfeed { Feed, Percent, Station, max_stations, min_packet_size }
import ./helpers { Client, caught_up, city, rent, rent_everywhere, run_empty, stocked }

// A packet of this size has room for ten records of one field each.
const ten_records = 3 + 10 * 4

fn closed(station: Station) -> Station { Station { ..station, is_open: false } }

test "stations that become empty or full go first, in the order that they did" {
  var feed = city(5), client = caught_up(edit feed)
  for number in 0..4 { feed.publish(number, stocked(4)) }
  feed.publish(4, Station { bikes: 15, free_docks: 0 })
  feed.publish(2, stocked(0))
  expect client.receive(edit feed) == [4, 2, 0, 1, 3]
}

test "a change is urgent just if it makes a station empty, full or closed" {
  (before, after, goes_first) = each(
    (stocked(1), stocked(0), true),
    (Station { ebikes: 1, free_docks: 1 }, Station { broken_bikes: 1, free_docks: 1 }, true),
    (stocked(0), Station { bikes: 10 }, true),
    (Station { bikes: 10 }, stocked(0), true),
    (stocked(1), Station { ebikes: 1, free_docks: 15 }, false),
    (stocked(0), Station { free_docks: 14 }, false),
    (Station { bikes: 10 }, Station { bikes: 9 }, false),
    (stocked(0), stocked(1), false),
    (stocked(1), closed(stocked(1)), true),
    (Station {}, closed(Station {}), true),
    (closed(stocked(1)), closed(stocked(0)), true),
    (closed(stocked(1)), closed(stocked(2)), false),
    (closed(stocked(0)), stocked(0), false),
  )

  var feed = Feed.new([stocked(5), before]), client = caught_up(edit feed)
  feed.publish(0, stocked(4))
  feed.publish(1, after)
  expect client.receive(edit feed) == if goes_first { [1, 0] } else { [0, 1] }
}

test "a station that closes goes ahead of a rental at every station" {
  var feed = city(500), client = caught_up(edit feed)
  rent_everywhere(edit feed)
  feed.publish(499, Station { bikes: 4, free_docks: 16, is_open: false })
  expect client.receive(edit feed, 51) == [499, 0, 1, 2, 3, 4, 5, 6, 7]
}

test "closing and running empty share one order, and reopening and refilling aren't urgent" {
  var feed = city(10), client = caught_up(edit feed)
  rent(edit feed, 1)
  feed.publish(6, closed(stocked(5)))
  run_empty(edit feed, 3)
  expect client.receive(edit feed, 51) == [6, 3, 1] and client.last_size == 17

  rent(edit feed, 1)
  for number in [6, 3] { feed.publish(number, stocked(5)) }
  expect client.receive(edit feed, 51) == [1, 6, 3] and client.last_size == 17
}

test "urgent stations go first only up to their share" {
  (share, count) = each((0, 0), (9, 0), (10, 1), (39, 3), (50, 5), (90, 9), (100, 9))
  var feed = city(40), client = caught_up(edit feed, share)
  for number in 0..20 { feed.publish(number, stocked(4)) }
  for number in 20..40 { feed.publish(number, stocked(0)) }
  expected = List.filled_by(10, i => u16(if i < count { 20 + i } else { i - count }))
  expect client.receive(edit feed, ten_records) == expected
}

test "an urgent station goes first whatever its number" {
  var feed = city(max_stations), client = caught_up(edit feed)
  urgent: List<u16> = [65_534, 256, 255, 499, 32_768, 32_767]
  feed.publish(0, stocked(4))
  for number in urgent { feed.publish(number, stocked(0)) }
  expect client.receive(edit feed) == urgent + [0]
}

test "the urgent share is of the whole packet, however large" {
  // Each record takes 4 bytes. A phone's 1,200 have room for 299, and 70,003 for 17,500.
  (station_count, size, share, urgent_count, count) = each(
    (500, 1200, 25, 74, 299),
    (500, 1200, 50, 149, 299),
    (600, 1200, 100, 298, 299),
    (40_000, 70_003, 99, 17_325, 17_500),
  )

  var feed = city(station_count), client = caught_up(edit feed, share)
  half = station_count / 2
  for number in 0..half { feed.publish(number, stocked(4)) }
  for number in half..station_count { feed.publish(number, stocked(0)) }
  expected =
    List.filled_by(count, i => u16(if i < urgent_count { half + i } else { i - urgent_count }))
  expect client.receive(edit feed, size) == expected
}

test "urgent stations beyond their share keep their ordinary turn, so no room is wasted" {
  var feed = city(12), client = caught_up(edit feed, 20)
  for number in 0..12 {
    feed.publish(number, stocked(if number == 5 { 4 } else { 0 }))
  }

  expect client.receive(edit feed, ten_records) == [0, 1, 2, 3, 4, 5, 6, 7, 8, 9]
}

test "an urgent station keeps its place when it changes again" {
  var feed = city(3), client = caught_up(edit feed)
  feed.publish(0, stocked(4))
  for number in [1, 2] { feed.publish(number, stocked(0)) }
  for bikes in [1, 0, 2] { feed.publish(1, stocked(u16(bikes))) }
  expect client.receive(edit feed) == [1, 2, 0] and client.mirror.get(1) == stocked(2)
}

test "a station that runs empty during a newcomer's picture goes first, with all its fields" {
  var feed = city(50), client = Client { subscriber: feed.subscribe() }
  feed.publish(49, stocked(0))
  expect client.receive(edit feed, 32) == [49, 0, 1] and client.mirror.get(49) == stocked(0)
}

test "a storm of empty or closing stations can't starve the others" (share: Percent, extra: u8) {
  unusable = each(stocked(0), closed(stocked(1)))
  var feed = city(40), client = caught_up(edit feed, share)
  wide = Station { bikes: 300, ebikes: 1, free_docks: 1, broken_bikes: 1, broken_docks: 1 }
  for number in 0..5 { feed.publish(number, wide) }

  for round in 0..5 {
    for number in 5..40 {
      feed.publish(number, stocked(1))
      feed.publish(number, unusable)
    }

    _ = client.receive(edit feed, min_packet_size + Int(extra))
    expect client.mirror.get(round) == wide
  }
}

test "a record that's too big for the share holds back no other urgent station" {
  var feed = city(500), client = Client { subscriber: feed.subscribe() }
  expect client.receive(edit feed, min_packet_size) == [0]

  // The share is 8 bytes. All of station 499 takes 9, and the change at station 0 takes 4.
  feed.publish(499, stocked(0))
  feed.publish(0, stocked(0))
  expect client.receive(edit feed, min_packet_size) == [0, 1]

  // Station 499 has kept its place, and goes first once there's room.
  feed.publish(1, stocked(0))
  expect client.receive(edit feed, 29) == [499, 1, 2]
}

test "a record that can't go beside the oldest holds back no other urgent station" {
  var feed = city(500), client = Client { subscriber: feed.subscribe(100) }
  expect client.receive(edit feed, min_packet_size) == [0]

  // There are 17 bytes for records, and stations 1 and 499 take 9 each.
  feed.publish(499, stocked(0))
  feed.publish(0, stocked(0))
  expect client.receive(edit feed, min_packet_size) == [0, 1]
}

test "no room is kept for the oldest station once it has gone first" {
  var feed = city(11), client = caught_up(edit feed, 100)
  for number in 0..11 {
    feed.publish(number, stocked(if number == 1 { 4 } else { 0 }))
  }

  expect client.receive(edit feed, ten_records) == [0, 2, 3, 4, 5, 6, 7, 8, 9, 10]
}

test "the oldest station goes first if it's urgent, though there's no room for it twice" {
  var feed = city(3), client = caught_up(edit feed, 100)
  feed.publish(0, Station { bikes: 300, ebikes: 1, broken_bikes: 1 })
  feed.publish(1, stocked(4))
  feed.publish(2, stocked(0))

  // There are 17 bytes for records. Station 0 takes 11, and the others 4 each.
  expect client.receive(edit feed, min_packet_size) == [0, 2]
}
