// A link that loses, repeats and reorders packets. The proofs of the feed's promises suppose one
// that doesn't.

import dockfeed { Feed, Mirror, OutOfSequence, Station, Subscriber }
import ./helpers { Client, caught_up, city, next_packet, rent, stocked }

type Small = Int where 0 <= it <= 2

// deliver picks one of the packets so far, counting back from the newest.
type Step =
  | publish(Small, Small)
  | resync
  | choose([Bool; 3])
  | request(Small)
  | send(Small)
  | deliver(u8)

// A packet, how many records it has, and the state of the listed stations when it was filled.
type Sent { bytes: List<u8>, record_count: Size, stations: List<Station?> }

fn Sent.starts_picture(self) -> Bool { @bytes[0] & 1 == 1 }

test "a bad link never takes a mirror back in time, and a resync mends it" (steps: List<Step>) {
  var feed = city(3), client = Client { subscriber: feed.subscribe() }
  var sent = List<Sent>(), newest_applied = -1, is_listed = [true; 3]
  for step in steps {
    match step {
      :publish(number, bikes) => feed.publish(number, stocked(u16(bikes)))
      :resync => feed.resync(client.subscriber)
      :choose(chosen) => {
        feed.choose_stations(client.subscriber, [2, 0, 1].filter(number => chosen[number]))
        is_listed = chosen
      }
      :request(number) => if is_listed[number] { feed.request(client.subscriber, number) }
      :send(extra) => {
        packet = send(edit feed, client.subscriber, 20 + 9 * extra, is_listed)
        if not packet.bytes.is_empty() { sent.push(packet) }
      }
      :deliver(back) => if not sent.is_empty() {
        index = sent.size - 1 - Int(back) % sent.size
        packet = sent[index]
        if index == newest_applied + 1 or (index > newest_applied and packet.starts_picture()) {
          apply_and_check(edit client.mirror, packet)
          newest_applied = index
        } else {
          expect client.mirror.apply(packet.bytes) fails OutOfSequence { .. }
        }
      }
    }
  }

  feed.resync(client.subscriber)
  apply_and_check(edit client.mirror, send(edit feed, client.subscriber, 100, is_listed))
  expect client.mirror.is_caught_up and client.mirror.has_full_picture()

  feed.choose_all_stations(client.subscriber)
  client.settle(edit feed)
}

fn send(edit feed: Feed, subscriber: Subscriber, size: Size, is_listed: [Bool; 3]) -> Sent {
  backlog = feed.backlog(subscriber)
  bytes = next_packet(edit feed, subscriber, size)
  stations = List.filled_by(3, number => if is_listed[number] { feed.get(number) } else { none })
  Sent { bytes, record_count: backlog - feed.backlog(subscriber), stations }
}

fn apply_and_check(edit mirror: Mirror, packet: Sent) {
  var display = List.filled_by(3, number => mirror.get(number))
  for place, number in mirror.apply(packet.bytes) {
    if place < packet.record_count {
      expect mirror.get(number) == packet.stations[number]
    } else {
      expect packet.starts_picture() and display[number] is not none and mirror.get(number) is none
    }

    display[number] = mirror.get(number)
  }

  for number, shown in display { expect shown == mirror.get(number) }
  if mirror.is_caught_up {
    for number, station in packet.stations { expect mirror.get(number) == station }
  }
}

test "a resync makes up for 32,767 lost packets, and after more a new mirror does" {
  lost = each(32_767, 32_768)
  var feed = city(1), client = caught_up(edit feed)
  for round in 0..lost {
    feed.publish(0, stocked(u16(1 + round % 2)))
    _ = next_packet(edit feed, client.subscriber, 20)
  }

  feed.resync(client.subscriber)
  if lost > 32_767 {
    expect client.receive(edit feed) fails OutOfSequence { .. }
    client.mirror = Mirror.new()
    feed.resync(client.subscriber)
  }

  client.settle(edit feed)
}

test "a packet that's only repeated needs no resync" {
  var feed = city(10), client = caught_up(edit feed)
  rent(edit feed, 1)
  packet = next_packet(edit feed, client.subscriber, 51)
  expect client.mirror.apply(packet) == [1]
  expect client.mirror.apply(packet) fails OutOfSequence { expected: some(2), found: 1 }

  rent(edit feed, 2)
  expect client.receive(edit feed, 51) == [2] and client.last_size == 8
  client.expect_settled(edit feed)
}

test "a request whose answer is lost has to be made again, even after a resync" {
  var feed = city(10), phone = caught_up(edit feed)
  feed.request(phone.subscriber, 9)
  _ = next_packet(edit feed, phone.subscriber, 51)

  // The mirror reports the stations that it forgets as well, so get shows which ones came.
  feed.resync(phone.subscriber)
  _ = phone.receive(edit feed, 51)
  expect phone.last_size == 50
  for number in 0..10 {
    expect (phone.mirror.get(number) is not none) == (number < 5)
  }

  feed.request(phone.subscriber, 9)
  expect phone.receive(edit feed, 51) == [9, 5, 6, 7, 8] and phone.last_size == 48
  phone.expect_settled(edit feed)
}
