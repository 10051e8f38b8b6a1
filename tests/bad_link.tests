// A link that loses, repeats and reorders packets. The proofs of the feed's promises suppose one
// that doesn't.

import dockfeed { Feed, Mirror, OutOfSequence, Station }
import ./helpers { Client, caught_up, city, next_packet, stocked }

type Small = Int where 0 <= it <= 2

// deliver picks one of the packets so far, counting back from the newest.
type Step =
  | publish(Small, Small)
  | resync
  | choose([Bool; 3])
  | request(Small)
  | send(Small)
  | deliver(u8)

// A packet, and the state of the listed stations when it was filled.
type Sent { bytes: List<u8>, stations: List<Station?> }

fn Sent.starts_picture(self) -> Bool { @bytes[0] & 1 == 1 }

test "a bad link never takes a mirror back in time, and a resync mends it" (steps: List<Step>) {
  var feed = city(3), client = Client { subscriber: feed.subscribe() }
  var sent = List<Sent>(), newest_applied = -1, is_listed = [true; 3]
  for step in steps {
    match step {
      :publish(number, bikes) => feed.publish(number, stocked(u16(bikes)))
      :resync => feed.resync(client.subscriber)
      :choose(chosen) => {
        feed.choose_stations(client.subscriber, [2, 0, 1].filter(number => chosen[number]))
        is_listed = chosen
      }
      :request(number) => if is_listed[number] { feed.request(client.subscriber, number) }
      :send(extra) => {
        bytes = next_packet(edit feed, client.subscriber, 20 + 9 * extra)
        stations = listed_stations(feed, is_listed)
        if not bytes.is_empty() { sent.push(Sent { bytes, stations }) }
      }
      :deliver(back) => if not sent.is_empty() {
        index = sent.size - 1 - Int(back) % sent.size
        packet = sent[index]
        if index == newest_applied + 1 or (index > newest_applied and packet.starts_picture()) {
          apply_and_check(edit client.mirror, packet)
          newest_applied = index
        } else {
          expect client.mirror.apply(packet.bytes) fails OutOfSequence { .. }
        }
      }
    }
  }

  feed.resync(client.subscriber)
  bytes = next_packet(edit feed, client.subscriber, 100)
  apply_and_check(edit client.mirror, Sent { bytes, stations: listed_stations(feed, is_listed) })
  expect client.mirror.is_caught_up and client.mirror.has_full_picture()

  feed.choose_all_stations(client.subscriber)
  client.drain(edit feed)
}

fn listed_stations(feed: Feed, is_listed: [Bool; 3]) -> List<Station?> {
  List.filled_by(3, number => if is_listed[number] { feed.get(number) } else { none })
}

fn apply_and_check(edit mirror: Mirror, packet: Sent) {
  var display = List.filled_by(3, number => mirror.get(number))
  for number in mirror.apply(packet.bytes) {
    expect mirror.get(number) == packet.stations[number]
    display[number] = mirror.get(number)
  }

  for number, shown in display { expect shown == mirror.get(number) }
  if mirror.is_caught_up {
    for number, station in packet.stations { expect mirror.get(number) == station }
  }
}

test "a resync makes up for 32,767 lost packets, and after more a new mirror does" {
  lost = each(32_767, 32_768)
  var feed = city(1), client = caught_up(edit feed)
  for round in 0..lost {
    feed.publish(0, stocked(u16(1 + round % 2)))
    _ = next_packet(edit feed, client.subscriber, 20)
  }

  feed.resync(client.subscriber)
  if lost > 32_767 {
    expect client.receive(edit feed) fails OutOfSequence { .. }
    client.mirror = Mirror.new()
    feed.resync(client.subscriber)
  }

  client.drain(edit feed)
}
