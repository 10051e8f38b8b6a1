// A rush hour in a city of 500 stations, as seen over three links of very different speeds. The
// table shows how many stations are waiting for each subscriber.

import dockfeed { Feed, Mirror, Percent, Station, Subscriber }
import random

const station_count = 500
const docks = 24
const rush_minutes = 60
const changes_per_second = 4

// A link carries one packet in each period. All times are in simulated seconds.
data Link { name: Text, packet_size: Size, period: Int, urgent_share: Percent, joins_at: Int = 0 }

const links: List<Link> = [
  Link { name: "sign", packet_size: 51, period: 10, urgent_share: 50 },
  Link { name: "van", packet_size: 51, period: 4, urgent_share: 80 },
  Link { name: "phone", packet_size: 1200, period: 1, urgent_share: 25, joins_at: 30 * 60 },
]

type Client { link: Link, subscriber: Subscriber, mirror: Mirror = Mirror.new(), bytes: Int = 0 }

fn with_bikes(bikes: Int) -> Station {
  Station { bikes: u16(bikes), free_docks: u16(docks - bikes) }
}

// Someone takes a bike from a station, or returns one.
fn move_bike(edit feed: Feed, edit rng: random.Rng) {
  number = rng.below(station_count)
  station = feed.get(number) else panic("the number is in range")
  is_taken = station.is_full() or (not station.is_empty() and rng.chance(0.5))
  feed.publish(number, with_bikes(Int(station.bikes) + if is_taken { -1 } else { 1 }))
}

// A real program would put its radio or socket between fill_packet and apply.
fn Client.receive(edit self, edit feed: Feed) {
  var buffer = List.filled(@link.packet_size, u8(0))
  size = feed.fill_packet(@subscriber, edit buffer)
  if size > 0 { _ = @mirror.apply(buffer[..size]) }
  @bytes += size
}

fn print_row(first: Str, cells: [Text]) {
  Console.print(first.pad_start(6) + cells.map(cell => cell.pad_start(8)).join(""))
}

fn main() {
  var rng = random.new(2027)
  var feed = Feed.new(List.filled_by(station_count, _ => with_bikes(rng.below(docks + 1))))
  var clients = List<Client>()

  Console.print("{changes_per_second} changes a second for {rush_minutes} minutes, and then none.")
  print_row("minute", links.map(link => link.name))
  for second in 0..=80 * 60 {
    for link in links {
      if link.joins_at != second { continue }
      clients.push(Client { link, subscriber: feed.subscribe(link.urgent_share) })
    }

    if second % 600 == 0 {
      print_row("{second / 60}", clients.map(client => "{feed.backlog(client.subscriber)}"))
    }

    if second < rush_minutes * 60 {
      for _ in 0..changes_per_second { move_bike(edit feed, edit rng) }
    }

    for edit client in clients {
      if second % client.link.period == 0 { client.receive(edit feed) }
    }
  }

  for client in clients {
    var right = 0
    for number in 0..station_count { right += Int(client.mirror.get(number) == feed.get(number)) }
    Console.print(
      "The {client.link.name} has {right} of {station_count} stations right, from {client.bytes.with_commas()} bytes."
    )
  }
}
