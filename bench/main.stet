// Times a feed with many subscribers, and checks that a few of them end up with the current state.

import dockfeed { Feed, Mirror, Station, Subscriber }
import random

const docks = 24
const usage = "usage: bench STATIONS SUBSCRIBERS ROUNDS, each at least 1"

// Only a few subscribers have mirrors, so that the times are the sender's. Those keep their lists
// too, where none stands for all stations.
type Client { subscriber: Subscriber, mirror: Mirror?, list: Set<Int>? = none }

type Bench { feed: Feed, clients: List<Client> = [], rng: random.Rng }

fn with_bikes(bikes: Int) -> Station {
  Station { bikes: u16(bikes), free_docks: u16(docks - bikes) }
}

// Takes or returns a bike at each of some random stations.
fn Bench.publish(edit self, changes: Int) {
  for _ in 0..changes {
    number = @rng.below(@feed.station_count())
    bikes = Int((@feed.get(number) else panic("the number is in range")).bikes)
    is_taken = bikes == docks or (bikes > 0 and @rng.chance(0.5))
    @feed.publish(number, with_bikes(if is_taken { bikes - 1 } else { bikes + 1 }))
  }
}

// Gives each subscriber one packet, and returns how many records they held.
fn Bench.serve(edit self, packet_size: Size) -> Int {
  var buffer = List.filled(packet_size, u8(0)), records = 0
  for edit client in @clients {
    records += @feed.backlog(client.subscriber)
    size = @feed.fill_packet(client.subscriber, edit buffer)
    records -= @feed.backlog(client.subscriber)
    if size > 0 and edit client.mirror is some(mirror) { _ = mirror.apply(buffer[..size]) }
  }

  records
}

fn Bench.drain(edit self) {
  while @serve(1200) > 0 {}
  for client in @clients {
    mirror = client.mirror else continue
    for number in 0..@feed.station_count() {
      is_listed = client.list is none or (client.list is some(list) and list.has(number))
      expected = if is_listed { @feed.get(number) } else { none }
      if mirror.get(number) != expected { panic("a drained mirror is out of date") }
    }
  }
}

fn Bench.time(edit self, name: Str, rounds: Int, changes: Int, packet_size: Size) {
  var publishing = 0s, serving = 0s, records = 0
  for _ in 0..rounds {
    start = Clock.monotonic()
    @publish(changes)
    middle = Clock.monotonic()
    records += @serve(packet_size)
    publishing += middle - start
    serving += Clock.monotonic() - middle
  }

  per_change = nanoseconds(publishing, rounds * changes * @clients.size)
  per_record = nanoseconds(serving, records)
  Console.print("{name}: {per_change} ns a change for each subscriber, {per_record} ns a record")
  @drain()
}

// Has each subscriber ask for a random station before each packet.
fn Bench.time_requests(edit self, rounds: Int) {
  var asking = 0s
  for _ in 0..rounds {
    @publish(100)
    start = Clock.monotonic()
    for client in @clients {
      @feed.request(client.subscriber, @rng.below(@feed.station_count()))
    }

    asking += Clock.monotonic() - start
    _ = @serve(51)
  }

  Console.print("requests: {nanoseconds(asking, rounds * @clients.size)} ns for one")
  @drain()
}

// Gives each subscriber a new list of random numbers, which may repeat.
fn Bench.time_lists(edit self, list_size: Size) {
  var choosing = 0s
  for edit client in @clients {
    var list = List<Int>()
    for _ in 0..list_size { list.push(@rng.below(@feed.station_count())) }
    start = Clock.monotonic()
    @feed.choose_stations(client.subscriber, list)
    choosing += Clock.monotonic() - start
    if client.mirror is not none { client.list = Set.of(list) }
  }

  Console.print("lists of {list_size}: {nanoseconds(choosing, @clients.size)} ns to replace one")
  @drain()
}

fn nanoseconds(time: Duration, count: Int) -> Text {
  (time.float_seconds() * 1e9 / F64(count)).to_fixed(2)
}

fn main() -> u8 {
  numbers = Env.args().map(arg => arg.to_int())
  [some(stations), some(subscribers), some(rounds)] = numbers else {
    Log.line(usage)
    return 2
  }

  if min(stations, min(subscribers, rounds)) < 1 {
    Log.line(usage)
    return 2
  }

  var rng = random.new(1)
  var bench = Bench {
    feed: Feed.new(List.filled_by(stations, _ => with_bikes(rng.below(docks + 1)))),
    rng,
  }

  start = Clock.monotonic()
  for index in 0..subscribers {
    mirror = if index % 997 == 0 { some(Mirror.new()) } else { none }
    bench.clients.push(Client { subscriber: bench.feed.subscribe(index % 101), mirror })
  }

  joined = Clock.monotonic()
  bench.drain()
  Console.print(
    "subscribing: {joined - start}, sending full pictures: {Clock.monotonic() - joined}"
  )

  bench.time("fast links", rounds, changes: 20, packet_size: 1200)
  bench.publish(4 * stations)
  bench.time("slow links", rounds, changes: 100, packet_size: 51)
  bench.rng.shuffle(edit bench.clients)
  bench.publish(4 * stations)
  bench.time("slow links, served in random order", rounds, changes: 100, packet_size: 51)
  bench.time_requests(rounds)
  for list_size in [stations, 5, 5] { bench.time_lists(list_size) }
  bench.time("slow links, short lists", rounds, changes: 100, packet_size: 51)
  0
}
