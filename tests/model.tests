// Compares the feed with a plain version, which keeps each queue as a List and searches it. The
// plain version calls none of the package's code, and has to give the same packets, byte for byte.

import dockfeed { Feed, Mirror, Percent, Station, Subscriber }
import random

// An entry that isn't on the list is a notice. Any other with no fields was only asked for.
type Entry { station: Int, fields: Set<Int> = Set() }

type PlainQueue {
  share: Int,
  list: List<Int> = [],
  sent: Set<Int> = Set(),  // Those whose values have been sent, and no notice since.
  held: Set<Int> = Set(),  // Those of them that have been sent since the last picture began.
  waiting: List<Entry> = [],
  urgent: List<Int> = [],
  requested: Int? = none,
  packets_sent: Int = 0,
  starts_picture: Bool = true,
  said_more: Bool = false,
  carried: List<Int> = [],  // The stations of the last packet.
}

fn numbers(s: Station) -> List<Int> {
  [s.bikes, s.ebikes, s.free_docks, s.broken_bikes, s.broken_docks, Int(s.is_open)]
}

fn two_bytes(n: Int) -> List<u8> { [u8(n % 256), u8(n / 256 % 256)] }

fn PlainQueue.add(edit self, station: Int, field: Int) {
  if not @waiting.any(entry => entry.station == station) { @waiting.push(Entry { station }) }
  for edit entry in @waiting {
    if entry.station == station { entry.fields.add(field) }
  }
}

fn PlainQueue.add_whole(edit self, station: Int) {
  for field in 0..6 { @add(station, field) }
}

fn PlainQueue.add_picture(edit self) {
  @starts_picture = true
  for station in @list.sorted() { @add_whole(station) }
}

fn PlainQueue.replace_list(edit self, list: [Int], stations: [Station]) {
  dropped = @list.filter(station => not list.has(station)).sorted()
  for station in list.filter(station => not @list.has(station)) {
    now = numbers(stations[station])
    if @sent.has(station) and (now[0] + now[1] == 0 or now[2] == 0 or now[5] == 0) {
      @urgent.push_unique(station)
    }

    @add_whole(station)
  }

  @list = []
  for station in list { @list.push_unique(station) }

  for station in dropped {
    if @requested == station { @requested = none }
    @urgent.retain(other => other != station)
    if not @sent.has(station) {
      @waiting.retain(entry => entry.station != station)
    } else if @waiting.find_where(entry => entry.station == station) is some(place) {
      @waiting[place] = Entry { station }
    } else {
      @waiting.push(Entry { station })
    }
  }
}

fn PlainQueue.add_change(edit self, station: Int, before: Station, after: Station) {
  if not @list.has(station) { return }
  (was, now) = (numbers(before), numbers(after))
  for field in 0..6 {
    if was[field] != now[field] { @add(station, field) }
  }

  if was[0] + was[1] > 0 and now[0] + now[1] == 0 { @urgent.push_unique(station) }
  if was[2] > 0 and now[2] == 0 { @urgent.push_unique(station) }
  if was[5] == 1 and now[5] == 0 { @urgent.push_unique(station) }
}

fn PlainQueue.request(edit self, station: Int) {
  if not @waiting.any(entry => entry.station == station) { @waiting.push(Entry { station }) }
  @requested = station
}

fn PlainQueue.record(self, station: Int, stations: [Station], is_answer: Bool = false) -> List<u8> {
  entry = @waiting.first_where(entry => entry.station == station) else panic("it isn't waiting")
  if not @list.has(station) { return two_bytes(station) + [128] }
  is_whole = is_answer or entry.fields.is_empty()
  fields = [0, 1, 2, 3, 4, 5].filter(field => is_whole or entry.fields.has(field))
  values = fields.map(field => numbers(stations[station])[field])
  is_wide = values.any(value => value > 255)
  flags = fields.sum(field => 2.pow(field)) + if is_wide { 64 } else { 0 }
  two_bytes(station)
    + [u8(flags)]
    + values.flat_map(n => if is_wide { two_bytes(n) } else { [u8(n)] })
}

fn PlainQueue.remove(edit self, station: Int) {
  if @list.has(station) {
    @sent.add(station)
    @held.add(station)
  } else {
    _ = @sent.swap_remove(station)
    _ = @held.swap_remove(station)
  }

  @carried.push(station)
  if @requested == station { @requested = none }
  @waiting.retain(entry => entry.station != station)
  @urgent.retain(other => other != station)
}

// Whether these stations fit in one packet with the one that has waited longest, and the urgent
// ones fit in the share.
fn PlainQueue.may_go_first(
  self,
  asked: [Int],
  urgent: [Int],
  stations: [Station],
  room: Int,
) -> Bool {
  var with_oldest = asked + urgent
  with_oldest.push_unique(@waiting[0].station)
  urgent.sum(station => @record(station, stations).size) * 100 <= room * @share
    and with_oldest.sum(station => @record(station, stations, asked.has(station)).size) <= room
}

fn PlainQueue.packet(edit self, stations: [Station], size: Int) -> List<u8> {
  if @waiting.is_empty() and not @starts_picture and not @said_more { return [] }
  if @starts_picture { @held = Set() }
  @carried = []

  var header = [u8(Int(@starts_picture))] + two_bytes(@packets_sent), body = List<u8>()
  if @starts_picture { header += two_bytes(stations.size) }
  room = size - header.size
  var asked = List<Int>()
  if @requested is some(station) and @may_go_first([station], [], stations, room) {
    asked = [station]
  }

  var first = List<Int>()
  for station in @urgent {
    if asked.has(station) or not @may_go_first(asked, [station], stations, room) { continue }
    if not @may_go_first(asked, first + [station], stations, room) { break }
    first.push(station)
  }

  for station in asked + first {
    body += @record(station, stations, asked.has(station))
    @remove(station)
  }

  for station in @waiting.map(entry => entry.station) {
    longer = body + @record(station, stations)
    if longer.size > room { break }
    body = longer
    @remove(station)
  }

  if @waiting.is_empty() { header[0] += 2 }
  if @list.size < stations.size and @list.all(station => @held.has(station)) { header[0] += 4 }
  @said_more = not @waiting.is_empty()
  @packets_sent += 1
  @starts_picture = false
  header + body
}

type Client { subscriber: Subscriber, plain: PlainQueue, mirror: Mirror = Mirror.new() }
type World { feed: Feed, stations: List<Station>, clients: List<Client> = [] }
type Small = Int where 0 <= it <= 2
type PacketSize = Int where 20 <= it <= 70

// Each u8 picks one of the stations or clients that there are.
type Step =
  | publish(u8, Station)
  | move_bikes(u8, Small, Small)
  | join(Percent)
  | join_with(Percent, List<u8>)
  | choose(u8, List<u8>)
  | choose_all(u8)
  | leave(u8)
  | resync(u8)
  | request(u8, u8)
  | receive(u8, PacketSize)

fn World.new(station_count: Size) -> World {
  stations = List.filled(station_count, Station { bikes: 1, free_docks: 1 })
  World { feed: Feed.new(stations), stations }
}

fn World.all(self) -> List<Int> { List.filled_by(@stations.size, station => station) }

fn World.picked(self, picks: [u8]) -> List<Int> { picks.map(pick => Int(pick) % @stations.size) }

fn World.add(edit self, subscriber: Subscriber, share: Int, list: [Int]) {
  var plain = PlainQueue { share }
  plain.replace_list(list, @stations)
  @clients.push(Client { subscriber, plain })
}

fn World.publish(edit self, station: Int, state: Station) {
  @feed.publish(station, state)
  for edit client in @clients { client.plain.add_change(station, @stations[station], state) }
  @stations[station] = state
}

fn World.request(edit self, index: Int, station: Int) {
  edit client = @clients[index]
  if client.plain.list.has(station) {
    @feed.request(client.subscriber, station)
    client.plain.request(station)
  } else {
    expect @feed.request(client.subscriber, station) fails :unlisted_station(_)
  }
}

fn World.receive(edit self, index: Int, size: Size) {
  edit client = @clients[index]
  requested = client.plain.requested
  replaced = if client.plain.starts_picture { client.plain.held.keys().sorted() } else { [] }
  var packet = List.filled(size, u8(0xee))
  packet.truncate(@feed.fill_packet(client.subscriber, edit packet))
  expect packet == client.plain.packet(@stations, size)

  // These hold whatever the plain version says: no value is old or unasked for, no station comes
  // twice, a request is first in 35 bytes, a full picture has all of the list, and a drained queue
  // is exact.
  var wanted = List<Station?>.filled(@stations.size, none)
  for station in client.plain.list { wanted[station] = @stations[station] }
  if not packet.is_empty() {
    sent = client.plain.carried
    expect client.mirror.apply(packet).map(station => Int(station))
      == sent + replaced.filter(station => not sent.has(station))
    for station in sent { expect client.mirror.get(station) == wanted[station] }
    expect Set.of(sent).size == sent.size
    if requested is some(station) and size >= 35 { expect sent[0] == station }

    expect client.mirror.has_full_picture()
      == client.plain.list.all(station => client.mirror.get(station) is not none)
  }

  expect client.mirror.is_caught_up == (@feed.backlog(client.subscriber) == 0)
  if client.mirror.is_caught_up {
    for station, state in wanted { expect client.mirror.get(station) == state }
  }
}

fn World.step(edit self, step: Step) {
  match step {
    :publish(pick, state) => @publish(Int(pick) % @stations.size, state)
    :move_bikes(pick, bikes, docks) => {
      station = Int(pick) % @stations.size
      @publish(station, Station { ..@stations[station], bikes: u16(bikes), free_docks: u16(docks) })
    }
    :join(share) => {
      subscriber = @feed.subscribe(share)
      @add(subscriber, share, @all())
    }
    :join_with(share, picks) => {
      subscriber = @feed.subscribe_to(@picked(picks), share)
      @add(subscriber, share, @picked(picks))
    }
    :choose(pick, picks) => {
      list = @picked(picks)
      edit client = @clients[Int(pick) % @clients.size]
      @feed.choose_stations(client.subscriber, list)
      client.plain.replace_list(list, @stations)
    }
    :choose_all(pick) => {
      list = @all()
      edit client = @clients[Int(pick) % @clients.size]
      @feed.choose_all_stations(client.subscriber)
      client.plain.replace_list(list, @stations)
    }
    :leave(pick) => if @clients.size > 1 {
      @feed.unsubscribe(@clients.remove(Int(pick) % @clients.size).subscriber)
    }
    :resync(pick) => {
      edit client = @clients[Int(pick) % @clients.size]
      @feed.resync(client.subscriber)
      client.plain.add_picture()
    }
    :request(pick, station) => @request(Int(pick) % @clients.size, Int(station) % @stations.size)
    :receive(pick, size) => @receive(Int(pick) % @clients.size, size)
  }

  for client in @clients {
    expect @feed.backlog(client.subscriber) == client.plain.waiting.size
  }
}

fn World.drain(edit self) {
  for index in 0..@clients.size {
    while @feed.backlog(@clients[index].subscriber) > 0 { @receive(index, 64) }

    // A new list may have left a packet without records.
    @receive(index, 64)
  }
}

test "the feed sends what the plain version does" (
  share: Percent,
  is_new: Bool,
  steps: List<Step>,
) {
  var world = World.new(6)
  world.step(:join(share))
  if not is_new { world.drain() }
  for step in steps { world.step(step) }
  world.drain()
}

// Generated runs are short, and never have enough subscribers to fill a group of 64. This one takes
// its steps from draw, which is also given a number for picking a station or a client.
fn long_run(
  client_count: Size,
  seed: Int,
  step_count: Size,
  draw: fn(edit random.Rng, u8) -> Step,
) {
  var world = World.new(12), rng = random.new(seed)
  for _ in 0..client_count { world.step(:join(rng.below(101))) }

  for _ in 0..step_count {
    pick = u8(rng.below(256))
    world.step(draw(edit rng, pick))
  }

  world.drain()
}

test "a long run, with many subscribers taking turns" {
  (client_count, seed) = each((2, 1), (5, 2), (70, 3), (130, 4))
  long_run(client_count, seed, step_count: 3000, (edit rng, pick) => {
    match rng.below(100) {
      0 => :join(rng.below(101))
      1 => :leave(pick)
      2 => :resync(pick)
      3..=6 => :publish(pick, Station {
        ebikes: u16(rng.below(2) * 256),
        broken_docks: u16(rng.below(3)),
        is_open: rng.chance(0.5),
      })
      7..=49 => :move_bikes(pick, rng.below(3), rng.below(3))
      else => :receive(pick, 20 + rng.below(40))
    }
  })
}

test "a long run, with lists that keep changing" {
  (client_count, seed) = each((1, 1), (3, 2), (70, 3))
  long_run(client_count, seed, step_count: 3000, (edit rng, pick) => {
    list = List.filled_by(rng.below(16), _ => u8(rng.below(12)))
    match rng.below(100) {
      0 => :join_with(rng.below(101), list)
      1 => :leave(pick)
      2..=5 => :resync(pick)
      6..=8 => :choose_all(pick)
      9..=29 => :choose(pick, list)
      30..=59 => :move_bikes(pick, rng.below(3), rng.below(3))
      else => :receive(pick, 20 + rng.below(40))
    }
  })
}

test "a long run, with many requests and small packets" {
  (client_count, seed) = each((1, 1), (3, 2), (70, 3))
  long_run(client_count, seed, step_count: 4000, (edit rng, pick) => {
    match rng.below(100) {
      0 => :join(rng.below(101))
      1 => :leave(pick)
      2 => :resync(pick)
      3..=4 => :choose_all(pick)
      5..=7 => :choose(pick, List.filled_by(rng.below(30), _ => u8(rng.below(12))))
      8..=15 => :publish(pick, Station { ebikes: u16(rng.below(2) * 256), free_docks: 1 })
      16..=49 => :move_bikes(pick, rng.below(3), rng.below(3))
      50..=74 => :request(pick, u8(rng.below(12)))
      else => :receive(pick, 20 + rng.below(25))
    }
  })
}

test "a city of 500 stations, with packets of up to 1,200 bytes" {
  var world = World.new(500), rng = random.new(5)
  for share in [25, 50, 100] { world.step(:join(share)) }

  // More changes arrive than a packet holds, so that the share decides what goes first.
  for round in 0..8 {
    for _ in 0..400 {
      bikes = u16(rng.below(3) * 150)
      world.publish(rng.below(500), Station { bikes, free_docks: u16(rng.below(3)) })
    }

    if round == 4 { world.step(:resync(1)) }
    for index in 0..3 {
      world.receive(index, if round % 2 == 0 { 1200 } else { 256 + rng.below(944) })
    }
  }

  world.drain()
}
