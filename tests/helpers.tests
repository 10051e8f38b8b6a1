import dockfeed { Feed, Mirror, Percent, Station, Subscriber }

// A subscriber together with its own end of the link.
pub data Client { subscriber: Subscriber, mirror: Mirror = Mirror.new() }

pub fn stocked(bikes: u16) -> Station { Station { bikes, free_docks: 15 } }

pub fn city(station_count: Size) -> Feed { Feed.new(List.filled(station_count, stocked(5))) }

// Returns the next packet, which is empty if there's nothing to send.
pub fn next_packet(edit feed: Feed, subscriber: Subscriber, size: Size) -> List<u8> {
  var buffer = List.filled(size, u8(0xee))
  buffer.truncate(feed.fill_packet(subscriber, edit buffer))
  buffer
}

// Delivers one packet, and returns its stations.
pub fn Client.receive(edit self, edit feed: Feed, size: Size = 1200) -> List<u16> {
  packet = next_packet(edit feed, @subscriber, size)
  if packet.is_empty() { [] } else { @mirror.apply(packet) }
}

pub fn Client.drain(edit self, edit feed: Feed, size: Size = 1200) {
  while not @receive(edit feed, size).is_empty() {}
  expect @mirror.is_caught_up and @mirror.has_full_picture() and feed.backlog(@subscriber) == 0
  expect @mirror.station_count() == feed.station_count()
  for number in 0..feed.station_count() { expect @mirror.get(number) == feed.get(number) }
}

pub fn caught_up(edit feed: Feed, urgent_share: Percent = 50) -> Client {
  var client = Client { subscriber: feed.subscribe(urgent_share) }
  client.drain(edit feed)
  client
}

pub fn rent(edit feed: Feed, number: Int) {
  before = feed.get(number) else panic("the number is in range")
  feed.publish(number, Station { bikes: before.bikes - 1, free_docks: before.free_docks + 1 })
}

pub fn rent_everywhere(edit feed: Feed) {
  for number in 0..feed.station_count() { rent(edit feed, number) }
}

pub fn run_empty(edit feed: Feed, number: Int) { feed.publish(number, Station { free_docks: 20 }) }

// Delivers one packet, and returns its size and its stations.
pub fn deliver(edit client: Client, edit feed: Feed, size: Size = 100) -> (Size, List<u16>) {
  packet = next_packet(edit feed, client.subscriber, size)
  (packet.size, client.mirror.apply(packet))
}

// The client has been sent all that there is, and knows just these stations.
pub fn expect_settled(client: Client, edit feed: Feed, known: [Int]) {
  expect feed.backlog(client.subscriber) == 0
  expect next_packet(edit feed, client.subscriber, 100) == []
  expect client.mirror.is_caught_up and client.mirror.has_full_picture()
  expect client.mirror.station_count() == feed.station_count()
  for number in 0..feed.station_count() {
    expect client.mirror.get(number) == if known.has(number) { feed.get(number) } else { none }
  }
}
