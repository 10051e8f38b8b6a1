import dockfeed { Feed, Mirror, Percent, Station, Subscriber }

pub fn stocked(bikes: u16) -> Station { Station { bikes, free_docks: 15 } }

pub fn city(station_count: Size) -> Feed { Feed.new(List.filled(station_count, stocked(5))) }

pub fn rent(edit feed: Feed, number: Int) {
  before = feed.get(number) else panic("the number is in range")
  feed.publish(number, Station { bikes: before.bikes - 1, free_docks: before.free_docks + 1 })
}

pub fn rent_everywhere(edit feed: Feed) {
  for number in 0..feed.station_count() { rent(edit feed, number) }
}

pub fn run_empty(edit feed: Feed, number: Int) { feed.publish(number, Station { free_docks: 20 }) }

// Returns the next packet, which is empty if there's nothing to send.
pub fn next_packet(edit feed: Feed, subscriber: Subscriber, size: Size) -> List<u8> {
  var buffer = List.filled(size, u8(0xee))
  buffer.truncate(feed.fill_packet(subscriber, edit buffer))
  buffer
}

// A subscriber together with its own end of the link.
pub data Client { subscriber: Subscriber, mirror: Mirror = Mirror.new(), last_size: Size = 0 }

// The buffer for tests in which its size doesn't matter.
const roomy = 1200

// Delivers the next packet, if there is one, and returns the stations that the mirror reports.
pub fn Client.receive(edit self, edit feed: Feed, size: Size = roomy) -> List<u16> {
  packet = next_packet(edit feed, @subscriber, size)
  @last_size = packet.size
  if packet.is_empty() { [] } else { @mirror.apply(packet) }
}

// The client has been sent all that there is, and knows just its list, or all stations if that's
// none.
pub fn Client.expect_settled(self, edit feed: Feed, list: List<Int>? = none) {
  expect feed.backlog(@subscriber) == 0 and next_packet(edit feed, @subscriber, roomy) == []
  expect @mirror.is_caught_up and @mirror.has_full_picture()
  expect @mirror.station_count() == feed.station_count()
  for number in 0..feed.station_count() {
    is_listed = list?.has(number) else true
    expect @mirror.get(number) == if is_listed { feed.get(number) } else { none }
  }
}

// Delivers all that's waiting, and expects that to settle the client.
pub fn Client.settle(edit self, edit feed: Feed, size: Size = roomy, list: List<Int>? = none) {
  while not @receive(edit feed, size).is_empty() {}
  @expect_settled(edit feed, list)
}

// Subscribes to a list, or to all stations if that's none, and delivers the full picture.
pub fn caught_up(edit feed: Feed, share: Percent = 50, list: List<Int>? = none) -> Client {
  subscriber = if list is some(numbers) {
    feed.subscribe_to(numbers, share)
  } else {
    feed.subscribe(share)
  }

  var client = Client { subscriber }
  client.settle(edit feed, list: list)
  client
}
