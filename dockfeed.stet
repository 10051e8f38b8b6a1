// A bike share feed that folds each station's unsent changes into one queued record, so that slow
// subscribers catch up without a growing backlog.
//
// The sender keeps a Feed, and each subscriber keeps a Mirror. Carrying the packets from one to the
// other, once each and in order, is left to the caller.

pub module

import ./core/group { Group }
import ./core/mirror
import ./core/rings { Lane, lane_count }
import ./core/station { Values, changed_fields }
import ./core/wire

pub type Station = station.Station
pub type Percent = group.Percent
pub type Mirror = mirror.Mirror
pub type OutOfSequence = mirror.OutOfSequence
pub type Malformed = wire.Malformed

// The smallest buffer that fill_packet takes, which is 20 bytes.
pub const min_packet_size = wire.min_packet_size

// A packet has two bytes for the number of stations.
pub const max_stations = 65_535

pub type FeedError =
  | too_many_stations
  | unknown_station(Int)
  | unknown_subscriber
  | buffer_too_small

FeedError is Shown {
  fn text(self) -> Text {
    match self {
      :too_many_stations => "a feed can have at most {max_stations} stations"
      :unknown_station(number) => "there's no station {number}"
      :unknown_subscriber => "that subscriber isn't in the feed"
      :buffer_too_small => "a packet needs a buffer of at least {min_packet_size} bytes"
    }
  }
}

// Refers to a subscription. Use it only with the feed that it came from.
pub type Subscriber { slot: Size, generation: Int }

Subscriber is Equal

fn Subscriber.group(self) -> Size { @slot / lane_count }

fn Subscriber.lane(self) -> Lane { @slot % lane_count }

// The current state of the stations, and what each subscriber has yet to be sent.
pub type Feed {
  current: List<Values>,
  groups: List<Group> = [],

  // For each slot, how many subscribers have left it. That tells an old Subscriber from a new one.
  generations: List<Int> = [],
  vacant_slots: List<Size> = [],
}

// Starts a feed with no subscribers. A station's number is its position in the list.
pub fn Feed.new(stations: [Station]) -> Feed fails FeedError {
  claim fails == (stations.size > max_stations)

  if stations.size > max_stations { fail :too_many_stations }
  Feed { current: stations.map(state => state.values()) }
}

pub fn Feed.station_count(self) -> Size { @current.size }

// Returns a station's current state, or none if there's no such station.
pub fn Feed.get(self, number: Int) -> Station? { station.from_values(try @current.get(number)) }

// Sets a station's state, and queues the fields that differ for every subscriber.
pub fn Feed.publish(edit self, number: Int, state: Station) fails FeedError {
  claim fails == (not 0 <= number < old @current.size)
  claim if succeeds { @get(number) == state } else { identical(self, old self) }
  claim every other: Int { other == number or @get(other) == (old self).get(other) }
  claim never allocates

  before = @current.get(number) else fail :unknown_station(number)
  changed = changed_fields(before, state.values())
  if changed == 0 { return }

  is_urgent = station.is_urgent(station.from_values(before), state)
  @current[number] = state.values()
  for edit group in @groups { group.mark(u16(number), changed, is_urgent) }
}

// Adds a subscriber, and queues the full picture for it. Stations that become empty or full go
// first in up to urgent_share percent of each packet's room for records.
pub fn Feed.subscribe(edit self, urgent_share: Percent = 50) -> Subscriber {
  slot = @vacant_slots.pop() else { @add_group() }
  subscriber = Subscriber { slot, generation: @generations[slot] }
  @groups[subscriber.group()].open(subscriber.lane(), urgent_share)
  subscriber
}

// Returns the new group's first slot, and leaves the others vacant.
fn Feed.add_group(edit self) -> Size {
  first = @generations.size
  @groups.push(Group.new(u16(@current.size)))
  @generations.grow_by(lane_count, 0)
  for lane in reverse 1..lane_count { @vacant_slots.push(first + lane) }
  first
}

// Ends a subscription. Its memory is kept for the next subscriber.
pub fn Feed.unsubscribe(edit self, subscriber: Subscriber) fails FeedError {
  claim fails == (not (old self).has(subscriber))
  claim not @has(subscriber)

  @check(subscriber)
  @groups[subscriber.group()].close(subscriber.lane())
  @generations[subscriber.slot] += 1
  @vacant_slots.push(subscriber.slot)
}

// Whether a subscriber is still subscribed.
pub fn Feed.has(self, subscriber: Subscriber) -> Bool {
  // A vacant slot has a generation too, which another feed's subscriber could match.
  @generations.get(subscriber.slot) == subscriber.generation
    and @groups[subscriber.group()].is_open(subscriber.lane())
}

// Queues the full picture again, for a subscriber that has lost a packet or its mirror. Stations
// that are already waiting keep their places.
pub fn Feed.resync(edit self, subscriber: Subscriber) fails FeedError {
  claim never allocates

  @check(subscriber)
  @groups[subscriber.group()].queue_picture(subscriber.lane())
}

// Returns how many stations are waiting to be sent to a subscriber.
pub fn Feed.backlog(self, subscriber: Subscriber) -> Size fails FeedError {
  @check(subscriber)
  @groups[subscriber.group()].backlog(subscriber.lane())
}

// Writes a subscriber's next packet at the start of the buffer, and returns its size, or 0 if
// there's nothing to send. Its stations leave the queue, so call this only once the link is ready
// for it. Until then, changes can still be merged.
pub fn Feed.fill_packet(edit self, subscriber: Subscriber, edit buffer: [u8]) -> Size
    fails FeedError {
  claim fails == (not (old self).has(subscriber) or buffer.size < min_packet_size)
  claim if succeeds { result <= buffer.size } else { identical(self, old self) }
  claim never allocates

  @check(subscriber)
  if buffer.size < min_packet_size { fail :buffer_too_small }
  @groups[subscriber.group()].fill(subscriber.lane(), @current, edit buffer)
}

fn Feed.check(self, subscriber: Subscriber) fails FeedError {
  if not @has(subscriber) { fail :unknown_subscriber }
}
