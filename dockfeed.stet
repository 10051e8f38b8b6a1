// A bike share feed that folds each station's unsent changes into one queued record, so that slow
// subscribers catch up without a growing backlog.
//
// The sender keeps a Feed, and each subscriber keeps a Mirror. Carrying the packets from one to the
// other, once each and in order, is left to the caller.

pub module

import ./core/group { Group }
import ./core/mirror
import ./core/queue { Queue }
import ./core/rings { Lane, lane_count }
import ./core/station { Values, changed_fields }
import ./core/wire

pub type Station = station.Station
pub type Percent = group.Percent
pub type Mirror = mirror.Mirror
pub type OutOfSequence = mirror.OutOfSequence
pub type Malformed = wire.Malformed

// The smallest buffer that fill_packet takes, which is 20 bytes.
pub const min_packet_size = wire.min_packet_size

// A packet has two bytes for the number of stations.
pub const max_stations = 65_535

pub type FeedError =
  | too_many_stations
  | unknown_station(Int)
  | unknown_subscriber
  | buffer_too_small
  | unlisted_station(Int)

FeedError is Shown {
  fn text(self) -> Text {
    match self {
      :too_many_stations => "a feed can have at most {max_stations} stations"
      :unknown_station(number) => "there's no station {number}"
      :unknown_subscriber => "that subscriber isn't in the feed"
      :buffer_too_small => "a packet needs a buffer of at least {min_packet_size} bytes"
      :unlisted_station(number) => "station {number} isn't on that subscriber's list"
    }
  }
}

// Refers to a subscription. Use it only with the feed that it came from.
pub type Subscriber { slot: Size, generation: Int }

Subscriber is Equal

fn Subscriber.group(self) -> Size { @slot / lane_count }

fn Subscriber.lane(self) -> Lane { @slot % lane_count }

// The current state of the stations, and what each subscriber has yet to be sent.
pub type Feed {
  current: List<Values>,
  groups: List<Group> = [],

  // For each slot, how many subscribers have left it. That tells an old Subscriber from a new one.
  generations: List<Int> = [],
  vacant_slots: List<Size> = [],
}
  claim @current.size <= max_stations and @generations.size == @groups.size * lane_count
  claim every values in @current { values[station.is_open_field] <= 1 }
  claim every group in @groups { group.station_count() == @current.size }

  // No slot can be given to two subscribers.
  claim every slot in @vacant_slots {
    slot < @generations.size and not @groups[slot / lane_count].is_open(slot % lane_count)
  }
  claim every j in 0..@vacant_slots.size {
    every i in 0..j { @vacant_slots[i] != @vacant_slots[j] }
  }

  // No slot is lost, and only subscribing makes more of them.
  claim every slot in 0..@generations.size {
    @groups[slot / lane_count].is_open(slot % lane_count) or @vacant_slots.has(slot)
  }
  claim every pub method except [subscribe, subscribe_to] { @groups.size == old @groups.size }

  // A subscriber that has left stays out, however often its slot is reused.
  claim every pub method {
    every gone: Subscriber {
      if (old self).has_left(gone) { @has_left(gone) and not @has(gone) }
    }
  }

// Starts a feed with no subscribers. A station's number is its position in the list.
pub fn Feed.new(stations: [Station]) -> Feed fails FeedError {
  claim fails == (stations.size > max_stations)
  claim if succeeds {
    every number: Int { result.get(number) == stations.get(number) }
  }

  if stations.size > max_stations { fail :too_many_stations }
  Feed { current: stations.map(state => state.values()) }
}

pub fn Feed.station_count(self) -> Size { @current.size }

// Returns a station's current state, or none if there's no such station.
pub fn Feed.get(self, number: Int) -> Station? { station.from_values(try @current.get(number)) }

// Sets a station's state, and queues the fields that differ for each subscriber that has listed it.
pub fn Feed.publish(edit self, number: Int, state: Station) fails FeedError {
  claim fails == (not 0 <= number < old @current.size)
  claim if succeeds { @get(number) == state } else { identical(self, old self) }
  claim every other: Int { other == number or @get(other) == (old self).get(other) }
  claim every subscriber: Subscriber { @has(subscriber) == (old self).has(subscriber) }
  claim if (old self).get(number) is some(before) {
    every subscriber: Subscriber {
      if @has(subscriber) {
        @queue(subscriber)
          == (old self).queue(subscriber).with_published(u16(number), before, state)
      }
    }
  }

  claim never allocates
  claim never panics
  claim terminates

  before = @current.get(number) else fail :unknown_station(number)
  changed = changed_fields(before, state.values())
  if changed == 0 { return }

  is_urgent = station.is_urgent(station.from_values(before), state)
  @current[number] = state.values()
  for done, edit group in @groups {
    invariant every at in 0..done {
      @groups[at].is_marked((old @groups)[at], u16(number), changed, is_urgent)
    }

    group.mark(u16(number), changed, is_urgent)
  }
}

// Adds a subscriber to all stations, and queues the full picture for it. Stations that become
// empty, full or closed go first, after any that it has asked for, in up to urgent_share percent of
// each packet's room for records.
pub fn Feed.subscribe(edit self, urgent_share: Percent = 50) -> Subscriber {
  claim @has(result) and not (old self).has(result)
  claim @queue(result) == Queue.empty(@station_count(), urgent_share).with_all_listed(@current)
  claim @differs_only_for(result, old self) and @grew_only_if_full(old self)
  claim never panics
  claim terminates

  subscriber = @admit(urgent_share)
  @groups[subscriber.group()].list_all(subscriber.lane(), @current)
  subscriber
}

// Adds a subscriber to just these stations, and queues them in this order. A repeated number counts
// once, at its first place.
pub fn Feed.subscribe_to(edit self, numbers: [Int], urgent_share: Percent = 50) -> Subscriber
    fails FeedError {
  claim fails == (not (old self).has_stations(numbers))
  claim if succeeds {
    @has(result)
      and not (old self).has(result)
      and @queue(result)
        == Queue.empty(@station_count(), urgent_share).with_each_listed(numbers, @current)
      and @differs_only_for(result, old self)
  } else {
    identical(self, old self)
  }

  claim @grew_only_if_full(old self)
  claim never panics
  claim terminates

  @check_stations(numbers)
  subscriber = @admit(urgent_share)
  @groups[subscriber.group()].list_each(subscriber.lane(), numbers, @current)
  subscriber
}

// Adds a subscriber with an empty list.
fn Feed.admit(edit self, urgent_share: Percent) -> Subscriber {
  claim @has(result) and not (old self).has(result)
  claim @queue(result) == Queue.empty(@station_count(), urgent_share)
  claim @differs_only_for(result, old self) and @grew_only_if_full(old self)

  if @vacant_slots.is_empty() { @add_group() }
  slot = @vacant_slots.pop() else panic("a new group's slots are vacant")
  subscriber = Subscriber { slot, generation: @generations[slot] }
  @groups[subscriber.group()].open(subscriber.lane(), urgent_share)
  subscriber
}

fn Feed.add_group(edit self) {
  proved require @vacant_slots.is_empty()

  claim @vacant_slots.size == lane_count
  claim @groups == old @groups + [Group.new(u16(@current.size))]
  claim (old @generations).is_prefix_of(@generations)

  first = @generations.size
  @groups.push(Group.new(u16(@current.size)))
  @generations.grow_by(lane_count, 0)
  for lane in reverse 0..lane_count {
    invariant @vacant_slots.size == lane_count - lane
    invariant every slot in first + lane..first + lane_count { @vacant_slots.has(slot) }

    @vacant_slots.push(first + lane)
  }
}

// Ends a subscription. Its memory is kept for the next subscriber.
pub fn Feed.unsubscribe(edit self, subscriber: Subscriber) fails FeedError {
  claim fails == (not (old self).has(subscriber))
  claim not @has(subscriber) and @differs_only_for(subscriber, old self)
  claim if succeeds { @has_left(subscriber) }
  claim terminates

  @check(subscriber)
  @groups[subscriber.group()].close(subscriber.lane())
  @generations[subscriber.slot] += 1
  @vacant_slots.push(subscriber.slot)
}

// Whether a subscriber is still subscribed.
pub fn Feed.has(self, subscriber: Subscriber) -> Bool {
  // A vacant slot has a generation too, which another feed's subscriber could match.
  @generations.get(subscriber.slot) == subscriber.generation
    and @groups[subscriber.group()].is_open(subscriber.lane())
}

// Replaces a subscriber's list. A station that's on both lists is untouched, and the new ones are
// queued in this order. One that's dropped after it was sent waits as a notice, which makes the
// mirror forget it. If it's listed again before that has gone, and is then empty, full or closed,
// it's urgent.
pub fn Feed.choose_stations(edit self, subscriber: Subscriber, numbers: [Int]) fails FeedError {
  claim fails == (not (old self).has(subscriber) or not (old self).has_stations(numbers))
  claim if succeeds {
    @has(subscriber)
      and @queue(subscriber) == (old self).queue(subscriber).with_list(numbers, @current)
  } else {
    identical(self, old self)
  }

  claim @differs_only_for(subscriber, old self)
  claim never allocates
  claim never panics
  claim terminates

  @check(subscriber)
  @check_stations(numbers)

  // Both steps add to the back of the queue. Listing comes first, so that the stations that the
  // subscriber now wants don't wait behind new notices for those that it doesn't.
  @groups[subscriber.group()].list_each(subscriber.lane(), numbers, @current)
  @groups[subscriber.group()].drop_others(subscriber.lane(), numbers)
}

// Replaces a subscriber's list with all stations, in order of number.
pub fn Feed.choose_all_stations(edit self, subscriber: Subscriber) fails FeedError {
  claim fails == (not (old self).has(subscriber))
  claim if succeeds {
    @has(subscriber)
      and @queue(subscriber) == (old self).queue(subscriber).with_all_listed(@current)
  } else {
    identical(self, old self)
  }

  claim @differs_only_for(subscriber, old self)
  claim never allocates
  claim never panics
  claim terminates

  @check(subscriber)
  @groups[subscriber.group()].list_all(subscriber.lane(), @current)
}

// Queues every listed station again, for a subscriber that has lost a packet or its mirror.
// Whatever is already waiting keeps its place.
pub fn Feed.resync(edit self, subscriber: Subscriber) fails FeedError {
  claim fails == (not (old self).has(subscriber))
  claim if succeeds {
    @has(subscriber) and @queue(subscriber) == (old self).queue(subscriber).with_picture()
  } else {
    identical(self, old self)
  }

  claim @differs_only_for(subscriber, old self)
  claim never allocates
  claim never panics
  claim terminates

  @check(subscriber)
  @groups[subscriber.group()].queue_picture(subscriber.lane())
}

// Asks for a station on a subscriber's list, even if nothing has changed. It goes first and whole
// in the next packet that has room for both it and the station that has waited longest, unless its
// urgent or ordinary turn comes sooner. This replaces any open request, whose station keeps its
// places.
pub fn Feed.request(edit self, subscriber: Subscriber, number: Int) fails FeedError {
  claim if not (old self).has(subscriber) {
    fails :unknown_subscriber
  } else if not 0 <= number < old @current.size {
    fails :unknown_station(named) and named == number
  } else if not (old self).queue(subscriber).is_listed(number) {
    fails :unlisted_station(named) and named == number
  } else {
    succeeds
      and @has(subscriber)
      and @queue(subscriber) == (old self).queue(subscriber).with_request(u16(number))
  }

  claim if fails { identical(self, old self) }
  claim @differs_only_for(subscriber, old self)
  claim never allocates
  claim never panics
  claim terminates

  @check(subscriber)
  if not 0 <= number < @current.size { fail :unknown_station(number) }
  if not @groups[subscriber.group()].is_listed(u16(number), subscriber.lane()) {
    fail :unlisted_station(number)
  }

  @groups[subscriber.group()].request(u16(number), subscriber.lane())
}

// Returns how many stations are waiting to be sent to a subscriber, as values or as notices.
pub fn Feed.backlog(self, subscriber: Subscriber) -> Size fails FeedError {
  claim fails == (not @has(subscriber))
  claim if succeeds {
    result == @queue(subscriber).waiting.size and result <= @station_count()
  }

  claim never panics

  @check(subscriber)
  @groups[subscriber.group()].backlog(subscriber.lane())
}

// Writes a subscriber's next packet at the start of the buffer, and returns its size, or 0 if
// there's nothing to send. Its stations leave the queue, so call this only once the link is ready
// for it. Until then, changes can still be merged. A new list can leave a packet to send though the
// backlog is 0, so call this until it returns 0.
pub fn Feed.fill_packet(edit self, subscriber: Subscriber, edit buffer: [u8]) -> Size
    fails FeedError {
  claim fails == (not (old self).has(subscriber) or buffer.size < min_packet_size)
  claim if succeeds { result <= buffer.size } else { identical(self, old self) }
  claim if succeeds {
    before = (old self).queue(subscriber)
    buffer[..result] == before.packet(@current, buffer.size)
      and @has(subscriber)
      and @queue(subscriber) == before.after_packet(@current, buffer.size)
  }

  claim @differs_only_for(subscriber, old self)
  claim never allocates
  claim never panics
  claim terminates

  @check(subscriber)
  if buffer.size < min_packet_size { fail :buffer_too_small }
  @groups[subscriber.group()].fill(subscriber.lane(), @current, edit buffer)
}

fn Feed.check(self, subscriber: Subscriber) fails FeedError {
  if not @has(subscriber) { fail :unknown_subscriber }
}

fn Feed.check_stations(self, numbers: [Int]) fails FeedError {
  claim fails == (not @has_stations(numbers))

  for number in numbers {
    if not 0 <= number < @current.size { fail :unknown_station(number) }
  }
}

// The claims use these definitions, which are never compiled.

internal spec fn Feed.values(self) -> [Values] { @current }

spec fn Feed.has_left(self, subscriber: Subscriber) -> Bool {
  @generations.get(subscriber.slot) is some(generation) and generation > subscriber.generation
}

internal spec fn Feed.has_stations(self, numbers: [Int]) -> Bool {
  every number in numbers { 0 <= number < @current.size }
}

// Memory grows only when every slot is taken, and then by one group.
spec fn Feed.grew_only_if_full(self, before: Feed) -> Bool {
  @groups.size == before.groups.size
    or (@groups.size == before.groups.size + 1 and before.has_every_slot_taken())
}

spec fn Feed.has_every_slot_taken(self) -> Bool {
  every slot, generation in @generations { @has(Subscriber { slot, generation }) }
}

internal spec fn Feed.queue(self, subscriber: Subscriber) -> Queue {
  require @has(subscriber)

  claim result.is_sound() and result.masks.size == @station_count()

  @groups[subscriber.group()].queue(subscriber.lane())
}

// Whether the stations, and all of the other subscribers and their queues, are as they were.
internal spec fn Feed.differs_only_for(self, subscriber: Subscriber, before: Feed) -> Bool {
  @current == before.current and every other: Subscriber {
    if other != subscriber {
      @has(other) == before.has(other) and (not @has(other) or @queue(other) == before.queue(other))
    }
  }
}
