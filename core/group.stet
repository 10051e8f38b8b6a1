// The queues of up to 64 subscribers. choosing.stet replaces their lists, and filling.stet fills
// their packets.
//
// A queue holds no values. It only says which stations are waiting, and which of their fields.

part choosing, filling

import ./lists { Lists, Standing }
import ./queue { Queue, all_joined }
import ./rings {
  Lane, Lanes, Rings, has_lane, lane_count, only, without, without_first, without_one,
}
import ./station { Mask, Values, all_fields, from_values, is_unusable }
import ./wire { Header, Record }

pub type Percent = Int where 0 <= it <= 100

// How a subscriber's next packet is to be made.
type Stream {
  urgent_share: Percent = 0,
  sequence: u16 = 0,
  starts_picture: Bool = true,
  promised_more: Bool = false,  // The last packet said that more was to come.
  requested: u16? = none,       // The station that was last asked for, until it's sent or dropped.
}

pub type Group {
  in_use: Lanes,
  streams: [Stream; lane_count],

  lists: Lists,

  // The unsent fields, by station and then by lane. 0 only says that there are none, and not
  // whether the station waits. A mask only counts for a listed station, in a lane that's in use.
  masks: List<[Mask; lane_count]>,

  // The stations, in the order that they began to wait. One that isn't listed waits as a notice.
  waiting: Rings,

  // Those of them that have become empty, full or closed, or were so when they were listed again,
  // oldest first. They stay in waiting too, and go by whichever turn comes first.
  urgent: Rings,

  // Room to note which stations are on a new list, so that replacing one allocates nothing.
  on_new_list: List<Bool>,
}
  claim @waiting.station_count() == @masks.size and @urgent.station_count() == @masks.size
  claim @lists.station_count() == @masks.size and @on_new_list.size == @masks.size
  claim every lane in 0..lane_count {
    if has_lane(@in_use, lane) {
      every station in 0..@masks.size {
        standing = @lists.of(lane)[station]
        is_waiting = @waiting.order(lane).has(u16(station))
        if standing.is_listed {
          is_waiting or @masks[station][lane] == 0
        } else {
          is_waiting == standing.is_sent
        }
      }
    } else {
      @waiting.order(lane).size == 0
    }
  }
  claim every lane in 0..lane_count {
    every station in @urgent.order(lane) {
      @waiting.order(lane).has(station) and @lists.of(lane)[station].is_listed
    }
  }
  claim every lane in 0..lane_count {
    if has_lane(@in_use, lane) and @streams[lane].requested is some(station) {
      station < @masks.size
        and @lists.of(lane)[station].is_listed
        and @waiting.order(lane).has(station)
    }
  }

pub fn Group.new(station_count: u16) -> Group {
  claim result.station_count() == station_count
  claim every lane in 0..lane_count { not result.is_open(lane) }

  Group {
    in_use: 0,
    streams: [Stream {}; lane_count],
    lists: Lists.new(station_count),
    masks: List.filled(station_count, [Mask(0); lane_count]),
    waiting: Rings.new(station_count),
    urgent: Rings.new(station_count),
    on_new_list: List.filled(station_count, false),
  }
}

pub fn Group.is_open(self, lane: Lane) -> Bool {
  claim result == has_lane(@in_use, lane)

  @in_use & only(lane) != 0
}

// The lane starts with an empty list.
pub fn Group.open(edit self, lane: Lane, urgent_share: Percent) {
  require not @is_open(lane)

  claim @is_open(lane) and @queue(lane) == Queue.empty(@station_count(), urgent_share)
  claim @differs_only_in(lane, old self)

  @lists.clear(lane)
  @in_use |= only(lane)
  @streams[lane] = Stream { urgent_share }
}

pub fn Group.close(edit self, lane: Lane) {
  claim not @is_open(lane) and @differs_only_in(lane, old self)

  @in_use &= ~only(lane)
  while @waiting.first(lane) is some(station) {
    decreases @waiting.size(lane)
    invariant every other in @urgent.order(lane) { @waiting.order(lane).has(other) }
    invariant every other in 0..lane_count {
      other == lane
        or (@waiting.order(other) == (old @waiting).order(other)
          and @urgent.order(other) == (old @urgent).order(other))
    }

    @waiting.leave(station, lane)
    @urgent.leave(station, lane)
  }
}

// A full picture is just every field of every listed station waiting, so later changes merge into
// it.
pub fn Group.queue_picture(edit self, lane: Lane) {
  require @is_open(lane)

  claim @is_open(lane) and @queue(lane) == (old self).queue(lane).with_picture()
  claim @differs_only_in(lane, old self)

  @streams[lane].starts_picture = true
  queue_every_field(edit @masks, edit @waiting, @lists, lane)
  @lists.start_picture(lane)
}

fn queue_every_field(
  edit masks: [[Mask; lane_count]],
  edit waiting: Rings,
  lists: Lists,
  lane: Lane,
) {
  proved require waiting.station_count() == masks.size == lists.station_count()

  claim waiting.station_count() == masks.size
  claim every station in 0..masks.size {
    every other in 0..lane_count {
      masks[station][other] == if other == lane { all_fields } else { (old masks)[station][other] }
    }
  }

  claim every other in 0..lane_count {
    before = (old waiting).order(other)
    waiting.order(other)
      == if other == lane { all_joined(before, lists.of(lane), masks.size) } else { before }
  }

  for station in 0..masks.size {
    invariant waiting.station_count() == masks.size
    invariant every other in 0..lane_count {
      before = (old waiting).order(other)
      waiting.order(other)
        == if other == lane { all_joined(before, lists.of(lane), station) } else { before }
    }

    masks[station][lane] = all_fields
    if lists.is_listed(u16(station), lane) { waiting.join(u16(station), only(lane)) }
  }
}

pub fn Group.is_listed(self, station: u16, lane: Lane) -> Bool {
  require station < @masks.size

  claim result == @queue(lane).is_listed(station)

  @lists.is_listed(station, lane)
}

pub fn Group.request(edit self, station: u16, lane: Lane) {
  require @is_open(lane) and station < @masks.size and @is_listed(station, lane)

  claim @is_open(lane) and @differs_only_in(lane, old self)
  claim @queue(lane) == (old self).queue(lane).with_request(station)

  @streams[lane].requested = station
  @waiting.join(station, only(lane))
}

pub fn Group.backlog(self, lane: Lane) -> Size {
  claim result == @queue(lane).waiting.size and result <= @station_count()

  @waiting.size(lane)
}

// Queues a change for every subscriber that has listed the station.
pub fn Group.mark(edit self, station: u16, changed: Mask, is_urgent: Bool) {
  require station < @masks.size and changed != 0

  claim @is_marked(old self, station, changed, is_urgent)

  add_fields(edit @masks[station], changed)
  lanes = @in_use & @lists.lanes(station)
  @waiting.join(station, lanes)
  if is_urgent { @urgent.join(station, lanes) }
}

// This includes the lanes whose masks mean nothing, so that it's a few vector instructions.
inline fn add_fields(edit masks: [Mask; lane_count], changed: Mask) {
  claim every lane in 0..lane_count { masks[lane] == (old masks)[lane] | changed }

  for edit mask in masks { mask |= changed }
}

// The claims use these definitions, which are never compiled.

pub spec fn Group.station_count(self) -> Int { @masks.size }

pub spec fn Group.queue(self, lane: Lane) -> Queue {
  claim result.masks.size == @station_count()
  claim if @is_open(lane) { result.is_sound() }

  stream = @streams[lane]
  Queue {
    waiting: @waiting.order(lane),
    urgent: @urgent.order(lane),
    masks: range_list(0, @masks.size).map(station => if @lists.of(lane)[station].is_listed {
      @masks[station][lane]
    } else {
      Mask(0)
    }),
    standings: @lists.of(lane),
    requested: stream.requested,
    urgent_share: stream.urgent_share,
    sequence: stream.sequence,
    starts_picture: stream.starts_picture,
    promised_more: stream.promised_more,
  }
}

pub spec fn Group.differs_only_in(self, lane: Lane, before: Group) -> Bool {
  @station_count() == before.station_count() and every other in 0..lane_count {
    other == lane
      or (@is_open(other) == before.is_open(other) and @queue(other) == before.queue(other))
  }
}

// Whether each open lane's queue has had a change added.
pub spec fn Group.is_marked(
  self,
  before: Group,
  station: u16,
  changed: Mask,
  is_urgent: Bool,
) -> Bool {
  station < @station_count() == before.station_count()
    and (every lane in 0..lane_count { @is_open(lane) == before.is_open(lane) })
    and every lane in 0..lane_count {
      if @is_open(lane) {
        @queue(lane) == before.queue(lane).with_change(station, changed, is_urgent)
      }
    }
}
