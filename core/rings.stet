// Rings of stations, for 64 subscribers side by side. Each subscriber has a lane.
//
// A ring is a circular doubly linked list, so that a station can leave from the middle. All lanes'
// links for one station are adjacent. A change therefore goes through memory in order, and doesn't
// miss the cache once for each subscriber.

pub const lane_count = 64

pub type Lane = Int where 0 <= it < lane_count

// Bit n stands for lane n.
pub type Lanes = u64

type Link { previous: u16, next: u16 }

pub type Rings {
  // There's a row for each station, and then one for the anchor, where each ring starts and ends.
  links: List<[Link; lane_count]>,
  anchor: u16,

  // For each station, the lanes whose ring it's in. Its links mean nothing in the others.
  members: List<Lanes>,
  sizes: [u16; lane_count],
}

pub fn Rings.new(station_count: u16) -> Rings {
  empty = Link { previous: station_count, next: station_count }
  Rings {
    links: List.filled(Int(station_count) + 1, [empty; lane_count]),
    anchor: station_count,
    members: List.filled(station_count, u64(0)),
    sizes: [0; lane_count],
  }
}

pub fn only(lane: Lane) -> Lanes { u64(1) << lane }

pub fn Rings.size(self, lane: Lane) -> Size { @sizes[lane] }

pub fn Rings.first(self, lane: Lane) -> u16? {
  station = @links[@anchor][lane].next
  if station == @anchor { none } else { station }
}

// Adds a station at the back of these lanes' rings. Where it's already in one, it stays in place.
pub fn Rings.join(edit self, station: u16, lanes: Lanes) {
  var left = lanes & ~@members[station]
  @members[station] |= lanes
  anchor = @anchor
  edit links = @links[..]
  while left != 0 {
    lane = left.trailing_zeros()
    left &= left - 1

    last = links[anchor][lane].previous
    links[station][lane] = Link { previous: last, next: anchor }
    links[last][lane].next = station
    links[anchor][lane].previous = station
    @sizes[lane] += 1
  }
}

// Takes a station out of one lane's ring, if it's there.
pub inline fn Rings.leave(edit self, station: u16, lane: Lane) {
  if @members[station] & only(lane) == 0 { return }

  @members[station] &= ~only(lane)
  link = @links[station][lane]
  @links[link.previous][lane].next = link.next
  @links[link.next][lane].previous = link.previous
  @sizes[lane] -= 1
}
