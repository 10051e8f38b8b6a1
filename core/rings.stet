// Rings of stations, for 64 subscribers side by side. Each subscriber has a lane.
//
// A ring is a circular doubly linked list, so that a station can leave from the middle. All lanes'
// links for one station are adjacent. A change therefore goes through memory in order, and doesn't
// miss the cache once for each subscriber.

pub const lane_count = 64

pub type Lane = Int where 0 <= it < lane_count

// Bit n stands for lane n.
pub type Lanes = u64

type Link { previous: u16, next: u16 }

pub type Rings {
  // There's a row for each station, and then one for the anchor, where each ring starts and ends.
  links: List<[Link; lane_count]>,
  anchor: u16,

  // For each station, the lanes whose ring it's in. Its links mean nothing in the others.
  members: List<Lanes>,
  sizes: [u16; lane_count],

  // Each lane's stations, from the front of its ring to the back.
  orders: ProofOnly<List<List<u16>>>,
}
  claim @links.size == @anchor + 1 and @members.size == @anchor and @orders.size == lane_count
  claim every lane in 0..lane_count {
    is_ring(@links, lane, @orders[lane]) and @sizes[lane] == @orders[lane].size
  }
  claim every lane in 0..lane_count {
    every station in 0..@anchor {
      has_lane(@members[station], lane) == @orders[lane].has(station)
    }
  }

pub fn Rings.new(station_count: u16) -> Rings {
  claim result.station_count() == station_count
  claim every lane in 0..lane_count { result.order(lane).size == 0 }

  empty = Link { previous: station_count, next: station_count }
  Rings {
    links: List.filled(Int(station_count) + 1, [empty; lane_count]),
    anchor: station_count,
    members: List.filled(station_count, u64(0)),
    sizes: [0; lane_count],
    orders: proof_only(range_list(0, lane_count).map(_ => List<u16>())),
  }
}

pub fn only(lane: Lane) -> Lanes {
  claim every other in 0..lane_count { has_lane(result, other) == (other == lane) }

  u64(1) << lane
}

pub fn Rings.size(self, lane: Lane) -> Size {
  claim result == @order(lane).size and result <= @station_count()

  proof size_is_limited(@order(lane), @anchor)
  @sizes[lane]
}

pub fn Rings.first(self, lane: Lane) -> u16? {
  claim result == @order(lane).first()

  station = @links[@anchor][lane].next
  if station == @anchor { none } else { station }
}

// Returns the station behind one that's in a lane's ring, or none if it's the last.
pub fn Rings.after(self, station: u16, lane: Lane) -> u16? {
  claim every place, member in @order(lane) {
    if member == station { result == @order(lane).get(place + 1) }
  }

  next = @links[station][lane].next
  if next == @anchor { none } else { next }
}

// Adds a station at the back of these lanes' rings. Where it's already in one, it stays in place.
pub fn Rings.join(edit self, station: u16, lanes: Lanes) {
  claim @station_count() == (old self).station_count()
  claim every lane in 0..lane_count {
    before = (old self).order(lane)
    @order(lane) == if has_lane(lanes, lane) { joined(before, station) } else { before }
  }

  var left = lanes & ~@members[station]
  @members[station] |= lanes
  anchor = @anchor
  edit links = @links[..]
  while left != 0 {
    invariant links.size == anchor + 1 and @orders.size == lane_count
    invariant every lane in 0..lane_count {
      is_ring(links, lane, @orders[lane]) and @sizes[lane] == @orders[lane].size
    }

    invariant every lane in 0..lane_count {
      before = (old @orders)[lane]
      if has_lane(left, lane) {
        has_lane(lanes, lane) and not before.has(station) and @orders[lane] == before
      } else {
        @orders[lane] == if has_lane(lanes, lane) { joined(before, station) } else { before }
      }
    }

    lane = left.trailing_zeros()
    left &= left - 1

    spec before = links
    last = links[anchor][lane].previous
    links[station][lane] = Link { previous: last, next: anchor }
    links[last][lane].next = station
    links[anchor][lane].previous = station
    prove is_ring(links, lane, @orders[lane] + [station])
    proof size_is_limited(@orders[lane] + [station], anchor)
    @sizes[lane] += 1
    @orders = proof_only(@orders.with_item_at(lane, @orders[lane] + [station]))
  }
}

// Takes a station out of one lane's ring, if it's there.
pub inline fn Rings.leave(edit self, station: u16, lane: Lane) {
  claim @station_count() == (old self).station_count()
  claim @order(lane) == without((old self).order(lane), [station])
  claim every other in 0..lane_count { other == lane or @order(other) == (old self).order(other) }

  if @members[station] & only(lane) == 0 { return }

  spec order = @orders[lane]
  spec place = order.find(station) else 0
  proof without_one(order, place)
  @members[station] &= ~only(lane)
  link = @links[station][lane]
  @links[link.previous][lane].next = link.next
  @links[link.next][lane].previous = link.previous
  @sizes[lane] -= 1
  prove is_ring(@links, lane, order.without(place))
  prove every other in 0..lane_count { other == lane or is_ring(@links, other, @orders[other]) }
  @orders = proof_only(@orders.with_item_at(lane, order.without(place)))
}

// The claims use these definitions, which are never compiled.

pub spec fn Rings.station_count(self) -> Int { @anchor }

pub spec fn Rings.order(self, lane: Lane) -> [u16] {
  claim has_no_repeats(result) and every station in result { station < @station_count() }

  @orders[lane]
}

pub spec fn has_lane(lanes: Lanes, lane: Lane) -> Bool { (lanes >> lane) & 1 == 1 }

pub spec fn has_no_repeats(order: [u16]) -> Bool {
  every j in 0..order.size {
    every i in 0..j { order[i] != order[j] }
  }
}

pub spec fn joined(order: [u16], station: u16) -> [u16] {
  if order.has(station) { order } else { order + [station] }
}

pub spec fn without(order: [u16], gone: [u16]) -> [u16] {
  order.filter(station => not gone.has(station))
}

// Whether a lane's links lead from the anchor through these stations and back, in both directions.
spec fn is_ring(links: [[Link; lane_count]], lane: Lane, order: [u16]) -> Bool {
  anchor = links.size - 1
  anchor >= 0
    and has_no_repeats(order)
    and (every station in order { station < anchor })
    and links[anchor][lane].next == (if order.size == 0 { anchor } else { order[0] })
    and links[anchor][lane].previous
      == (if order.size == 0 { anchor } else { order[order.size - 1] })
    and every i in 0..order.size {
      links[order[i]][lane].previous == (if i == 0 { anchor } else { order[i - 1] })
        and links[order[i]][lane].next == (if i == order.size - 1 { anchor } else { order[i + 1] })
    }
}

// This is also why a ring's size fits in a u16.
proof fn size_is_limited(order: [u16], station_count: Int) {
  require station_count >= 0,
    has_no_repeats(order),
    every station in order { station < station_count }

  claim order.size <= station_count

  pigeonhole_in_range(order, station => Int(station), 0, station_count)
}

pub proof fn without_one(order: [u16], place: Int) {
  require has_no_repeats(order), 0 <= place < order.size

  claim without(order, [order[place]]) == order.without(place)
}

pub proof fn without_first(order: [u16]) {
  require has_no_repeats(order), order.size > 0

  claim without(order, [order[0]]) == order[1..]
}

pub proof fn without_twice(order: [u16], first: [u16], second: [u16]) {
  claim without(without(order, first), second) == without(order, first + second)
}
