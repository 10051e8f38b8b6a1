// Which stations each of 64 subscribers has listed, and which it has been sent.

import ./rings { Lane, Lanes, has_lane, lane_count, only }

// How one station stands with one subscriber.
pub data Standing {
  is_listed: Bool = false,

  // Its values have been sent, and no notice since. So dropping it takes a notice.
  is_sent: Bool = false,

  // The same, but since the last resync. So it's in the mirror's picture.
  is_held: Bool = false,
} where is_sent or not is_held

pub fn Standing.is_missing(self) -> Bool { @is_listed and not @is_held }

// How a station stands once its record has gone into a packet.
pub spec fn Standing.after_record(self) -> Standing {
  Standing { ..self, is_sent: @is_listed, is_held: @is_listed }
}

// A station's standings, as bits.
type Row { listed: Lanes = 0, sent: Lanes = 0, held: Lanes = 0 } where held & ~sent == 0

inline fn Row.standing(self, lane: Lane) -> Standing {
  Standing {
    is_listed: @listed & only(lane) != 0,
    is_sent: @sent & only(lane) != 0,
    is_held: @held & only(lane) != 0,
  }
}

pub type Lists {
  rows: List<Row>,

  // These save going through the stations for each packet.
  listed_counts: [u16; lane_count],
  missing_counts: [u16; lane_count],
}
  claim @rows.size <= 65_535
  claim every lane in 0..lane_count {
    @listed_counts[lane] == standings(@rows, lane).count(standing => standing.is_listed)
      and @missing_counts[lane] == standings(@rows, lane).count(standing => standing.is_missing())
  }

pub fn Lists.new(station_count: u16) -> Lists {
  claim result.station_count() == station_count

  Lists {
    rows: List.filled(station_count, Row {}),
    listed_counts: [0; lane_count],
    missing_counts: [0; lane_count],
  }
}

// Returns the lanes that have listed a station.
pub fn Lists.lanes(self, station: u16) -> Lanes {
  claim every lane in 0..lane_count { has_lane(result, lane) == @of(lane)[station].is_listed }

  @rows[station].listed
}

pub inline fn Lists.get(self, station: u16, lane: Lane) -> Standing {
  claim result == @of(lane)[station]

  @rows[station].standing(lane)
}

pub inline fn Lists.set(edit self, station: u16, lane: Lane, standing: Standing) {
  claim @station_count() == (old self).station_count()
  claim @of(lane) == (old self).of(lane).with_item_at(station, standing)
  claim every other in 0..lane_count { other == lane or @of(other) == (old self).of(other) }

  row = @rows[station]
  before = row.standing(lane)
  @listed_counts[lane] = recounted(@listed_counts[lane], before.is_listed, standing.is_listed)
  @missing_counts[lane] =
    recounted(@missing_counts[lane], before.is_missing(), standing.is_missing())
  @rows[station] = Row {
    listed: with_lane(row.listed, lane, standing.is_listed),
    sent: with_lane(row.sent, lane, standing.is_sent),
    held: with_lane(row.held, lane, standing.is_held),
  }
}

// The next two run for each record. For a subscriber to the whole city they go by the counts, and
// so save a cache miss.

pub inline fn Lists.is_listed(self, station: u16, lane: Lane) -> Bool {
  proved require station < @station_count()

  claim result == @of(lane)[station].is_listed

  @listed_counts[lane] == @rows.size or @get(station, lane).is_listed
}

pub inline fn Lists.note_record(edit self, station: u16, lane: Lane) {
  proved require station < @station_count()

  spec before = (old self).of(lane)
  claim @station_count() == (old self).station_count()
  claim @of(lane) == before.with_item_at(station, before[station].after_record())
  claim every other in 0..lane_count { other == lane or @of(other) == (old self).of(other) }

  if @listed_counts[lane] == @rows.size and @missing_counts[lane] == 0 { return }

  edit row = @rows[station]
  if row.listed & only(lane) == 0 {
    row = Row { ..row, sent: row.sent & ~only(lane), held: row.held & ~only(lane) }
  } else if row.held & only(lane) == 0 {
    row = Row { ..row, sent: row.sent | only(lane), held: row.held | only(lane) }
    @missing_counts[lane] -= 1
  }
}

// A picture's first packet makes the mirror forget all that it holds.
pub fn Lists.start_picture(edit self, lane: Lane) {
  claim @station_count() == (old self).station_count()
  claim @of(lane) == (old self).of(lane).map(standing => Standing { ..standing, is_held: false })
  claim every other in 0..lane_count { other == lane or @of(other) == (old self).of(other) }

  clear_held(edit @rows, lane)
  @missing_counts[lane] = @listed_counts[lane]
}

fn clear_held(edit rows: [Row], lane: Lane) {
  claim standings(rows, lane)
    == standings(old rows, lane).map(standing => Standing { ..standing, is_held: false })
  claim every other in 0..lane_count {
    other == lane or standings(rows, other) == standings(old rows, other)
  }

  for edit row in rows { row = Row { ..row, held: row.held & ~only(lane) } }
}

pub fn Lists.clear(edit self, lane: Lane) {
  claim @station_count() == (old self).station_count()
  claim every standing in @of(lane) { standing == Standing {} }
  claim every other in 0..lane_count { other == lane or @of(other) == (old self).of(other) }

  clear_lane(edit @rows, lane)
  @listed_counts[lane] = 0
  @missing_counts[lane] = 0
}

fn clear_lane(edit rows: [Row], lane: Lane) {
  claim every standing in standings(rows, lane) { standing == Standing {} }
  claim every other in 0..lane_count {
    other == lane or standings(rows, other) == standings(old rows, other)
  }

  others = ~only(lane)
  for edit row in rows {
    row = Row { listed: row.listed & others, sent: row.sent & others, held: row.held & others }
  }
}

fn recounted(count: u16, counted: Bool, counts: Bool) -> u16 {
  u16(Int(count) - Int(counted) + Int(counts))
}

fn with_lane(lanes: Lanes, lane: Lane, is_in: Bool) -> Lanes {
  claim every other in 0..lane_count {
    has_lane(result, other) == if other == lane { is_in } else { has_lane(lanes, other) }
  }

  if is_in { lanes | only(lane) } else { lanes & ~only(lane) }
}

// Whether only some stations are listed, and the mirror holds all of those.
pub fn Lists.is_list_held(self, lane: Lane) -> Bool {
  claim result == is_list_held(@of(lane))

  @listed_counts[lane] < @rows.size and @missing_counts[lane] == 0
}

// The claims use these definitions, which are never compiled.

pub spec fn Lists.station_count(self) -> Int { @rows.size }

pub spec fn Lists.of(self, lane: Lane) -> [Standing] {
  claim result.size == @station_count()

  standings(@rows, lane)
}

spec fn standings(rows: [Row], lane: Lane) -> [Standing] {
  rows.map(row => Standing {
    is_listed: has_lane(row.listed, lane),
    is_sent: has_lane(row.sent, lane),
    is_held: has_lane(row.held, lane),
  })
}

pub spec fn is_list_held(all: [Standing]) -> Bool {
  (any standing in all { not standing.is_listed })
    and every standing in all { not standing.is_missing() }
}
