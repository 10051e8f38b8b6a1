// The queues of up to 64 subscribers, and the filling of their packets.
//
// A queue holds no values. It only says which stations are waiting, and which of their fields.

import ./rings { Lane, Lanes, Rings, lane_count, only }
import ./station { Mask, Values, all_fields }
import ./wire { Header, Record }

pub type Percent = Int where 0 <= it <= 100

// How a subscriber's next packet is to be made.
type Stream { urgent_share: Percent = 0, sequence: u16 = 0, starts_picture: Bool = true }

pub type Group {
  in_use: Lanes,
  streams: [Stream; lane_count],

  // The unsent fields, by station and then by lane. In a lane that's in use, a station is waiting
  // exactly when its mask isn't 0.
  masks: List<[Mask; lane_count]>,

  // The stations, in the order that they began to wait.
  waiting: Rings,

  // Those of them that have become empty or full, in the order that they did. They stay in waiting
  // too, and go by whichever turn comes first.
  urgent: Rings,
}

pub fn Group.new(station_count: u16) -> Group {
  Group {
    in_use: 0,
    streams: [Stream {}; lane_count],
    masks: List.filled(station_count, [Mask(0); lane_count]),
    waiting: Rings.new(station_count),
    urgent: Rings.new(station_count),
  }
}

pub fn Group.is_open(self, lane: Lane) -> Bool { @in_use & only(lane) != 0 }

pub fn Group.open(edit self, lane: Lane, urgent_share: Percent) {
  @in_use |= only(lane)
  @streams[lane] = Stream { urgent_share }
  @queue_picture(lane)
}

pub fn Group.close(edit self, lane: Lane) {
  @in_use &= ~only(lane)
  while @waiting.first(lane) is some(station) {
    @waiting.leave(station, lane)
    @urgent.leave(station, lane)
  }
}

// A full picture is just every field of every station waiting, so later changes merge into it.
pub fn Group.queue_picture(edit self, lane: Lane) {
  @streams[lane].starts_picture = true
  for station in 0..@masks.size {
    @masks[station][lane] = all_fields
    @waiting.join(u16(station), only(lane))
  }
}

pub fn Group.backlog(self, lane: Lane) -> Size { @waiting.size(lane) }

// Queues a change for every subscriber.
pub fn Group.mark(edit self, station: u16, changed: Mask, is_urgent: Bool) {
  // This includes the lanes that aren't in use, so that it's a few vector instructions.
  for edit mask in @masks[station] { mask |= changed }
  @waiting.join(station, @in_use)
  if is_urgent { @urgent.join(station, @in_use) }
}

// Returns the packet's size, or 0 if there's nothing to send.
pub fn Group.fill(edit self, lane: Lane, current: [Values], edit packet: [u8]) -> Size {
  require packet.size >= wire.min_packet_size

  stream = @streams[lane]
  if @backlog(lane) == 0 and not stream.starts_picture { return 0 }

  station_count = if stream.starts_picture { some(u16(current.size)) } else { none }
  var header = Header { sequence: stream.sequence, station_count, is_drained: false }
  var size = header.size()

  // Each loop stops at the first record that doesn't fit, so that small ones can't overtake it.
  if @urgent.size(lane) > 0 {
    oldest = @waiting.first(lane) else panic("an urgent station is also waiting")
    oldest_size = @record(oldest, lane, current).size()
    limit = size + urgent_room(packet.size - size, stream.urgent_share, oldest_size)
    while @urgent.first(lane) is some(station) {
      size = @send(station, lane, current, edit packet[..limit], size) else break
    }
  }

  while @waiting.first(lane) is some(station) {
    size = @send(station, lane, current, edit packet, size) else break
  }

  header.is_drained = @backlog(lane) == 0
  header.write(edit packet)
  @streams[lane] = Stream { ..stream, sequence: header.sequence +% 1, starts_picture: false }
  size
}

// Returns how many of a packet's bytes for records may go to urgent stations first. Even a share
// of 100% leaves room for the station that has waited longest, or it might wait for ever.
fn urgent_room(room: Size, share: Percent, oldest_size: Size) -> Size {
  require oldest_size <= room

  claim result * 100 <= room * share
  claim result + oldest_size <= room
  claim (result + 1) * 100 > room * share or result + oldest_size == room

  min(room * share / 100, room - oldest_size)
}

inline fn Group.record(self, station: u16, lane: Lane, current: [Values]) -> Record {
  Record { station, mask: @masks[station][lane], values: current[station] }
}

// Moves a station from the queue to the packet if it fits, and returns where its record ends.
inline fn Group.send(
  edit self,
  station: u16,
  lane: Lane,
  current: [Values],
  edit packet: [u8],
  offset: Size,
) -> Size? {
  end = try @record(station, lane, current).write(edit packet, offset)
  @masks[station][lane] = 0
  @waiting.leave(station, lane)
  @urgent.leave(station, lane)
  end
}
