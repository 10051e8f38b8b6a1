// One subscriber's queue as plain lists, and what each event does to it. The claims on Group and
// Feed say that the real queues behave like this. None of it is compiled.

import ./rings { has_no_repeats, joined }
import ./station { Mask, Station, all_fields, changed_fields }

pub spec data Queue {
  waiting: List<u16>,  // In the order that they began to wait.
  urgent: List<u16>,   // In the order that they became empty or full.
  masks: List<Mask>,   // Each station's unsent fields.
  urgent_share: Int,
  sequence: u16,
  starts_picture: Bool,
}

// A station waits exactly when it has unsent fields, and then has just one place.
pub spec fn Queue.is_sound(self) -> Bool {
  @masks.size <= 65_535
    and has_no_repeats(@waiting)
    and has_no_repeats(@urgent)
    and (every station in @waiting { station < @masks.size })
    and (every station in @urgent { @waiting.has(station) })
    and every station in 0..@masks.size { @waiting.has(u16(station)) == (@masks[station] != 0) }
}

pub spec fn Queue.empty(station_count: Int, urgent_share: Int) -> Queue {
  Queue {
    waiting: [],
    urgent: [],
    masks: range_list(0, station_count).map(_ => Mask(0)),
    urgent_share,
    sequence: 0,
    starts_picture: true,
  }
}

pub spec fn Queue.with_report(self, station: u16, before: Station, after: Station) -> Queue {
  require station < @masks.size

  if after == before { return self }
  becomes_empty = before.bikes + before.ebikes > 0 and after.bikes + after.ebikes == 0
  becomes_full = before.free_docks > 0 and after.free_docks == 0
  changed = changed_fields(before.values(), after.values())
  @with_change(station, changed, becomes_empty or becomes_full)
}

pub spec fn Queue.with_change(self, station: u16, changed: Mask, is_urgent: Bool) -> Queue {
  require station < @masks.size

  Queue {
    ..self,
    waiting: joined(@waiting, station),
    urgent: if is_urgent { joined(@urgent, station) } else { @urgent },
    masks: @masks.with_item_at(station, @masks[station] | changed),
  }
}

pub spec fn Queue.with_picture(self) -> Queue {
  require @masks.size <= 65_535

  Queue {
    ..self,
    waiting: all_joined(@waiting, @masks.size),
    masks: @masks.map(_ => all_fields),
    starts_picture: true,
  }
}

// The order once the stations below count have joined it, from the lowest up.
pub spec fn all_joined(order: [u16], count: Int) -> [u16] {
  require 0 <= count <= 65_535

  claim order.is_prefix_of(result)
  claim every station: u16 {
    result.has(station) == (order.has(station) or station < count)
  }

  if count == 0 { order } else { joined(all_joined(order, count - 1), u16(count - 1)) }
}
