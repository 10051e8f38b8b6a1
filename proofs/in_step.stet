// Why a drained mirror is exact: each event keeps the mirror in step with its queue.

part of proved

spec fn is_in_step(mirror: Mirror, queue: Queue, current: [Values]) -> Bool {
  known = known_stations(mirror)
  if not hurries_bad_news(queue, known, current) { return false }
  if queue.starts_picture {
    takes_picture(mirror, queue.sequence)
      and (known.size == 0 or known.size == current.size)
      and queue.masks.size == current.size
      and every station in 0..current.size {
        standing = queue.standing(station)
        not standing.is_held
          and (not standing.is_listed or queue.masks[station] == all_fields)
          and (known.size == 0 or known[station] is none or standing.is_sent)
      }
  } else {
    is_next(mirror, queue.sequence)
      and mirror.is_caught_up == (not queue.promised_more)
      and queues_differences(queue, known, current)
  }
}

// Whether each listed station where a mirror offers what riders can't have is urgent.
spec fn hurries_bad_news(queue: Queue, known: [Values?], current: [Values]) -> Bool {
  every station: u16 {
    if station < known.size
        and station < current.size
        and queue.is_listed(station)
        and known[station] is some(shown)
        and is_bad_news(from_values(shown), from_values(current[station])) {
      queue.urgent.has(station)
    }
  }
}

// Whether the feed knows which stations a mirror holds, and every field of a listed station that
// the mirror lacks, or has wrong, is waiting to be sent.
spec fn queues_differences(queue: Queue, known: [Values?], current: [Values]) -> Bool {
  queue.masks.size == known.size == current.size and every station in 0..current.size {
    queue.standing(station).is_held == (known[station] is not none)
      and (not queue.is_listed(station)
        or has_stale_fields(queue.masks[station], known[station], current[station]))
  }
}

// Whether a mask has every field that a mirror lacks, or has wrong.
spec fn has_stale_fields(mask: Mask, known: Values?, current: Values) -> Bool {
  values = known else return mask == all_fields
  every field in 0..field_count { has_field(mask, field) or values[field] == current[field] }
}

proof fn choice_keeps_step(
  mirror: Mirror,
  before: Queue,
  after: Queue,
  current: [Values],
  choice: Choice,
) {
  require is_in_step(mirror, before, current), has_new_list(after, before, choice)
  require before.is_sound(), has_right_urgent(after, before, choice, current)

  claim is_in_step(mirror, after, current)
}

// The header's flag, or else the mirror's own count, says whether it holds all of the list.
proof fn flag_is_right(mirror: Mirror, queue: Queue, current: [Values]) {
  require queue.is_sound(), is_in_step(mirror, queue, current), not queue.starts_picture
  require holds_list(mirror) == is_list_held(queue.standings)

  spec known = known_stations(mirror)
  claim (holds_list(mirror) or every station in 0..known.size { known[station] is not none })
    == every station in 0..known.size { not queue.is_listed(station) or known[station] is not none }
}

proof fn publish_keeps_step(
  mirror: Mirror,
  queue: Queue,
  current: [Values],
  station: u16,
  before: Station,
  after: Station,
) {
  require is_in_step(mirror, queue, current),
    station < current.size,
    current[station] == before.values()

  claim is_in_step(
    mirror,
    queue.with_published(station, before, after),
    current.with_item_at(station, after.values()),
  )
}

proof fn is_acceptable(mirror: Mirror, queue: Queue, current: [Values], size: Int) {
  require queue.is_sound(), is_in_step(mirror, queue, current), not queue.is_idle()
  require every values in current { values[is_open_field] <= 1 }

  spec sent = queue.sent(current, size)
  spec header = queue.header(sent)
  spec records = queue.records(current, size)
  claim queue.packet(current, size) == header.bytes() + records_bytes(records)
  claim may_come_next(mirror, header) and are_usable(records, starting_point(mirror, header))
  claim records.map(record => record.station) == sent and records.size <= 65_535

  pigeonhole_in_range(sent, station => Int(station), 0, queue.masks.size)
  in_turn = queue.sent_in_turn(current, size)
  flat_map_same(
    in_turn,
    station => queue.record(station, current).bytes(),
    in_turn.map(station => queue.record(station, current)),
    record => record.bytes(),
  )
}

proof fn stays_in_step(before: Mirror, after: Mirror, queue: Queue, current: [Values], size: Int) {
  require queue.is_sound(), is_in_step(before, queue, current)
  require is_update(
    starting_point(before, queue.header(queue.sent(current, size))),
    known_stations(after),
    queue.records(current, size),
  )

  spec sent = queue.sent(current, size)
  claim every station in sent {
    known_stations(after)[station]
      == if queue.is_listed(station) { some(current[station]) } else { none }
  }

  claim queues_differences(queue.without(sent), known_stations(after), current)
  claim hurries_bad_news(queue.without(sent), known_stations(after), current)
}
