// Why a drained mirror is exact: each event keeps the mirror in step with its queue.

part of proved

spec fn is_in_step(mirror: Mirror, queue: Queue, current: [Values]) -> Bool {
  known = known_stations(mirror)
  if queue.starts_picture {
    takes_picture(mirror, queue.sequence)
      and (known.size == 0 or known.size == current.size)
      and queue.masks.size == current.size
      and every mask in queue.masks { mask == all_fields }
  } else {
    is_next(mirror, queue.sequence) and covers_differences(queue.masks, known, current)
  }
}

// Whether every field that a mirror lacks, or has wrong, is waiting to be sent.
spec fn covers_differences(masks: [Mask], known: [Values?], current: [Values]) -> Bool {
  masks.size == known.size == current.size and every station in 0..current.size {
    if known[station] is some(values) {
      every field in 0..field_count {
        has_field(masks[station], field) or values[field] == current[station][field]
      }
    } else {
      masks[station] == all_fields
    }
  }
}

proof fn report_keeps_step(
  mirror: Mirror,
  queue: Queue,
  current: [Values],
  station: u16,
  before: Station,
  after: Station,
) {
  require is_in_step(mirror, queue, current),
    station < current.size,
    current[station] == before.values()

  claim is_in_step(
    mirror,
    queue.with_report(station, before, after),
    current.with_item_at(station, after.values()),
  )
}

proof fn is_acceptable(mirror: Mirror, queue: Queue, current: [Values], size: Int) {
  require queue.is_sound(), is_in_step(mirror, queue, current), not queue.is_idle()
  require every values in current { values[is_open_field] <= 1 }

  spec sent = queue.sent(current, size)
  spec header = queue.header(sent)
  spec records = queue.records(sent, current)
  claim queue.packet(current, size) == header.bytes() + records_bytes(records)
  claim may_come_next(mirror, header) and are_usable(records, starting_point(mirror, header))
  claim records.map(record => record.station) == sent

  flat_map_same(
    sent,
    station => queue.record(station, current).bytes(),
    records,
    record => record.bytes(),
  )
}

proof fn stays_in_step(
  before: Mirror,
  after: Mirror,
  queue: Queue,
  current: [Values],
  sent: [u16],
) {
  require queue.is_sound(), is_in_step(before, queue, current)
  require is_update(
    starting_point(before, queue.header(sent)),
    known_stations(after),
    queue.records(sent, current),
  )

  claim every station in sent { known_stations(after)[station] == current[station] }
  claim covers_differences(queue.without(sent).masks, known_stations(after), current)
}
