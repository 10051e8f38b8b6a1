// Replaces a subscriber's list, by listing some stations and dropping others.

part of group

pub fn Group.list_all(edit self, lane: Lane, current: [Values]) {
  require @is_open(lane) and current.size == @masks.size

  claim @is_open(lane) and @differs_only_in(lane, old self)
  claim @queue(lane) == (old self).queue(lane).with_all_listed(current)

  for station in 0..@masks.size {
    invariant @queue(lane)
      == (old self).queue(lane).with_each_listed(range_list(0, station), current)

    @list(u16(station), lane, current)
  }
}

pub fn Group.list_each(edit self, lane: Lane, numbers: [Int], current: [Values]) {
  require @is_open(lane) and current.size == @masks.size
  require numbers.all(number => 0 <= number < @masks.size)

  claim @is_open(lane) and @differs_only_in(lane, old self)
  claim @queue(lane) == (old self).queue(lane).with_each_listed(numbers, current)

  for number in numbers { @list(u16(number), lane, current) }
}

pub fn Group.drop_others(edit self, lane: Lane, numbers: [Int]) {
  require @is_open(lane) and numbers.all(number => 0 <= number < @masks.size)

  claim @is_open(lane) and @differs_only_in(lane, old self)
  claim @queue(lane) == (old self).queue(lane).with_others_dropped(numbers, @station_count())

  note_stations(edit @on_new_list, numbers)
  for station in 0..@masks.size {
    invariant @queue(lane) == (old self).queue(lane).with_others_dropped(numbers, station)

    if not @on_new_list[station] { @drop(u16(station), lane) }
  }
}

fn note_stations(edit is_noted: [Bool], numbers: [Int]) {
  proved require every number in numbers { 0 <= number < is_noted.size }

  claim every station in 0..is_noted.size { is_noted[station] == numbers.has(station) }

  for edit flag in is_noted { flag = false }
  for number in numbers { is_noted[number] = true }
}

inline fn Group.list(edit self, station: u16, lane: Lane, current: [Values]) {
  proved require @is_open(lane) and station < @station_count() == current.size

  claim @is_open(lane) and @differs_only_in(lane, old self)
  claim @queue(lane) == (old self).queue(lane).with_listed(station, current)

  standing = @lists.get(station, lane)
  if standing.is_listed { return }

  @lists.set(station, lane, Standing { ..standing, is_listed: true })
  @masks[station][lane] = all_fields
  @waiting.join(station, only(lane))

  // Its notice hasn't gone, so the mirror may still offer bikes or docks that riders can't have.
  if standing.is_sent and is_unusable(from_values(current[station])) {
    @urgent.join(station, only(lane))
  }
}

inline fn Group.drop(edit self, station: u16, lane: Lane) {
  proved require @is_open(lane) and station < @station_count()

  claim @is_open(lane) and @differs_only_in(lane, old self)
  claim @queue(lane) == (old self).queue(lane).with_dropped(station)
  claim @on_new_list == old @on_new_list

  standing = @lists.get(station, lane)
  if not standing.is_listed { return }

  @lists.set(station, lane, Standing { ..standing, is_listed: false })
  if @streams[lane].requested == station { @streams[lane].requested = none }
  @urgent.leave(station, lane)
  if standing.is_sent { @waiting.join(station, only(lane)) } else { @waiting.leave(station, lane) }
}
