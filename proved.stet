// The feed's promises, proved of a real Feed and a real Mirror through any run of events. This file
// has the events, promises/ has a file for each subject in README.md, and proofs/ has the reasons.
// It's all here only to be proved, and the package's users can't import it.

part promises/mirror, promises/waiting, promises/urgency, promises/lists, promises/requests
part proofs/events, proofs/in_step, proofs/lists, proofs/turns

import ./dockfeed { Feed, Mirror, Percent, Station, Subscriber, min_packet_size }
import ./core/lists { Standing, is_list_held }
import ./core/mirror as mirrors {
  are_usable, holds_list, is_next, is_update, known_stations, starting_point, takes_picture,
  may_come_next,
}
import ./core/queue { Allowance, Queue, whole_record }
import ./core/rings { has_no_repeats, joined, without, without_first }
import ./core/station {
  Mask, Values, all_fields, field_count, from_values, has_field, is_open_field,
}
import ./core/wire { Header, Record, records_bytes }

pub type PacketSize = Size where it >= min_packet_size

// A list of stations, which the feed may refuse.
pub type Choice = all | only(List<Int>)

spec fn Choice.has(self, number: Int) -> Bool {
  :only(numbers) = self else return true
  numbers.has(number)
}

spec fn Choice.is_valid(self, station_count: Int) -> Bool {
  :only(numbers) = self else return true
  every number in numbers { 0 <= number < station_count }
}

// All that can happen to a feed while I'm subscribed to it, including calls that it refuses.
pub type Event =
  | publish(Int, Station)
  | subscribe(Choice, Percent)
  | choose(Choice)
  | choose_for_other(Subscriber, Choice)
  | unsubscribe_other(Subscriber)
  | resync(Subscriber)
  | request(Subscriber, Int)
  | fill_for_other(Subscriber, Size)
  | receive(PacketSize)

// My list is the last one that I gave with no unknown station in it, or else all stations.
spec fn my_list(first: Choice, events: [Event], station_count: Int) -> Choice {
  last = events.last() else return if first.is_valid(station_count) { first } else { :all }
  if last is :choose(choice) and choice.is_valid(station_count) { return choice }
  my_list(first, events[..events.size - 1], station_count)
}
