// What my mirror holds, and what it knows about that.

part of proved

// I join any feed, at any time. My mirror accepts each packet, and once my backlog is 0, it holds
// exactly the current state of the stations on my list, and no other station.
pub fn drained_mirror_is_exact(
  edit feed: Feed,
  choice: Choice,
  share: Percent,
  events: [Event],
) -> ProofOnly<Bool> {
  claim succeeds and result

  var mirror = Mirror.new()
  me = join_and_play(edit feed, choice, share, edit mirror, events)
  spec list = my_list(choice, events, feed.station_count())
  if feed.backlog(me) > 0 { return proof_only(true) }
  proof_only(every number: Int { mirror.get(number) == wanted(feed, list, number) })
}

spec fn wanted(feed: Feed, list: Choice, number: Int) -> Station? {
  if list.has(number) { feed.get(number) } else { none }
}

// A packet gives me the current values of stations on my list, and only makes me forget any others.
pub fn only_my_stations_are_sent(
  edit feed: Feed,
  choice: Choice,
  share: Percent,
  events: [Event],
  size: PacketSize,
) -> ProofOnly<Bool> {
  claim succeeds and result

  var mirror = Mirror.new()
  me = join_and_play(edit feed, choice, share, edit mirror, events)
  spec list = my_list(choice, events, feed.station_count())
  sent = receive(edit feed, me, edit mirror, size)
  proof_only(every number in sent { mirror.get(number) == wanted(feed, list, number) })
}

// After a packet, my mirror has the full picture just if it holds every station on my list. Whether
// or not there was one to send, it's caught up just if my backlog is 0.
pub fn my_mirror_knows_how_it_stands(
  edit feed: Feed,
  choice: Choice,
  share: Percent,
  events: [Event],
  size: PacketSize,
) -> ProofOnly<Bool> {
  claim succeeds and result

  var mirror = Mirror.new()
  me = join_and_play(edit feed, choice, share, edit mirror, events)
  spec list = my_list(choice, events, feed.station_count())
  spec has_packet = not feed.queue(me).is_idle()
  _ = receive(edit feed, me, edit mirror, size)
  backlog = feed.backlog(me)
  spec knows_list = every number in 0..feed.station_count() {
    not list.has(number) or mirror.get(number) is not none
  }

  proof_only(
    mirror.is_caught_up == (backlog == 0)
      and mirror.station_count() == feed.station_count()
      and (not has_packet or mirror.has_full_picture() == knows_list)
  )
}
