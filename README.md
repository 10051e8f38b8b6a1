# dockfeed
A bike share feed for street signs, phones and vans, some of them on very slow links. Each subscriber has a ring of waiting stations, with a mask of the fields that changed. A new change merges into the waiting entry, and packets are filled from the current values when they're sent. So a slow subscriber skips old values, and its backlog never has more than one entry for each station. A subscriber gets the whole city, or just a list of stations that it can replace at any time. It can also ask for one station to be sent first.

The package does no input or output. The sender keeps a `Feed`, each subscriber keeps a `Mirror`, and you carry the packets between them, once each and in order. A packet doesn't say how long it is, so give `apply` exactly the bytes that `fill_packet` wrote. Over a stream such as TCP, or in padded frames, send the size too.

## Using it
Add it with `stet add DIR city/dockfeed`, where DIR is this folder.

```stet
import city/dockfeed { Feed, Mirror, Station }

fn main() {
  // A station's number is its position in this list.
  var feed = Feed.new([Station { bikes: 5, free_docks: 15 }, Station { bikes: 2, free_docks: 18 }])
  sign = feed.subscribe(urgent_share: 50)

  feed.publish(1, Station { bikes: 1, free_docks: 19 })
  feed.publish(1, Station { bikes: 0, free_docks: 20 })

  var mirror = Mirror.new(), buffer = [u8(0); 51]
  loop {
    // Fill a packet only when the link is ready for it. Until then, changes can still be merged.
    size = feed.fill_packet(sign, edit buffer)
    if size == 0 { break }

    // This is the sign's end of the link.
    for number in mirror.apply(buffer[..size]) {
      if mirror.get(number) is some(station) { Console.print("{number}: {station.bikes} bikes") }
    }
  }
}
```

That prints `1: 0 bikes`, since the empty station goes first, and then `0: 5 bikes`. For a longer example, `stet run demo/main.stet` shows a rush hour over three links.

Here a van joins with a list of stations, and replaces it as it moves.

```stet
import city/dockfeed { Feed, Mirror, Station, Subscriber }

fn deliver(edit feed: Feed, van: Subscriber, edit mirror: Mirror) {
  var buffer = [u8(0); 51]
  loop {
    size = feed.fill_packet(van, edit buffer)
    if size == 0 { break }

    for number in mirror.apply(buffer[..size]) {
      match mirror.get(number) {
        some(station) => Console.print("{number}: {station.bikes} bikes")
        none => Console.print("{number}: not known")
      }
    }
  }
}

fn main() {
  var feed = Feed.new(List.filled(500, Station { bikes: 5, free_docks: 15 })), mirror = Mirror.new()
  van = feed.subscribe_to([7, 2])
  deliver(edit feed, van, edit mirror)

  feed.choose_stations(van, [9, 7])
  deliver(edit feed, van, edit mirror)
}
```

That prints `7: 5 bikes` and `2: 5 bikes`, and then `9: 5 bikes` and `2: not known`. Station 7 is on both lists, so it isn't sent again.

A display only has to redraw the stations that `apply` returns, and to erase those for which `get` is none. Such a station may have been dropped, or may only be awaited, since a resync makes the mirror forget all that it knew. A new `Mirror` knows nothing of what an old one showed, so clear the display when you start one.

When a rider taps a station, the phone asks for it, and doesn't have to wait for its turn.

```stet
import city/dockfeed { Feed, Mirror, Station }

fn main() {
  var feed = Feed.new(List.filled(500, Station { bikes: 5, free_docks: 15 }))
  phone = feed.subscribe()
  feed.request(phone, 321)

  var mirror = Mirror.new(), buffer = [u8(0); 51]
  size = feed.fill_packet(phone, edit buffer)
  Console.print("{mirror.apply(buffer[..size])}")
}
```

That prints `[321, 0, 1, 2, 3]`. Carrying the request from the phone to the sender is up to you.

A `Station` has `bikes`, `ebikes`, `free_docks`, `broken_bikes` and `broken_docks`, each up to 65,535, and `is_open`. It's empty if it has no bikes or ebikes, and full if it has no free docks.

| Call | What it does |
|-|-|
| `Feed.new(stations)` | Starts a feed of up to 65,535 stations. |
| `feed.publish(number, station)` | Sets a station's state, and queues what changed for those who have listed it. |
| `feed.subscribe(urgent_share)` | Adds a subscriber to all stations, and queues the full picture. The share is a percentage, 50 by default. |
| `feed.subscribe_to(numbers, urgent_share)` | Adds a subscriber to just these stations, and queues them in this order. The list may be empty, or repeat a number. |
| `feed.choose_stations(subscriber, numbers)` | Replaces a subscriber's list. Here and on joining, a list with an unknown station is refused whole. |
| `feed.choose_all_stations(subscriber)` | Replaces its list with all stations. |
| `feed.request(subscriber, number)` | Asks for a station to be sent first, even if nothing has changed. It fails with `unknown_subscriber`, else `unknown_station`, else `unlisted_station`, and then changes nothing. |
| `feed.fill_packet(subscriber, edit buffer)` | Writes the next packet and returns its size, or 0 if there's nothing to send. The buffer needs at least 20 bytes, and its size can differ from call to call. |
| `feed.backlog(subscriber)` | Says how many stations are waiting, as values or as notices. |
| `feed.resync(subscriber)` | Queues every listed station again. |
| `feed.unsubscribe(subscriber)`, `feed.has(subscriber)` | Ends a subscription, or says whether it's still on. |
| `mirror.apply(packet)` | Applies a packet, and returns the numbers of its stations, including those that it drops. If the packet starts a full picture, every other station that the mirror knew until then follows, in order of number. If it fails with `OutOfSequence` or `Malformed`, have the sender call `resync`. |
| `mirror.get(number)`, `feed.get(number)` | Returns a station's state, if it's known. |
| `mirror.has_full_picture()` | Says whether it holds every station that was listed as its last packet was filled. |
| `mirror.is_caught_up` | Says whether the last packet applied drained the queue. It stays true if a later one is lost. |

A mirror follows one subscription, so start a new `Mirror` with each `subscribe`. An old one would take the new packet 0 for a repeat, and could then accept a later packet and call itself caught up with old values. Likewise, when you replace a `Feed`, drop its `Subscriber`s, since the new feed can take them for its own.

A mirror only notices a lost packet when the next one arrives. So on a quiet list it can show old values for hours, while `is_caught_up` is true and the backlog is 0. On a link that loses packets, ask for any listed station now and then. That always brings a packet, which the mirror refuses as `OutOfSequence` if an earlier one was lost, and a resync then mends it. With an empty list there's nothing to ask for, so resync if the mirror still knows a station.

A resync makes up for as many as 32,767 packets lost in a row. If the mirror goes on failing with `OutOfSequence` after a resync, start a new one and resync again.

## What goes in a packet
First comes the requested station, if there is one, with all of its fields. Then come the urgent stations, which have become empty, full or closed, in the order that they did, up to the subscriber's share of the bytes after the header. The requested record uses none of that share. The rest is filled in the order that stations began to wait. The one that has waited longest is in every packet, even at a share of 100%, so with n stations, none waits for more than n packets. That comes before requests and urgency, so in a packet with room for just one record, nothing goes ahead of it. Packets of 35 bytes always have room for two.

A subscriber has one open request at most, until that station is sent or dropped. A new request replaces it, and the earlier station keeps its places. A request that doesn't fit whole beside the oldest station stays open, and the station still has its urgent and ordinary turns. In those it carries just what has changed, or every field if nothing has. To have every request go first, give a subscriber that asks packets of at least 35 bytes, or 23 if no value is above 255.

A newly listed station joins the back of the queue, and is sent whole. One that's dropped after it was sent waits as a notice, which makes the mirror forget it. If it's listed again while the notice waits, it's sent whole in the notice's place, and is urgent too if it's then empty, full or closed. If a new list leaves nothing waiting when the last packet said that more was to come, one packet without records says that the mirror has caught up. So call `fill_packet` until it returns 0, even if the backlog is 0. A subscriber that's given a list needs a `Mirror` from this version of the package or later, since older ones refuse its packets. NOTES.md has the exact rules.

A header takes 3 bytes, or 5 at the start of a full picture. A record takes 4 to 15, and 5 for a typical rental. A notice takes 3. The share is never rounded up, so with tiny packets choose one that has room for a record. A station that's listed again is whole, and needs 9 bytes, or 15 if a value is above 255. An urgent record that's too big to go first even by itself is passed over. It keeps its place for a roomier packet, or goes in its ordinary turn. The format is at the top of core/wire.stet.

## Speed and memory
Memory is just under 10 bytes for each station and subscriber, whatever its list. It's allocated for 64 subscribers at a time, and reused when they leave. These times are from one core, with 600 stations and no lists:

| Subscribers | Memory | Merging a change | Queuing a change | Writing a record |
|-|-|-|-|-|
| 1,000 | 6 MB | 0.8 µs | 8 µs | 17 to 33 ns |
| 100,000 | 590 MB | 0.2 ms | 1.5 ms | 25 to 175 ns |

A change is merged for subscribers that are behind, and queued for those that have caught up. Each time is for all of the subscribers. Records are cheapest if you serve subscribers in the order that they joined. A packet also spends 5 to 25 ns on each urgent record that it passes over, which can happen only if it has less than 15 bytes for them. If every station is urgent and too big for the share, as when a city of empty ones is listed again and packets have 20 bytes, draining the queue takes 2 ms with 600 stations, and two minutes with 65,535. A request takes 10 to 150 ns. Replacing a list goes through all of the city's stations, and takes 2 to 16 µs with 600. To measure it yourself, run `stet build bench/main.stet -o tmp/bench && tmp/bench 600 1000 2000`.

## What's proved
These promises are proved in proved.stet, of a real `Feed` and `Mirror` and the bytes between them. They hold for a subscriber that joins at any time, with a list or without, whatever it and the other subscribers do afterward.

The proofs suppose a new mirror, and a link that delivers each packet once, in order, undamaged and at once. So on a real link, "current" means as the packet was filled, and a mirror may be behind while packets are on their way, even if its backlog is 0.
- The mirror accepts every packet. It then has the current state of each listed station in that packet, and has forgotten any unlisted one in it.
- Once the backlog is 0, the mirror has exactly the current state of the stations on the list, and no other station.
- Right after a packet, the mirror knows how many stations the city has. `has_full_picture` says whether it holds every station on the list, and `is_caught_up` says whether the backlog is 0. If `fill_packet` has nothing to send, the mirror is caught up.
- A station or a notice with n others ahead of it is sent within n + 1 packets, unless the station is dropped without ever having been sent.
- A change never moves a station that's already waiting, in the ordinary order or the urgent one.
- A new list keeps what's waiting in order, and ahead of all that it adds, apart from dropped stations that were never sent. A station on both lists has the same fields waiting, and a new one waits whole. The urgent order only loses the dropped stations, and only gains, at the back, those that are listed again while their notice waits and are then empty, full or closed.
- A request stays open until its station is sent or dropped, or the subscriber asks for another. The station is first, and whole, in any packet that has room for that and the one that has waited longest. A packet of 35 bytes always has. In any turn, it arrives with its current values.
- Asking moves no waiting station, and doesn't change what any of them carries in its urgent or ordinary turn.
- A listed station becomes urgent whenever riders could take a bike there, or leave one, and now can't. And whenever the mirror says that they can at a listed station where they can't, that station is urgent, however the list has changed.
- After the requested station come the urgent ones, in the order that they became so. They stop at the first that would go over the share, or leave no room for the station that has waited longest. One that would do so even by itself is passed over. The requested record uses none of the share. The rest of the packet goes strictly by waiting order.
- No packet carries a station twice.

The rest hold for every call, whatever the link does:
- `publish`, `request`, `resync`, `fill_packet` and the calls that subscribe or choose stations change a queue just as the plain lists in core/queue.stet say, and `fill_packet` writes exactly the bytes given there.
- Those calls always end, and neither they nor `backlog` can panic, short of running out of memory. But passing a share that isn't from 0 to 100 panics in the caller, so check one that comes from a subscriber.
- Nothing that's done for one subscriber changes another's queue or any station, and a newcomer is never given a queue that's in use. A subscriber that has left stays out, however often its place is reused.
- `publish` sets that station's state and no other's, and fails only for an unknown station. It queues exactly the fields that differ.
- `fill_packet` fails only for an unknown subscriber or a buffer that's too small, and then changes nothing in the feed.
- A list is refused only if it has an unknown station or its subscriber is unknown. It always is then, and nothing in the feed changes.
- A request is refused for an unknown subscriber, else for an unknown station, else for one that isn't listed, each with its own error, and then nothing in the feed changes. Any other is accepted.
- A backlog never has more entries than there are stations. `publish`, `request`, `fill_packet`, `resync` and replacing a list never allocate, so they can't make memory grow.
- Room for another 64 subscribers is added only by subscribing, and only when every place is taken.
- A header, a record or a notice reads back as it was written.
- `has_full_picture` is true in just two cases: the last packet said that the mirror has all of its list, or a packet has been applied and `get` knows every station in the city.
- `apply` returns every station whose state in the mirror it changes, whatever the packet. So a display that redraws just those always agrees with the mirror.
- No packet can make a mirror panic, and one that it refuses leaves it unchanged.
- A mirror takes only the next packet, or the first packet of a full picture that skips at most 32,767. A new mirror takes only a picture's first packet, whatever its number. Any other packet with a readable header is refused as `OutOfSequence`.

## What's only tested
- That a resync mends a mirror after packets were lost, repeated or reordered, or the mirror itself was lost (tests/bad_link.tests, tests/subscribers.tests).
- That asking for a station reveals a lost packet (tests/lists.tests).
- That a station arrives no later for being asked for, if no other request was open (tests/requests.tests).
- That a malformed packet is refused.
- That a refused list's error names the first unknown station.
- That the format which the proofs use is the one at the top of core/wire.stet. It has examples worked by hand, and runs of up to 500 stations and 1,200 bytes are compared byte for byte with a plain version in tests/model.tests.

`Feed.new` and `unsubscribe` aren't proved never to panic, so their indexes and sums are checked at run time. Nothing notices damage that leaves a packet well formed, such as a cut at the end of a record, which is the link's job.
