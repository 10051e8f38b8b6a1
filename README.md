# dockfeed
This Stet package keeps a bike share's street signs, phones and vans up to date on how many bikes and free docks each station has, even over very slow links. If a station changes many times before a link is free, only its newest values are sent. So a slow subscriber catches up, and never has more than one update waiting for each station. Stations that run empty, fill up or close are sent first.

The sender keeps a `Feed`, and each subscriber keeps a `Mirror`, which is its copy of the stations. The package does no input or output, so you carry the packets from one to the other.

## Try it
These commands make a program and add the package to it, where DIR is the full path of this folder.

```sh
stet new sign tool empty
cd sign
stet add DIR city/dockfeed
```

Put this in src/main.stet, and run it with `stet run`.

```stet
import city/dockfeed { Feed, Mirror, Station }

fn main() {
  // A station's number is its position in this list.
  var feed = Feed.new([Station { bikes: 5, free_docks: 15 }, Station { bikes: 2, free_docks: 18 }])
  sign = feed.subscribe(urgent_share: 50)

  feed.publish(1, Station { bikes: 1, free_docks: 19 })
  feed.publish(1, Station { bikes: 0, free_docks: 20 })

  var mirror = Mirror.new(), buffer = [u8(0); 51]
  loop {
    // Fill a packet only when the link is ready for it. Until then, changes can still be merged.
    size = feed.fill_packet(sign, edit buffer)
    if size == 0 { break }

    // This is the sign's end of the link. It redraws just the stations that apply reports.
    for number in mirror.apply(buffer[..size]) {
      match mirror.get(number) {
        some(station) => Console.print("{number}: {station.bikes} bikes")
        none => Console.print("{number}: not known")
      }
    }
  }
}
```

It prints `1: 0 bikes`, since the empty station goes first, and then `0: 5 bikes`. For a longer example, run `stet run demo/main.stet` in this folder, which shows a rush hour over three links.

## The calls
A `Station` has `bikes`, `ebikes`, `free_docks`, `broken_bikes` and `broken_docks`, each up to 65,535, and `is_open`. It's empty if it has no bikes or ebikes, and full if it has no free docks.

| Call | What it does |
|-|-|
| `Feed.new(stations)` | Starts a feed with a fixed number of stations, up to 65,535. |
| `feed.publish(number, station)` | Sets a station's state, and queues the fields that changed. |
| `feed.subscribe(urgent_share)` | Adds a subscriber to all stations, and queues them all, as its *full picture*. The share is 50 by default, and one that isn't from 0 to 100 panics. |
| `feed.subscribe_to(numbers, urgent_share)` | Does the same for a list of stations, which may be empty or repeat a number. |
| `feed.choose_stations(subscriber, numbers)`, `feed.choose_all_stations(subscriber)` | Replaces a subscriber's list. |
| `feed.request(subscriber, number)` | Asks for a listed station to be sent first, even if it hasn't changed. Carrying the request to the sender is up to you. |
| `feed.fill_packet(subscriber, edit buffer)` | Writes the next packet and returns its size. Call it until it returns 0, even if the backlog is 0. The buffer needs at least 20 bytes, and can differ from call to call. |
| `feed.backlog(subscriber)` | Says how many stations and notices are waiting. |
| `feed.resync(subscriber)` | Queues the full picture again. |
| `feed.unsubscribe(subscriber)`, `feed.has(subscriber)` | Ends a subscription, or says whether it's still on. |
| `mirror.apply(packet)` | Applies a packet, and reports its stations, including those that it drops. After a resync, the first packet also reports every other station that the mirror knew, in order of number. |
| `mirror.get(number)`, `feed.get(number)` | Returns a station's state, if it's known. |
| `mirror.has_full_picture()` | Says whether it holds every station that was listed as its last packet was filled. |
| `mirror.is_caught_up` | Says whether its last packet left nothing waiting. |

Start a new `Mirror` with each subscription, and clear the display then. Use a `Subscriber` only with the feed that made it. An old mirror or subscriber isn't always refused, and can leave a display with wrong values.

## What gets sent
A packet starts with the requested station, *whole*, which means with all of its fields. Then come the *urgent* stations, which have become empty, full or closed, up to the subscriber's share, a percentage of the bytes after the header. The rest goes to the stations that have waited longest, urgent or not. The oldest is in every packet, even if that leaves no room for a requested or urgent one.

When a list is replaced, its new stations are sent whole. A dropped station that has been sent waits as a *notice*, which makes the mirror forget it. If it's listed again before the notice has gone, it's sent whole in the notice's place, and is urgent if it's then empty, full or closed.

A subscriber has one open request at most, and a new one replaces it. A station whose request can't go first, or was replaced, still has its other turns. In those it carries what has changed, or every field if nothing has.

NOTES.md has the finer rules, and the format is at the top of core/wire.stet.

## On a bad link
The feed never resends anything, and packets have no length or checksum. Your link should deliver each one once, in order and undamaged.
- **Give `apply` exactly the bytes that were written.** Over a stream such as TCP, or in padded frames, send the size too. Damage that leaves a packet well formed, such as padding or a cut at the end of a record, goes unnoticed.
- **If `apply` fails with `OutOfSequence` or `Malformed`, have the sender call `resync`.** The mirror then forgets all that it knew until the stations arrive again, so a slow link that often loses packets will seldom have the full picture.
- **A packet that's only repeated needs no resync.** It's refused as `OutOfSequence`, with a `found` that's just behind `expected`, and the next packet is accepted as usual.
- **Ask again if the answer to a request is lost.** The request ended when that packet was filled, and a resync doesn't bring it back.
- **On a quiet list, ask for a station now and then.** A mirror only notices a loss when the next packet arrives, and until then it can show old values while `is_caught_up` is true. With an empty list there's nothing to ask for, so resync if the mirror still knows a station.
- **If `OutOfSequence` goes on after a resync, start a new mirror and resync again.** A resync makes up for at most 32,767 packets lost in a row. Sequence numbers have 16 bits, so losing an exact multiple of 65,536 in a row goes unnoticed, as does a picture's first packet that's more than 32,767 packets late.

## Limits to plan for
- A header takes 3 bytes, or 5 at the start of a full picture. A notice takes 3, a typical rental 5, and a whole station 9, or 15 if a value is above 255.
- For every request to go first, packets need 35 bytes, or 23 if no value is above 255.
- The share is never rounded up. An urgent record that's too big for it is passed over, and waits for a roomier packet or its ordinary turn. That can happen to a station that's listed again, since it's whole.
- Passing over a record takes 5 to 25 ns in each packet, and only happens if there are less than 15 bytes for urgent ones. If every station is passed over, as when a city of empty ones is listed again and packets have 20 bytes, draining the queue takes 2 ms with 600 stations, and two minutes with 65,535.
- Notices wait in the same queue as changes, so dropping many stations holds up the ones that stay.
- A subscriber with a list needs a `Mirror` from a version of the package that has lists, since older ones refuse its packets.
- Memory is just under 10 bytes for each station and subscriber, whatever its list. It's allocated for 64 subscribers at a time, and reused when they leave.

These times are from one core, with 600 stations and no lists. A change is merged for subscribers that are behind, and queued for those that have caught up, and its time is for all of them.

| Subscribers | Memory | Merging a change | Queuing a change | Writing a record |
|-|-|-|-|-|
| 1,000 | 6 MB | 0.8 µs | 8 µs | 17 to 33 ns |
| 100,000 | 590 MB | 0.2 ms | 1.5 ms | 25 to 175 ns |

Records are cheapest if you serve subscribers in the order that they joined. A request takes 10 to 150 ns. Replacing a list goes through the whole city, and takes 2 to 16 µs. To measure it yourself, run `stet build bench/main.stet -o tmp/bench && tmp/bench 600 1000 2000`.

## What's proved
The promises in promises/ are proved of a real `Feed` and `Mirror`, for a subscriber that joins at any time, whatever it and the others do afterward. They suppose a new mirror, and a link that delivers each packet once, in order, undamaged and at once. On a real link, "current" means as the packet was filled.

**The mirror** (promises/mirror.stet)
- It accepts every packet, and then has the current state of the listed stations in it, and has forgotten the unlisted ones.
- Once the backlog is 0, it has exactly the current state of the stations on the list, and no others.
- After a packet, its count of the city's stations, `has_full_picture` and `is_caught_up` are right. If there's nothing to send, it's caught up.

**Waiting** (promises/waiting.stet)
- A change never moves a station that's already waiting, in the ordinary order or the urgent one.
- A station or a notice with n others ahead of it is sent within n + 1 packets, unless it's dropped without ever having been sent.

**Urgency** (promises/urgency.stet)
- A listed station becomes urgent whenever riders could take or leave a bike there, and now can't. It's urgent whenever the mirror wrongly says that they can.
- Urgent stations follow the requested one, which uses none of their share, in the order that they became urgent. They stop at the first that would go over the share or crowd out the oldest, but one that would do so by itself is passed over. The rest of the packet goes strictly by waiting order.

**Lists** (promises/lists.stet)
- A new list keeps what's waiting in order, and ahead of all that it adds, apart from dropped stations that were never sent. A station on both lists has the same fields waiting, and a new one waits whole.
- The urgent order only loses the dropped stations. It only gains, at the back, those that are listed again while their notice waits, and are then empty, full or closed.

**Requests** (promises/requests.stet)
- A request stays open until its station is sent or dropped, or another replaces it. The station is first and whole in any packet with room for that and the oldest, as one of 35 bytes always has. In any turn, it arrives with its current values.
- Asking moves no waiting station, and doesn't change what any of them carries in its other turns. No packet carries a station twice.

The rest are proved of every call, whatever the link does.

**The feed's calls** (dockfeed.stet)
- Subscribing, choosing stations, `publish`, `request`, `resync` and `fill_packet` change a queue, and write bytes, exactly as the plain version in core/queue.stet says. They always end, and neither they nor `backlog` can panic, short of running out of memory.
- `publish` sets just its own station. Nothing that's done for one subscriber changes a station or another's queue, and one that has left stays out.
- Those calls fail just for an unknown subscriber, an unknown station, a request for an unlisted one or a buffer that's too small, and then change nothing. A request's error names the first of those that applies.
- A backlog never has more entries than there are stations. Of those calls, only subscribing allocates, and it adds room only when every place is taken.

**Reading packets** (core/mirror.stet and core/wire.stet)
- A header, a record or a notice reads back as it was written.
- `apply` reports every station that it changes. No packet can make it panic, and one that it refuses changes nothing.
- A mirror takes only the next packet, or a full picture's first packet that skips at most 32,767. A new mirror takes only a picture's first packet. Any other with a readable header is refused as `OutOfSequence`.
- `has_full_picture` is true just if the last packet said so, or a packet has been applied and the mirror knows every station.

## What's only tested
- The advice on lost, repeated and reordered packets is only tested, by tests/bad_link.tests, tests/subscribers.tests and tests/lists.tests. That includes that a resync mends a mirror.
- Tests show that a station arrives no later for being asked for, if no other request was open.
- Tests show that a malformed packet is refused, and that a refused list's error names the first unknown station.
- The format that the proofs use is checked against examples worked by hand, and byte for byte against a plain version in tests/model.tests.
- `Feed.new` and `unsubscribe` aren't proved never to panic, so their indexes and sums are checked at run time.

To run the proofs and the tests, use `stet prove` and `stet test --scripts`.
