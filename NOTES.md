# Notes

## Open questions
None.

## Rules that must always hold
1. Once my backlog is 0, my mirror holds exactly the current state of the stations on my list, and no other station, however my list has changed, and even if I joined while stations were changing.
2. What a packet tells me was true when it was filled. I'm never sent an old value, or values for a station that isn't on my list.
3. However slow my link is, and however often my list changes, my backlog has at most one entry for each station, and the feed's memory doesn't grow.
4. A station never loses its place by changing again.
5. Stations that become empty, full or closed go first, after any that I've asked for, but only up to their share of a packet. One that's too big to go first holds back none of the others.
6. No station waits for ever, however many others keep running empty or full, close, are listed again or are asked for.
7. A packet that's malformed or out of sequence is refused whole, and can't crash a subscriber. A picture's first packet may skip ahead, but never go back.
8. My queue is mine alone. Nobody else's packets, list, requests, arrival or departure change it.
9. A station that I ask for arrives with its current values, and no packet carries it twice.
10. If I redraw just the stations that are reported, my display always agrees with my mirror.
11. Asking for a station never makes its urgent record bigger.

## Other rules that a user would notice
- Links keep each packet's size. One that's cut at the end of a record is accepted, and padding can be read as records.
- Nothing is acknowledged or resent. A mirror notices a loss when the next packet arrives, and a resync mends it. Until then it may have old values and say that it's caught up.
- Each subscription needs a new mirror, and belongs to one feed.
- If a packet can't hold both the oldest station and a requested or urgent one, the oldest goes, even at a share of 100%.
- The share limits only what goes *first*. Beyond it, an urgent station still goes in its ordinary turn.
- The number of stations is fixed when the feed is made.
- *Becoming* empty, full or closed while listed is urgent. A station that stays so, reopens or is refilled takes its ordinary turn.
- Each of the three counts by itself, so a closed station that runs empty is urgent, as is an empty one that closes.
- An urgent station that recovers before it's sent still goes first, with its current values.
- Once a station has been sent, by either turn, its next change starts at the back of the queue.
- A field that changes and changes back before it's sent is still sent. A report that changes nothing sends nothing.
- A record is never split. One that doesn't fit in what's left ends its part of the packet, even if a later one would fit.
- A newcomer's picture goes in the order of its list, apart from stations that become urgent meanwhile. A repeated number counts once, at its first place. "All stations" is in order of number. A list may be empty.
- When a list is replaced, a station on both lists keeps its places, and isn't sent again.
- A newly listed station joins the back of the queue, in the list's order, and is sent whole.
- A dropped station that hasn't been sent just leaves the queue. One that has been sent waits as a notice, which makes the mirror forget it. A notice counts in the backlog, is never urgent, and is reported among its packet's stations.
- A station that was sent before a resync still counts as sent, until its notice has gone.
- A notice takes its station's ordinary place if that was waiting. Other notices join behind the newly listed stations, in order of number.
- A station that's listed again while its notice waits keeps that place, and is sent whole instead. Until then the mirror keeps its old values, which count toward the full picture.
- Such a station is urgent if it's then empty, full or closed, whenever it became so. It joins the back of the urgent order, in the list's order. Any other newly listed station isn't urgent.
- A resync queues only listed stations. Whatever is waiting, notices too, keeps its place, and the rest follow in order of number.
- When a resync's first packet arrives, the mirror forgets all that it knew, and doesn't show values that may be wrong. It reports the packet's stations, and then, in order of number, every other station that it knew until then.
- A mirror has the full picture when it holds every station that was listed as its last packet was filled. It counts the whole city's stations, and is never handed the list.
- If a new list leaves nothing waiting, and the last packet said that more was to come, one packet without records tells the mirror that it has caught up.
- A list with an unknown station is refused whole, naming the first such number. One for a subscriber that has left is refused for that, whatever is on it. A refusal changes nothing, and subscribes nobody.
- The open request goes first and whole, even if nothing has changed, in any packet with room for that beside the oldest station. It goes ahead of the urgent ones, and uses none of their share, even if it's urgent too. The share is still of all the bytes after the header.
- In any other turn, a station whose request is open or replaced carries just the fields that it would have without the request. If there are none, it's sent whole.
- An urgent record that can't fit beside the requested one and the oldest is too big to go first in that packet.
- A requested station counts once in the backlog. It keeps its places if it was waiting, or else joins the back of the queue. Sending it in any turn ends the request.
- A new request replaces one that's still open. The earlier station keeps its places. Repeating an open request changes nothing.
- A resync keeps a request, and so does a new list that has the station. Dropping the station ends it, even if it's listed again.
- A request is refused for a subscriber that has left, else for an unknown station, else for one that isn't on the list. A refusal changes nothing.
- Sequence numbers have 16 bits, so the loss of an exact multiple of 65,536 packets in a row goes unnoticed, as does a picture's first packet that turns up more than 32,767 packets late.
