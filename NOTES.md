# Notes

## Open questions
None.

## Rules that must always hold
1. Once my backlog is 0, my mirror holds exactly the current state of the stations on my list, and no other station, however my list has changed, and even if I joined while stations were changing.
2. What a packet tells me was true when it was filled. I'm never sent an old value, or values for a station that isn't on my list.
3. However slow my link is, and however often my list changes, my backlog has at most one entry for each station, and the feed's memory doesn't grow.
4. A station never loses its place by changing again.
5. Stations that become empty, full or closed go first, after any that I've asked for, but only up to their share of a packet. One that's too big to go first holds back none of the others.
6. No station waits for ever, however many others keep running empty or full, close, are listed again or are asked for.
7. A packet that's malformed or out of sequence is refused whole, and can't crash a subscriber. A picture's first packet may skip ahead, but never go back.
8. My queue is mine alone. Nobody else's packets, list, requests, arrival or departure change it.
9. A station that I ask for arrives with its current values, and no packet carries it twice. Asking never makes its urgent record bigger.
10. If I redraw just the stations that are reported, my display always agrees with my mirror.

## Other rules that a user would notice
- A field that changes and changes back before it's sent is still sent. Once a station has been sent, in any turn, its next change starts at the back of the queue.
- A record is never split. One that doesn't fit in what's left ends its part of the packet, even if a later one would fit.
- Running empty, filling up and closing each count as urgent by themselves, so a closed station that runs empty is urgent. Staying so, reopening and being refilled aren't. An urgent station that recovers before it's sent still goes first.
- A newcomer's or a new list's stations join the queue in the list's order, where a repeated number counts at its first place. "All stations" is in order of number.
- A notice takes its station's ordinary place if that was waiting. Other notices join behind the newly listed stations, in order of number. A station that was sent before a resync still gets its notice.
- Until a station that's listed again in its notice's place is sent, the mirror keeps its old values, which count toward the full picture. Those that are urgent join the urgent order in the list's order.
- If a new list leaves nothing waiting, and the last packet said that more was to come, one packet without records tells the mirror that it has caught up.
- A resync leaves whatever is waiting in its place, notices too, and the other listed stations follow in order of number.
- A requested station that wasn't waiting joins the back of the queue. Repeating an open request changes nothing, and listing a dropped station again doesn't reopen its request.
- A list from a subscriber that has left is refused for that, whatever is on it.
