# Notes

## Open questions
- **Can a link lose packets?** SPEC.md only says that links are slow. The feed assumes that each packet it fills arrives once and in order, as over TCP. Packets are numbered, so a subscriber notices a break when the next one arrives, and can be sent the full picture again. Nothing is acknowledged or resent.
- **Can a mirror outlive its subscription?** It's taken not to. Each subscription starts at packet 0, which an old mirror can't tell from a repeat of its own packet 0, so each needs a new mirror. One that's kept refuses packet 0, but may accept a later packet and call itself caught up with old values. Telling them apart would take a subscription's number in the header, which would make every packet longer.
- **Should a feed know its own subscribers from another feed's?** It doesn't. It refuses another feed's subscriber, unless that equals one of its own that's still subscribed, in which case it's taken for that one. So after a feed is replaced, a leftover subscriber can take a newcomer's packets or unsubscribe it, against rule 8. Telling them apart would take an id from the caller of `Feed.new`, or a grant of random numbers to the package.
- **Does the link keep each packet's size?** It's taken to. A packet that's cut at the end of a record is accepted, and can leave a mirror caught up with old values. Padding can be read as records. The alternative is a size in the header, at two bytes a packet.
- **If a packet can't hold both the oldest station and an urgent one, which goes?** The oldest does, even at a share of 100%, so that none waits for ever. So with 20-byte packets, a station that runs empty while it's still in a newcomer's picture takes its ordinary turn, which can be 500 packets away in a city of 500. The alternative is for them to take alternate packets, which doubles the longest wait of the others.
- **Does the share limit urgent stations when there's room to spare?** It's taken to limit only how much goes *first*. Beyond the share, an empty or full station still goes in its ordinary turn, so a packet isn't sent half empty while stations wait.
- **Do stations come and go?** Their number is fixed when the feed is made. Keep spare, closed stations for those that will open later.

## Rules that must always hold
1. Once my queue has drained, I hold exactly the current state, even if I joined while stations were changing.
2. What a packet tells me was true when it was filled. I'm never sent an old value.
3. However slow my link is, my backlog has at most one entry for each station, and the feed's memory doesn't grow.
4. A station never loses its place by changing again.
5. Stations that become empty or full go first, but only up to their share of a packet. One that's too big to go first holds back none of the others.
6. No station waits for ever, however many others keep running empty or full.
7. A packet that's malformed or out of sequence is refused whole, and can't crash a subscriber. A picture's first packet may skip ahead, but never go back.
8. My queue is mine alone. Nobody else's packets, arrival or departure change it.

## Other rules that a user would notice
- Only *becoming* empty or full is urgent. A station that stays so, recovers or closes takes its ordinary turn, as does one that was already empty when a newcomer joined.
- An urgent station that recovers before it's sent still goes first, with its current values.
- Once a station has been sent, by either turn, its next change starts at the back of the queue.
- A field that changes and changes back before it's sent is still sent. A report that changes nothing sends nothing.
- A record is never split. One that doesn't fit in what's left ends its part of the packet, even if a later one would fit.
- A newcomer's picture goes in order of station number, apart from stations that become urgent meanwhile.
- When a resync's first packet arrives, the mirror forgets all that it knew, and doesn't show values that may be wrong.
- Sequence numbers have 16 bits, so the loss of an exact multiple of 65,536 packets in a row goes unnoticed, as does a picture's first packet that turns up more than 32,767 packets late.
