# Notes

## Open questions
- **Can a link lose packets?** SPEC.md only says that links are slow. The feed assumes that each packet it fills arrives once and in order, as over TCP. Packets are numbered, so a subscriber notices a break when the next one arrives, and can be sent the full picture again. Nothing is acknowledged or resent.
- **Does the share limit urgent stations when there's room to spare?** It's taken to limit only how much goes *first*. Beyond the share, an empty or full station still goes in its ordinary turn, so a packet isn't sent half empty while stations wait.
- **Do stations come and go?** Their number is fixed when the feed is made. Keep spare, closed stations for those that will open later.

## Rules that must always hold
1. Once my queue has drained, I hold exactly the current state, even if I joined while stations were changing.
2. What a packet tells me was true when it was filled. I'm never sent an old value.
3. However slow my link is, my backlog has at most one entry for each station, and the feed's memory doesn't grow.
4. A station never loses its place by changing again.
5. Stations that become empty or full go first, but only up to their share of a packet.
6. No station waits for ever, however many others keep running empty or full.
7. A packet that's malformed or out of sequence is refused whole, and can't crash a subscriber.
