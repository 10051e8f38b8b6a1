# Reviews

## 2027-01-07, of 9c55723
**No bug found.** The gaps below are ones that README.md or NOTES.md names, and that could hurt a user.

### What was tried
All of it ran in a separate program that added the package, as a user would.
- README's three examples, the demo and the benchmark.
- 11 million random steps of changes, lists, requests, resyncs, joining, leaving and lost packets, checked against a plain copy of the stations. They had 1 to 65,535 stations, up to 200 subscribers, any share, values around 255 and at 65,535, and buffers from 20 bytes to about a megabyte.
- Cut and corrupted packets, sequence numbers that wrap, a city with no stations, and station numbers far out of range.
- The time to drain a queue, changing only the share or the size of the city.

### For the owner to decide, worst first
Unless a case says otherwise, there are 500 stations with 5 bikes and 15 free docks, the share is 50, and a packet has 51 bytes.

1. **Asking for a station can make it arrive much later than not asking.** A phone with a 20-byte buffer joins, and gets station 0 in its first packet. Station 0 then runs empty. If the phone does nothing, that's in the next packet. If it asks for 0, it's in the 500th, so at one packet every ten seconds it shows 5 bikes for 83 minutes. This is the open question in NOTES.md, and README advises a larger buffer. But neither says that asking can cost a station its urgent turn, and the ticket says that it goes first. With 21 bytes it's in the next packet either way.
   - A replaced request does this at 51 bytes too, if the share is small. A phone with a share of 15 has caught up, there's a rental at every station, and then 499 runs empty. It's in the next packet, but in the 56th if the phone asks for 499 and then for 3. That follows from the ticket's rule 4, that the earlier station is still sent whole.
2. **A slow link that loses a few packets seldom has the full picture,** since each resync makes the mirror forget everything. This was a day of the ticket's phone (40 changes for each packet), with a resync after each refusal. With no loss, it had the full picture 98% of the time. With 1% lost, that was 29%. With 5% lost, it was under 1%, and it knew 93 stations on average.
3. **If the last packet is lost, nothing says so until there's another to send.** A sign has caught up, 7 runs empty, and that packet is lost. The backlog is 0 and `fill_packet` returns 0, while the sign shows 5 bikes and `is_caught_up` is true. On a short list at night, that could last for hours.
4. **A request whose answer is lost is forgotten.** The phone asks for 499, that packet is lost, and there's a resync. 499 comes in the 100th packet after it, unless the phone asks again. README doesn't tell it to.
5. **A packet of the wrong length can leave a mirror caught up with old values.** A 13-byte packet with rentals at 1 and 2 is accepted when cut to 8 bytes, and 2 keeps its 5 bikes. If the next, shorter packet is written into the same buffer and 13 bytes are delivered, the old record at the end is applied again: 2 had run empty, and showed its earlier count.
6. **An old `Mirror` or `Subscriber` isn't always refused.** A mirror that had one packet and was kept for a new subscription refused packet 0, accepted packet 1, and was caught up with 5 bikes at an empty station. The first `Subscriber` of a replaced feed took a packet that belonged to the first of the new feed.
7. **Passing over urgent records takes time that grows with the square of their number.** With 65,535 stations that have all run empty, one subscriber's queue drains in 13 ms at a share of 11, and 5.8 s at a share of 10. For a newcomer with 20-byte packets and the default share, it's 51 s. With 600 stations, a share of 10 takes 0.14 ms, so a real city won't notice.

## 2027-01-07, of 6e92bca
**No bug found.** The code is the same as in the review above, so this one looked where that one didn't, and doesn't repeat its gaps.

### What was tried
All of it ran in separate programs that added the package.
- Order and bytes, and not just values. 11 million random calls were compared with a new model in Python, which follows the tickets and NOTES.md. Every error, backlog and mirror flag matched, as did all 2 million packets, byte for byte.
- The tickets' promise of the same bytes as before. Runs with no requests matched 58a2f96, and runs with no lists either matched 5938849.
- A link with a delay of up to 50 packets each way, and a resync after each refusal. It always settled after one loss or repeat.
- 1.2 million steps on a delayed link that loses, repeats and reorders packets, with changing lists and requests, and past the wrap of sequence numbers. No accepted packet left a wrong value, as of when it was filled.
- Memory, which is as README's table says, and didn't grow while 2 million subscribers came and went.
- Shipping: `stet release` of the package and of a program that uses it, and `stet prove deps` there. Builds for Wasm and 64-bit Arm compile, but weren't run.

### For the owner to decide, worst first
There are 500 stations with 5 bikes and 15 free docks, the share is 50, a packet has 51 bytes, and the subscriber has caught up. The times suppose a packet every ten seconds.

1. **A display that redraws only what `apply` returns can show a dropped station for ever.** README's van works that way. With ten stations, the list 7, 2, 4 becomes 7, 4, the packet with the notice for 2 is lost, and there's a resync. `apply` returns 4 and 7, and nothing follows. The mirror has rightly forgotten 2, but never reports it, or says that a picture has started. The packets are as case 5 of the ticket on lists asks, but README doesn't say to redraw everything once a resync arrives.
2. **A station that closes or is refilled isn't urgent,** as NOTES.md says. There's a rental at every station, and then 499 closes. It's in the 56th packet, so it shows as open with 5 bikes for nine minutes. Had it run empty, it would be in the first. An empty station that's given 10 bikes behind 499 rentals also waits for the 56th.
3. **Dropping a station for a moment costs it its urgent turn, while the mirror keeps its old values.** There's a rental at every station, 499 runs empty, and it's dropped and listed again before the next packet, as when a rider pans a map away and back. It's in the 56th packet and not the first. Until then the mirror shows 5 bikes, and has the full picture. That follows from rules 4 to 6 of the ticket on lists.
4. **A phone can't tell the answer to its request from a packet that was already on its way.** There's a rental at 7, and its packet is filled. Then 7 runs empty, and the phone asks for it. The earlier packet arrives: `apply` returns 7, with 4 bikes, and the mirror is caught up. The ticket sends a station whole "so the phone knows that it's fresh", but `Mirror` doesn't say whether a record was whole.
5. **Shortening a list holds up the stations that stay on it.** The list goes from all stations to 0 to 4, and there's a rental at 0. That waits behind 495 notices, and is in the 32nd packet, five minutes later. Meanwhile the mirror has the full picture, and still gives values for dropped stations that are no longer kept up to date.
6. **A packet that's only repeated costs the whole picture, if the caller does as README says.** The repeat is refused and nothing is missing, but README advises a resync for any `OutOfSequence`. At 40 changes for each packet, the mirror was then without the full picture for 126 packets, or 21 minutes. README does ask for a link that delivers each packet once.
