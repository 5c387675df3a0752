# Reviews

## 2027-01-07, at dbf4f03
I found one small bug, on a card that has died, and none on a card that keeps to its data sheet. Cases use the simulated card, with the default specs and `Timing`, unless they say otherwise.

### Bug: a card that dies near the end of a stream isn't noticed
- **Input.** Queue 4,800 frames, `finish` and `play`. After 91 ms, stop the crystal with `Bench.set_drift(-1_000_000)`, which leaves 432 frames unplayed. Then poll and sleep until `wake.to_refill`, over and over.
- **The right answer.** Some call fails as `card_out_of_spec`. README.md says that a card isn't always noticed, but it makes a promise for this case: if the card dies with audio to play and you wake when you're told, a call does fail. So does the comment on `Wake.to_poll`: "a card that dies with audio to play is noticed".
- **What it did.** The second poll says `drained`, with `position` 4,800 ± 0, though the card has played 4,368 and fetched 4,608. No call fails in 1,000 wakes, which is 18 days, and `idle` grows to 76,635,783,488. A call only failed once I had queued another song.
- **A second input.** On a card that's dead from the start, repeat `restart`, queue 240 frames, `finish`, `play`, sleep until `wake.to_refill` and poll. Each of five beeps is called drained, and `position` reaches 1,200, though nothing was played.

The harm is small: about 9 ms of audio is wrongly called played, and the application learns late that its card is dead.

### For the owner to decide
All but the last are gaps that README.md or NOTES.md names.
1. **A seek can't number backward,** which is the open question in NOTES.md. After `seek(28_800_000)`, both `seek(480_000)` and `seek(0)` return 28,800,000. So picking an earlier chapter, replaying or starting a new track still needs the offset that the ticket wanted rid of. A player that decodes from `status.queued`, as the demo does, would play the wrong place with no error. The answer also depends on the last call: 100 ms into a song, `seek(1000)` returns 1,000, but 4,800 if a poll came just before.
2. **A dead card can pass for a live one if you oversleep.** Queue 16,384 frames, `finish` and `play` on a dead card, and poll after 342.333 ms. It says `drained`, at 16,384 ± 0, and nothing was played. Waking when told fails as it should.
3. **In a pause, `take_back` and then `play` can leave a gap,** even if the replacement is queued in the same microsecond. That gave an underrun at 67 of 100 pause times, of up to 64 frames.
4. **Waiting for `to_refill` after `finish` puts a gap before the next song.** It was 256 frames, and counts as `idle`, so no underrun is reported.
5. **A finished stream still needs polls.** Queue 4,800 frames, `finish`, `play` and sleep for 10 s, and the song is heard 29 more times. They're all counted as `repeated`.
6. **Dropping an old driver stops a new one's card.** Open a second driver, queue and play, and then drop the first. The next poll blames the card, as `card_out_of_spec`.
7. **The simulator is slow to sleep on a card with no drift.** With `Specs { drift_ppm: 0 }` and a silent buffer, `wake.to_poll` is two years away, and `Bench.sleep_until` took 7 minutes to get there. The driver's answer was right.

### What else I tried
- The project's random sessions, on a wider range of cards: 1 to 768,000 frames a second, FIFOs of up to 864 frames, fetch delays of up to 100, interrupts up to 1 s late, and buffers with almost nothing to spare. All 2.7 million runs passed, of which 580,000 were on the card that lies.
- The README's example as a separate program, the demo and the benchmark.
- Seeks to 10^15 and back, `when_heard` at both ends of Int, a `Timing` of zero, at the limit and far past it, and short clips on slow, fast and dead cards.
- The largest buffer, with one-frame bursts and numbers past 10^15, through an oversleep and 200,000 polls. The totals added up, and it took seconds at most.
- Reading core/truth.stet and core/device.stet against card.stet. I found no card that the data sheet allows and the proofs leave out.

### What's called proved
I made three slips in a copy, and each left all 269 claims proved:
- `take_back` gives back less than a burst, and in the demo nothing. README.md called it proved that it gives all that it can. Nine tests catch this.
- Each underrun is stretched by up to a lap. Fourteen tests catch this.
- Both wake times are always now. README.md already listed that as only tested.

README.md now says that the proofs allow a driver that's too cautious.
