# Reviews

## 2027-01-07, at dbf4f03
I found one small bug, on a card that has died, and none on a card that keeps to its data sheet. Cases use the simulated card, with the default specs and `Timing`, unless they say otherwise.

### Bug: a card that dies near the end of a stream isn't noticed
- **Input.** Queue 4,800 frames, `finish` and `play`. After 91 ms, stop the crystal with `Bench.set_drift(-1_000_000)`, which leaves 432 frames unplayed. Then poll and sleep until `wake.to_refill`, over and over.
- **The right answer.** Some call fails as `card_out_of_spec`. README.md says that a card isn't always noticed, but it makes a promise for this case: if the card dies with audio to play and you wake when you're told, a call does fail. So does the comment on `Wake.to_poll`: "a card that dies with audio to play is noticed".
- **What it did.** The second poll says `drained`, with `position` 4,800 ± 0, though the card has played 4,368 and fetched 4,608. No call fails in 1,000 wakes, which is 18 days, and `idle` grows to 76,635,783,488. A call only failed once I had queued another song.
- **A second input.** On a card that's dead from the start, repeat `restart`, queue 240 frames, `finish`, `play`, sleep until `wake.to_refill` and poll. Each of five beeps is called drained, and `position` reaches 1,200, though nothing was played.

The harm is small: about 9 ms of audio is wrongly called played, and the application learns late that its card is dead.

### For the owner to decide
All but the last are gaps that README.md or NOTES.md names.
1. **A seek can't number backward,** which is the open question in NOTES.md. After `seek(28_800_000)`, both `seek(480_000)` and `seek(0)` return 28,800,000. So picking an earlier chapter, replaying or starting a new track still needs the offset that the ticket wanted rid of. A player that decodes from `status.queued`, as the demo does, would play the wrong place with no error. The answer also depends on the last call: 100 ms into a song, `seek(1000)` returns 1,000, but 4,800 if a poll came just before.
2. **A dead card can pass for a live one if you oversleep.** Queue 16,384 frames, `finish` and `play` on a dead card, and poll after 342.333 ms. It says `drained`, at 16,384 ± 0, and nothing was played. Waking when told fails as it should.
3. **In a pause, `take_back` and then `play` can leave a gap,** even if the replacement is queued in the same microsecond. That gave an underrun at 67 of 100 pause times, of up to 64 frames.
4. **Waiting for `to_refill` after `finish` puts a gap before the next song.** It was 256 frames, and counts as `idle`, so no underrun is reported.
5. **A finished stream still needs polls.** Queue 4,800 frames, `finish`, `play` and sleep for 10 s, and the song is heard 29 more times. They're all counted as `repeated`.
6. **Dropping an old driver stops a new one's card.** Open a second driver, queue and play, and then drop the first. The next poll blames the card, as `card_out_of_spec`.
7. **The simulator is slow to sleep on a card with no drift.** With `Specs { drift_ppm: 0 }` and a silent buffer, `wake.to_poll` is two years away, and `Bench.sleep_until` took 7 minutes to get there. The driver's answer was right.

### What else I tried
- The project's random sessions, on a wider range of cards: 1 to 768,000 frames a second, FIFOs of up to 864 frames, fetch delays of up to 100, interrupts up to 1 s late, and buffers with almost nothing to spare. All 2.7 million runs passed, of which 580,000 were on the card that lies.
- The README's example as a separate program, the demo and the benchmark.
- Seeks to 10^15 and back, `when_heard` at both ends of Int, a `Timing` of zero, at the limit and far past it, and short clips on slow, fast and dead cards.
- The largest buffer, with one-frame bursts and numbers past 10^15, through an oversleep and 200,000 polls. The totals added up, and it took seconds at most.
- Reading core/truth.stet and core/device.stet against card.stet. I found no card that the data sheet allows and the proofs leave out.

### What's called proved
I made three slips in a copy, and each left all 269 claims proved:
- `take_back` gives back less than a burst, and in the demo nothing. README.md called it proved that it gives all that it can. Nine tests catch this.
- Each underrun is stretched by up to a lap. Fourteen tests catch this.
- Both wake times are always now. README.md already listed that as only tested.

README.md now says that the proofs allow a driver that's too cautious.

## 2027-01-07, at 45a4997
The code is the same as in the review above, so its bug and its seven points still stand. That review relied on the project's simulator and random sessions, so this one used a card and callers of its own too. I found one more small bug. Cases use the simulated card, with the default specs and `Timing`, unless they say otherwise.

### Bug: a song that's played without a gap can be reported as an underrun
- **Input.** Run README.md's example with a song of 16,385 frames and `Quirks { write_time: 250us }`, and sleep until `wake.to_refill + 10ms`. That keeps to the `Timing`: the player is back within `refill_time`, and no call takes over 0.5 ms.
- **The right answer.** `silence` is 0, and there's no underrun. Rule 6 in NOTES.md says so for a player that wakes when it's told. The card fetches all 16,385 frames with no gap, and `finish` is the very next call after the last `queue`, so all the silence follows the end.
- **What it did.** The last `queue` takes its one frame and reports no underrun. But the poll after `finish` has `silence` 63, which stays in the total. The next song's `queue` reports an underrun of 63 silent frames before frame 16,385.
- **How often.** It needs a short last piece and a wake near the limit. Of 50,000 song lengths in a row, 189 did it, and none when the player woke 1 ms sooner. With `refill_time: 0s` and writes of 100 µs, the example does it as it's written, at 126 lengths, such as 32,705. With `call_time: 10ms` and writes of 2.5 ms, 1,467 lengths did, by up to 383 frames.

The harm is small: the sound is right, but a player that counts dropouts counts one that never happened. Two rules meet here, since NOTES.md also says that what a poll at the moment of `finish` would count as an underrun stays one. If the owner wants that to win, rule 6 needs an exception.

### For the owner to decide
Both are in the gap that README.md names, that a card out of its specs isn't always noticed. But it only warns that the position, `drained` and a frame's times may then be wrong.
1. **A fast card can lose audio, and play what was taken back.** Use `Quirks { drift_ppm: 10_000, merged_percent: 100 }`. Queue 16,384 frames, play, and pause after 300 ms. `take_back(16_384)` returns 1,728, of which the card already holds 128. Queue 2,000 others, `finish` and `play`. Those 128 are heard in place of the first 128 new frames, and the stream drains with no failure. With the default interrupts, a call fails as it should.
2. **The totals can be out by whole laps, even if you wake when told.** On a card that's 150 ppm fast, where 100 is allowed, play with nothing queued and sleep until `wake.to_poll`, which is 28 minutes. The poll succeeds, with `silence` 79,312,256, though the card has fetched 79,328,576.

### What else I tried
- **A second card, written from card.stet.** Its reads, starts, stops and resets take time as well. Its writes land a frame at a time, forward or backward, and may stall halfway. It fetches in the middle of a frame, and its interrupts arrive out of order and up to three laps late. A new checker compared the driver's positions, underruns, ends and frame times with what the card fetched, in 800,000 random sessions with 2.8 billion frames and 490,000 `too_slow` faults. It found nothing, and it did catch each of three slips that I put in a copy of the driver.
- **As a user would.** A separate program with its own `Card`, which ties the simulator to the real clock, played 10 s after a seek with no underrun, and passed `stet release`. `seek(-1)` panics at the call, as README.md says. A second driver on a second card left the first alone.
- **Cards that are 150 to 10,000 ppm fast or slow,** under steady playback. All were noticed: within 2 s with interrupts, and within 202 s without. By then the position was up to 483 frames outside its `uncertainty`.
- **Short clips on a slow card with no interrupts.** The first review's second input doesn't need a dead card: on one that's 10% slow, 300 clips of 2,000 frames with a `restart` between them all passed. With a pause between them, a call failed.
- **Size.** Thirty days of playback had no underrun, and `uncertainty` stayed within 9. An end after each of 16.8 million frames took 3 s. Calls slow down with the number of underruns that are still in the FIFO, but even with one every 100 µs and a FIFO of 262,144 frames, 10 s of audio took under 8 s.
