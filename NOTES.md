# Notes

## Rules that must always hold
1. The position never moves backward, even at a seek, and never passes what the card has fetched. The numbers that a seek skips belong to no frame, and need no fetch.
2. The frame that's being heard is within `uncertainty` of `position`, however many times I've paused.
3. Audio that the card may already hold is never offered for rewriting, and never written over, wherever between two ticks of the clock my calls fall.
4. What I queue and don't take back is played in order, with nothing lost. What I take back is never heard.
5. When I run dry I hear silence, and I'm told exactly how much. Every frame that the card fetches is counted once: as my audio, `silence`, `repeated` or `idle`.
6. If I wake when I'm told, there's no underrun, and none is reported at the end if I call `finish` straight after my last `queue`. "Straight after" means that it reads the card within `call_time` of when that `queue` did, with no `poll`, `play` or other call between them.
7. On a card that keeps to its data sheet, I'm never told that a stream is drained before its last frame has been played in full.
8. A frame begins between the two times that I was given for it, unless I pause, restart, seek or take it back, or there's a fault.
9. Nothing that I queued before a seek is heard after it. The first frame that I queue next has the number that the seek returned, which is `position` for a seek back, and all that I'm told from then on goes by that numbering.
10. If the driver can't know what the card did, it says so and doesn't guess. If the card dies with any of my audio unplayed, and I go on waking when I'm told, with no `restart` or `seek`, a call fails.
11. A card that keeps to its data sheet is never blamed for the rounding of its clock.

## Other rules
Underruns and ends:
- After an underrun, audio resumes at the first burst that the card can't reach within `call_time`. So audio that comes less than `call_time` before it's needed counts as late.
- A stream is finished while there's an end with no frame queued after it. Silence is then `idle`, but old audio that comes round is still an underrun's `repeated`, and doesn't keep the stream from being drained. Any other silence is an underrun, even before anything is queued.
- The silence that `finish` itself finds is `idle` unless the stream has run dry. It has if the card may have fetched past the last frame, or a gap has been counted there, even before frames that were all taken back since. What a poll would count is then an underrun.
- `poll` goes on showing an underrun until the next frame is queued. Queuing no frames doesn't end one, or begin a stream.
- If all the audio after an underrun is taken back and the card runs dry again, that's a second underrun before the same frame.
- Any number of ends may be waiting, and a second at the same place changes nothing.
- A finished stream with nothing left to play is drained at once, even while the card is paused.

Frame numbers:
- `seek` doesn't read the card. So it goes by `position` as of the call before it, however far the card has played since. Numbering may go on past 10^15.
- `when_heard` reads the card as `poll` does, and a fault comes before any of its reasons. A card that hasn't been started counts as paused. After `restart` or `seek`, the numbers from `position` on belong to the new frames, and any earlier one may have begun, even if a seek skipped it.

Margins:
- `open` asks for room for both the FIFO and a counter step, and 2 µs for the clock's rounding, so it refuses a few `Timing`s that could keep up. On the default card, that's about the last 4 ms of 325.
- While the card plays, `take_back` leaves enough audio for its own `call_time`, then `refill_time`, and then the `call_time` of the `queue` that replaces it.
- While there's sound in the buffer, and until the counter is a whole FIFO past the last frame, both wake times come before the counter could be back where it was last read, so that a dead card can't pass for one that has played a lap. That shortens a sleep by up to about a counter step, and with the defaults it costs a song one more wake at most.
- After that, `wake.to_poll` comes just before drift could hide a lap. Allowing for the clock's rounding makes that 10 ms sooner on the default card, and more after pauses or with a smaller `drift_ppm`.
- Where the clock's rounding leaves a burst in doubt, it's kept from `take_back`, isn't counted as free room, and isn't used to end an underrun. On the default card with no pauses, the rounding adds at most a frame to `uncertainty`.

Stopping the card:
- `pause` does nothing if the card is already paused.
- An interrupt that's stamped no more than `interrupt_latency` after a pause, a restart or a seek is ignored, since its fetch may have come before that.
