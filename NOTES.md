# Notes

## Rules that must always hold
1. The position never moves backward, even at a seek. A seek back goes on numbering from `position`, and returns that.
2. The position never passes what the card has fetched. The numbers that a seek skips belong to no frame, and need no fetch.
3. Audio that the card may already hold is never offered for rewriting, and never written over, wherever between two ticks of the clock my calls fall.
4. What I queue and don't take back is played in order, with nothing lost. What I take back is never heard.
5. When I run dry I hear silence, and I'm told exactly how much.
6. If I wake up when the driver tells me to, there's no underrun.
7. If the driver can't know what the card did, it says so and doesn't guess.
8. A card that keeps to its data sheet is never blamed for the rounding of its clock.
9. The frame that's being heard is within `uncertainty` of `position`, however many times I've paused.
10. On a card that keeps to its data sheet, I'm never told that a stream is drained before its last frame has been played in full.
11. Every frame that the card fetches is counted exactly once: as my audio, `silence`, `repeated` or `idle`.
12. A frame begins between the two times that I was given for it, unless I pause, restart, seek or take it back, or there's a fault.
13. Nothing that I queued before a seek is heard after it.
14. The first frame that I queue after a seek has the number that the seek returned, and all that I'm told from then on goes by that numbering.
15. If I wake when I'm told, and call `finish` straight after my last `queue`, no underrun is reported. "Straight after" means that it reads the card within `call_time` of when that `queue` did, with no `poll`, `play` or other call between them.
16. If the card dies with any of my audio unplayed, and I go on waking when I'm told, with no `restart` or `seek`, a call fails.

## Other rules
- If the driver isn't called for a whole lap of the buffer, the card plays old audio again. The driver recovers as from any underrun, and counts those frames exactly, apart from the silence.
- The position leaves out inserted silence. It numbers the application's own frames, and stands still during an underrun.
- `open` keeps a margin, so it refuses a few `Timing`s that could keep up. It asks for room for both the FIFO and a counter step. On the default card, that refuses about the last 4 ms of 325.
- After an underrun, audio resumes at the first burst that the card can't reach within `call_time`. So audio that comes less than `call_time` before it's needed counts as late.
- A stream is finished while there's an end with no frame queued after it. Silence is then `idle`. So is the silence that `finish` finds, if the stream hasn't run dry. Any other silence is an underrun, even before anything is queued.
- If a stream has run dry by `finish`, what a poll at that moment would count is an underrun. That includes a gap that was counted before frames that have all been taken back since. `poll` goes on showing it until the next frame is queued, and that `queue` reports it.
- Old audio that comes round after an end is an underrun's `repeated`, and doesn't keep the stream from being drained.
- No total goes down, except at `restart` or `seek`.
- An end stays until a frame before it is taken back, or until `restart` or `seek`. Any number may be waiting, and a second at the same place changes nothing.
- A finished stream with nothing left to play is drained at once, even while the card is paused.
- `when_heard` reads the card as `poll` does, and answers as of that reading. A fault comes before any of its reasons. A card that hasn't been started counts as paused.
- After `restart` or `seek`, the numbers from `position` on belong to the new frames, and `when_heard` answers for those. It treats the numbers that a seek skipped as it does those from before a restart.
- `seek` doesn't read the card. So it goes by `position` as of the call before it, however far the card has played since.
- The limit of 10^15 is only on what `seek` is given. Numbering goes on past it.
- If all the audio after an underrun is taken back and the card runs dry again, that's a second underrun before the same frame.
- An interrupt may be stamped or arrive after a pause, a restart or a seek that follows its fetch. So one that's stamped no more than `interrupt_latency` after any of those is ignored.
- While the card plays, `take_back` leaves enough audio for its own `call_time`, then `refill_time`, and then the `call_time` of the `queue` that replaces it.
- While there's sound in the buffer, and until the counter is a whole FIFO past the last frame, both wake times come before the counter could be back where it was last read, so that a dead card can't pass for one that has played a lap. That shortens a sleep by up to about a counter step.
- After that, over a silent buffer, `wake.to_poll` comes just before drift could hide a lap, and that allows for the clock's rounding. On the default card, that costs 10 ms in about 28 minutes, and more after pauses or with a smaller `drift_ppm`.
- Where the clock's rounding leaves a burst in doubt, it's kept from `take_back`, isn't counted as free room, and isn't used to end an underrun. `open` asks for 2 µs of buffer to cover the rounding.
- On the default card with no pauses, the rounding adds at most a frame to `uncertainty`.
- Queuing no frames doesn't end an underrun, or begin a stream.
- `play` while playing and `pause` while paused do nothing.
