# Notes

## Open questions
- **May `wake.to_poll` pay more than a few microseconds for the clock's rounding, when the buffer is silent?** We say yes. That sleep ends just before drift could hide a lap, and on the default card 2 µs of doubt is as much as 10 ms of drift. So it ends 10 ms sooner, in about 28 minutes, and sooner still after pauses or with a smaller `drift_ppm`. Otherwise a caller who woke when told could get `lost_track` from a good card.

## Rules that must always hold
1. The position never moves backward.
2. The position never passes what the card has fetched.
3. Audio that the card may already hold is never offered for rewriting, and never written over, wherever between two ticks of the clock my calls fall.
4. What I queue and don't take back is played in order, with nothing lost. What I take back is never heard.
5. When I run dry I hear silence, and I'm told exactly how much.
6. If I wake up when the driver tells me to, there's no underrun.
7. If the driver can't know what the card did, it says so and doesn't guess.
8. A card that keeps to its data sheet is never blamed for the rounding of its clock.
9. The frame that's being heard is within `uncertainty` of `position`, however many times I've paused.

## Other rules
- If the driver isn't called for a whole lap of the buffer, the card plays old audio again. The driver recovers as from any underrun, and counts those frames exactly, apart from the silence.
- The position leaves out inserted silence. It numbers the application's own frames, and stands still during an underrun.
- `open` keeps a margin, so it refuses a few `Timing`s that could keep up. It asks for room for both the FIFO and a counter step. On the default card, that refuses about the last 4 ms of 325.
- After an underrun, audio resumes at the first burst that the card can't reach within `call_time`. So audio that comes less than `call_time` before it's needed counts as late.
- The driver doesn't know where a stream ends, so the silence after its last frame counts as an underrun. So does playing before anything is queued.
- If all the audio after an underrun is taken back and the card runs dry again, that's a second underrun before the same frame.
- An interrupt may be stamped or arrive after a pause or a restart that follows its fetch. So one that's stamped no more than `interrupt_latency` after either is ignored.
- While the card plays, `take_back` leaves enough audio for its own `call_time`, then `refill_time`, and then the `call_time` of the `queue` that replaces it.
- While there's sound in the buffer, both wake times come before the counter could be back where it was last read, so that a dead card can't pass for one that has played a lap. That shortens a sleep by up to about a counter step.
- Where the clock's rounding leaves a burst in doubt, it's kept from `take_back`, isn't counted as free room, and isn't used to end an underrun. `open` asks for 2 µs of buffer to cover the rounding.
- On the default card with no pauses, the rounding adds at most a frame to `uncertainty`.
- Queuing no frames doesn't end an underrun.
- `play` while playing and `pause` while paused do nothing.
