// Ties the timeline to the ring's plan, and shows that each change to both keeps them together.
// None of this is built.

import ../card { Frame }
import ./tape { Slot, as_audio, audio_in, looped, overwritten, silent_slots }
import ./timeline { Timeline }

// The plan ends with audio that can still be taken back, and then silence.
pub spec fn agrees(timeline: Timeline, plan: [Slot]) -> Bool {
  opaque

  claim if result { timeline.end <= plan.size }

  timeline.end <= plan.size
    and (every at in timeline.locked..timeline.end { plan[at] is :audio(_) })
    and every at in timeline.end..plan.size { plan[at] == :silence }
}

pub proof fn starts_silent(timeline: Timeline, size: Int) {
  require timeline.end == 0
  claim agrees(timeline, silent_slots(size)) and audio_in(silent_slots(size)).is_empty()

  tape.same_audio(silent_slots(size), [])
}

pub proof fn after_append(before: Timeline, after: Timeline, plan: [Slot], frames: [Frame]) {
  spec next = overwritten(plan, before.end, as_audio(frames))

  require agrees(before, plan), after.is_appended(before, frames.size), after.end <= plan.size

  claim agrees(after, next) and audio_in(next) == audio_in(plan) + frames

  unfold agrees(before, plan)
  prove next[..after.end] == plan[..before.end] + as_audio(frames)
  tape.same_audio(plan, plan[..before.end])
  tape.same_audio(next, next[..after.end])
  tape.more_audio(plan[..before.end], frames)
}

pub proof fn after_take_back(before: Timeline, after: Timeline, plan: [Slot], count: Int) {
  spec next = overwritten(plan, after.end, silent_slots(count))

  require agrees(before, plan), after.is_taken_back(before, count)

  claim agrees(after, next)
  claim audio_in(next).is_prefix_of(audio_in(plan))
  claim audio_in(next).size == audio_in(plan).size - count

  unfold agrees(before, plan)
  tape.same_audio(plan, plan[..before.end])
  tape.same_audio(next, plan[..after.end])
  prove plan[..before.end][..after.end] == plan[..after.end]
  tape.less_audio(plan[..before.end], after.end)
}

// The card goes on as far as `reach` with what's there, and silence follows up to `ready`.
pub proof fn after_lock(
  before: Timeline,
  after: Timeline,
  plan: [Slot],
  lap: Int,
  reach: Int,
  ready: Int,
) {
  spec from = max(plan.size, reach)
  spec next = overwritten(looped(plan, lap, from), from, silent_slots(ready - from))

  require agrees(before, plan), after.is_locked(before, reach), 0 < lap <= plan.size, from <= ready

  claim agrees(after, next) and audio_in(next) == audio_in(plan)

  unfold agrees(before, plan)
  tape.same_audio(next, plan)
}
