// Ties the timeline to the ring's plan, and shows that each change to both keeps them together.
// None of this is built.

import ../card { Frame }
import ./tape { Slot, as_audio, audio_in, continues, looped, overwritten, silent_slots }
import ./timeline { Timeline }

// The timeline numbers the plan's audio. The plan ends with audio that can still be taken back, and
// then silence.
pub spec fn agrees(timeline: Timeline, plan: [Slot]) -> Bool {
  opaque

  claim if result { timeline.end <= plan.size }

  timeline.end <= plan.size
    and (every at in 0..timeline.end {
      timeline.frames()[at + 1] == timeline.frames()[at] + Int(plan[at] is :audio(_))
    })
    and (every at in timeline.locked..timeline.end { plan[at] is :audio(_) })
    and every at in timeline.end..plan.size { plan[at] == :silence }
}

// A slot's number goes by how much audio comes before it.
pub proof fn counts_audio(timeline: Timeline, plan: [Slot], slot: Int) {
  decreases slot
  require agrees(timeline, plan), 0 <= slot <= timeline.end
  claim timeline.frames()[slot] == timeline.frames()[0] + audio_in(plan[..slot]).size

  unfold agrees(timeline, plan)
  if slot > 0 {
    counts_audio(timeline, plan, slot - 1)
    tape.audio_splits(plan[..slot], slot - 1)
  }
}

pub proof fn numbers_rise(timeline: Timeline, plan: [Slot], first: Int, second: Int) {
  decreases max(second, 0)
  require agrees(timeline, plan)
  claim if 0 <= first <= second <= timeline.end {
    timeline.frames()[first] <= timeline.frames()[second]
  }

  unfold agrees(timeline, plan)
  if 0 <= first < second { numbers_rise(timeline, plan, first, second - 1) }
}

// The number of the first frame that's fetched in this slot or later, if the last is `queued - 1`.
pub spec fn frame_in(tape: [Slot], slot: Int, queued: Int) -> Int {
  opaque
  queued - audio_in(tape[slot.clamp(0, tape.size)..]).size
}

// The timeline's numbers are those that the card's own tape gives.
pub proof fn numbers_tape(timeline: Timeline, plan: [Slot], whole: [Slot], lap: Int, slot: Int) {
  require agrees(timeline, plan), continues(whole, plan, lap), 0 <= slot <= whole.size
  claim frame_in(whole, slot, timeline.queued) == timeline.frames()[min(slot, timeline.end)]

  unfold agrees(timeline, plan)
  counts_audio(timeline, plan, min(slot, timeline.end))
  counts_audio(timeline, plan, timeline.end)
  tape.same_audio(whole, plan[..timeline.end])
  tape.same_audio(whole[..slot], plan[..min(slot, timeline.end)])
  tape.audio_splits(whole, slot)
}

pub proof fn starts_silent(timeline: Timeline, size: Int) {
  require timeline.end == 0
  claim agrees(timeline, silent_slots(size)) and audio_in(silent_slots(size)).is_empty()

  tape.same_audio(silent_slots(size), [])
}

pub proof fn after_append(before: Timeline, after: Timeline, plan: [Slot], frames: [Frame]) {
  spec next = overwritten(plan, before.end, as_audio(frames))

  require agrees(before, plan), after.is_appended(before, frames.size), after.end <= plan.size

  claim agrees(after, next) and audio_in(next) == audio_in(plan) + frames

  unfold agrees(before, plan)
  prove next[..after.end] == plan[..before.end] + as_audio(frames)
  tape.same_audio(plan, plan[..before.end])
  tape.same_audio(next, next[..after.end])
  tape.more_audio(plan[..before.end], frames)
}

pub proof fn after_take_back(before: Timeline, after: Timeline, plan: [Slot], count: Int) {
  spec next = overwritten(plan, after.end, silent_slots(count))

  require agrees(before, plan), after.is_taken_back(before, count)

  claim agrees(after, next)
  claim audio_in(next).is_prefix_of(audio_in(plan))
  claim audio_in(next).size == audio_in(plan).size - count

  unfold agrees(before, plan)
  tape.same_audio(plan, plan[..before.end])
  tape.same_audio(next, plan[..after.end])
  prove plan[..before.end][..after.end] == plan[..after.end]
  tape.less_audio(plan[..before.end], after.end)
}

// The card goes on as far as `reach` with what's there, and silence follows up to `ready`.
pub proof fn after_lock(
  before: Timeline,
  after: Timeline,
  plan: [Slot],
  lap: Int,
  reach: Int,
  ready: Int,
) {
  spec from = max(plan.size, reach)
  spec next = overwritten(looped(plan, lap, from), from, silent_slots(ready - from))

  require agrees(before, plan), after.is_locked(before, reach), 0 < lap <= plan.size, from <= ready

  claim agrees(after, next) and audio_in(next) == audio_in(plan)

  unfold agrees(before, plan)
  tape.same_audio(next, plan)
}
