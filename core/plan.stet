// Ties the timeline to the ring's plan, and shows that each change to both keeps them together.
// None of this is built.

import ../card { Frame }
import ./pattern { Pattern, counts_repeats }
import ./tape {
  Slot, as_audio, audio_in, continues, looped, overwritten, repeats_in, silence_in, silent_slots,
}
import ./timeline { Timeline }

// The timeline numbers the plan's audio, and counts its gaps. The plan ends with audio that can
// still be taken back, and then silence.
pub spec fn agrees(timeline: Timeline, plan: [Slot]) -> Bool {
  opaque

  claim if result { timeline.end <= plan.size }

  timeline.end <= plan.size
    and timeline.silence + timeline.idle == silence_in(plan[..timeline.end])
    and timeline.repeated == repeats_in(plan[..timeline.end])
    and (every at in 0..timeline.end {
      timeline.frames()[at + 1] == timeline.frames()[at] + Int(plan[at] is :audio(_))
    })
    and (every at in timeline.locked..timeline.end { plan[at] is :audio(_) })
    and every at in timeline.end..plan.size { plan[at] == :silence }
}

// A slot's number goes by how much audio comes before it.
pub proof fn counts_audio(timeline: Timeline, plan: [Slot], slot: Int) {
  decreases slot
  require agrees(timeline, plan), 0 <= slot <= timeline.end
  claim timeline.frames()[slot] == timeline.frames()[0] + audio_in(plan[..slot]).size

  if slot > 0 { counts_audio(timeline, plan, slot - 1) }
}

pub proof fn numbers_rise(timeline: Timeline, plan: [Slot], first: Int, second: Int) {
  decreases max(second, 0)
  require agrees(timeline, plan)
  claim if 0 <= first <= second <= timeline.end {
    timeline.frames()[first] <= timeline.frames()[second]
  }

  if 0 <= first < second { numbers_rise(timeline, plan, first, second - 1) }
}

// The number of the first frame that's fetched in this slot or later, if the last is `queued - 1`.
pub spec fn frame_in(tape: [Slot], slot: Int, queued: Int) -> Int {
  opaque
  queued - audio_in(tape[slot.clamp(0, tape.size)..]).size
}

// The timeline's numbers are those that the card's own tape gives.
pub proof fn numbers_tape(timeline: Timeline, plan: [Slot], whole: [Slot], lap: Int, slot: Int) {
  require agrees(timeline, plan), continues(whole, plan, lap), 0 <= slot <= whole.size
  claim frame_in(whole, slot, timeline.queued) == timeline.frames()[min(slot, timeline.end)]

  unfold agrees(timeline, plan)
  counts_audio(timeline, plan, min(slot, timeline.end))
  counts_audio(timeline, plan, timeline.end)
  tape.same_audio(whole, plan[..timeline.end])
  tape.same_audio(whole[..slot], plan[..min(slot, timeline.end)])
  tape.audio_splits(whole, slot)
}

// The timeline's totals are those of the card's own tape, up to any slot that can still change.
pub proof fn counts_tape(timeline: Timeline, plan: [Slot], whole: [Slot], lap: Int, slot: Int) {
  require agrees(timeline, plan),
    continues(whole, plan, lap),
    timeline.locked <= slot <= timeline.end
  claim timeline.silence + timeline.idle == silence_in(whole[..slot])
  claim timeline.repeated == repeats_in(whole[..slot])

  prove plan[..timeline.end] == whole[..slot] + plan[slot..timeline.end]
}

// The ring is right about its sound, its last lap covers all that can still change, and that begins
// and ends with a whole burst.
pub spec fn fits(timeline: Timeline, plan: [Slot], pattern: Pattern) -> Bool {
  agrees(timeline, plan)
    and pattern.matches(plan)
    and plan.size - pattern.size <= timeline.locked
    and timeline.locked % pattern.burst == 0
    and plan.size % pattern.burst == 0
}

// The slots whose contents are final.
pub spec fn settled(timeline: Timeline, plan: [Slot]) -> [Slot] {
  opaque
  plan[..min(timeline.locked, plan.size)]
}

pub proof fn starts_silent(timeline: Timeline, size: Int) {
  require timeline.end == 0, timeline.silence == 0, timeline.repeated == 0, timeline.idle == 0
  claim agrees(timeline, silent_slots(size)) and audio_in(silent_slots(size)).is_empty()
}

pub proof fn after_append(
  before: Timeline,
  after: Timeline,
  plan: [Slot],
  pattern: Pattern,
  frames: [Frame],
) {
  spec next = overwritten(plan, before.end, as_audio(frames))

  require fits(before, plan, pattern),
    after.is_appended(before, frames.size),
    after.end <= plan.size

  claim pattern.can_replace(plan, before.end, after.end)
  claim agrees(after, next) and settled(after, next) == settled(before, plan)
  claim audio_in(next) == audio_in(plan) + frames

  unfold agrees(before, plan)
  tape.same_audio(plan, plan[..before.end])
  tape.same_audio(next, next[..after.end])
  tape.more_audio(plan[..before.end], frames)
}

pub proof fn after_take_back(
  before: Timeline,
  after: Timeline,
  plan: [Slot],
  pattern: Pattern,
  count: Int,
) {
  spec next = overwritten(plan, after.end, silent_slots(count))

  require fits(before, plan, pattern), after.is_taken_back(before, count)

  claim pattern.can_replace(plan, after.end, before.end)
  claim agrees(after, next) and settled(after, next) == settled(before, plan)
  claim audio_in(next).is_prefix_of(audio_in(plan))
  claim audio_in(next).size == audio_in(plan).size - count

  unfold agrees(before, plan)
  tape.same_audio(plan, plan[..before.end])
  tape.same_audio(next, plan[..after.end])
  prove plan[..before.end] == plan[..after.end] + plan[after.end..before.end]
  tape.less_audio(plan[..before.end], after.end)
}

// The card goes on as far as `reach` with what's there, and silence follows up to `ready`.
pub proof fn after_lock(
  before: Timeline,
  after: Timeline,
  plan: [Slot],
  pattern: Pattern,
  reach: Int,
  ready: Int,
) {
  spec from = max(plan.size, reach)
  spec longer = looped(plan, pattern.size, from)
  spec next = overwritten(longer, from, silent_slots(ready - from))

  require fits(before, plan, pattern), from <= ready
  require reach % pattern.burst == 0, ready % pattern.burst == 0
  require after.is_locked(before, reach, pattern.before(from) - pattern.before(plan.size))

  claim pattern.can_replace(longer, from, ready)
  claim agrees(after, next) and settled(before, plan).is_prefix_of(settled(after, next))
  claim audio_in(next) == audio_in(plan)

  unfold agrees(before, plan)
  counts_repeats(pattern, plan, from)
  tape.same_audio(next, plan)
  spec end = min(after.end, plan.size)
  prove plan[..end] == plan[..before.end] + plan[before.end..end]
  tape.all_silent(plan[before.end..end])
  prove next[..after.end] == if reach > plan.size { longer } else { plan[..end] }
}
