// What the ring's counts say about each slot of the buffer, for the claims. None of this is built.

import ../card { Specs }
import ./tape { Slot, looped, overwritten, repeats_in, silence_in, silent_slots }
import ./truth

// For each burst of the buffer, how many frames of sound it begins with.
pub spec data Pattern { counts: List<u32>, burst: Int, size: Int }

pub spec fn Pattern.is_whole(self) -> Bool {
  @burst > 0
    and @size > 0
    and @size == @counts.size * @burst
    and every count in @counts { count <= @burst }
}

spec fn Pattern.sounds_at(self, offset: Int) -> Bool {
  opaque
  @burst > 0 and offset % @burst < (@counts.get(offset / @burst) else 0)
}

// Whether a slot has sound, on any lap.
pub spec fn Pattern.has(self, at: Int) -> Bool {
  opaque
  @size > 0 and @sounds_at(at % @size)
}

// How many of the slots before this one have sound.
pub spec fn Pattern.before(self, at: Int) -> Int {
  opaque

  decreases max(at, 0)

  if at <= 0 { 0 } else { @before(at - 1) + Int(@has(at - 1)) }
}

// Whether it's true of the plan's last lap.
pub spec fn Pattern.matches(self, plan: [Slot]) -> Bool {
  opaque

  claim if result { @is_whole() and @size <= plan.size }

  @is_whole() and @size <= plan.size and every at in plan.size - @size..plan.size {
    plan[at] != :unknown and (plan[at] != :silence) == @has(at)
  }
}

// Whether these slots can be replaced, and each burst will still be sound and then silence.
pub spec fn Pattern.can_replace(self, plan: [Slot], from: Int, to: Int) -> Bool {
  @matches(plan)
    and plan.size - @size <= from <= plan.size
    and from <= to
    and (from % @burst == 0 or (from > plan.size - @size and plan[from - 1] != :silence))
    and (to % @burst == 0 or (to < plan.size and plan[to] == :silence))
}

// What the burst at `index` should begin with, once the offsets from `start` to `end` are sound.
pub spec fn Pattern.with_sound(self, start: Int, end: Int, index: Int) -> Int {
  require @burst > 0, 0 <= index < @counts.size

  if index == end / @burst and end % @burst > 0 { return end % @burst }
  if start / @burst <= index < end / @burst { @burst } else { @counts[index] }
}

// The same, once they're silent.
pub spec fn Pattern.with_silence(self, start: Int, end: Int, index: Int) -> Int {
  require @burst > 0, 0 <= index < @counts.size

  if index == start / @burst { return start % @burst }
  is_touched = index < end / @burst or (index == end / @burst and end % @burst > 0)
  if index > start / @burst and is_touched { 0 } else { @counts[index] }
}

pub spec fn Pattern.is_painted(self, was: Pattern, start: Int, end: Int, is_sound: Bool) -> Bool {
  was.burst > 0
    and @burst == was.burst
    and @size == was.size
    and @counts.size == was.counts.size
    and every index in 0..@counts.size {
      @counts[index]
        == if is_sound {
          was.with_sound(start, end, index)
        } else {
          was.with_silence(start, end, index)
        }
    }
}

pub proof fn starts_silent(specs: Specs, counts: [u32]) {
  spec pattern = Pattern { counts, burst: specs.burst, size: specs.buffer }

  require counts.size == specs.buffer / specs.burst, every count in counts { count == 0 }

  claim specs.buffer % specs.burst == 0 and pattern.matches(silent_slots(specs.buffer))
}

// A lap ends where a burst does.
pub proof fn ends_lap(pattern: Pattern, at: Int) {
  spec end = at + (pattern.size - at % pattern.size)

  require pattern.size > 0, at >= 0

  claim end % pattern.size == 0 and if pattern.is_whole() { end % pattern.burst == 0 }
}

pub proof fn matches_overwritten(
  was: Pattern,
  now: Pattern,
  plan: [Slot],
  from: Int,
  slots: [Slot],
  is_sound: Bool,
) {
  spec to = from + slots.size

  require was.can_replace(plan, from, to), slots.size > 0, from % was.size + slots.size <= was.size
  require every slot in slots { slot != :unknown and (slot != :silence) == is_sound }
  require now.is_painted(was, from % was.size, from % was.size + slots.size, is_sound)

  claim now.matches(overwritten(plan, from, slots))

  spec size = was.size
  spec start = from % size
  spec end = start + slots.size
  spec next = overwritten(plan, from, slots)
  in_burst(was, from)
  in_burst(was, to)  // The write may end within a burst, too.
  truth.same_lap(to, from, size)
  prove every at in next.size - size..next.size {
    now.has(at) == if from <= at < to { is_sound } else { was.has(at) }
  } by {
    paints(was, now, start, end, is_sound, at % size)
  }
}

proof fn paints(was: Pattern, now: Pattern, start: Int, end: Int, is_sound: Bool, offset: Int) {
  require was.is_whole(),
    now.is_painted(was, start, end, is_sound),
    0 <= start < end <= was.size,
    0 <= offset < was.size
  require start % was.burst == 0 or was.sounds_at(start - 1)
  require end % was.burst == 0 or not was.sounds_at(end)
  claim now.sounds_at(offset)
    == if start <= offset < end { is_sound } else { was.sounds_at(offset) }
}

// Taking off whole laps moves a slot by whole bursts.
pub proof fn in_burst(pattern: Pattern, at: Int) {
  spec (size, burst) = (pattern.size, pattern.burst)

  require pattern.is_whole(), at >= 0

  claim at % size % burst == at % burst and at % size / burst == at / burst % pattern.counts.size
}

// The count for a burst is how much sound it has.
pub proof fn counts_burst(pattern: Pattern, index: Int, frames: Int) {
  decreases frames
  require pattern.is_whole(), index >= 0, 0 <= frames <= pattern.burst
  claim pattern.before(index * pattern.burst + frames)
    == pattern.before(index * pattern.burst)
      + min(frames, pattern.counts[index % pattern.counts.size])

  if frames > 0 {
    spec at = index * pattern.burst + frames - 1
    counts_burst(pattern, index, frames - 1)
    in_burst(pattern, at)
  }
}

proof fn counts_bursts(pattern: Pattern, count: Int) {
  decreases count
  require pattern.is_whole(), 0 <= count <= pattern.counts.size
  claim pattern.before(count * pattern.burst) == pattern.counts[..count].sum(frames => Int(frames))

  if count > 0 {
    counts_bursts(pattern, count - 1)
    counts_burst(pattern, count - 1, pattern.burst)
  }
}

proof fn repeats_each_lap(pattern: Pattern, at: Int) {
  require pattern.size > 0, at >= 0
  claim pattern.has(at + pattern.size) == pattern.has(at)
}

proof fn counts_lap(pattern: Pattern, at: Int) {
  decreases at
  require pattern.is_whole(), at >= 0
  claim pattern.before(at + pattern.size) == pattern.before(at) + pattern.before(pattern.size)

  if at > 0 { counts_lap(pattern, at - 1) }
}

pub proof fn counts_laps(pattern: Pattern, at: Int, laps: Int) {
  decreases laps
  require pattern.is_whole(), at >= 0, laps >= 0
  claim pattern.before(at + laps * pattern.size)
    == pattern.before(at) + laps * pattern.counts.sum(frames => Int(frames))

  if laps > 0 {
    counts_laps(pattern, at, laps - 1)
    counts_lap(pattern, at + (laps - 1) * pattern.size)
    counts_bursts(pattern, pattern.counts.size)
  }
}

// Left alone, the card repeats just the slots that have sound, and the rest are silent.
pub proof fn counts_repeats(pattern: Pattern, plan: [Slot], size: Int) {
  spec longer = looped(plan, pattern.size, size)
  spec repeats = pattern.before(size) - pattern.before(plan.size)

  decreases size
  require pattern.matches(plan), size >= plan.size

  claim pattern.matches(longer)
  claim repeats_in(longer) == repeats_in(plan) + repeats
  claim silence_in(longer) == silence_in(plan) + (size - plan.size - repeats)

  if size > plan.size {
    counts_repeats(pattern, plan, size - 1)
    repeats_each_lap(pattern, size - 1 - pattern.size)
  }
}

pub proof fn rises(pattern: Pattern, at: Int, later: Int) {
  decreases max(later - at, 0)
  claim if at <= later { pattern.before(at) <= pattern.before(later) }

  if at < later { rises(pattern, at, later - 1) }
}

// If the last lap is silent as far as `quiet`, the next one is too.
pub proof fn stays_quiet(pattern: Pattern, size: Int, quiet: Int, reach: Int) {
  require pattern.is_whole(), size >= pattern.size, quiet >= 0
  claim if pattern.before(quiet) <= pattern.before(size - pattern.size)
      and reach <= quiet + pattern.size {
    pattern.before(reach) <= pattern.before(size)
  }

  counts_lap(pattern, quiet)
}

// If all of it is silent, so is every later one.
pub proof fn stays_silent(pattern: Pattern, plan: [Slot], end: Int, reach: Int) {
  decreases max(reach, 0)
  require pattern.matches(plan), plan.size - pattern.size <= end <= plan.size
  require pattern.before(end) <= pattern.before(plan.size - pattern.size)
  require every at in end..plan.size { plan[at] == :silence }
  claim pattern.before(reach) <= pattern.before(plan.size - pattern.size)

  if end < reach <= plan.size { stays_silent(pattern, plan, end, reach - 1) }
  if reach > plan.size {
    stays_silent(pattern, plan, end, reach - pattern.size)
    stays_silent(pattern, plan, end, plan.size)
    counts_lap(pattern, reach - pattern.size)
  }
}
