// The card's buffer. Every write to the card goes through here, so this knows which parts hold
// sound, and so what the card would play if it came round again.
//
// Positions count all the frames since the card's reset, and don't wrap.

import ../card { Frame, Length, Specs }
import ./device { Device }
import ./pattern { Pattern }
import ./tape { Slot, as_audio, continues, looped, overwritten, silent_slots }
import ./truth { Truth, moves_on, write_lands }

pub type Ring {
  pub readonly size: Length,
  pub readonly burst: Length,
  // For each burst, how many frames of sound it begins with. The rest of it is silent. That's all
  // there is to know, since sound only ever resumes at the start of a burst.
  sound: List<u32>,
  // What the card fetches in each slot, up to the last that's been written, if no write is late.
  pub readonly plan: ProofOnly<List<Slot>>,
}
  claim @plan.size >= @size

// Whether the card has fetched, and is going to fetch, just what the plan says.
pub spec fn Ring.is_on(self, truth: Truth) -> Bool {
  truth.specs.buffer == @size and continues(truth.tape, @plan, @size)
}

pub spec fn Ring.pattern(self) -> Pattern { Pattern { counts: @sound, burst: @burst, size: @size } }

// Whether it's right about where the sound is.
pub spec fn Ring.knows_sound(self) -> Bool { @pattern().matches(@plan) }

pub spec fn Ring.can_replace(self, from: Int, to: Int) -> Bool {
  @pattern().can_replace(@plan, from, to)
}

// Whether an honest card had fetched the lap before these slots when a write of them began, and
// still hadn't got to them when it ended.
pub spec fn is_in_time(before: Device, after: Device, from: Int, to: Int) -> Bool {
  after.is_honest and to <= before.truth.tape.size and (from == to or after.truth.fetched <= from)
}

// Silences the whole buffer of a card that isn't playing.
pub fn Ring.new(edit device: Device, specs: Specs) -> Ring {
  claim result.size == specs.buffer and result.plan == silent_slots(specs.buffer)
  claim result.burst == specs.burst and result.size % result.burst == 0 and result.knows_sound()
  claim device.comes_after(old device)
  claim if device.is_honest and device.truth.specs == specs and device.truth.fetched == 0 {
    result.is_on(device.truth)
  }

  device.write_silence(0, specs.buffer)
  sound = List.filled(specs.buffer / specs.burst, u32(0))
  proof pattern.starts_silent(specs, sound)
  Ring {
    size: specs.buffer,
    burst: specs.burst,
    sound,
    plan: proof_only(silent_slots(specs.buffer)),
  }
}

// Writes over silence, either at the start of a burst or just after other sound.
pub fn Ring.write(edit self, edit device: Device, from: Int, frames: [Frame]) {
  require from >= 0 and from % @burst + frames.size <= @size
  claim device.comes_after(old device)
  claim if from <= old @plan.size { @plan == overwritten(old @plan, from, as_audio(frames)) }
  claim if (old self).can_replace(from, from + frames.size) { @knows_sound() }
  claim if (old self).is_on(old device.truth)
      and from <= old @plan.size
      and is_in_time(old device, device, from, from + frames.size) {
    @is_on(device.truth)
  }

  spec first = device.truth
  split = min(frames.size, @size - from % @size)
  if split > 0 { @write_piece(edit device, from, frames[..split]) }
  spec second = device.truth
  if split < frames.size { @write_piece(edit device, from + split, frames[split..]) }
  proof moves_on(first, second, device.truth)
}

fn Ring.write_piece(edit self, edit device: Device, from: Int, frames: [Frame]) {
  proved require from >= 0 and frames.size > 0 and from % @size + frames.size <= @size
  claim device.comes_after(old device)
  claim @plan == overwritten(old @plan, from, as_audio(frames))
  claim if (old self).can_replace(from, from + frames.size) { @knows_sound() }
  claim if (old self).is_on(old device.truth)
      and from <= old @plan.size
      and is_in_time(old device, device, from, from + frames.size) {
    @is_on(device.truth)
  }

  offset = from % @size
  device.write(offset, frames)
  proof write_lands(old device.truth, device.truth, @plan, from, as_audio(frames))
  @plan = proof_only(overwritten(@plan, from, as_audio(frames)))

  end = offset + frames.size
  @sound[offset / @burst..end / @burst].fill(u32(@burst))
  if end % @burst > 0 { @sound[end / @burst] = u32(end % @burst) }
  proof if (old self).can_replace(from, from + frames.size) {
    pattern.matches_overwritten(
      (old self).pattern(),
      @pattern(),
      old @plan,
      from,
      as_audio(frames),
      true,
    )
  }
}

// Silences frames. There must be no sound after them in their last burst.
pub fn Ring.erase(edit self, edit device: Device, from: Int, to: Int) {
  require 0 <= from <= to and from % @burst + to - from <= @size
  claim device.comes_after(old device)
  claim @plan == overwritten(looped(old @plan, @size, from), from, silent_slots(to - from))
  claim if (old self).pattern().can_replace(looped(old @plan, @size, from), from, to) {
    @knows_sound()
  }

  claim if (old self).is_on(old device.truth) and is_in_time(old device, device, from, to) {
    @is_on(device.truth)
  }

  proof tape.continues_looped(device.truth.tape, @plan, @size, from)
  @plan = proof_only(looped(@plan, @size, from))

  spec first = device.truth
  split = min(to - from, @size - from % @size)
  proof pattern.ends_lap(@pattern(), from)
  if split > 0 { @erase_piece(edit device, from, split) }
  spec second = device.truth
  if split < to - from { @erase_piece(edit device, from + split, to - from - split) }
  proof moves_on(first, second, device.truth)
}

fn Ring.erase_piece(edit self, edit device: Device, from: Int, count: Size) {
  proved require 0 <= from <= @plan.size and count > 0 and from % @size + count <= @size
  claim device.comes_after(old device)
  claim @plan == overwritten(old @plan, from, silent_slots(count))
  claim if (old self).can_replace(from, from + count) { @knows_sound() }
  claim if (old self).is_on(old device.truth)
      and is_in_time(old device, device, from, from + count) {
    @is_on(device.truth)
  }

  offset = from % @size
  device.write_silence(offset, count)
  proof write_lands(old device.truth, device.truth, @plan, from, silent_slots(count))
  @plan = proof_only(overwritten(@plan, from, silent_slots(count)))

  @sound[offset / @burst..(offset + count).ceil_div(@burst)].fill(0)
  @sound[offset / @burst] = u32(offset % @burst)
  proof if (old self).can_replace(from, from + count) {
    pattern.matches_overwritten(
      (old self).pattern(),
      @pattern(),
      old @plan,
      from,
      silent_slots(count),
      false,
    )
  }
}

// How many frames of sound the card finds between the starts of two bursts, which may be many laps
// apart, if nothing is written meanwhile.
pub fn Ring.sound_between(self, from: Int, to: Int) -> Int {
  spec sound = @pattern()
  spec is_aligned = sound.is_whole() and from % @burst == 0 and to % @burst == 0

  require 0 <= from <= to
  claim if is_aligned { result == sound.before(to) - sound.before(from) }

  laps = (to - from) / @size
  proof if is_aligned {
    pattern.counts_laps(sound, from, laps)
    division_is_unique(from + laps * @size, @burst, from / @burst + laps * @sound.size, 0)
  }

  var total = if laps > 0 { laps * @sound.sum(count => Int(count)) } else { 0 }
  for burst in (from + laps * @size) / @burst..to / @burst {
    invariant if is_aligned { total == sound.before(burst * @burst) - sound.before(from) }

    proof if is_aligned { pattern.counts_burst(sound, burst, @burst) }
    total += @sound[burst % @sound.size]
  }

  total
}

// The start of the first burst in this range that has any sound.
pub fn Ring.first_sound(self, from: Int, to: Int) -> Int? {
  spec sound = @pattern()
  spec is_aligned = sound.is_whole() and from % @burst == 0

  require from >= 0
  claim if result is some(start) { start >= 0 }
  claim if is_aligned { sound.before(result else to) <= sound.before(from) }

  for burst in from / @burst..to.ceil_div(@burst) {
    proof if is_aligned { pattern.counts_burst(sound, burst, @burst) }
    if @sound[burst % @sound.size] > 0 { return burst * @burst }
  }

  none
}
