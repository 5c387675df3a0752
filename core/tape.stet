// What the card fetches, slot by slot, for the claims. None of this is built.
//
// A tape unrolls the buffer: it lists all that the card has fetched since its reset, and then what
// it will find if nothing more is written.

import ../card { Frame }

pub spec type Slot =
  // A frame that was written, the first time that it's fetched.
  | audio(Frame)
  // The same, on any later lap.
  | repeat
  | silence
  // What was there at the reset, or was being written as it was fetched.
  | unknown

// What the card finds a lap later.
pub spec fn Slot.again(self) -> Slot {
  if self is :audio(_) { :repeat } else { self }
}

pub spec fn as_audio(frames: [Frame]) -> [Slot] {
  claim result.size == frames.size

  frames.map(frame => Slot.audio(frame))
}

pub spec fn silent_slots(count: Int) -> [Slot] {
  claim result.size == max(count, 0)
  claim every slot in result { slot == :silence }

  range_list(0, max(count, 0)).map(_ => Slot.silence)
}

// The application's frames, in the order that they're fetched.
pub spec fn audio_in(slots: [Slot]) -> [Frame] {
  opaque
  slots.flat_map(slot => if slot is :audio(frame) { [frame] } else { [] })
}

pub spec fn silence_in(slots: [Slot]) -> Int { slots.count(slot => slot == :silence) }
pub spec fn repeats_in(slots: [Slot]) -> Int { slots.count(slot => slot == :repeat) }

// Whether `longer` is `tape`, and then its last lap again and again.
pub spec fn continues(longer: [Slot], tape: [Slot], lap: Int) -> Bool {
  0 < lap <= tape.size <= longer.size
    and (every at in 0..tape.size { longer[at] == tape[at] })
    and every at in tape.size..longer.size { longer[at] == longer[at - lap].again() }
}

// The tape, continued until it has at least this size.
pub spec fn looped(tape: [Slot], lap: Int, size: Int) -> [Slot] {
  opaque

  decreases max(size, 0)
  claim if size <= tape.size { result == tape }
  claim if 0 < lap <= tape.size {
    result.size == max(size, tape.size) and continues(result, tape, lap)
  }

  if size <= tape.size or not (0 < lap <= tape.size) { return tape }
  shorter = looped(tape, lap, size - 1)
  shorter + [shorter[shorter.size - lap].again()]
}

// The tape with these slots in place of those at `from`. They may run past its end.
pub spec fn overwritten(tape: [Slot], from: Int, slots: [Slot]) -> [Slot] {
  opaque

  claim if 0 <= from <= tape.size {
    result.size == max(tape.size, from + slots.size) and every at in 0..result.size {
      result[at] == if from <= at < from + slots.size { slots[at - from] } else { tape[at] }
    }
  }

  if not (0 <= from <= tape.size) { return tape }
  tape[..from] + slots + tape[min(from + slots.size, tape.size)..]
}

// There's only one way to continue a tape.
pub proof fn continues_looped(longer: [Slot], tape: [Slot], lap: Int, size: Int) {
  decreases max(size, 0)
  claim if continues(longer, tape, lap) and size <= longer.size {
    continues(longer, looped(tape, lap, size), lap)
  }

  if size > tape.size { continues_looped(longer, tape, lap, size - 1) }
}

pub proof fn continues_on(longest: [Slot], longer: [Slot], tape: [Slot], lap: Int) {
  claim if continues(longest, longer, lap) and continues(longer, tape, lap) {
    continues(longest, tape, lap)
  }
}

// Slots without audio add none.
pub proof fn same_audio(longer: [Slot], tape: [Slot]) {
  decreases longer.size
  claim if tape.is_prefix_of(longer)
      and every at in tape.size..longer.size { longer[at] is not :audio(_) } {
    audio_in(longer) == audio_in(tape)
  }

  if longer.size > tape.size { same_audio(longer[..longer.size - 1], tape) }
}

pub proof fn adds_no_audio(longer: [Slot], tape: [Slot], lap: Int) {
  claim if continues(longer, tape, lap) { audio_in(longer) == audio_in(tape) }
}

pub proof fn more_audio(tape: [Slot], frames: [Frame]) {
  claim audio_in(tape + as_audio(frames)) == audio_in(tape) + frames
}

pub proof fn less_audio(tape: [Slot], size: Int) {
  decreases tape.size
  claim if 0 <= size <= tape.size and every at in size..tape.size { tape[at] is :audio(_) } {
    audio_in(tape[..size]).is_prefix_of(audio_in(tape))
      and audio_in(tape[..size]).size == audio_in(tape).size - (tape.size - size)
  }

  if 0 <= size < tape.size { less_audio(tape[..tape.size - 1], size) }
}

pub proof fn audio_splits(tape: [Slot], at: Int) {
  claim if 0 <= at <= tape.size {
    audio_in(tape) == audio_in(tape[..at]) + audio_in(tape[at..])
  }
}

pub proof fn all_silent(slots: [Slot]) {
  require every slot in slots { slot == :silence }
  claim silence_in(slots) == slots.size and repeats_in(slots) == 0
}
