// What the driver's claims mean. None of this is built.

part of playhead

// If the card has kept to its data sheet, it isn't blamed, and unless there's some other fault, all
// that the driver believes of it is true.
spec fn Driver.is_right(self) -> Bool {
  not @device.is_honest
    or if @fault is some(fault) { fault != :card_out_of_spec } else { @is_in_step() }
}

// The plan's last lap takes the place of slots that have been fetched, and the position is no later
// than their end.
spec fn Driver.is_in_step(self) -> Bool {
  @tracker.follows(@device.truth)
    and @ring.is_on(@device.truth)
    and @ready == @ring.plan.size
    and @ready - @ring.size <= @tracker.surely_fetched()
    and @ring.burst == @tracker.specs.burst
    and @ring.size % @ring.burst == 0
    and fits(@timeline, @ring.plan, @ring.pattern())
    and @timeline.forgotten <= @tracker.surely_played()
    and @position <= @timeline.frames()[@ready - @ring.size]
}

// Whether the claims on a call apply: the driver was right before it, the card is still honest, and
// there's no fault.
spec fn Driver.is_trusted(self, before: Driver) -> Bool {
  before.is_right() and @device.is_honest and @fault is none
}

// The frames that have been queued since the last restart, and not taken back.
spec fn Driver.audio(self) -> [Frame] { audio_in(@ring.plan) }

spec fn Driver.settled(self) -> [Slot] { plan.settled(@timeline, @ring.plan) }

// Whether these are the totals of all the gaps that the card plays before this slot.
spec fn Driver.has_gaps(self, slot: Int, silence: Int, repeated: Int) -> Bool {
  tape = @device.truth.tape
  0 <= slot <= tape.size
    and silence_in(tape[..slot]) == silence
    and repeats_in(tape[..slot]) == repeated
}

// The card fetches just what's settled, and all the gaps that have been counted are in it.
pub proof fn gaps_are_settled(driver: Driver) {
  spec timeline = driver.timeline

  claim if driver.is_trusted(driver) {
    driver.settled().is_prefix_of(driver.device.truth.tape)
      and driver.has_gaps(driver.settled().size, timeline.silence, timeline.repeated)
  }

  counts_gaps(driver, timeline.locked)
  unfold plan.settled(timeline, driver.ring.plan)
}

proof fn counts_gaps(driver: Driver, slot: Int) {
  spec timeline = driver.timeline
  spec applies = driver.is_in_step() and timeline.locked <= slot <= timeline.end

  claim if applies { driver.has_gaps(slot, timeline.silence, timeline.repeated) }

  if applies {
    plan.counts_tape(timeline, driver.ring.plan, driver.device.truth.tape, driver.ring.size, slot)
  }
}

// What the card has fetched is the start of that audio, and left alone it will fetch the rest.
pub proof fn audio_is_played_in_order(driver: Driver) {
  spec truth = driver.device.truth

  claim if driver.is_trusted(driver) {
    audio_in(truth.tape) == driver.audio()
      and audio_in(truth.tape[..truth.fetched]).is_prefix_of(driver.audio())
  }

  tape.adds_no_audio(truth.tape, driver.ring.plan, driver.ring.size)
  tape.audio_splits(truth.tape, truth.fetched)
}

// The number of the first frame that the card fetches in this slot or later.
spec fn Driver.frame_in(self, slot: Int) -> Int {
  plan.frame_in(@device.truth.tape, slot, @timeline.queued)
}

// The position never passes what the card has fetched.
pub proof fn position_is_fetched(driver: Driver) {
  spec truth = driver.device.truth

  claim if driver.is_trusted(driver) { driver.position <= driver.frame_in(truth.fetched) }

  is_fetched_by(driver, truth)
}

proof fn is_fetched_by(driver: Driver, truth: Truth) {
  spec applies = driver.is_in_step()
    and driver.tracker.follows(truth)
    and truth.fetched <= driver.device.truth.tape.size

  claim if applies { driver.position <= driver.frame_in(truth.fetched) }

  if applies {
    tracker.has_surely_fetched(driver.tracker, truth)
    numbers_slot(driver, truth.fetched)
    plan.numbers_rise(
      driver.timeline,
      driver.ring.plan,
      driver.ready - driver.ring.size,
      min(truth.fetched, driver.timeline.end),
    )
  }
}

proof fn numbers_slot(driver: Driver, slot: Int) {
  spec tape = driver.device.truth.tape

  claim if driver.is_in_step() and 0 <= slot <= tape.size {
    driver.frame_in(slot) == driver.timeline.frames()[min(slot, driver.timeline.end)]
  }

  if driver.is_in_step() and 0 <= slot <= tape.size {
    plan.numbers_tape(driver.timeline, driver.ring.plan, tape, driver.ring.size, slot)
  }
}

// The frame that's heard as the card plays is between those at the ends of the tracker's range.
proof fn hears_between(driver: Driver, truth: Truth) {
  spec frames = driver.timeline.frames()
  spec (least, most) = (driver.tracker.surely_played(), driver.tracker.may_have_played())

  claim if driver.is_in_step()
      and driver.tracker.follows(truth)
      and truth.clock == driver.tracker.at
      and most <= driver.timeline.end {
    frames[least] <= driver.frame_in(truth.played()) <= frames[most]
  }

  if driver.is_in_step() {
    numbers_slot(driver, truth.played())
    plan.numbers_rise(driver.timeline, driver.ring.plan, least, truth.played())
    plan.numbers_rise(driver.timeline, driver.ring.plan, truth.played(), most)
  }
}
