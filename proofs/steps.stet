// Lemmas that the driver's proofs use as steps. They promise a user nothing, and none is built.

part of playhead

proof fn counts_gaps(driver: Driver, slot: Int) {
  spec timeline = driver.timeline
  spec applies = driver.is_in_step() and timeline.locked <= slot <= timeline.end

  claim if applies {
    driver.has_gaps(slot, timeline.silence, timeline.repeated, timeline.idle)
  }

  if applies {
    plan.counts_tape(timeline, driver.ring.plan, driver.device.truth.tape, driver.ring.size, slot)
  }
}

proof fn counts_locked_audio(driver: Driver) {
  spec timeline = driver.timeline

  claim if driver.is_in_step() {
    audio_in(driver.device.truth.tape[..timeline.locked]).size
      == timeline.first_unlocked() - timeline.frames()[0]
  }

  if driver.is_in_step() {
    plan.counts_audio(timeline, driver.ring.plan, timeline.locked)
    prove driver.device.truth.tape[..timeline.locked] == driver.ring.plan[..timeline.locked]
  }
}

proof fn is_fetched_by(driver: Driver, truth: Truth) {
  spec applies = driver.is_in_step()
    and driver.tracker.follows(truth)
    and truth.fetched <= driver.device.truth.tape.size

  claim if applies { driver.position <= driver.frame_in(truth.fetched) }

  if applies {
    tracker.has_surely_fetched(driver.tracker, truth)
    numbers_slot(driver, truth.fetched)
    plan.numbers_rise(
      driver.timeline,
      driver.ring.plan,
      driver.ready - driver.ring.size,
      min(truth.fetched, driver.timeline.end),
    )
  }
}

// The frames that aren't locked all come after any slot that is.
proof fn is_unfetched_after(driver: Driver, slot: Int) {
  spec timeline = driver.timeline
  spec applies = driver.is_in_step() and 0 <= slot <= timeline.locked

  claim if applies {
    timeline.end - timeline.locked <= timeline.queued - driver.frame_in(slot)
  }

  if applies {
    numbers_slot(driver, slot)
    plan.numbers_rise(timeline, driver.ring.plan, slot, timeline.locked)
  }
}

proof fn numbers_slot(driver: Driver, slot: Int) {
  spec tape = driver.device.truth.tape

  claim if driver.is_in_step() and 0 <= slot <= tape.size {
    driver.frame_in(slot) == driver.timeline.frames()[min(slot, driver.timeline.end)]
  }

  if driver.is_in_step() and 0 <= slot <= tape.size {
    plan.numbers_tape(driver.timeline, driver.ring.plan, tape, driver.ring.size, slot)
  }
}

// The frame that's heard as the card plays is between those at the ends of the tracker's range.
proof fn hears_between(driver: Driver, truth: Truth) {
  spec frames = driver.timeline.frames()
  spec (least, most) = (driver.tracker.surely_played(), driver.tracker.may_have_played())

  claim if driver.is_in_step()
      and driver.tracker.follows(truth)
      and truth.clock == driver.tracker.at
      and most <= driver.timeline.end {
    frames[least] <= driver.frame_in(truth.played()) <= frames[most]
  }

  if driver.is_in_step() {
    numbers_slot(driver, truth.played())
    plan.numbers_rise(driver.timeline, driver.ring.plan, least, truth.played())
    plan.numbers_rise(driver.timeline, driver.ring.plan, truth.played(), most)
  }
}

// A frame is among the first `count` slots just if its own slot is.
proof fn passes_frame(driver: Driver, frame: Int, slot: Int, count: Int) {
  spec applies = driver.is_in_step() and driver.timeline.has_frame_in(slot, frame)

  claim if applies { (driver.frame_in(count) > frame) == (count > slot) }

  if applies {
    spec within = count.clamp(0, driver.timeline.end)
    numbers_any_slot(driver, count)
    plan.numbers_rise(driver.timeline, driver.ring.plan, within, slot)
    plan.numbers_rise(driver.timeline, driver.ring.plan, slot + 1, within)
  }
}

proof fn numbers_any_slot(driver: Driver, slot: Int) {
  claim if driver.is_in_step() {
    driver.frame_in(slot) == driver.timeline.frames()[slot.clamp(0, driver.timeline.end)]
  }

  spec within = slot.clamp(0, driver.device.truth.tape.size)
  numbers_slot(driver, within)
  prove driver.frame_in(slot) == driver.frame_in(within)
}

// The timeline still knows the slot of each frame from this slot on.
proof fn knows_frames_from(driver: Driver, slot: Int) {
  spec timeline = driver.timeline
  spec applies = driver.is_in_step() and timeline.forgotten <= slot

  claim if applies {
    timeline.frames()[timeline.forgotten] <= driver.frame_in(slot) <= timeline.queued
  }

  if applies {
    numbers_any_slot(driver, slot)
    plan.numbers_rise(timeline, driver.ring.plan, timeline.forgotten, min(slot, timeline.end))
  }
}

// Two drivers give a slot the same number, unless it's past all the frames that they share.
proof fn numbers_alike(driver: Driver, before: Driver, slot: Int) {
  spec applies =
    driver.is_in_step() and before.is_in_step() and driver.timeline.keeps_frames(before.timeline)
  spec (number, old_number) = (driver.frame_in(slot), before.frame_in(slot))

  claim if applies {
    number == old_number
      or min(number, old_number) >= min(driver.timeline.queued, before.timeline.queued)
  }

  if applies {
    spec shared_end = min(driver.timeline.end, before.timeline.end)
    numbers_any_slot(driver, slot)
    numbers_any_slot(before, slot)
    plan.numbers_rise(driver.timeline, driver.ring.plan, shared_end, min(slot, driver.timeline.end))
    plan.numbers_rise(before.timeline, before.ring.plan, shared_end, min(slot, before.timeline.end))
    prove driver.timeline.frames()[shared_end] == before.timeline.frames()[shared_end]
    prove driver.timeline.frames()[driver.timeline.end] == driver.timeline.queued
    prove before.timeline.frames()[before.timeline.end] == before.timeline.queued
    prove if slot <= shared_end { number == old_number }
    prove if slot > shared_end {
      min(number, old_number) >= driver.timeline.frames()[shared_end]
    }
  }
}

// A new reading never puts off the time at which a stream is drained.
proof fn drains_as_foreseen(driver: Driver, before: Driver) {
  spec now = driver.tracker.at
  spec (foreseen, played) = (before.tracker.surely_plays_by(now), driver.tracker.surely_played())
  spec applies = driver.is_in_step()
    and before.is_in_step()
    and driver.timeline.keeps_frames(before.timeline)
    and driver.timeline.queued == before.timeline.queued
    and driver.timeline.ends() == before.timeline.ends()
    and foreseen <= played

  claim if applies and before.is_drained_by(now) { driver.is_drained_by(now) }

  if applies {
    spec end = driver.timeline.end
    frames_stay_put(driver, before, driver.timeline.queued - 1, foreseen)
    numbers_any_slot(driver, foreseen)
    numbers_any_slot(driver, played)  // Both slots need their numbers, to be compared.
    plan.numbers_rise(driver.timeline, driver.ring.plan, min(foreseen, end), min(played, end))
  }
}

// The times for a frame's slot are those for the frame.
proof fn times_frame(driver: Driver, frame: Int, slot: Int, onset: Onset, card: Truth) {
  spec range = driver.tracker
  spec applies = driver.is_in_step()
    and range.follows(card)
    and driver.timeline.has_frame_in(slot, frame)
    and range.may_reach_at(slot, onset.earliest)
    and range.surely_reaches_at(slot, onset.latest)

  claim if applies { driver.is_closest_onset(frame, onset) }
  claim if applies { driver.begins_within(frame, onset, card) }

  if applies {
    prove every played: Int { driver.has_begun(frame, played) == (played >= slot) } by {
      passes_frame(driver, frame, slot, played + 1)
    }

    prove every later: Truth {
      if card.may_move_to(later) and later.clock < MonotonicTime.distant_future() {
        if later.played() >= slot {
          later.clock >= onset.earliest
        } else {
          later.clock < onset.latest
        }
      }
    } by {
      tracker.keeps_following(range, card, later)
      tracker.plays_between(range, later)
    }
  }
}

// A new reading never brings more slots into reach.
proof fn reaches_no_further(driver: Driver, before: Driver) {
  spec end = driver.tracker.at + driver.timing.call_time
  spec (reach, old_reach) = (driver.tracker.may_fetch_by(end), before.tracker.may_fetch_by(end))
  spec sound = driver.ring.pattern()

  claim if driver.tracker.is_within(before.tracker) {
    reach <= old_reach and sound.before(reach) <= sound.before(old_reach)
  }

  tracker.reaches_no_further(driver.tracker, before.tracker, end)
}

// What the card had fetched at a new reading is within what was foreseen for any later time.
proof fn bounds_reading(driver: Driver, before: Driver, card: Truth) {
  spec range = driver.tracker

  claim if range.has_just_read(card) { card.fetched <= range.may_have_fetched() }
  claim every time: MonotonicTime {
    if range.is_within(before.tracker) and range.at <= time {
      range.may_have_fetched() <= before.tracker.may_fetch_by(time)
    }
  }

  tracker.had_fetched_no_more(range, card)
}

// The card finds no old sound until it's a lap past the oldest, if there is any.
proof fn finds_no_sound(driver: Driver, oldest: Int?, reach: Int) {
  spec sound = driver.ring.pattern()
  spec applies = driver.is_in_step()
    and sound.before(oldest else driver.timeline.end) <= sound.before(driver.ready - sound.size)
    and (oldest is not some(start) or (start >= 0 and reach <= start + sound.size))

  claim if applies { sound.before(reach) <= sound.before(driver.ready) }

  if applies {
    if oldest is some(start) {
      pattern.stays_quiet(sound, driver.ready, start, reach)
    } else {
      pattern.stays_silent(sound, driver.ring.plan, driver.timeline.end, reach)
      pattern.rises(sound, driver.ready - sound.size, driver.ready)
    }
  }
}
