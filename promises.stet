// What the driver's claims mean. None of this is built.

part of playhead

// If the card has kept to its data sheet, it isn't blamed, and unless there's some other fault, all
// that the driver believes of it is true.
spec fn Driver.is_right(self) -> Bool {
  not @device.is_honest
    or if @fault is some(fault) { fault != :card_out_of_spec } else { @is_in_step() }
}

// The plan's last lap takes the place of slots that have been fetched, and the position is no later
// than their end.
spec fn Driver.is_in_step(self) -> Bool {
  @tracker.follows(@device.truth)
    and @ring.is_on(@device.truth)
    and @ready == @ring.plan.size
    and @ready - @ring.size <= @tracker.surely_fetched()
    and @ring.burst == @tracker.specs.burst
    and @ring.size % @ring.burst == 0
    and fits(@timeline, @ring.plan, @ring.pattern())
    and @timeline.forgotten <= @tracker.surely_played()
    and @position <= @timeline.frames()[@ready - @ring.size]
}

// Whether the claims on a call apply: the driver was right before it, the card is still honest, and
// there's no fault.
spec fn Driver.is_trusted(self, before: Driver) -> Bool {
  before.is_right() and @device.is_honest and @fault is none
}

// Whether it's as `open`, `restart` and `seek` leave it. It has no fault, audio, end or total, and
// the next frame to be queued gets the number `first`. The card is stopped, holds nothing in its
// FIFO and has only silence in its buffer.
spec fn Driver.is_fresh(self, first: Int) -> Bool {
  card = @device.truth
  is_card_blank = card.motion != :running
    and card.fetched == 0
    and every slot in card.tape { slot == :silence }

  @is_right()
    and @fault is none
    and @tracker.motion == :unstarted
    and @position == @timeline.queued == @first_number() == first
    and @audio().is_empty()
    and @timeline.ends().is_empty()
    and @timeline.underrun is none
    and @timeline.silence == @timeline.repeated == @timeline.idle == 0
    and (is_card_blank or not @device.is_honest)
}

// The frames that have been queued since the last restart or seek, and not taken back.
spec fn Driver.audio(self) -> [Frame] { audio_in(@ring.plan) }

// The number of the first of those frames, or the number that it will get.
spec fn Driver.first_number(self) -> Int { @timeline.queued - @audio().size }

spec fn Driver.settled(self) -> [Slot] { plan.settled(@timeline, @ring.plan) }

// Whether a call has left the queued frames just as they were.
spec fn Driver.keeps_audio(self, before: Driver) -> Bool {
  @timeline.queued == before.timeline.queued
    and (@audio() == before.audio() or not @is_trusted(before))
}

// Whether no total has gone down, each frame that's still queued has kept its slot and its number,
// and nothing has changed that was given up to the card.
spec fn Driver.keeps_history(self, before: Driver) -> Bool {
  @timeline.lowers_no_total(before.timeline)
    and @timeline.keeps_frames(before.timeline)
    and (not @is_trusted(before)
      or (@first_number() == before.first_number() and before.settled().is_prefix_of(@settled())))
}

// Whether these are the totals of all the gaps that the card plays before this slot.
spec fn Driver.has_gaps(self, slot: Int, silence: Int, repeated: Int, idle: Int) -> Bool {
  tape = @device.truth.tape
  0 <= slot <= tape.size
    and silence_in(tape[..slot]) == silence + idle
    and repeats_in(tape[..slot]) == repeated
}

// The card fetches just what's settled, and all the gaps that have been counted are in it.
pub proof fn gaps_are_settled(driver: Driver) {
  spec timeline = driver.timeline

  claim if driver.is_trusted(driver) {
    driver.settled().is_prefix_of(driver.device.truth.tape)
      and driver.has_gaps(driver.settled().size, timeline.silence, timeline.repeated, timeline.idle)
  }

  counts_gaps(driver, timeline.locked)
}

proof fn counts_gaps(driver: Driver, slot: Int) {
  spec timeline = driver.timeline
  spec applies = driver.is_in_step() and timeline.locked <= slot <= timeline.end

  claim if applies {
    driver.has_gaps(slot, timeline.silence, timeline.repeated, timeline.idle)
  }

  if applies {
    plan.counts_tape(timeline, driver.ring.plan, driver.device.truth.tape, driver.ring.size, slot)
  }
}

// Whether each slot before this one is either audio or in just one of these totals.
spec fn Driver.counts_once(self, slot: Int, status: Status) -> Bool {
  tape = @device.truth.tape
  0 <= slot <= tape.size
    and audio_in(tape[..slot]).size + status.silence + status.repeated + status.idle == slot
}

proof fn counts_locked_audio(driver: Driver) {
  spec timeline = driver.timeline

  claim if driver.is_in_step() {
    audio_in(driver.device.truth.tape[..timeline.locked]).size
      == timeline.first_unlocked() - timeline.frames()[0]
  }

  if driver.is_in_step() {
    plan.counts_audio(timeline, driver.ring.plan, timeline.locked)
    prove driver.device.truth.tape[..timeline.locked] == driver.ring.plan[..timeline.locked]
  }
}

// What the card has fetched is the start of that audio, and left alone it will fetch the rest.
pub proof fn audio_is_played_in_order(driver: Driver) {
  spec truth = driver.device.truth

  claim if driver.is_trusted(driver) {
    audio_in(truth.tape) == driver.audio()
      and audio_in(truth.tape[..truth.fetched]).is_prefix_of(driver.audio())
  }

  tape.adds_no_audio(truth.tape, driver.ring.plan, driver.ring.size)
}

// The number of the first frame that the card fetches in this slot or later.
spec fn Driver.frame_in(self, slot: Int) -> Int {
  plan.frame_in(@device.truth.tape, slot, @timeline.queued)
}

// Those numbers count the audio that the card has fetched, from the first frame's number on.
pub proof fn numbers_count_from_first(driver: Driver, slot: Int) {
  spec whole = driver.device.truth.tape

  claim if driver.is_trusted(driver) and 0 <= slot <= whole.size {
    driver.frame_in(slot) == driver.first_number() + audio_in(whole[..slot]).size
  }

  audio_is_played_in_order(driver)
}

// The position never passes what the card has fetched.
pub proof fn position_is_fetched(driver: Driver) {
  spec truth = driver.device.truth

  claim if driver.is_trusted(driver) { driver.position <= driver.frame_in(truth.fetched) }

  is_fetched_by(driver, truth)
}

proof fn is_fetched_by(driver: Driver, truth: Truth) {
  spec applies = driver.is_in_step()
    and driver.tracker.follows(truth)
    and truth.fetched <= driver.device.truth.tape.size

  claim if applies { driver.position <= driver.frame_in(truth.fetched) }

  if applies {
    tracker.has_surely_fetched(driver.tracker, truth)
    numbers_slot(driver, truth.fetched)
    plan.numbers_rise(
      driver.timeline,
      driver.ring.plan,
      driver.ready - driver.ring.size,
      min(truth.fetched, driver.timeline.end),
    )
  }
}

// The frames that aren't locked all come after any slot that is.
proof fn is_unfetched_after(driver: Driver, slot: Int) {
  spec timeline = driver.timeline
  spec applies = driver.is_in_step() and 0 <= slot <= timeline.locked

  claim if applies {
    timeline.end - timeline.locked <= timeline.queued - driver.frame_in(slot)
  }

  if applies {
    numbers_slot(driver, slot)
    plan.numbers_rise(timeline, driver.ring.plan, slot, timeline.locked)
  }
}

proof fn numbers_slot(driver: Driver, slot: Int) {
  spec tape = driver.device.truth.tape

  claim if driver.is_in_step() and 0 <= slot <= tape.size {
    driver.frame_in(slot) == driver.timeline.frames()[min(slot, driver.timeline.end)]
  }

  if driver.is_in_step() and 0 <= slot <= tape.size {
    plan.numbers_tape(driver.timeline, driver.ring.plan, tape, driver.ring.size, slot)
  }
}

// The frame that's heard as the card plays is between those at the ends of the tracker's range.
proof fn hears_between(driver: Driver, truth: Truth) {
  spec frames = driver.timeline.frames()
  spec (least, most) = (driver.tracker.surely_played(), driver.tracker.may_have_played())

  claim if driver.is_in_step()
      and driver.tracker.follows(truth)
      and truth.clock == driver.tracker.at
      and most <= driver.timeline.end {
    frames[least] <= driver.frame_in(truth.played()) <= frames[most]
  }

  if driver.is_in_step() {
    numbers_slot(driver, truth.played())
    plan.numbers_rise(driver.timeline, driver.ring.plan, least, truth.played())
    plan.numbers_rise(driver.timeline, driver.ring.plan, truth.played(), most)
  }
}

// A frame is among the first `count` slots just if its own slot is.
proof fn passes_frame(driver: Driver, frame: Int, slot: Int, count: Int) {
  spec applies = driver.is_in_step() and driver.timeline.has_frame_in(slot, frame)

  claim if applies { (driver.frame_in(count) > frame) == (count > slot) }

  if applies {
    spec within = count.clamp(0, driver.timeline.end)
    numbers_any_slot(driver, count)
    plan.numbers_rise(driver.timeline, driver.ring.plan, within, slot)
    plan.numbers_rise(driver.timeline, driver.ring.plan, slot + 1, within)
  }
}

proof fn numbers_any_slot(driver: Driver, slot: Int) {
  claim if driver.is_in_step() {
    driver.frame_in(slot) == driver.timeline.frames()[slot.clamp(0, driver.timeline.end)]
  }

  spec within = slot.clamp(0, driver.device.truth.tape.size)
  numbers_slot(driver, within)
  prove driver.frame_in(slot) == driver.frame_in(within)
}

// The timeline still knows the slot of each frame from this slot on.
proof fn knows_frames_from(driver: Driver, slot: Int) {
  spec timeline = driver.timeline
  spec applies = driver.is_in_step() and timeline.forgotten <= slot

  claim if applies {
    timeline.frames()[timeline.forgotten] <= driver.frame_in(slot) <= timeline.queued
  }

  if applies {
    numbers_any_slot(driver, slot)
    plan.numbers_rise(timeline, driver.ring.plan, timeline.forgotten, min(slot, timeline.end))
  }
}

// No call moves a frame on the card's tape, unless it takes the frame back.
pub proof fn frames_stay_put(driver: Driver, before: Driver, frame: Int, slot: Int) {
  spec applies = driver.is_in_step()
    and before.is_in_step()
    and driver.timeline.keeps_frames(before.timeline)
    and frame < min(driver.timeline.queued, before.timeline.queued)

  claim if applies {
    (driver.frame_in(slot) > frame) == (before.frame_in(slot) > frame)
  }

  if applies {
    spec shared_end = min(driver.timeline.end, before.timeline.end)
    numbers_any_slot(driver, slot)
    numbers_any_slot(before, slot)
    plan.numbers_rise(driver.timeline, driver.ring.plan, shared_end, min(slot, driver.timeline.end))
    plan.numbers_rise(before.timeline, before.ring.plan, shared_end, min(slot, before.timeline.end))
  }
}

// Whether the stream is finished, and even the slowest card that the driver allows for has played
// all of it by this time.
spec fn Driver.is_drained_by(self, time: MonotonicTime) -> Bool {
  @timeline.is_finished() and @frame_in(@tracker.surely_plays_by(time)) >= @timeline.queued
}

// A new reading never puts off the time at which a stream is drained.
proof fn drains_as_foreseen(driver: Driver, before: Driver) {
  spec now = driver.tracker.at
  spec (foreseen, played) = (before.tracker.surely_plays_by(now), driver.tracker.surely_played())
  spec applies = driver.is_in_step()
    and before.is_in_step()
    and driver.timeline.keeps_frames(before.timeline)
    and driver.timeline.queued == before.timeline.queued
    and driver.timeline.ends() == before.timeline.ends()
    and foreseen <= played

  claim if applies and before.is_drained_by(now) { driver.is_drained_by(now) }

  if applies {
    spec end = driver.timeline.end
    frames_stay_put(driver, before, driver.timeline.queued - 1, foreseen)
    numbers_any_slot(driver, foreseen)
    numbers_any_slot(driver, played)  // Both slots need their numbers, to be compared.
    plan.numbers_rise(driver.timeline, driver.ring.plan, min(foreseen, end), min(played, end))
  }
}

// Whether `to_refill` is the first time that it's drained by, or else `to_poll`.
spec fn Driver.wakes_to_drain(self, to_refill: MonotonicTime, to_poll: MonotonicTime) -> Bool {
  if @is_drained_by(@tracker.at) { return to_refill == to_poll }

  every time: MonotonicTime {
    if @tracker.at <= time < to_poll { @is_drained_by(time) == (time >= to_refill) }
  }
}

// Whether a frame has begun, once the card has finished playing this many slots.
spec fn Driver.has_begun(self, frame: Int, played: Int) -> Bool {
  opaque
  @frame_in(played + 1) > frame
}

// Whether the frame begins between the two times, however the card plays on. This leaves out the
// last time that a clock can hold, which is thousands of years away.
spec fn Driver.begins_within(self, frame: Int, onset: Onset, card: Truth) -> Bool {
  every later: Truth {
    if card.may_move_to(later) and later.clock < MonotonicTime.distant_future() {
      if @has_begun(frame, later.played()) {
        later.clock >= onset.earliest
      } else {
        later.clock < onset.latest
      }
    }
  }
}

// Whether they're just when it begins on the fastest and the slowest card that the driver allows
// for.
spec fn Driver.is_closest_onset(self, frame: Int, onset: Onset) -> Bool {
  every time: MonotonicTime {
    if @tracker.at <= time < MonotonicTime.distant_future() {
      @has_begun(frame, @tracker.may_play_by(time)) == (time >= onset.earliest)
        and @has_begun(frame, @tracker.surely_plays_by(time)) == (time >= onset.latest)
    }
  }
}

// The times for a frame's slot are those for the frame.
proof fn times_frame(driver: Driver, frame: Int, slot: Int, onset: Onset, card: Truth) {
  spec range = driver.tracker
  spec applies = driver.is_in_step()
    and range.follows(card)
    and driver.timeline.has_frame_in(slot, frame)
    and range.may_reach_at(slot, onset.earliest)
    and range.surely_reaches_at(slot, onset.latest)

  claim if applies { driver.is_closest_onset(frame, onset) }
  claim if applies { driver.begins_within(frame, onset, card) }

  if applies {
    prove every played: Int { driver.has_begun(frame, played) == (played >= slot) } by {
      passes_frame(driver, frame, slot, played + 1)
    }

    prove every later: Truth {
      if card.may_move_to(later) and later.clock < MonotonicTime.distant_future() {
        if later.played() >= slot {
          later.clock >= onset.earliest
        } else {
          later.clock < onset.latest
        }
      }
    } by {
      tracker.keeps_following(range, card, later)
      tracker.plays_between(range, later)
    }
  }
}

// Whether a call that reads the card at this time is sure to find audio for all that's in reach.
spec fn Driver.is_fed_until(self, time: MonotonicTime) -> Bool {
  @tracker.may_fetch_by(time + @timing.call_time) <= @timeline.end
}

// Whether the card can't fetch past the last frame by this time, and no gap follows that frame yet.
spec fn Driver.can_end_until(self, time: MonotonicTime) -> Bool {
  @tracker.may_fetch_by(time) <= @timeline.end and not @timeline.ends_in_gap()
}

// Whether it's sure to find no old sound in reach, and to know which lap the card is on.
spec fn Driver.is_safe_until(self, time: MonotonicTime) -> Bool {
  @is_quiet_until(time) and @tracker.knows_laps_until(time)
}

spec fn Driver.is_quiet_until(self, time: MonotonicTime) -> Bool {
  reach = @tracker.may_fetch_by(time + @timing.call_time)
  @ring.pattern().before(reach) <= @ring.pattern().before(@ready)
}

// Whether the call that began with `before` found no trouble, if it came in time.
spec fn Driver.is_spared(self, before: Driver) -> Bool {
  read_at = before.device.next().clock
  applies = before.is_right() and before.fault is none and @device.is_honest
  has_no_repeats = @timeline.repeated == before.timeline.repeated
  has_no_gaps = @timeline.keeps_totals(before.timeline)
  not applies
    or ((has_no_gaps or not before.is_fed_until(read_at))
      and ((has_no_repeats and @fault != :lost_track) or not before.is_safe_until(read_at)))
}

// Whether it's only found to be too slow if it has really taken more than `call_time`.
spec fn Driver.is_fairly_timed(self, before: Driver) -> Bool {
  is_accused =
    before.is_right() and before.fault is none and @device.is_honest and @fault == :too_slow
  not is_accused or @device.truth.clock > @tracker.at + @timing.call_time
}

// When the replacement has to be queued, after a `take_back`.
spec fn Driver.replace_by(self) -> MonotonicTime {
  @tracker.at + @timing.call_time + @timing.refill_time
}

// The slots before this one are final, or may be fetched before a replacement could be written.
spec fn Driver.must_keep(self) -> Int {
  max(@timeline.locked, @tracker.may_fetch_by(@replace_by() + @timing.call_time))
}

// Each of the two times leaves `refill_time` to spare, unless it has already come. A finished
// stream needn't be fed, since its silence is idle.
spec fn Driver.can_sleep(self, wake: Wake) -> Bool {
  last_poll = wake.to_poll + @timing.refill_time
  last_refill = wake.to_refill + @timing.refill_time
  @tracker.at <= wake.to_refill <= wake.to_poll
    and (wake.to_poll == @tracker.at or @is_safe_until(last_poll))
    and (wake.to_refill == @tracker.at or @timeline.is_finished() or @is_fed_until(last_refill))
}

// Whether `to_poll` leaves `refill_time` before the card could be a lap past this count, unless it
// has already come.
spec fn Driver.wakes_within_lap(self, wake: Wake, count: Int) -> Bool {
  wake.to_poll == @tracker.at or @is_within_lap_until(wake.to_poll + @timing.refill_time, count)
}

// Whether the card can't be a lap past this count by this time.
spec fn Driver.is_within_lap_until(self, time: MonotonicTime, count: Int) -> Bool {
  @tracker.may_fetch_by(time) < count + @tracker.specs.buffer
}

pub proof fn waking_earlier_does_no_harm(
  driver: Driver,
  time: MonotonicTime,
  later: MonotonicTime,
) {
  claim if driver.tracker.at <= time <= later {
    (driver.is_fed_until(time) or not driver.is_fed_until(later))
      and (driver.is_safe_until(time) or not driver.is_safe_until(later))
  }

  tracker.knows_laps_earlier(driver.tracker, time, later)
}

// A new reading never brings more slots into reach.
proof fn reaches_no_further(driver: Driver, before: Driver) {
  spec end = driver.tracker.at + driver.timing.call_time
  spec (reach, old_reach) = (driver.tracker.may_fetch_by(end), before.tracker.may_fetch_by(end))
  spec sound = driver.ring.pattern()

  claim if driver.tracker.is_within(before.tracker) {
    reach <= old_reach and sound.before(reach) <= sound.before(old_reach)
  }

  tracker.reaches_no_further(driver.tracker, before.tracker, end)
}

// What the card had fetched at a new reading is within what was foreseen for any later time.
proof fn bounds_reading(driver: Driver, before: Driver, card: Truth) {
  spec range = driver.tracker

  claim if range.has_just_read(card) { card.fetched <= range.may_have_fetched() }
  claim every time: MonotonicTime {
    if range.is_within(before.tracker) and range.at <= time {
      range.may_have_fetched() <= before.tracker.may_fetch_by(time)
    }
  } by {
    tracker.may_fetch_more(range, range.at, time)
    tracker.reaches_no_further(range, before.tracker, time)
  }

  tracker.had_fetched_no_more(range, card)
}

// The card finds no old sound until it's a lap past the oldest, if there is any.
proof fn finds_no_sound(driver: Driver, oldest: Int?, reach: Int) {
  spec sound = driver.ring.pattern()
  spec applies = driver.is_in_step()
    and sound.before(oldest else driver.timeline.end) <= sound.before(driver.ready - sound.size)
    and (oldest is not some(start) or (start >= 0 and reach <= start + sound.size))

  claim if applies { sound.before(reach) <= sound.before(driver.ready) }

  if applies {
    if oldest is some(start) {
      pattern.stays_quiet(sound, driver.ready, start, reach)
    } else {
      pattern.stays_silent(sound, driver.ring.plan, driver.timeline.end, reach)
      pattern.rises(sound, driver.ready - sound.size, driver.ready)
    }
  }
}
