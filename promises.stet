// What the driver's claims mean, and then six rules that follow from them. None of this is built.
// The steps of the proofs are in proofs/steps.stet.
//
// A "slot" counts everything that the card plays, and a "frame" only the application's audio. A
// card is "honest" for as long as it keeps to its data sheet.

part of playhead

// ---- Terms: when the claims apply

// If the card has kept to its data sheet, it isn't blamed, and unless there's some other fault, all
// that the driver believes of it is true.
spec fn Driver.is_right(self) -> Bool {
  not @device.is_honest
    or if @fault is some(fault) { fault != :card_out_of_spec } else { @is_in_step() }
}

// The plan's last lap takes the place of slots that have been fetched, and the position is no later
// than their end.
spec fn Driver.is_in_step(self) -> Bool {
  @tracker.follows(@device.truth)
    and @ring.is_on(@device.truth)
    and @ready == @ring.plan.size
    and @ready - @ring.size <= @tracker.surely_fetched()
    and @ring.burst == @tracker.specs.burst
    and @ring.size % @ring.burst == 0
    and fits(@timeline, @ring.plan, @ring.pattern())
    and @timeline.forgotten <= @tracker.surely_played()
    and @position <= @timeline.frames()[@ready - @ring.size]
}

// Whether the claims on a call apply: the driver was right before it, the card is still honest, and
// there's no fault.
spec fn Driver.is_trusted(self, before: Driver) -> Bool {
  before.is_right() and @device.is_honest and @fault is none
}

// Whether it's as `open`, `restart` and `seek` leave it. It has no fault, audio, end or total, and
// the next frame to be queued gets the number `first`. The card is stopped, holds nothing in its
// FIFO and has only silence in its buffer.
spec fn Driver.is_fresh(self, first: Int) -> Bool {
  card = @device.truth
  is_card_blank = card.motion != :running
    and card.fetched == 0
    and every slot in card.tape { slot == :silence }

  @is_right()
    and @fault is none
    and @tracker.motion == :unstarted
    and @position == @timeline.queued == @first_number() == first
    and @audio().is_empty()
    and @timeline.ends().is_empty()
    and @timeline.underrun is none
    and @timeline.silence == @timeline.repeated == @timeline.idle == 0
    and (is_card_blank or not @device.is_honest)
}

// ---- Terms: the audio and the gaps

// The frames that have been queued since the last restart or seek, and not taken back.
spec fn Driver.audio(self) -> [Frame] { audio_in(@ring.plan) }

// The number of the first of those frames, or the number that it will get.
spec fn Driver.first_number(self) -> Int { @timeline.queued - @audio().size }

// The number of the first frame that the card fetches in this slot or later.
spec fn Driver.frame_in(self, slot: Int) -> Int {
  plan.frame_in(@device.truth.tape, slot, @timeline.queued)
}

// The slots that have been given up to the card, whose contents are final.
spec fn Driver.settled(self) -> [Slot] { plan.settled(@timeline, @ring.plan) }

// Whether a call has left the queued frames just as they were.
spec fn Driver.keeps_audio(self, before: Driver) -> Bool {
  @timeline.queued == before.timeline.queued
    and (@audio() == before.audio() or not @is_trusted(before))
}

// Whether no total has gone down, each frame that's still queued has kept its slot and its number,
// and nothing has changed that was given up to the card.
spec fn Driver.keeps_history(self, before: Driver) -> Bool {
  @timeline.lowers_no_total(before.timeline)
    and @timeline.keeps_frames(before.timeline)
    and (not @is_trusted(before)
      or (@first_number() == before.first_number() and before.settled().is_prefix_of(@settled())))
}

// Whether these are the totals of all the gaps that the card plays before this slot.
spec fn Driver.has_gaps(self, slot: Int, silence: Int, repeated: Int, idle: Int) -> Bool {
  tape = @device.truth.tape
  0 <= slot <= tape.size
    and silence_in(tape[..slot]) == silence + idle
    and repeats_in(tape[..slot]) == repeated
}

// Whether each slot before this one is either audio or in just one of these totals.
spec fn Driver.counts_once(self, slot: Int, status: Status) -> Bool {
  tape = @device.truth.tape
  0 <= slot <= tape.size
    and audio_in(tape[..slot]).size + status.silence + status.repeated + status.idle == slot
}

// ---- Terms: taking back

// When the replacement has to be queued, after a `take_back`.
spec fn Driver.replace_by(self) -> MonotonicTime {
  @tracker.at + @timing.call_time + @timing.refill_time
}

// The slots before this one are final, or may be fetched before a replacement could be written.
spec fn Driver.must_keep(self) -> Int {
  max(@timeline.locked, @tracker.may_fetch_by(@replace_by() + @timing.call_time))
}

// ---- Terms: a stream's end

// Whether the card can't fetch past the last frame by this time, and no gap follows that frame yet.
spec fn Driver.can_end_until(self, time: MonotonicTime) -> Bool {
  @tracker.may_fetch_by(time) <= @timeline.end and not @timeline.ends_in_gap()
}

// Whether the stream is finished, and even the slowest card that the driver allows for has played
// all of it by this time.
spec fn Driver.is_drained_by(self, time: MonotonicTime) -> Bool {
  @timeline.is_finished() and @frame_in(@tracker.surely_plays_by(time)) >= @timeline.queued
}

// Whether `to_refill` is the first time that it's drained by, or else `to_poll`.
spec fn Driver.wakes_to_drain(self, to_refill: MonotonicTime, to_poll: MonotonicTime) -> Bool {
  if @is_drained_by(@tracker.at) { return to_refill == to_poll }

  every time: MonotonicTime {
    if @tracker.at <= time < to_poll { @is_drained_by(time) == (time >= to_refill) }
  }
}

// ---- Terms: when a frame is heard

// Whether a frame has begun, once the card has finished playing this many slots.
spec fn Driver.has_begun(self, frame: Int, played: Int) -> Bool {
  opaque
  @frame_in(played + 1) > frame
}

// Whether the frame begins between the two times, however the card plays on. This leaves out the
// last time that a clock can hold, which is thousands of years away.
spec fn Driver.begins_within(self, frame: Int, onset: Onset, card: Truth) -> Bool {
  every later: Truth {
    if card.may_move_to(later) and later.clock < MonotonicTime.distant_future() {
      if @has_begun(frame, later.played()) {
        later.clock >= onset.earliest
      } else {
        later.clock < onset.latest
      }
    }
  }
}

// Whether they're just when it begins on the fastest and the slowest card that the driver allows
// for.
spec fn Driver.is_closest_onset(self, frame: Int, onset: Onset) -> Bool {
  every time: MonotonicTime {
    if @tracker.at <= time < MonotonicTime.distant_future() {
      @has_begun(frame, @tracker.may_play_by(time)) == (time >= onset.earliest)
        and @has_begun(frame, @tracker.surely_plays_by(time)) == (time >= onset.latest)
    }
  }
}

// ---- Terms: waking in time

// Whether a call that reads the card at this time is sure to find audio for all that's in reach.
spec fn Driver.is_fed_until(self, time: MonotonicTime) -> Bool {
  @tracker.may_fetch_by(time + @timing.call_time) <= @timeline.end
}

// Whether a call that reads the card at this time is sure to find no old sound in reach.
spec fn Driver.is_quiet_until(self, time: MonotonicTime) -> Bool {
  reach = @tracker.may_fetch_by(time + @timing.call_time)
  @ring.pattern().before(reach) <= @ring.pattern().before(@ready)
}

// Whether it's also sure to know which lap the card is on.
spec fn Driver.is_safe_until(self, time: MonotonicTime) -> Bool {
  @is_quiet_until(time) and @tracker.knows_laps_until(time)
}

// Whether the card can't be a lap past this count by this time.
spec fn Driver.is_within_lap_until(self, time: MonotonicTime, count: Int) -> Bool {
  @tracker.may_fetch_by(time) < count + @tracker.specs.buffer
}

// Each of the two times leaves `refill_time` to spare, unless it has already come. A finished
// stream needn't be fed, since its silence is idle.
spec fn Driver.can_sleep(self, wake: Wake) -> Bool {
  last_poll = wake.to_poll + @timing.refill_time
  last_refill = wake.to_refill + @timing.refill_time
  @tracker.at <= wake.to_refill <= wake.to_poll
    and (wake.to_poll == @tracker.at or @is_safe_until(last_poll))
    and (wake.to_refill == @tracker.at or @timeline.is_finished() or @is_fed_until(last_refill))
}

// Whether `to_poll` leaves `refill_time` before the card could be a lap past this count, unless it
// has already come.
spec fn Driver.wakes_within_lap(self, wake: Wake, count: Int) -> Bool {
  wake.to_poll == @tracker.at or @is_within_lap_until(wake.to_poll + @timing.refill_time, count)
}

// Whether the call that began with `before` found no trouble, if it came in time.
spec fn Driver.is_spared(self, before: Driver) -> Bool {
  read_at = before.device.next().clock
  applies = before.is_right() and before.fault is none and @device.is_honest
  has_no_repeats = @timeline.repeated == before.timeline.repeated
  has_no_gaps = @timeline.keeps_totals(before.timeline)
  not applies
    or ((has_no_gaps or not before.is_fed_until(read_at))
      and ((has_no_repeats and @fault != :lost_track) or not before.is_safe_until(read_at)))
}

// Whether it's only found to be too slow if it has really taken more than `call_time`.
spec fn Driver.is_fairly_timed(self, before: Driver) -> Bool {
  is_accused =
    before.is_right() and before.fault is none and @device.is_honest and @fault == :too_slow
  not is_accused or @device.truth.clock > @tracker.at + @timing.call_time
}

// ---- Rules. Each is here for its claim, so keep it even if nothing calls it.

// The position never passes what the card has fetched.
pub proof fn position_is_fetched(driver: Driver) {
  spec truth = driver.device.truth

  claim if driver.is_trusted(driver) { driver.position <= driver.frame_in(truth.fetched) }

  is_fetched_by(driver, truth)
}

// What the card has fetched is the start of the audio, and left alone it will fetch the rest.
pub proof fn audio_is_played_in_order(driver: Driver) {
  spec truth = driver.device.truth

  claim if driver.is_trusted(driver) {
    audio_in(truth.tape) == driver.audio()
      and audio_in(truth.tape[..truth.fetched]).is_prefix_of(driver.audio())
  }

  tape.adds_no_audio(truth.tape, driver.ring.plan, driver.ring.size)
}

// The frame numbers count the audio that the card has fetched, from the first frame's number on.
pub proof fn numbers_count_from_first(driver: Driver, slot: Int) {
  spec whole = driver.device.truth.tape

  claim if driver.is_trusted(driver) and 0 <= slot <= whole.size {
    driver.frame_in(slot) == driver.first_number() + audio_in(whole[..slot]).size
  }

  audio_is_played_in_order(driver)
}

// No call moves a frame on the card's tape, unless it takes the frame back.
pub proof fn frames_stay_put(driver: Driver, before: Driver, frame: Int, slot: Int) {
  spec applies = driver.is_in_step()
    and before.is_in_step()
    and driver.timeline.keeps_frames(before.timeline)
    and frame < min(driver.timeline.queued, before.timeline.queued)

  claim if applies {
    (driver.frame_in(slot) > frame) == (before.frame_in(slot) > frame)
  }

  if applies { numbers_alike(driver, before, slot) }
}

// The card fetches just what's settled, and all the gaps that have been counted are in it.
pub proof fn gaps_are_settled(driver: Driver) {
  spec timeline = driver.timeline

  claim if driver.is_trusted(driver) {
    driver.settled().is_prefix_of(driver.device.truth.tape)
      and driver.has_gaps(driver.settled().size, timeline.silence, timeline.repeated, timeline.idle)
  }

  counts_gaps(driver, timeline.locked)
}

// A call that comes before a safe time is safe too.
pub proof fn waking_earlier_does_no_harm(
  driver: Driver,
  time: MonotonicTime,
  later: MonotonicTime,
) {
  claim if driver.tracker.at <= time <= later {
    (driver.is_fed_until(time) or not driver.is_fed_until(later))
      and (driver.is_safe_until(time) or not driver.is_safe_until(later))
  }

  tracker.knows_laps_earlier(driver.tracker, time, later)
}
