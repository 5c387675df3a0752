// What a tracker says about the real card, for the claims. None of this is built.
//
// Each bound that runs has a claim that checks it against a term here. The two are written apart on
// purpose, so that one slip can't change both. Don't have either call the other.
//
//     Runs, in tracker.stet      Checks it
//     least_phase                surely_advanced
//     most_phase                 may_advance_by
//     least_played               surely_played
//     most_played                may_have_played
//     least_fetched              surely_fetched
//     most_fetched               may_fetch_by
//     most_fetched_at_reading    may_have_fetched
//     earliest_time_of           may_reach_at
//     latest_time_of             surely_reaches_at
//     unfetched_until            may_fetch_by
//     laps_known_until           knows_laps_until

part of tracker

// Whether the tracker is right about this card.
pub spec fn Tracker.follows(self, truth: Truth) -> Bool {
  is_fresh =
    truth.specs == @specs and truth.clock >= @at and truth.phase == 0 and truth.fetched == 0
  truth.motion == @motion
    and truth.stopped_at <= @stopped_at
    and if @motion == :unstarted { is_fresh } else { @allows(truth, truth.clock) }
}

// Whether it is, and its last reading is one that this card could give now.
pub spec fn Tracker.has_just_read(self, truth: Truth) -> Bool {
  @follows(truth) and truth.clock == @at and truth.count() == @counter
}

// The last counter, with its laps.
pub spec fn Tracker.count(self) -> Int { @counter }

// Whether the card could show the last counter from somewhere in its range.
pub spec fn Tracker.fits_counter(self) -> Bool {
  due = @counter - @specs.fifo
  due <= @may_have_played() and @surely_played() < due + @specs.counter_step + @specs.fetch_delay
}

// Whether a card that the tracker allows for could have got this far while the clock reads that
// time.
pub spec fn Tracker.allows(self, truth: Truth, time: MonotonicTime) -> Bool {
  micros = if @motion == :running { (time - @at).micros() } else { 0 }
  phase = if @motion == :running { truth.phase_at_tick } else { truth.phase }
  @motion != :unstarted
    and truth.specs == @specs
    and time >= @at
    and @low + @slowest * micros <= phase <= @high + @fastest * micros
    and (@motion != :running or truth.is_within_tick())
    and @started_from <= truth.phase
    and @counter <= truth.count()
    and truth.keeps_fifo_rule()
}

// Whether no card that the tracker allows for has fetched this frame by that time.
pub spec fn Tracker.is_unfetched(self, frame: Int, time: MonotonicTime) -> Bool {
  every truth: Truth {
    if @allows(truth, time) { truth.fetched <= frame }
  }
}

// Whether each such card had fetched all the frames before this one, at the last reading.
pub spec fn Tracker.has_fetched_before(self, frame: Int) -> Bool {
  every truth: Truth {
    if @allows(truth, @at) { frame <= truth.fetched }
  }
}

// The ends of the range, as phases, from the last reading until the clock has passed that time.
spec fn Tracker.surely_advanced(self) -> Int { max(@low, @started_from) }

spec fn Tracker.may_advance_by(self, time: MonotonicTime) -> Int {
  if @motion == :running { @high + @fastest * (time - @at).micros() + @fastest } else { @high }
}

// How many frames the card had played at the last reading, at the least and at the most.
pub spec fn Tracker.surely_played(self) -> Int { @surely_advanced() / one_frame }

pub spec fn Tracker.may_have_played(self) -> Int { @may_advance_by(@at) / one_frame }

// How many it will have played once the clock reads that time, if it's left to itself.
pub spec fn Tracker.surely_plays_by(self, time: MonotonicTime) -> Int {
  opaque

  claim result >= 0 and if time == @at { result == @surely_played() }

  micros = if @motion == :running { (time - @at).micros() } else { 0 }
  max(@low + @slowest * micros, @started_from) / one_frame
}

// How many it may have played while the clock still reads that time.
pub spec fn Tracker.may_play_by(self, time: MonotonicTime) -> Int {
  opaque
  @may_advance_by(time) / one_frame
}

// Whether `first` is the first time at which it may have played this many. A time that's too late
// for the clock to hold is given as its last.
pub spec fn Tracker.may_reach_at(self, count: Int, first: MonotonicTime) -> Bool {
  every time: MonotonicTime {
    if @at <= time < MonotonicTime.distant_future() {
      (time >= first) == (@may_play_by(time) >= count)
    }
  }
}

// The same, for when it surely has.
pub spec fn Tracker.surely_reaches_at(self, count: Int, first: MonotonicTime) -> Bool {
  every time: MonotonicTime {
    if @at <= time < MonotonicTime.distant_future() {
      (time >= first) == (@surely_plays_by(time) >= count)
    }
  }
}

pub proof fn plays_between(tracker: Tracker, truth: Truth) {
  claim if tracker.follows(truth) {
    tracker.surely_plays_by(truth.clock) <= truth.played() <= tracker.may_play_by(truth.clock)
  }
}

// How many frames it had fetched at the last reading, at the least.
pub spec fn Tracker.surely_fetched(self) -> Int {
  opaque

  claim result >= 0 and result % @specs.burst == 0

  if @motion == :unstarted { return 0 }
  max(@counter, bursts_for(@surely_played() + @specs.least_held(), @specs.burst))
}

// How many it may have fetched by that time, unless it's started first.
pub spec fn Tracker.may_fetch_by(self, time: MonotonicTime) -> Int {
  opaque

  claim result % @specs.burst == 0

  if @motion == :unstarted { return 0 }
  (@may_advance_by(time) / one_frame + @specs.fifo) / @specs.burst * @specs.burst
}

// How many it may have fetched at the last reading, by both the range and the counter.
pub spec fn Tracker.may_have_fetched(self) -> Int {
  min(@may_fetch_by(@at), @counter + @specs.counter_step - @specs.burst)
}

pub proof fn had_fetched_no_more(tracker: Tracker, truth: Truth) {
  claim if tracker.has_just_read(truth) { truth.fetched <= tracker.may_have_fetched() }

  counter_trails(truth)
}

pub proof fn fetches_no_more(tracker: Tracker, truth: Truth, time: MonotonicTime) {
  claim if tracker.follows(truth) and truth.clock <= time {
    truth.fetched <= tracker.may_fetch_by(time)
  }
}

pub proof fn may_fetch_more(tracker: Tracker, time: MonotonicTime, later: MonotonicTime) {
  claim if tracker.at <= time <= later {
    0 <= tracker.may_fetch_by(time) <= tracker.may_fetch_by(later)
  }
}

// Whether it allows the card to be no further ahead than `earlier` did.
pub spec fn Tracker.is_within(self, earlier: Tracker) -> Bool {
  @specs == earlier.specs
    and @at >= earlier.at
    and @may_advance_by(@at) <= earlier.may_advance_by(@at)
    and (@motion == earlier.motion or (@motion == :stopped and earlier.motion == :running))
}

pub proof fn reaches_no_further(tracker: Tracker, earlier: Tracker, time: MonotonicTime) {
  claim if tracker.is_within(earlier) and time >= tracker.at {
    tracker.may_fetch_by(time) <= earlier.may_fetch_by(time)
  }

  spec (gone, left) = ((tracker.at - earlier.at).micros(), (time - tracker.at).micros())
  prove earlier.fastest * (time - earlier.at).micros()
    == earlier.fastest * gone + earlier.fastest * left
}

// Whether the range stays too narrow, until then, for a counter to fit two laps.
pub spec fn Tracker.knows_laps_until(self, time: MonotonicTime) -> Bool {
  micros = if @motion == :running { (time - @at).micros() } else { 0 }
  width = @may_advance_by(@at) - @low + (@fastest - @slowest) * micros
  width <= (@specs.buffer - @specs.counter_step - @specs.fetch_delay) * one_frame
}

pub proof fn knows_laps_earlier(tracker: Tracker, time: MonotonicTime, later: MonotonicTime) {
  claim if time <= later and tracker.knows_laps_until(later) { tracker.knows_laps_until(time) }
}

spec fn bursts_for(frames: Int, burst: Length) -> Int { (frames + burst - 1) / burst * burst }

// Whether it knows of all the progress that `earlier` did.
pub spec fn Tracker.is_past(self, earlier: Tracker) -> Bool {
  @specs == earlier.specs
    and @surely_played() >= earlier.surely_played()
    and @surely_fetched() >= earlier.surely_fetched()
}

proof fn stays_past(tracker: Tracker, earlier: Tracker) {
  claim if tracker.specs == earlier.specs
      and tracker.surely_advanced() >= earlier.surely_advanced()
      and tracker.counter >= earlier.counter
      and (tracker.motion != :unstarted or earlier.motion == :unstarted) {
    tracker.is_past(earlier)
  }
}

pub proof fn has_surely_fetched(tracker: Tracker, truth: Truth) {
  claim if tracker.follows(truth) { tracker.surely_fetched() <= truth.fetched }
}

// A tracker stays right for as long as the card is left to itself.
pub proof fn keeps_following(tracker: Tracker, truth: Truth, next: Truth) {
  claim if tracker.follows(truth) and truth.may_move_to(next) { tracker.follows(next) }

  // The range's ends move at the card's slowest and fastest speeds.
  spec (gone, more) = ((truth.clock - tracker.at).micros(), (next.clock - truth.clock).micros())
  prove tracker.slowest * (next.clock - tracker.at).micros()
    == tracker.slowest * gone + tracker.slowest * more
  prove tracker.fastest * (next.clock - tracker.at).micros()
    == tracker.fastest * gone + tracker.fastest * more

  // The counter never goes back.
  prove if next.specs == truth.specs and next.fetched >= truth.fetched {
    next.count() >= truth.count()
  }
}

// The counter trails the fetching by at most a step less a burst, and always shows whole steps.
proof fn counter_trails(truth: Truth) {
  spec specs = truth.specs

  claim if truth.fetched >= 0 and truth.fetched % specs.burst == 0 {
    0 <= truth.fetched - truth.count() <= specs.counter_step - specs.burst
      and truth.count() % specs.buffer % specs.counter_step == 0
  }

  if truth.fetched >= 0 and truth.fetched % specs.burst == 0 {
    remainder_of_multiples(truth.fetched, specs.counter_step, specs.burst)
  }
}

proof fn remainder_of_multiples(n: Int, divisor: Int, unit: Int) {
  require n >= 0, divisor > 0, unit > 0, n % unit == 0, divisor % unit == 0
  claim n % divisor % unit == 0 and n % divisor <= divisor - unit

  multiply_both_sides(divisor, divisor / unit * unit, n / divisor)
}
