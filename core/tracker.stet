// Works out where the card is, from its counter and its timestamps.
//
// It keeps a range that holds the true playing position. As time passes, the range's ends move at
// the slowest and the fastest speed that the specs allow, and each reading cuts it down to what
// fits that reading. Whatever has to be safe uses an end of the range, and never the estimate.
//
// The range is of where the card was on a tick of the clock, and a call may come up to a
// microsecond later. Allowing for that costs the same however often the card is read. Only a start
// or a stop adds doubt that lasts.
//
// Positions here count all the frames since the card's reset, and don't wrap.
//
// Everything in this file runs. A bound on the card's position says `least` or `most` in its name.
// One that says `surely` or `may` is a spec function, which only checks the code. Those are in
// tracker_terms.stet, which has a key to the pairs.

part tracker_terms

import ../card { Interrupt, Length, Offset, Reading, Specs }
import ./truth { Truth, least_speed, most_speed }

// A position in units of 2^-32 frames, so that frequent readings lose nothing to rounding.
type Phase = i128

const one_frame: Phase = 1 << 32
const trillion: i128 = 1_000_000_000_000

pub type Motion = unstarted | running | stopped

// Why a reading was refused: no card that keeps to its specs could give it, or it fits several
// laps.
pub type Doubt = impossible | ambiguous

pub type Tracker {
  pub readonly specs: Specs,
  // How far the card may play in a microsecond.
  slowest: Phase,
  fastest: Phase,
  pub readonly motion: Motion = :unstarted,
  // At this tick, the card was between `low` and `high`, inclusive. If it has started since, they
  // say where it would have been had it run all along, and if it has stopped, where it stopped.
  pub readonly at: MonotonicTime,
  low: Phase = 0,
  high: Phase = 0,
  // It had got at least this far when it was last started.
  started_from: Phase = 0,
  // The last counter that was read, with its laps added back.
  counter: Int = 0,
  // When the card was last stopped or reset.
  pub readonly stopped_at: MonotonicTime,
}
  claim 0 <= @slowest < @fastest and @low <= @high and @counter >= 0
  claim 0 <= @started_from <= @low + if @motion == :running { @fastest } else { 0 }
  claim @slowest == least_speed(@specs) and @fastest == most_speed(@specs)
  claim @counter % @specs.burst == 0
  claim if @motion == :unstarted { @high == 0 and @counter == 0 }

// Begins to track a card that has just been reset.
pub fn Tracker.new(specs: Specs, at: MonotonicTime) -> Tracker {
  // The speeds are rounded outward.
  claim result.slowest * trillion <= one_frame * specs.rate * (1_000_000 - specs.drift_ppm)
  claim result.fastest * trillion >= one_frame * specs.rate * (1_000_000 + specs.drift_ppm)

  Tracker {
    specs,
    slowest: slowest_speed(specs),
    fastest: fastest_speed(specs),
    at,
    stopped_at: at,
  }
}

pub fn Tracker.start(edit self, at: MonotonicTime) {
  require @motion != :running
  claim @is_past(old self)

  // A card starts from 0, or from wherever it stopped.
  claim every truth: Truth {
    every next: Truth {
      if (old self).follows(truth) and truth.may_start_as(next) and next.clock == at {
        @follows(next)
      }
    }
  }

  @motion = :running
  @at = at
  @started_from = @low
  @low -= @fastest
}

// Notes that the card stopped at the last reading, which may have been at any moment of its tick.
pub fn Tracker.stop(edit self) {
  require @motion == :running
  proved require @fits_counter()
  claim @motion == :stopped and @is_within(old self)
  claim @is_past(old self) and @surely_advanced() >= (old self).surely_advanced()
  claim every truth: Truth {
    if (old self).has_just_read(truth) { @follows(truth.stopped()) }
  }

  // The counter was latched just as the card stopped, so rounding doesn't blur what it says.
  prove every truth: Truth {
    if @has_just_read(truth) { @counter_low() <= truth.phase <= @counter_high() }
  } by {
    counter_trails(truth)
  }

  low = max(@least_phase(), @counter_low())
  high = min(@most_phase(@at), @counter_high())
  @low = low
  @high = high
  @motion = :stopped
  @stopped_at = @at
}

pub fn Tracker.observe(edit self, reading: Reading) fails Doubt {
  claim @is_past(old self) by { stays_past(self, old self) }

  claim if (old self).knows_laps_until(reading.at) { never fails :ambiguous }
  claim if succeeds { @at == reading.at and @is_within(old self) }
  claim if succeeds and @motion == :running { @fits_counter() }
  claim if succeeds { @surely_played() >= (old self).surely_plays_by(reading.at) }

  // An honest card is never blamed, and never slips out of the range.
  claim every truth: Truth {
    if (old self).follows(truth) and truth.may_show(reading) {
      fails :ambiguous or (succeeds and @has_just_read(truth))
    }
  }

  prove every truth: Truth {
    if truth.specs == @specs and truth.fetched >= 0 and truth.fetched % @specs.burst == 0 {
      0 <= truth.fetched - truth.count() <= @specs.counter_step - @specs.burst
        and truth.count() % @specs.buffer % @specs.counter_step == 0
    }
  } by {
    counter_trails(truth)
  }

  if reading.at < @at { fail :impossible }
  @advance(reading.at)
  if @motion == :unstarted { return }

  // The true count is among those that `unwrap` chooses from.
  prove every truth: Truth {
    if (old self).follows(truth) and truth.clock == reading.at {
      @surely_played() - @counter_lag() <= truth.count() <= @may_have_played() + @specs.fifo
    }
  }

  @counter = @unwrap(reading.counter)
  @narrow(@counter_low() - @most_since_tick(), @counter_high())
  if reading.interrupt is some(interrupt) { @observe_interrupt(interrupt) }
}

// An interrupt marks the very moment of a step, so it says far more than the counter does.
fn Tracker.observe_interrupt(edit self, interrupt: Interrupt) fails Doubt {
  claim @high <= old @high and not fails :ambiguous
  claim every truth: Truth {
    if (old self).has_just_read(truth) and truth.may_report(interrupt) {
      succeeds and @follows(truth)
    }
  }

  if interrupt.at > @at { fail :impossible }

  // If its fetch may be from before a stop or a reset, its age doesn't say how far the card has
  // played since. Otherwise the card must have run from then until now.
  if interrupt.at - @stopped_at <= @specs.interrupt_latency { return }
  if @motion != :running { fail :impossible }

  // The fetch fell between two ticks of the clock, which adds up to a microsecond either way.
  age = (@at - interrupt.at).micros()
  least_since = @slowest * age - @fastest
  most_age = age + @specs.interrupt_latency.micros() + 1
  most_since = phase_of(@specs.fetch_delay) + @fastest * most_age

  // The ones after it may have been merged away for a whole lap, and then its own lap is unknown.
  if most_since + @most_since_tick() >= phase_of(@specs.buffer) { return }

  fetched = @counter - (@counter - interrupt.counter).floor_mod(@specs.buffer)

  // Less than a lap has passed, so this is the very fetch that raised it.
  prove every truth: Truth {
    if @has_just_read(truth) and truth.may_report(interrupt) {
      fetched == truth.fetched_at_interrupt
    }
  }

  due = phase_of(fetched - @specs.fifo)
  @narrow(due + least_since, due + most_since)
}

fn Tracker.advance(edit self, to: MonotonicTime) {
  require to >= @at

  micros = @running_micros(to)
  @low += @slowest * micros
  @high += @fastest * micros
  @at = to
}

fn Tracker.running_micros(self, until: MonotonicTime) -> Int {
  if @motion == :running { (until - @at).micros() } else { 0 }
}

// How far the card may have played between a tick and a call that gives its time.
fn Tracker.most_since_tick(self) -> Phase {
  if @motion == :running { @fastest } else { 0 }
}

// The card had got at least this far by the last reading.
fn Tracker.least_phase(self) -> Phase {
  claim result == @surely_advanced()

  max(@low, @started_from)
}

// It gets no further than this for as long as the clock reads that time.
fn Tracker.most_phase(self, time: MonotonicTime) -> Phase {
  claim result == @may_advance_by(time)

  @high + @fastest * @running_micros(time) + @most_since_tick()
}

// The first and the last position at which the card could show the last counter.
fn Tracker.counter_low(self) -> Phase { phase_of(@counter - @specs.fifo) }
fn Tracker.counter_high(self) -> Phase { phase_of(@counter + @counter_lag() + 1) - 1 }

// The most that the counter can trail the playing position by. It's negative if the FIFO is so
// deep that the counter always leads.
fn Tracker.counter_lag(self) -> Int { @specs.counter_step - @specs.burst - @specs.least_held() }

// Adds the laps back to a counter. They come from the time that has passed, since interrupts may be
// merged and can't be counted.
fn Tracker.unwrap(self, counter: Offset) -> Int fails Doubt {
  // Of all the counts that this reading could stand for, the result is the only one in reach.
  claim if succeeds { result % @specs.buffer == counter and result >= @counter }
  claim if succeeds { result % @specs.burst == 0 }
  claim if succeeds {
    every count: Int {
      if count % @specs.buffer == counter
          and count >= @counter
          and @surely_played() - @counter_lag() <= count <= @may_have_played() + @specs.fifo {
        result == count
      }
    }
  }

  least = max(@counter, @least_played() - @counter_lag())
  most = @most_played() + @specs.fifo
  first = least + (counter - least).floor_mod(@specs.buffer)
  is_possible = counter < @specs.buffer and counter % @specs.counter_step == 0
  if not is_possible or first > most { fail :impossible }
  if first + @specs.buffer <= most { fail :ambiguous }
  first
}

fn Tracker.narrow(edit self, low: Phase, high: Phase) fails Doubt {
  if max(@low, low) > min(@high, high) { fail :impossible }
  @low = max(@low, low)
  @high = min(@high, high)
}

// The card had finished at least this many frames at the last reading.
pub fn Tracker.least_played(self) -> Int {
  claim result == @surely_played()

  whole_frames(@least_phase())
}

// It had finished at most this many.
pub fn Tracker.most_played(self) -> Int {
  claim result == @may_have_played()

  whole_frames(@most_phase(@at))
}

// How many frames the last counter shows to have been played, even if the card has died.
pub fn Tracker.shown_played(self) -> Int { max(@counter - @specs.fifo, 0) }

// The best guess at how many frames have been played. A new reading may lower it.
pub fn Tracker.estimate(self) -> Int {
  claim @surely_played() <= result <= @may_have_played() and result <= @surely_fetched()
  claim every truth: Truth {
    if @allows(truth, @at) { result <= truth.fetched }
  }

  min(whole_frames((@least_phase() + @most_phase(@at)) / 2), @least_fetched())
}

// The card has certainly fetched every frame before this one.
pub fn Tracker.least_fetched(self) -> Int {
  claim result >= @counter and result == @surely_fetched()
  claim every truth: Truth {
    if @allows(truth, @at) { result <= truth.fetched }
  }

  if @motion == :unstarted { return 0 }
  max(@counter, (@least_played() + @specs.least_held()).round_up(@specs.burst))
}

// The card certainly won't have fetched this frame by the given time, unless it's started first.
pub fn Tracker.most_fetched(self, time: MonotonicTime) -> Int {
  claim every truth: Truth {
    if @allows(truth, time) { truth.fetched <= result }
  }

  claim result == @may_fetch_by(time)

  if @motion == :unstarted { return 0 }
  played = whole_frames(@most_phase(time))
  (played + @specs.fifo) / @specs.burst * @specs.burst
}

// The card certainly hadn't fetched this frame when it was last read. A burst may be due, and the
// counter still show that it hasn't come.
pub fn Tracker.most_fetched_at_reading(self) -> Int {
  claim result == @may_have_fetched()

  min(@most_fetched(@at), @counter + @specs.counter_step - @specs.burst)
}

// The last time at which a running card certainly hasn't fetched this frame, or the time of the
// last reading if that has passed.
pub fn Tracker.unfetched_until(self, frame: Int) -> MonotonicTime {
  require frame >= 0
  claim result == @at or @may_fetch_by(result) <= frame

  burst_end = frame / @specs.burst * @specs.burst + @specs.burst
  distance = phase_of(burst_end - @specs.fifo) - 1 - @most_phase(@at)
  @at + Int(max(distance, 0) / @fastest) * 1us
}

// The first time at which a running card may have played this many frames.
pub fn Tracker.earliest_time_of(self, count: Int) -> MonotonicTime {
  require count > @most_played()
  claim if @motion == :running { @may_reach_at(count, result) }

  @at + time_to_cover(phase_of(count) - @most_phase(@at), @fastest)
}

// The first time at which a running card has certainly played this many frames.
pub fn Tracker.latest_time_of(self, count: Int) -> MonotonicTime {
  require count > @least_played()
  claim result >= @at
  claim if @motion == :running { @surely_reaches_at(count, result) }

  @at + time_to_cover(phase_of(count) - @low, @slowest)
}

// Until this time, the range stays narrow enough for a running card's counter to fit just one lap.
pub fn Tracker.laps_known_until(self) -> MonotonicTime {
  claim result <= @at or @knows_laps_until(result)

  widest = phase_of(@specs.buffer - @specs.fifo - @counter_lag() - 1)
  @at + Int((widest - (@most_phase(@at) - @low)) / (@fastest - @slowest)) * 1us
}

// Until this time, the counter can't have come round to where it was last read. After that, a card
// that has stopped could pass for one that has played a lap.
pub fn Tracker.within_lap_until(self) -> MonotonicTime {
  @unfetched_until(@counter + @specs.buffer - 1)
}

// The most frames that a card can finish in this time.
pub fn most_frames_in(specs: Specs, time: Duration) -> Int {
  whole_frames(fastest_speed(specs) * time.micros()) + 1
}

fn slowest_speed(specs: Specs) -> Phase {
  one_frame * specs.rate * (1_000_000 - specs.drift_ppm) / trillion
}

fn fastest_speed(specs: Specs) -> Phase {
  one_frame * specs.rate * (1_000_000 + specs.drift_ppm) / trillion + 1
}

// This is rounded up to a whole tick.
fn time_to_cover(distance: Phase, speed: Phase) -> Duration {
  Int((distance + speed - 1) / speed) * 1us
}

fn phase_of(frames: Int) -> Phase { one_frame * frames }
fn whole_frames(phase: Phase) -> Int { Int(phase / one_frame) }
