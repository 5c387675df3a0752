// The data sheet's rules, in the terms that the tracker's claims need. None of this is built.

part of tracker

// What a started card has really done.
spec data Truth {
  phase: Int,
  fetched: Int,
  // How many frames it had fetched when it raised its latest interrupt.
  fetched_at_interrupt: Int,
}

// The counter, if it didn't wrap.
spec fn count_of(specs: Specs, truth: Truth) -> Int {
  truth.fetched - truth.fetched % specs.counter_step
}

spec fn keeps_fifo_rule(specs: Specs, truth: Truth) -> Bool {
  held = truth.fetched - truth.phase / one_frame
  is_full_enough = held > specs.fifo - specs.burst - specs.fetch_delay
  truth.fetched % specs.burst == 0 and is_full_enough and held <= specs.fifo
}

// Whether a card that the tracker allows for could be in this state at that time.
spec fn Tracker.allows(self, truth: Truth, time: MonotonicTime) -> Bool {
  micros = if @motion == :running { (time - @at).micros() } else { 0 }
  @motion != :unstarted
    and time >= @at
    and @low + @slowest * micros <= truth.phase <= @high + @fastest * micros
    and @counter <= count_of(@specs, truth)
    and keeps_fifo_rule(@specs, truth)
}

// Whether no card that the tracker allows for has fetched this frame by that time.
pub spec fn Tracker.is_unfetched(self, frame: Int, time: MonotonicTime) -> Bool {
  every truth: Truth {
    if @allows(truth, time) { truth.fetched <= frame }
  }
}

// Whether each such card had fetched all the frames before this one, at the last reading.
pub spec fn Tracker.has_fetched_before(self, frame: Int) -> Bool {
  every truth: Truth {
    if @allows(truth, @at) { frame <= truth.fetched }
  }
}

spec fn Tracker.is_honest(self, reading: Reading, truth: Truth) -> Bool {
  reading.counter == count_of(@specs, truth) % @specs.buffer
    and (reading.interrupt is not some(interrupt)
      or @is_honest_interrupt(interrupt, truth, reading.at))
}

spec fn Tracker.is_honest_interrupt(
  self,
  interrupt: Interrupt,
  truth: Truth,
  now: MonotonicTime,
) -> Bool {
  age = (now - interrupt.at).micros()
  most_age = age + @specs.interrupt_latency.micros() + 1
  since_room = truth.phase - (truth.fetched_at_interrupt - @specs.fifo) * one_frame
  is_from_earlier_run = interrupt.at - @stopped_at <= @specs.interrupt_latency
  is_from_this_run = @motion == :running
    and 0 <= truth.fetched_at_interrupt <= count_of(@specs, truth)
    and interrupt.counter == truth.fetched_at_interrupt % @specs.buffer
    and @slowest * age <= since_room <= @specs.fetch_delay * one_frame + @fastest * most_age
  age >= 0 and (is_from_earlier_run or is_from_this_run)
}

// The counter trails the fetching by at most a step less a burst, and always shows whole steps.
proof fn counter_trails(specs: Specs, truth: Truth) {
  claim if truth.fetched >= 0 and truth.fetched % specs.burst == 0 {
    0 <= truth.fetched - count_of(specs, truth) <= specs.counter_step - specs.burst
      and count_of(specs, truth) % specs.buffer % specs.counter_step == 0
  }

  if truth.fetched >= 0 and truth.fetched % specs.burst == 0 {
    remainder_of_multiples(truth.fetched, specs.counter_step, specs.burst)
  }
}

proof fn remainder_of_multiples(n: Int, divisor: Int, unit: Int) {
  require n >= 0, divisor > 0, unit > 0, n % unit == 0, divisor % unit == 0
  claim n % divisor % unit == 0 and n % divisor <= divisor - unit

  multiply_both_sides(divisor, divisor / unit * unit, n / divisor)
}
