// card.stet's data sheet, in the terms that claims need. None of this is built.
//
// The proofs assume these rules of the card, and nothing else. A rule that's too strict would leave
// real cards out, so there's one for any call that a driver could make, right or wrong.

import ../card { Interrupt, Reading, Specs }
import ./tape { Slot, continues, overwritten }
import ./tracker { Motion }

// What the card has really done since its reset, as of one moment.
pub spec data Truth {
  specs: Specs,
  // The clock's last tick. The moment itself may be up to a microsecond later.
  clock: MonotonicTime,
  motion: Motion = :unstarted,
  // When it was last stopped or reset.
  stopped_at: MonotonicTime,
  // How far it has played, in units of 2^-32 frames.
  phase: Int = 0,
  // While it runs, its phase at that tick. If it has started since, this is where it would have had
  // to be then to get here without a stop, which may be before 0.
  phase_at_tick: Int = 0,
  fetched: Int = 0,
  // How many frames it had fetched when it raised the interrupt that a reading reports.
  fetched_at_interrupt: Int = 0,
  // All that it has fetched, and then one lap of what's in its buffer.
  tape: List<Slot> = [],
}

const one_frame = 1 << 32
const trillion = 1_000_000_000_000

// How far the card may play in a microsecond. Both are rounded outward.
pub spec fn least_speed(specs: Specs) -> Int {
  one_frame * specs.rate * (1_000_000 - specs.drift_ppm) / trillion
}

pub spec fn most_speed(specs: Specs) -> Int {
  one_frame * specs.rate * (1_000_000 + specs.drift_ppm) / trillion + 1
}

// How many frames it has finished playing.
pub spec fn Truth.played(self) -> Int { @phase / one_frame }

// The counter, if it didn't wrap.
pub spec fn Truth.count(self) -> Int { @fetched - @fetched % @specs.counter_step }

pub spec fn Truth.keeps_fifo_rule(self) -> Bool {
  held = @fetched - @played()
  is_full_enough = held > @specs.fifo - @specs.burst - @specs.fetch_delay
  @fetched % @specs.burst == 0 and is_full_enough and held <= @specs.fifo
}

// Whether it has played for no more than a microsecond since the clock's last tick.
pub spec fn Truth.is_within_tick(self) -> Bool {
  @phase_at_tick <= @phase <= @phase_at_tick + most_speed(@specs)
}

// Stands in for the card's state until there is one.
pub spec fn blank(specs: Specs) -> Truth {
  Truth { specs, clock: MonotonicTime.distant_past(), stopped_at: MonotonicTime.distant_past() }
}

// Whether the card could be like this at the end of a `reset`.
pub spec fn Truth.is_reset(self, specs: Specs) -> Bool {
  @specs == specs
    and @motion == :unstarted
    and @stopped_at == @clock
    and @phase == 0
    and @fetched == 0
    and @tape.size == specs.buffer
}

// Whether it could get to `next` by itself.
pub spec fn Truth.may_pass_to(self, next: Truth) -> Bool {
  @may_move_to(next) and @leaves_buffer_to(next)
}

pub spec fn Truth.leaves_buffer_to(self, next: Truth) -> Bool {
  next.tape.size == next.fetched + @specs.buffer and continues(next.tape, @tape, @specs.buffer)
}

// Any time may pass, and its speed may change as it goes. The speed is measured from tick to tick,
// so the rounding doesn't add up over many calls.
pub spec fn Truth.may_move_to(self, next: Truth) -> Bool {
  micros = (next.clock - @clock).micros()
  tick_to_tick = next.phase_at_tick - @phase_at_tick
  plays = least_speed(@specs) * micros <= tick_to_tick <= most_speed(@specs) * micros
    and next.is_within_tick()
    and next.phase >= @phase
    and next.fetched >= @fetched
    and next.keeps_fifo_rule()
  stands_still = next.phase == @phase and next.fetched == @fetched

  next.specs == @specs
    and next.clock >= @clock
    and next.motion == @motion
    and next.stopped_at == @stopped_at
    and if @motion == :running { plays } else { stands_still }
}

// Whether it could be like `next` just as it starts.
pub spec fn Truth.may_start_as(self, next: Truth) -> Bool {
  if @motion == :running { return @may_pass_to(next) }

  next.specs == @specs
    and next.clock >= @clock
    and next.motion == :running
    and next.stopped_at == @stopped_at
    and next.phase == @phase
    and next.is_within_tick()
    and next.fetched >= @fetched
    and next.keeps_fifo_rule()
    and @leaves_buffer_to(next)
}

// Whether it could be like `next` once a write has ended. The card doesn't wait, so nothing is
// assumed of a slot that it fetches while it's being written, or of a write that runs past the end.
pub spec fn Truth.may_write_to(self, next: Truth, offset: Int, slots: [Slot]) -> Bool {
  lap = @specs.buffer
  @may_move_to(next)
    and lap <= @tape.size <= next.tape.size
    and next.tape.size == next.fetched + lap
    and (offset + slots.size > lap or every at in 0..next.tape.size {
      index = at % lap - offset
      if at >= @fetched and 0 <= index < slots.size {
        not (next.fetched <= at < @tape.size) or next.tape[at] == slots[index]
      } else {
        next.tape[at] == if at < @tape.size { @tape[at] } else { next.tape[at - lap].again() }
      }
    })
}

pub spec fn Truth.stopped(self) -> Truth {
  if @motion == :running { Truth { ..self, motion: :stopped, stopped_at: @clock } } else { self }
}

// Whether it could give this reading now.
pub spec fn Truth.may_show(self, reading: Reading) -> Bool {
  reading.at == @clock
    and reading.counter == @count() % @specs.buffer
    and (reading.interrupt is not some(interrupt) or @may_report(interrupt))
}

pub spec fn Truth.may_report(self, interrupt: Interrupt) -> Bool {
  age = (@clock - interrupt.at).micros()
  since_room = @phase_at_tick - (@fetched_at_interrupt - @specs.fifo) * one_frame

  // The fetch may be up to a microsecond after a timestamp that's rounded down. On a card that does
  // everything on ticks, the latency may not begin until the tick after the fetch.
  least_since_room = least_speed(@specs) * age - most_speed(@specs)
  most_age = age + @specs.interrupt_latency.micros() + 1
  most_since_room = @specs.fetch_delay * one_frame + most_speed(@specs) * most_age

  // Nothing is assumed of an interrupt whose fetch came before the last stop or reset.
  is_from_earlier_run = interrupt.at - @stopped_at <= @specs.interrupt_latency
  is_from_this_run = @motion == :running
    and 0 <= @fetched_at_interrupt <= @count()
    and interrupt.counter == @fetched_at_interrupt % @specs.buffer
    and least_since_room <= since_room <= most_since_room
  age >= 0 and (is_from_earlier_run or is_from_this_run)
}

// The rest follows from those rules.

pub spec fn Truth.is_possible(self) -> Bool {
  @fetched >= 0
    and @tape.size == @fetched + @specs.buffer
    and (@motion != :running or (@keeps_fifo_rule() and @is_within_tick()))
}

pub proof fn moves_on(first: Truth, second: Truth, third: Truth) {
  claim if first.may_move_to(second) and second.may_move_to(third) { first.may_move_to(third) }

  spec (gone, more) = ((second.clock - first.clock).micros(), (third.clock - second.clock).micros())
  spec (least, most) = (least_speed(first.specs), most_speed(first.specs))

  // The two legs add up at the slowest speed.
  prove least * (third.clock - first.clock).micros() == least * gone + least * more

  // So they do at the fastest.
  prove most * (third.clock - first.clock).micros() == most * gone + most * more
}

// If a write is over before the card gets to it, and the lap before has been fetched, it changes
// just the slots that it was meant for.
pub proof fn write_lands(truth: Truth, next: Truth, plan: [Slot], from: Int, slots: [Slot]) {
  spec lap = truth.specs.buffer

  claim if truth.is_possible()
      and truth.may_write_to(next, from % lap, slots)
      and from % lap + slots.size <= lap
      and continues(truth.tape, plan, lap)
      and next.fetched <= from <= plan.size
      and from + slots.size <= truth.tape.size {
    continues(next.tape, overwritten(plan, from, slots), lap)
  } by {
    // No other slot that the card fetches meanwhile, or has in its buffer, shares their memory.
    prove every at in truth.fetched..next.tape.size {
      (0 <= at % lap - from % lap < slots.size) == (from <= at < from + slots.size)
    }
  }
}

// Two positions that are at most a lap apart.
pub proof fn same_lap(a: Int, b: Int, lap: Int) {
  require a >= 0, b >= 0, lap > 0, -lap <= a - b <= lap
  claim a % lap - b % lap == a - b
    or a % lap - b % lap == a - b - lap
    or a % lap - b % lap == a - b + lap
}
