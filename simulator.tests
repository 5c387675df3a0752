import random { Rng }
import ./core/tape { Slot, as_audio, silent_slots }
import ./core/tracker { Motion }
import ./core/truth { Truth }
import ./tests/cards { any_quirks, any_specs, any_wait, wander_until }

// One frame takes a millisecond.
const small = Specs {
  rate: 1000,
  buffer: 32,
  fifo: 8,
  burst: 4,
  fetch_delay: 0,
  counter_step: 8,
  interrupt_latency: 0s,
}

fn small_card(merged_percent: Percent = 0) -> SimulatedCard {
  SimulatedCard(small, Quirks { steps_per_interrupt: 1, merged_percent })
}

test "it fetches ahead in bursts, behind a coarse counter" with Card, Bench = small_card() {
  _ = Card.start()
  expect (Bench.played(), Bench.fetched(), Card.read().counter) == (0, 8, 8)
  Bench.sleep(7ms)
  expect (Bench.played(), Bench.fetched(), Card.read().counter) == (7, 12, 8)
  Bench.sleep(21ms)
  expect (Bench.played(), Bench.fetched(), Card.read().counter) == (28, 36, 0)
}

test "a write misses a fetched frame, until the next lap" with Card, Bench = small_card() {
  Bench.record()
  _ = Card.start()
  Card.write_silence(0, 32)
  Bench.sleep(32ms)
  expect Bench.take_recording() == List.filled(8, noise) + List.filled(32, silent)
}

test "a stopped card neither plays nor fetches" with Card, Bench = small_card() {
  _ = Card.start()
  Bench.sleep(5500us)
  _ = Card.stop()
  Bench.sleep(1h)
  expect (Bench.played(), Bench.fetched()) == (5, 12)
  _ = Card.start()
  Bench.sleep(500us)
  expect Bench.played() == 6
}

test "a reading has only the latest interrupt" with Card, Bench = small_card() {
  started = Card.start()
  Bench.sleep(19ms)
  expect Card.read().interrupt == Interrupt { counter: 24, at: started + 16ms }
  expect Card.read().interrupt is none
}

test "an interrupt that's on its way outlives a stop and a reset" {
  quirks = Quirks { steps_per_interrupt: 1, merged_percent: 0, delivery_time: 3ms }
  with Card, Bench = SimulatedCard(small, quirks) {
    started = Card.start()
    Bench.sleep(10ms)
    expect Card.stop().interrupt is none
    Card.reset()
    Bench.sleep(1ms)
    expect Card.read().interrupt == Interrupt { counter: 16, at: started + 8ms }
  }
}

test "some interrupts are merged into later ones" with Card, Bench = small_card(50) {
  _ = Card.start()
  var seen = 0
  for _ in 0..100 {
    Bench.sleep(8ms)
    if Card.read().interrupt is not none { seen += 1 }
  }

  expect 30 < seen < 70
}

test "its crystal drifts, and its FIFO stays within the specs" (seed: Int) {
  with Card, Bench = SimulatedCard(quirks: Quirks { seed, drift_ppm: -100 }) {
    _ = Card.start()
    for _ in 0..1000 {
      Bench.sleep(1ms)
      expect 185 <= Bench.fetched() - Bench.played() <= 256
    }

    expect Bench.played() == 47_995
  }
}

test "its crystal can change speed, and its timestamps follow" with Card, Bench = small_card() {
  started = Card.start()
  Bench.sleep(4ms)
  Bench.set_drift(1_000_000)
  Bench.sleep(3ms)
  expect Bench.played() == 10
  expect Card.read().interrupt == Interrupt { counter: 16, at: started + 6ms }
}

test "an interrupt isn't stamped before its fetch, even behind a delayed burst" (seed: Int) {
  specs = Specs { ..small, burst: 1, fetch_delay: 7, counter_step: 1 }
  with Card, Bench = SimulatedCard(specs, Quirks { seed }) {
    _ = Card.start()
    for _ in 0..100 {
      Bench.sleep(1ms)
      if Card.read().interrupt is some(interrupt) { expect interrupt.at == Card.now() }
    }
  }
}

// It plays 0.768 frames in a microsecond, and each frame raises an interrupt.
fn fast_card(seed: Int, rounds_time: Bool) -> SimulatedCard {
  specs = Specs { ..small, rate: 768_000, burst: 1, counter_step: 1 }
  SimulatedCard(specs, Quirks { seed, steps_per_interrupt: 1, merged_percent: 0, rounds_time })
}

test "only when it's asked to, it plays between calls that give the same time" (seed: Int) {
  rounds_time = each(false, true)
  with Card, Bench = fast_card(seed, rounds_time) {
    started = Card.start()
    var has_played_unseen = false
    for micros in 1..=500 {
      Bench.sleep(1us)
      played = Bench.played()
      Bench.sleep(0s)
      expect Card.read().at == started + micros * 1us
      expect micros * 768 / 1000 <= played <= Bench.played() <= (micros + 1) * 768 / 1000
      if Bench.played() > played { has_played_unseen = true }
    }

    expect has_played_unseen == rounds_time
  }
}

test "only when it's asked to, it rounds an interrupt's timestamp down" (seed: Int) {
  rounds_time = each(false, true)
  with Card, Bench = fast_card(seed, rounds_time) {
    started = Card.start()

    // The third frame ends at 3.9 µs, and the fourth at 5.2.
    Bench.sleep(4us)
    at = started + if rounds_time { 3us } else { 4us }
    expect Card.read().interrupt == Interrupt { counter: 11, at }
  }
}

// All that core/truth.stet asks about a card.
data Snapshot {
  specs: Specs,
  clock: MonotonicTime,
  motion: Motion,
  stopped_at: MonotonicTime,
  progress: i128,
  progress_at_tick: i128,
  fetched: Int,
  // What it has fetched, and then one lap of its buffer.
  frames: List<Frame>,
}

fn SimulatedCard.snapshot(self, stopped_at: MonotonicTime) -> Snapshot {
  offset = @fetch_count % @model.buffer
  motion: Motion = if @is_running {
    :running
  } else if @fetch_count > 0 {
    :stopped
  } else {
    :unstarted
  }

  frames = @recording + @memory[offset..] + @memory[..offset]
  Snapshot {
    specs: @model,
    clock: @clock,
    motion,
    stopped_at,
    progress: @progress,
    progress_at_tick: @progress_at_tick(),
    fetched: @fetch_count,
    frames,
  }
}

// The test writes no frame twice, so one that's the same as a lap before is a repeat.
spec fn Snapshot.slot(self, at: Int) -> Slot {
  frame = @frames.get(at) else return :unknown
  if frame == silent { return :silence }
  if frame == noise { return :unknown }
  if @frames.get(at - @specs.buffer) == frame { :repeat } else { :audio(frame) }
}

spec fn Snapshot.truth(self) -> Truth {
  Truth {
    specs: @specs,
    clock: @clock,
    motion: @motion,
    stopped_at: @stopped_at,
    phase: @progress * (1 << 32) / quadrillion,
    phase_at_tick: (@progress_at_tick * (1 << 32)).floor_div(quadrillion),
    fetched: @fetched,
    tape: range_list(0, @frames.size).map(at => @slot(at)),
  }
}

// A reading doesn't say which lap its interrupt is from.
spec fn shows(truth: Truth, reading: Reading) -> Bool {
  counter = reading.interrupt?.counter else 0
  any lap in 0..=truth.fetched / truth.specs.buffer {
    Truth { ..truth, fetched_at_interrupt: lap * truth.specs.buffer + counter }.may_show(reading)
  }
}

// The proofs say nothing about a card that breaks those rules, so they mustn't be too strict.
test "whatever it's asked to do, it keeps to the rules that the proofs assume" (seed: Int) {
  var rng = random.new(seed)
  specs = any_specs(edit rng)
  quirks = Quirks { ..any_quirks(edit rng, specs), write_time: any_wait(edit rng, specs) / 4 }
  with Card, Bench = SimulatedCard(specs, quirks) {
    Bench.record()
    var stopped_at = Card.now(), serial = 0
    for _ in 0..24 {
      before = Card.snapshot(stopped_at)
      wander_until(edit rng, specs, Card.now() + any_wait(edit rng, specs) / 4)
      offset = rng.below(specs.buffer)
      count = rng.below(specs.buffer - offset + 1)
      match rng.below(12) {
        0 => {
          Card.reset()
          _ = Bench.take_recording()
          stopped_at = Card.now()
          after = Card.snapshot(stopped_at)
          tested claim after.truth().is_reset(specs)
        }
        1..=4 => {
          at = Card.start()
          after = Card.snapshot(stopped_at)
          tested claim before.truth().may_start_as(after.truth()) and after.clock == at
        }
        5 => {
          running = Card.snapshot(stopped_at)
          reading = Card.stop()
          if running.motion == :running { stopped_at = Card.now() }
          after = Card.snapshot(stopped_at)
          tested claim before.truth().may_pass_to(running.truth())
            and shows(running.truth(), reading)
          tested claim after.truth() == running.truth().stopped()
        }
        6 => {
          frames = List.filled_by(count, i => Frame { left: i16(serial + i + 1), right: 0 })
          serial += count
          Card.write(offset, frames)
          after = Card.snapshot(stopped_at)
          tested claim before.truth().may_write_to(after.truth(), offset, as_audio(frames))
        }
        7 => {
          Card.write_silence(offset, count)
          after = Card.snapshot(stopped_at)
          tested claim before.truth().may_write_to(after.truth(), offset, silent_slots(count))
        }
        else => {
          reading = Card.read()
          after = Card.snapshot(stopped_at)
          tested claim before.truth().may_pass_to(after.truth()) and shows(after.truth(), reading)
        }
      }
    }
  }
}
