// Cards of many shapes, for the tests to share.

import random { Rng }
import ../card { Card, Specs }
import ../playhead { SeekTarget, Timing }
import ../simulator { Bench, Quirks }

pub fn pick(edit rng: Rng, choices: [Int]) -> Int { choices[rng.below(choices.size)] }

// A small card. Its counter may be finer or much coarser than its FIFO is deep. Its buffer has
// `spare` frames for the application's delays.
pub fn any_specs(edit rng: Rng, spare: Int = 32) -> Specs {
  burst = pick(edit rng, [1, 3, 4, 16])
  fetch_delay = pick(edit rng, [0, 1, 7])
  fifo = burst + fetch_delay + pick(edit rng, [0, 5, 40])
  counter_step = burst * pick(edit rng, [1, 2, 5])
  steps = (4 * (counter_step + fetch_delay) + fifo + spare).ceil_div(counter_step) + rng.below(8)
  Specs {
    rate: pick(edit rng, [1000, 44_100, 48_000, 768_000]),
    drift_ppm: pick(edit rng, [0, 100, 10_000]),
    buffer: steps * counter_step,
    fifo,
    burst,
    fetch_delay,
    counter_step,
    interrupt_latency: pick(edit rng, [0, 20, 3000]) * 1us,
  }
}

// Behavior that the specs allow, often at their very edge.
pub fn any_quirks(edit rng: Rng, specs: Specs) -> Quirks {
  Quirks {
    seed: rng.below(1 << 30),
    drift_ppm: any_drift(edit rng, specs),
    steps_per_interrupt: pick(edit rng, [1, 3, 50]),
    merged_percent: pick(edit rng, [0, 50, 95, 100]),
    delivery_time: time_of(specs, pick(edit rng, [0, 0, 3, specs.buffer])),
    rounds_time: rng.chance(0.5),
  }
}

// A card and a Timing. A call makes at most four writes, and on this card they use up all of its
// time.
pub fn any_setup(edit rng: Rng) -> (Specs, Quirks, Timing) {
  write_frames = pick(edit rng, [0, 1, 3])
  refill_frames = rng.below(19)
  specs = any_specs(edit rng, spare: 3 * 4 * write_frames + refill_frames + 2)
  write_time = time_of(specs, write_frames)
  timing = Timing { call_time: write_time * 4, refill_time: time_of(specs, refill_frames) }
  (specs, Quirks { ..any_quirks(edit rng, specs), write_time }, timing)
}

fn any_drift(edit rng: Rng, specs: Specs) -> Int {
  specs.drift_ppm * pick(edit rng, [-3, -1, 0, 3]) / 3
}

// Sleeps, and sometimes changes the crystal's speed on the way, within its tolerance.
pub fn wander_until(edit rng: Rng, specs: Specs, end: MonotonicTime) {
  if end > Card.now() and rng.chance(0.3) {
    Bench.sleep(rng.below((end - Card.now()).micros()) * 1us)
    Bench.set_drift(any_drift(edit rng, specs))
  }

  Bench.sleep_until(end)
}

// About how long the card takes to play this many frames.
pub fn time_of(specs: Specs, frames: Int) -> Duration { 1s * frames / specs.rate }

// A time that's less than a frame, or some frames, or some laps.
pub fn any_wait(edit rng: Rng, specs: Specs) -> Duration {
  longest = time_of(specs, pick(edit rng, [1, 20, specs.buffer / 2, specs.buffer * 4]))
  rng.below(longest.micros() + 1) * 1us
}

// Mostly a frame that's near the position, on either side. Sometimes it's far off, or at a limit.
pub fn any_target(edit rng: Rng, specs: Specs, position: Int) -> SeekTarget {
  limit = 1_000_000_000_000_000
  if rng.chance(0.05) { return pick(edit rng, [0, rng.below(limit), limit]) }
  reach = pick(edit rng, [1, specs.buffer, 1 << 33])
  (position + rng.below(2 * reach + 1) - reach).clamp(0, limit)
}
