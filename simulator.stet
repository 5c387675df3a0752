// A card in software, on a clock of its own. It drifts, fetches late and merges or delays its
// interrupts, as card.stet allows, and tells a test or a demo the truth that a driver can only
// estimate. Only its writes take time, and each lands all at once.

pub module

import random
import ./card { Card, Delay, Frame, Interrupt, Length, Offset, Reading, Specs, silent }

// What's in the buffer at power-on.
const noise = Frame { left: -12_345, right: -12_345 }

pub type Percent = Int where 0 <= it <= 100
pub type Drift = Int where -1_000_000 <= it <= 1_000_000

// How one card behaves. A driver isn't told any of this.
pub data Quirks {
  seed: Int = 0,
  // How fast the crystal really is at first. Beyond the specs' `drift_ppm`, the card is faulty.
  drift_ppm: Drift = 0,
  steps_per_interrupt: Length = 4,
  merged_percent: Percent = 25,
  // How long after its timestamp an interrupt arrives.
  delivery_time: Delay = 0s,
  // How long each write takes to land, while the card plays on.
  write_time: Delay = 0s,
  // Whether calls fall between ticks of the clock, which then rounds down. Each sleep or write ends
  // at a random moment within its last microsecond, so the card may play even in one of 0s.
  rounds_time: Bool = false,
}

// The test bench that the card sits on. Time passes only in a sleep or a write.
pub port Bench {
  sleep(time: Delay)
  sleep_until(time: MonotonicTime)

  // Holds up the next write, as if the driver were preempted just before it.
  stall_next_write(time: Delay)

  // Changes the crystal's speed, as a change of temperature would.
  set_drift(ppm: Drift)

  // How many frames the card has finished playing since its reset, and how many it has fetched.
  played() readonly -> Int
  fetched() readonly -> Int

  // Begins to keep every frame that the card fetches.
  record()

  // Returns the frames that were recorded since the last call.
  take_recording() -> List<Frame>
}

pub type SimulatedCard {
  model: Specs,
  quirks: Quirks,
  rng: random.Rng,
  memory: List<Frame>,
  clock: MonotonicTime,
  // How far the true time is ahead of the clock.
  nanos: Int = 0,
  is_running: Bool = false,
  drift_ppm: Drift,
  // How far it has played, in quadrillionths of a frame.
  progress: i128 = 0,
  fetch_count: Int = 0,
  // How many frames will have been played when the next burst is fetched.
  next_due: Int = 0,
  // The interrupts that no reading has had yet, in the order that they were raised.
  pending: List<Interrupt> = [],
  stall: Duration = 0s,
  is_recording: Bool = false,
  recording: List<Frame> = [],
}

pub fn SimulatedCard.new(specs: Specs = Specs {}, quirks: Quirks = Quirks {}) -> SimulatedCard {
  SimulatedCard {
    model: specs,
    quirks,
    rng: random.new(quirks.seed),
    memory: List.filled(specs.buffer, noise),
    clock: MonotonicTime.distant_past() + 24h,
    drift_ppm: quirks.drift_ppm,
  }
}

pub SimulatedCard is Card {
  fn specs(self) -> Specs { @model }
  fn now(self) -> MonotonicTime { @clock }

  fn reset(edit self) {
    @is_running = false
    @progress = 0
    @fetch_count = 0
    @next_due = 0
  }

  fn start(edit self) -> MonotonicTime {
    @is_running = true
    @fetch_due_bursts()
    @clock
  }

  fn stop(edit self) -> Reading {
    @is_running = false
    @latch()
  }

  fn read(edit self) -> Reading { @latch() }

  fn write(edit self, offset: Offset, frames: [Frame]) {
    @delay_write()
    @memory[offset..offset + frames.size].copy_from(frames)
  }

  fn write_silence(edit self, offset: Offset, count: Size) {
    @delay_write()
    @memory[offset..offset + count].fill(silent)
  }
}

pub SimulatedCard is Bench {
  fn sleep(edit self, time: Delay) { @run_for(time) }
  fn sleep_until(edit self, time: MonotonicTime) { @run_for(max(time - @clock, 0s)) }
  fn stall_next_write(edit self, time: Delay) { @stall = time }
  fn set_drift(edit self, ppm: Drift) { @drift_ppm = ppm }
  fn played(self) -> Int { @play_count() }
  fn fetched(self) -> Int { @fetch_count }
  fn record(edit self) { @is_recording = true }
  fn take_recording(edit self) -> List<Frame> { replace(edit @recording, []) }
}

const quadrillion = 1_000_000_000_000_000

// The frames that are played in a quadrillion nanoseconds, which is a whole number.
fn SimulatedCard.speed(self) -> i128 { i128(@model.rate) * (1_000_000 + @drift_ppm) }

fn SimulatedCard.play_count(self) -> Int { Int(@progress / quadrillion) }

fn SimulatedCard.latch(edit self) -> Reading {
  counter = @fetch_count / @model.counter_step * @model.counter_step % @model.buffer
  Reading { counter, at: @clock, interrupt: @take_arrived() }
}

// Removes the interrupts that have arrived, and returns the latest.
fn SimulatedCard.take_arrived(edit self) -> Interrupt? {
  cutoff = @clock - @quirks.delivery_time
  latest: Interrupt? = @pending.last_where(interrupt => interrupt.at <= cutoff)
  @pending.retain(interrupt => interrupt.at > cutoff)
  latest
}

fn SimulatedCard.delay_write(edit self) {
  time = @quirks.write_time + replace(edit @stall, 0s)
  if time > 0s or @quirks.rounds_time { @run_for(time) }
}

fn SimulatedCard.run_for(edit self, time: Duration) {
  nanos_before = @nanos
  @clock += time
  if @quirks.rounds_time {
    // Rounding does the most harm at the two ends of a microsecond, so those come up often.
    moments = [0, 999, @rng.below(1000)]
    nanos = moments[@rng.below(moments.size)]
    if time > 0s or nanos > @nanos { @nanos = nanos }
  }

  if not @is_running { return }
  @progress += @speed() * (i128(time.micros()) * 1000 + @nanos - nanos_before)
  @fetch_due_bursts()
}

fn SimulatedCard.fetch_due_bursts(edit self) {
  played = @play_count()
  while @next_due <= played {
    due = @next_due
    offset = @fetch_count % @model.buffer
    if @is_recording { @recording.extend(@memory[offset..offset + @model.burst]) }
    @fetch_count += @model.burst
    has_room_at = @fetch_count + @model.burst - @model.fifo
    @next_due = max(due, has_room_at + @rng.below(@model.fetch_delay + 1))

    period = @quirks.steps_per_interrupt * @model.counter_step
    if due > 0 and @fetch_count % period == 0 { @raise_interrupt(due) }
  }
}

// Raises the interrupt for a fetch that was made as the play count reached `played`.
fn SimulatedCard.raise_interrupt(edit self, played: Int) {
  if @rng.below(100) < @quirks.merged_percent { return }

  latency = @rng.below(@model.interrupt_latency.micros() + 1) * 1us
  at = @tick_of(played) + latency

  // One that has arrived hides those before it, so a long sleep needn't keep them.
  if at + @quirks.delivery_time <= @clock { _ = @take_arrived() }
  @pending.push(Interrupt { counter: @fetch_count % @model.buffer, at })
}

// When the play count reached `played`. A card that does everything on ticks waits for the next
// one.
fn SimulatedCard.tick_of(self, played: Int) -> MonotonicTime {
  past_tick = i128(played) * quadrillion - @progress_at_tick()
  per_tick = @speed() * 1000
  tick = @clock + Int(past_tick.floor_div(per_tick)) * 1us
  if @quirks.rounds_time or past_tick % per_tick == 0 { tick } else { tick + 1us }
}

fn SimulatedCard.progress_at_tick(self) -> i128 { @progress - @speed() * @nanos }
