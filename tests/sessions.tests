// Random sessions on random cards. The Listener checks the rules at each step.

import random { Rng }
import ../card { Card, Specs }
import ../playhead { Driver, Status, Timing }
import ../simulator { Bench, Quirks, SimulatedCard }
import ./cards {
  any_quirks, any_setup, any_specs, any_target, any_wait, pick, time_of, wander_until,
}
import ./listener { Listener }
import ./playback { plain_audio, wake_in }

fn any_step(edit rng: Rng, edit listener: Listener, edit driver: Driver) {
  specs = Card.specs()
  match rng.below(14) {
    0 | 1 => driver.play()
    2 => listener.pause(edit driver)
    3 | 4 => _ = listener.queue(edit driver, rng.below(5))
    5 => _ = listener.queue(edit driver, rng.below(specs.buffer * 2))
    6 | 7 | 8 => _ = listener.poll(edit driver)
    9 | 10 => _ = listener.take_back(edit driver, pick(edit rng, [1, 7, specs.buffer]))
    else => wander_until(edit rng, specs, Card.now() + any_wait(edit rng, specs))
  }
}

fn expect_all_is_played(edit listener: Listener, edit driver: Driver) {
  driver.play()
  Bench.sleep(time_of(Card.specs(), Card.specs().buffer * 3))
  expect listener.poll(edit driver).position == listener.first + listener.stream.size
}

// How long a session is, and what's mixed in with the steps of `any_step`.
data Mix {
  steps: Int,
  // On average, these calls take the place of this many steps in 50.
  restarts: Int = 0,
  seeks: Int = 0,
  ends: Int = 0,
  timed_frames: Int = 0,
  // The chance that a restart follows a step.
  restart_chance: F64 = 0.0,
}

fn run_session(seed: Int, mix: Mix) {
  var rng = random.new(seed)
  (specs, quirks, timing) = any_setup(edit rng)
  with Card, Bench = SimulatedCard(specs, quirks) {
    var driver = Driver.open(timing), listener = Listener.new()
    for _ in 0..mix.steps {
      roll = rng.below(50)
      if roll < mix.restarts {
        listener.restart(edit driver)
      } else if roll < mix.restarts + mix.seeks {
        listener.seek(edit driver, any_target(edit rng, specs, driver.position))
      } else if roll < mix.restarts + mix.seeks + mix.ends {
        listener.finish(edit driver)
      } else if roll < mix.restarts + mix.seeks + mix.ends + mix.timed_frames {
        wait_for_any_frame(edit rng, edit listener, edit driver)
      } else {
        any_step(edit rng, edit listener, edit driver)
      }

      listener.listen()
      if rng.chance(mix.restart_chance) { listener.restart(edit driver) }
    }

    expect_all_is_played(edit listener, edit driver)
  }
}

test "whatever an application does, what it's told is what the card plays" (seed: Int) {
  run_session(seed, Mix { steps: 150, restart_chance: each(0.0, 0.05) })
}

test "an application that ends streams and times frames is told what the card plays" (seed: Int) {
  run_session(seed, Mix { steps: 250, restarts: 1, ends: 5, timed_frames: 10 })
}

test "an application that seeks, ahead or back, is told what the card plays" (seed: Int) {
  run_session(seed, Mix { steps: 250, restarts: 1, seeks: 3, ends: 3, timed_frames: 6 })
}

// Times a frame, and may sleep until the last tick before it can begin, or the first when it must
// have.
fn wait_for_any_frame(edit rng: Rng, edit listener: Listener, edit driver: Driver) {
  specs = Card.specs()
  frame = listener.first + listener.stream.size - rng.below(pick(edit rng, [5, specs.buffer]))
  :between(onset) = listener.when_heard(edit driver, frame) else return
  times = [Card.now(), onset.earliest - 1us, onset.latest]
  wander_until(edit rng, specs, times[rng.below(times.size)])
}

test "an application that sleeps as it's told after an end finds the stream drained" (seed: Int) {
  var rng = random.new(seed)
  (specs, quirks, timing) = any_setup(edit rng)
  with Card, Bench = SimulatedCard(specs, quirks) {
    var driver = Driver.open(timing), listener = Listener.new(), is_due = false
    listener.finish(edit driver)
    driver.play()
    for _ in 0..30 {
      status = listener.poll(edit driver)
      wake = wake_in(status)
      expect status.silence == 0 and status.repeated == 0 and wake.to_refill > status.at
      if is_due { expect status.drained }

      is_due = wake.to_refill < wake.to_poll
      if status.drained {
        expect wake.to_refill == wake.to_poll
        listener.pause(edit driver)
        _ = listener.queue(edit driver, rng.below(specs.buffer * 2))
        listener.finish(edit driver)
        driver.play()
      } else {
        wander_until(edit rng, specs, wake.to_refill + timing.refill_time * rng.below(2))
      }
    }
  }
}

// The runs are so short that the clock's rounding is much of their length.
test "however often an application pauses, what it's told is what the card plays" (seed: Int) {
  var rng = random.new(seed)
  (specs, quirks, timing) = any_setup(edit rng)
  longest_run = pick(edit rng, [0, 1, 3, 100])
  with Card, Bench = SimulatedCard(specs, Quirks { ..quirks, rounds_time: true }) {
    var driver = Driver.open(timing), listener = Listener.new()
    for _ in 0..500 {
      _ = listener.queue(edit driver, rng.below(specs.buffer))
      for _ in 0..=rng.below(3) {
        Bench.sleep(rng.below(3) * 1us)
        driver.play()
        Bench.sleep(rng.below(longest_run + 1) * 1us)
        driver.pause()
      }

      _ = listener.take_back(edit driver, listener.poll(edit driver).rewritable)
    }

    expect_all_is_played(edit listener, edit driver)
  }
}

test "after a stall or a long sleep, a call is right or fails, and the driver recovers" (
  seed: Int,
) {
  var rng = random.new(seed)
  (specs, quirks, timing) = any_setup(edit rng)
  seeks = each(false, true)

  // With less drift, losing track would take too long to simulate.
  with Card, Bench = SimulatedCard(Specs { ..specs, drift_ppm: 10_000 }, quirks) {
    var driver = Driver.open(timing), listener = Listener.new()
    for _ in 0..150 {
      stall = if rng.chance(0.2) { any_wait(edit rng, specs) } else { 0s }
      oversleeps = rng.chance(0.02)
      Bench.stall_next_write(stall)
      {
        if oversleeps {
          Bench.sleep(time_of(specs, specs.buffer * rng.below(100)))
          _ = listener.poll(edit driver)
        } else {
          any_step(edit rng, edit listener, edit driver)
        }
      } catch fault {
        expect (fault == :lost_track and oversleeps) or (fault == :too_slow and stall > 0s)
        expect driver.poll() fails again and again == fault
        if seeks {
          listener.seek(edit driver, any_target(edit rng, specs, driver.position))
        } else {
          listener.restart(edit driver)
        }
      }
    }

    Bench.stall_next_write(0s)
    expect_all_is_played(edit listener, edit driver)
  }
}

test "an application that refills at the last moment never runs dry" (seed: Int) {
  var rng = random.new(seed)
  (specs, quirks, timing) = any_setup(edit rng)
  with Card, Bench = SimulatedCard(specs, quirks) {
    var driver = Driver.open(timing), listener = Listener.new()
    _ = listener.queue(edit driver, specs.buffer)
    driver.play()
    for _ in 0..30 {
      status = listener.poll(edit driver)
      wake = wake_in(status)
      expect status.silence == 0 and status.repeated == 0 and wake.to_refill > status.at
      wander_until(edit rng, specs, wake.to_refill + timing.refill_time)
      _ = listener.queue(edit driver, specs.buffer)
    }
  }
}

test "a player that ends each song straight after its last piece has no underrun" (seed: Int) {
  var rng = random.new(seed)
  (specs, quirks, timing) = any_setup(edit rng)
  with Card, Bench = SimulatedCard(specs, quirks) {
    var driver = Driver.open(timing), listener = Listener.new()
    for _ in 0..10 {
      _ = listener.queue(edit driver, specs.buffer)
      driver.play()
      for is_last in [false, true] {
        wake = wake_in(listener.poll(edit driver))
        wander_until(edit rng, specs, wake.to_refill + timing.refill_time)

        read_at = Card.now()
        count = if is_last { rng.below(pick(edit rng, [3, specs.buffer])) } else { specs.buffer }
        expect listener.queue(edit driver, count).underrun is none
        if is_last { wander_until(edit rng, specs, read_at + timing.call_time) }
      }

      listener.finish(edit driver)
      loop {
        status = listener.poll(edit driver)
        expect status.silence == 0 and status.repeated == 0 and status.underrun is none
        if status.drained { break }

        wake = wake_in(status)
        wander_until(edit rng, specs, wake.to_refill + timing.refill_time)
      }

      listener.restart(edit driver)
    }
  }
}

test "an application that takes back all it can has time to replace it" (seed: Int) {
  var rng = random.new(seed)
  (specs, quirks, timing) = any_setup(edit rng)
  with Card, Bench = SimulatedCard(specs, quirks) {
    var driver = Driver.open(timing), listener = Listener.new()
    _ = listener.queue(edit driver, specs.buffer)
    driver.play()
    for _ in 0..30 {
      started = Card.now()
      _ = listener.take_back(edit driver, specs.buffer)
      wander_until(edit rng, specs, started + timing.call_time + timing.refill_time)
      expect listener.queue(edit driver, specs.buffer).underrun is none
    }
  }
}

test "an application that has run dry and polls at the last moment hears no repeats" (seed: Int) {
  var rng = random.new(seed)
  (specs, quirks, timing) = any_setup(edit rng)

  // With less drift, a sleep over a silent buffer would take too long to simulate.
  with Card, Bench = SimulatedCard(Specs { ..specs, drift_ppm: 10_000 }, quirks) {
    var driver = Driver.open(timing), listener = Listener.new()
    driver.play()
    for _ in 0..12 {
      if rng.chance(0.6) { _ = listener.queue(edit driver, rng.below(specs.buffer)) }
      status = listener.poll(edit driver)
      wake = wake_in(status)
      expect status.repeated == 0 and wake.to_poll > status.at
      wander_until(edit rng, Card.specs(), wake.to_poll + timing.refill_time)
    }
  }
}

test "the slowest application that's accepted can keep up" (seed: Int) {
  var rng = random.new(seed)
  specs = any_specs(edit rng)
  with Card, Bench = SimulatedCard(specs, any_quirks(edit rng, specs)) {
    timing = slowest_accepted(specs, refill_time: time_of(specs, rng.below(19)))
    var driver = Driver.open(timing), listener = Listener.new()
    _ = listener.queue(edit driver, specs.buffer)
    driver.play()
    for _ in 0..30 {
      // Each of these sleeps stands for the rest of the call before it.
      Bench.sleep(timing.call_time)
      wake = wake_in(listener.poll(edit driver))
      Bench.sleep(timing.call_time)

      wander_until(edit rng, specs, wake.to_refill)
      Bench.sleep(timing.refill_time)
      expect listener.queue(edit driver, specs.buffer).underrun is none
    }
  }
}

fn slowest_accepted(specs: Specs, refill_time: Duration) -> Timing {
  for frames in reverse 0..specs.buffer {
    timing = Timing { call_time: time_of(specs, frames), refill_time }
    _ = Driver.open(timing) catch _ { continue }
    return timing
  }

  panic("every card here has room for a call that takes no time")
}

// The counter is too coarse to show a delay of less than a step.
test "a card that falls behind can't deceive an application that wakes in time" (seed: Int) {
  var rng = random.new(seed)
  (specs, quirks, timing) = any_setup(edit rng)
  audio = plain_audio(specs.buffer)
  speed_ppm = each(0, rng.below(20_000), rng.below(900_000))
  breaks_at = rng.below(5)
  with Card, Bench = SimulatedCard(specs, quirks) {
    var driver = Driver.open(timing)
    _ = driver.queue(audio)
    driver.play()
    for round in 0..200 {
      {
        _ = driver.queue(audio[rng.below(2) * rng.below(specs.buffer)..])
        status = driver.poll()
        expect status.position <= Bench.fetched() + specs.counter_step
        wake = wake_in(status)

        told = if rng.chance(0.5) { wake.to_refill } else { wake.to_poll }
        end = told + timing.refill_time * rng.below(2)
        if round == breaks_at {
          Bench.sleep(max(end - Card.now(), 0s) * rng.below(3) / 2)
          Bench.set_drift(speed_ppm - 1_000_000)
        }

        Bench.sleep_until(end)
      } catch fault {
        expect fault == :card_out_of_spec and round >= breaks_at
        return
      }
    }

    panic("the card was never blamed")
  }
}

test "a card that dies with any audio unplayed makes a call fail within two laps" (seed: Int) {
  var rng = random.new(seed)
  (specs, quirks, timing) = any_setup(edit rng)
  with Card, Bench = SimulatedCard(specs, quirks) {
    var driver = Driver.open(timing), listener = Listener.new()
    for _ in 0..rng.below(40) { any_step(edit rng, edit listener, edit driver) }
    _ = listener.queue(edit driver, 1 + rng.below(pick(edit rng, [3, specs.buffer])))
    if each(false, true) { listener.finish(edit driver) }
    driver.play()

    // It dies before the last frame has been played in full, and often only just.
    :between(onset) = driver.when_heard(listener.stream.size - 1) else return
    frames_early = rng.below(pick(edit rng, [1, specs.fifo + specs.counter_step, specs.buffer]))
    dies_at = onset.earliest - time_of(specs, frames_early)
    var wake_at = any_timely_wake(edit rng, listener.poll(edit driver), timing)
    while wake_at < dies_at {
      wander_until(edit rng, specs, wake_at)
      wake_at = any_timely_wake(edit rng, listener.poll(edit driver), timing)
    }

    // The last poll may have taken so long that the card got to the end after all.
    Bench.sleep_until(dies_at)
    if listener.has_heard_all() { return }
    Bench.set_drift(-1_000_000)

    deadline = Card.now() + time_of(specs, 2 * specs.buffer)
    while wake_at <= deadline {
      Bench.sleep_until(wake_at)
      status = driver.poll() catch fault {
        expect fault == :card_out_of_spec
        return
      }

      wake_at = any_timely_wake(edit rng, status, timing)
    }

    panic("the card wasn't blamed in time")
  }
}

// A time to wake that keeps to what this status says, and is often the last that does.
fn any_timely_wake(edit rng: Rng, status: Status, timing: Timing) -> MonotonicTime {
  wake = wake_in(status)
  times = [wake.to_refill, wake.to_poll, status.at + any_wait(edit rng, Card.specs())]
  min(times[rng.below(times.size)], wake.to_poll) + timing.refill_time * rng.below(2)
}
