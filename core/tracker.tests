import random
import ../card { Card }
import ../simulator { Bench, Quirks, SimulatedCard }
import ../tests/cards { any_quirks, any_specs, any_wait, wander_until }

fn started() -> Tracker {
  var tracker = Tracker(Card.specs(), Card.now())
  tracker.start(Card.start())
  tracker
}

test "the range always holds the truth, through laps and pauses" (seed: Int) {
  var rng = random.new(seed)
  specs = any_specs(edit rng)
  with Card, Bench = SimulatedCard(specs, any_quirks(edit rng, specs)) {
    var tracker = Tracker(specs, Card.now())
    for _ in 0..200 {
      wander_until(edit rng, specs, Card.now() + any_wait(edit rng, specs))
      expect Bench.fetched() <= tracker.most_fetched(Card.now())

      tracker.observe(Card.read())
      expect tracker.least_played() <= Bench.played() <= tracker.most_played()
      expect tracker.estimate() <= tracker.least_fetched() <= Bench.fetched()

      if tracker.motion != :running {
        tracker.start(Card.start())
      } else if rng.chance(0.1) {
        tracker.observe(Card.stop())
        tracker.stop()
      }
    }
  }
}

test "frequent readings beat the counter's step, with no interrupts at all" {
  with Card, Bench = SimulatedCard(quirks: Quirks { drift_ppm: 60, merged_percent: 100 }) {
    var tracker = started()
    for _ in 0..20_000 {
      Bench.sleep(997us)
      tracker.observe(Card.read())
      expect (tracker.estimate() - Bench.played()).abs() <= 8
    }
  }
}

test "the clock's rounding doesn't add up, however often the card is read" (seed: Int) {
  with Card, Bench = SimulatedCard(Specs { drift_ppm: 0 }, Quirks { seed, rounds_time: true }) {
    var tracker = started()
    for _ in 0..1000 {
      Bench.sleep(100us)
      tracker.observe(Card.read())
      expect tracker.least_played() <= Bench.played() <= tracker.most_played()
      expect tracker.most_played() - tracker.least_played() <= 1
    }
  }
}

test "laps are counted after 20 minutes, but not guessed after two hours" {
  with Card, Bench = SimulatedCard(Specs { burst: 512, fifo: 1024 }) {
    var tracker = started()
    Bench.sleep(20m)
    tracker.observe(Card.read())
    expect tracker.least_played() <= 20 * 60 * 48_000 <= tracker.most_played()
    Bench.sleep(2h)
    expect tracker.observe(Card.read()) fails :ambiguous
  }
}

test "a reading that no card could give is refused" with Card, Bench = SimulatedCard() {
  var tracker = started()
  (counter, wait) = each((4096, 1ms), (100, 0s), (16_384, 0s), (0, -1us))
  expect tracker.observe(Reading { counter, at: Card.now() + wait }) fails :impossible
}

test "an interrupt gives a close estimate after a long sleep" (seed: Int) {
  with Card, Bench = SimulatedCard(quirks: Quirks { seed, drift_ppm: -70, merged_percent: 0 }) {
    var tracker = started()
    Bench.sleep(1m)
    tracker.observe(Card.read())
    expect tracker.most_played() - tracker.least_played() <= 14
    expect (tracker.estimate() - Bench.played()).abs() <= 7
  }
}

test "an interrupt from an earlier lap is ignored" with Card, Bench = SimulatedCard() {
  var tracker = started()
  Bench.sleep(300ms)
  interrupt = Card.read().interrupt
  expect interrupt is not none
  Bench.sleep(400ms)
  tracker.observe(Reading { ..Card.read(), interrupt })
  expect tracker.least_played() <= Bench.played() <= tracker.most_played()
}

test "an interrupt that contradicts the counter is refused" with Card, Bench = SimulatedCard() {
  var tracker = started()
  Bench.sleep(100ms)
  interrupt = Interrupt { counter: 2048, at: Card.now() + each(-1ms, 1us) }
  expect tracker.observe(Reading { ..Card.read(), interrupt }) fails :impossible
}

test "a stopped card's interrupt is ignored for as long as its latency" {
  with Card, Bench = SimulatedCard() {
    var tracker = started()
    Bench.sleep(100ms)
    tracker.observe(Card.stop())
    tracker.stop()
    at = Card.now() + 100us
    Bench.sleep(1s)

    tracker.observe(Reading { ..Card.read(), interrupt: Interrupt { counter: 4608, at } })
    too_late = Interrupt { counter: 4608, at: at + 1us }
    expect tracker.observe(Reading { ..Card.read(), interrupt: too_late }) fails :impossible
  }
}
