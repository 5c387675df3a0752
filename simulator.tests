// One frame takes a millisecond.
const small = Specs {
  rate: 1000,
  buffer: 32,
  fifo: 8,
  burst: 4,
  fetch_delay: 0,
  counter_step: 8,
  interrupt_latency: 0s,
}

fn small_card(merged_percent: Percent = 0) -> SimulatedCard {
  SimulatedCard(small, Quirks { steps_per_interrupt: 1, merged_percent })
}

test "it fetches ahead in bursts, behind a coarse counter" with Card, Bench = small_card() {
  _ = Card.start()
  expect (Bench.played(), Bench.fetched(), Card.read().counter) == (0, 8, 8)
  Bench.sleep(7ms)
  expect (Bench.played(), Bench.fetched(), Card.read().counter) == (7, 12, 8)
  Bench.sleep(21ms)
  expect (Bench.played(), Bench.fetched(), Card.read().counter) == (28, 36, 0)
}

test "a write misses a fetched frame, until the next lap" with Card, Bench = small_card() {
  Bench.record()
  _ = Card.start()
  Card.write_silence(0, 32)
  Bench.sleep(32ms)
  expect Bench.take_recording() == List.filled(8, noise) + List.filled(32, silent)
}

test "a stopped card neither plays nor fetches" with Card, Bench = small_card() {
  _ = Card.start()
  Bench.sleep(5500us)
  _ = Card.stop()
  Bench.sleep(1h)
  expect (Bench.played(), Bench.fetched()) == (5, 12)
  _ = Card.start()
  Bench.sleep(500us)
  expect Bench.played() == 6
}

test "a reading has only the latest interrupt" with Card, Bench = small_card() {
  started = Card.start()
  Bench.sleep(19ms)
  expect Card.read().interrupt == Interrupt { counter: 24, at: started + 16ms }
  expect Card.read().interrupt is none
}

test "an interrupt that's on its way outlives a stop and a reset" {
  quirks = Quirks { steps_per_interrupt: 1, merged_percent: 0, delivery_time: 3ms }
  with Card, Bench = SimulatedCard(small, quirks) {
    started = Card.start()
    Bench.sleep(10ms)
    expect Card.stop().interrupt is none
    Card.reset()
    Bench.sleep(1ms)
    expect Card.read().interrupt == Interrupt { counter: 16, at: started + 8ms }
  }
}

test "some interrupts are merged into later ones" with Card, Bench = small_card(50) {
  _ = Card.start()
  var seen = 0
  for _ in 0..100 {
    Bench.sleep(8ms)
    if Card.read().interrupt is not none { seen += 1 }
  }

  expect 30 < seen < 70
}

test "its crystal drifts, and its FIFO stays within the specs" (seed: Int) {
  with Card, Bench = SimulatedCard(quirks: Quirks { seed, drift_ppm: -100 }) {
    _ = Card.start()
    for _ in 0..1000 {
      Bench.sleep(1ms)
      expect 185 <= Bench.fetched() - Bench.played() <= 256
    }

    expect Bench.played() == 47_995
  }
}

test "its crystal can change speed, and its timestamps follow" with Card, Bench = small_card() {
  started = Card.start()
  Bench.sleep(4ms)
  Bench.set_drift(1_000_000)
  Bench.sleep(3ms)
  expect Bench.played() == 10
  expect Card.read().interrupt == Interrupt { counter: 16, at: started + 6ms }
}

test "an interrupt isn't stamped before its fetch, even behind a delayed burst" (seed: Int) {
  specs = Specs { ..small, burst: 1, fetch_delay: 7, counter_step: 1 }
  with Card, Bench = SimulatedCard(specs, Quirks { seed }) {
    _ = Card.start()
    for _ in 0..100 {
      Bench.sleep(1ms)
      if Card.read().interrupt is some(interrupt) { expect interrupt.at == Card.now() }
    }
  }
}
