// Times the driver's calls, including the copy into the card's buffer. The time that the simulator
// spends in a sleep is left out.

import playhead { Driver }
import playhead/card { Card, Frame, Specs }
import playhead/simulator { Bench, Quirks, SimulatedCard }

// Refills after each sleep, which lasts `interval` or else as long as the driver allows.
fn run(name: Str, specs: Specs, length: Duration, interval: Duration?) {
  with Card, Bench = SimulatedCard(specs, Quirks { drift_ppm: 60 }) {
    audio = List.filled(specs.buffer, Frame { left: 1, right: 1 })
    var driver = Driver.open(), busy = 0s, refills = 0
    _ = driver.queue(audio)
    driver.play()

    end = Card.now() + length
    while Card.now() < end {
      started = Clock.monotonic()
      _ = driver.queue(audio)
      wake = driver.poll().wake else panic("the card is playing")
      busy += Clock.monotonic() - started
      refills += 1
      Bench.sleep_until(interval.map(time => Card.now() + time) else wake.to_refill)
    }

    status = driver.poll()
    Console.print("{name}: {status.position} frames in {busy}, ± {status.uncertainty} at the end")
    Console.print("  {refills} refills, {busy.micros() * 1000 / refills} ns each")
    Console.print("  {status.silence} silent, {status.repeated} repeated")
  }
}

fn main() {
  largest = Specs { rate: 768_000, buffer: 1 << 24, burst: 1, counter_step: 1 << 21 }
  run("a day of long sleeps", Specs {}, 24h, none)
  run("an hour, waking each millisecond", Specs {}, 1h, 1ms)
  run("an hour of underruns", Specs {}, 1h, 1s)
  run("the largest card", largest, 5m, none)
  run("the largest card, with underruns", largest, 5m, 1m)
}
