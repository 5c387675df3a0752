// A small media player on the simulated card. It plays a tone, turns it down at once, pauses,
// runs dry and seeks, and prints what the driver says at each step.

import math { tau }
import playhead { Driver }
import playhead/card { Card, Frame }
import playhead/simulator { Bench, Quirks, SimulatedCard }

// Stands in for a decoder, which can start from any frame.
fn tone(from: Int, count: Size, volume: F64) -> List<Frame> {
  List.filled_by(count, i => {
    level = volume * (tau * 440.0 * F64(from + i) / 48_000.0).sin()
    sample = i16((level * 32_767.0).to_int_clamped(-32_767, 32_767))
    Frame { left: sample, right: sample }
  })
}

fn refill(edit driver: Driver, volume: F64) {
  status = driver.poll()
  if driver.queue(tone(status.queued, status.room, volume)).underrun is some(gap) {
    Console.print("  before frame {gap.frame}: {gap.silence} silent, {gap.repeated} repeated")
  }
}

fn play_for(edit driver: Driver, time: Duration, volume: F64) {
  end = Card.now() + time
  var refills = 0
  while Card.now() < end {
    refill(edit driver, volume)
    refills += 1
    Bench.sleep_until(min(driver.poll().wake?.to_refill else end, end))
  }

  report(edit driver, "played {time} on {refills} refills")
}

fn report(edit driver: Driver, event: Str) {
  status = driver.poll()
  Console.print("{event.pad_end(32)} frame {status.position} ± {status.uncertainty}")
}

fn main() {
  with Card, Bench = SimulatedCard(quirks: Quirks { drift_ppm: 60 }) {
    var driver = Driver.open()
    refill(edit driver, 0.8)
    driver.play()
    play_for(edit driver, 10s, 0.8)
    Console.print("  the card is really at frame {Bench.played()}")

    // Replacing what's queued makes the new volume heard in 17 ms, and not after up to 341.
    taken = driver.take_back(driver.poll().rewritable)
    report(edit driver, "took back {taken} frames")
    play_for(edit driver, 2s, 0.2)

    driver.pause()
    Bench.sleep(1m)
    report(edit driver, "paused for a minute")
    driver.play()

    // The network stalls. There's nothing to queue, but the player still polls when it's asked to.
    back_at = Card.now() + 2s
    while Card.now() < back_at {
      Bench.sleep_until(min(driver.poll().wake?.to_poll else back_at, back_at))
    }

    report(edit driver, "had no audio for 2s")
    play_for(edit driver, 1s, 0.2)

    Bench.sleep(1s)
    report(edit driver, "froze for 1s")
    play_for(edit driver, 1s, 0.2)

    // The listener picks a chapter. `queued` tells the decoder where to go on, with no offset.
    first = driver.seek(10 * 60 * 48_000)
    report(edit driver, "skipped to {first / 48_000 * 1s}")
    refill(edit driver, 0.2)
    driver.play()
    play_for(edit driver, 1s, 0.2)
  }
}
