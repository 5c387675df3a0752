// A small media player on the simulated card. It plays a tone, turns it down at once, pauses,
// runs dry and seeks both ways, and prints what the driver says at each step.

import math { tau }
import playhead { Driver, SeekTarget }
import playhead/card { Card, Frame }
import playhead/simulator { Bench, Quirks, SimulatedCard }

// Stands in for a decoder, which can start from any frame.
fn tone(from: Int, count: Size, volume: F64) -> List<Frame> {
  List.filled_by(count, i => {
    level = volume * (tau * 440.0 * F64(from + i) / 48_000.0).sin()
    sample = i16((level * 32_767.0).to_int_clamped(-32_767, 32_767))
    Frame { left: sample, right: sample }
  })
}

unique type Player {
  driver: Driver,
  // Add this to any of the driver's frame numbers to get the place in the media.
  offset: Int = 0,
}

fn Player.refill(edit self, volume: F64) {
  status = @driver.poll()
  if @driver.queue(tone(status.queued + @offset, status.room, volume)).underrun is some(gap) {
    frame = gap.frame + @offset
    Console.print("  before frame {frame}: {gap.silence} silent, {gap.repeated} repeated")
  }
}

fn Player.play_for(edit self, time: Duration, volume: F64) {
  end = Card.now() + time
  var refills = 0
  while Card.now() < end {
    @refill(volume)
    refills += 1
    Bench.sleep_until(min(@driver.poll().wake?.to_refill else end, end))
  }

  @report("played {time} on {refills} refills")
}

// The driver's position never moves backward, so after a seek back its numbers aren't the media's.
fn Player.skip_to(edit self, frame: SeekTarget, volume: F64) {
  @offset = frame - @driver.seek(frame)
  @report("skipped to {frame / 48_000 * 1s}")
  @refill(volume)
  @driver.play()
}

fn Player.report(edit self, event: Str) {
  status = @driver.poll()
  Console.print("{event.pad_end(32)} frame {status.position + @offset} ± {status.uncertainty}")
}

fn main() {
  with Card, Bench = SimulatedCard(quirks: Quirks { drift_ppm: 60 }) {
    var player = Player { driver: Driver.open() }
    player.refill(0.8)
    player.driver.play()
    player.play_for(10s, 0.8)
    Console.print("  the card is really at frame {Bench.played()}")

    // Replacing what's queued makes the new volume heard in 17 ms, and not after up to 341.
    taken = player.driver.take_back(player.driver.poll().rewritable)
    player.report("took back {taken} frames")
    player.play_for(2s, 0.2)

    player.driver.pause()
    Bench.sleep(1m)
    player.report("paused for a minute")
    player.driver.play()

    // The network stalls. There's nothing to queue, but the player still polls when it's asked to.
    back_at = Card.now() + 2s
    while Card.now() < back_at {
      Bench.sleep_until(min(player.driver.poll().wake?.to_poll else back_at, back_at))
    }

    player.report("had no audio for 2s")
    player.play_for(1s, 0.2)

    Bench.sleep(1s)
    player.report("froze for 1s")
    player.play_for(1s, 0.2)

    // The listener picks a chapter, and then goes back to an earlier one.
    player.skip_to(10 * 60 * 48_000, 0.2)
    player.play_for(1s, 0.2)
    player.skip_to(10 * 48_000, 0.2)
    player.play_for(1s, 0.2)
  }
}
