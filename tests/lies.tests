// Sessions on a card that lies. The proofs say little about one, and don't rule out a panic.

import random { Rng }
import ../card { Card, Frame, Interrupt, Offset, Reading, Specs }
import ../playhead { Driver, Timing }
import ../simulator { Bench, SimulatedCard }
import ./cards { any_quirks, any_specs, any_target, any_wait, pick, time_of }
import ./playback { plain_audio }

// Passes each call on to a card, and changes some of its answers.
type Liar { rng: Rng }

Liar is Card {
  fn specs(self) -> Specs { Card.specs() }
  fn now(self) -> MonotonicTime { Card.now() }
  fn reset(edit self) { Card.reset() }
  fn start(edit self) -> MonotonicTime { @shifted(Card.start()) }
  fn stop(edit self) -> Reading { @changed(Card.stop()) }
  fn read(edit self) -> Reading { @changed(Card.read()) }
  fn write(edit self, offset: Offset, frames: [Frame]) { Card.write(offset, frames) }
  fn write_silence(edit self, offset: Offset, count: Size) { Card.write_silence(offset, count) }
}

fn Liar.changed(edit self, reading: Reading) -> Reading {
  Reading {
    counter: @miscounted(reading.counter),
    at: @shifted(reading.at),
    interrupt: reading.interrupt.map(real => {
      Interrupt { counter: @miscounted(real.counter), at: @shifted(real.at) }
    }),
  }
}

fn Liar.miscounted(edit self, counter: Offset) -> Offset {
  specs = Card.specs()
  match @rng.below(40) {
    0 => @rng.below(1 << 24)
    1..=4 => (counter + specs.counter_step * pick(edit @rng, [-1, 1])).floor_mod(specs.buffer)
    else => counter
  }
}

fn Liar.shifted(edit self, time: MonotonicTime) -> MonotonicTime {
  match @rng.below(60) {
    0 => MonotonicTime.distant_past()
    1 => MonotonicTime.distant_future()
    2..=9 => time + any_wait(edit @rng, Card.specs()) * pick(edit @rng, [-1, 1])
    else => time
  }
}

// The simulator panics at a write that runs past the end of its buffer.
test "whatever the card says, nothing panics and the status makes sense" (seed: Int) {
  var rng = random.new(seed)
  specs = any_specs(edit rng)
  timing = Timing { call_time: time_of(specs, rng.below(11)), refill_time: 0s }
  audio = plain_audio(specs.buffer)
  seeks = each(false, true)
  with Card, Bench = SimulatedCard(specs, any_quirks(edit rng, specs)) {
    with Card = Liar { rng: random.new(rng.below(1 << 30)) } {
      var driver = Driver.open(timing)
      for _ in 0..360 {
        {
          match rng.below(12) {
            0 | 1 => driver.play()
            2 => driver.pause()
            3 | 4 => _ = driver.queue(audio[rng.below(audio.size)..])
            5 => _ = driver.take_back(rng.below(audio.size))
            6 | 7 => Bench.sleep(any_wait(edit rng, specs))
            8 => driver.finish()
            9 => if driver.when_heard(driver.position + rng.below(audio.size) - 5)
                is :between(onset) {
              expect onset.earliest <= onset.latest
            }
            else => {
              status = driver.poll()
              expect 0 <= status.position <= status.queued - status.rewritable
              expect 0 <= status.room <= specs.buffer and status.uncertainty >= 0
              if status.drained { expect status.position == status.queued }
            }
          }
        } catch _ {
          if seeks {
            position = driver.position
            expect driver.seek(any_target(edit rng, specs, position)) >= position
          } else {
            driver.restart()
          }
        }
      }
    }
  }
}
