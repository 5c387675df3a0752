import ../card { Card, silent }
import ../simulator { Bench, SimulatedCard }
import ../tests/playback { plain_audio }

const small = Specs { rate: 1000, buffer: 16, fifo: 4, burst: 4, fetch_delay: 0, counter_step: 4 }

with Card, Bench = SimulatedCard(small)

fn new_ring() -> (Ring, Device) {
  var device = Device(small, proof_only([]))
  ring = Ring(edit device, small)
  (ring, device)
}

// Plays the buffer once, and draws it.
fn picture() -> Text {
  Card.reset()
  Bench.record()
  _ = Card.start()
  Bench.sleep(12ms)
  Bench.take_recording().map(frame => if frame == silent { "." } else { "#" }).join("")
}

test "a new ring is silent" {
  (ring, _) = new_ring()
  expect picture() == "................"
  expect ring.sound_between(0, 160) == 0 and ring.first_sound(0, 16) is none
}

test "writing and erasing wrap around the end" {
  var (ring, device) = new_ring()
  ring.write(edit device, 24, plain_audio(3))
  ring.write(edit device, 27, plain_audio(11))
  expect picture() == "######..########"
  expect ring.sound_between(0, 8) == 6 and ring.sound_between(4, 44) == 2 * 14 + 6

  ring.erase(edit device, 24, 28)
  ring.erase(edit device, 30, 38)
  expect picture() == "............##.."
  expect ring.sound_between(0, 16) == 2 and ring.first_sound(16, 30) == 28
}

test "a whole lap can be written from the middle" {
  var (ring, device) = new_ring()
  ring.write(edit device, 4, plain_audio(16))
  expect picture() == "################" and ring.sound_between(8, 24) == 16
  ring.erase(edit device, 4, 20)
  expect picture() == "................" and ring.sound_between(8, 24) == 0
}
