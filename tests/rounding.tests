// Calls at chosen moments between two ticks of the clock.

import ../card { Card, Specs }
import ../playhead { Driver }
import ./exact_card { ExactCard, TrueTime }
import ./playback { loaded, plain_audio }

with Card, TrueTime = ExactCard {}

fn play_between(edit driver: Driver, start_nanos: Int, stop_nanos: Int) {
  TrueTime.advance_to_nanos(start_nanos)
  driver.play()
  TrueTime.advance_to_nanos(stop_nanos)
  driver.pause()
}

fn expect_to_hear(edit driver: Driver, frame: Int) {
  status = driver.poll()
  expect (status.position - frame).abs() <= status.uncertainty
}

test "a burst that's fetched between the last tick and a pause isn't taken back" {
  var driver = loaded(plain_audio(16_384))
  play_between(edit driver, 0, 1_333_900)

  // The card has played 64 frames, and fetched 320.
  expect driver.poll().rewritable == 16_064
  expect driver.take_back(16_384) == 16_064
}

test "a pause between ticks doesn't get the card blamed" {
  var driver = loaded(plain_audio(16_384))
  play_between(edit driver, 0, 1_000_900)
  TrueTime.advance_to_nanos(2_000_000)
  driver.play()
  TrueTime.advance_to_nanos(6_332_500)
  expect Card.read().counter == 512
  expect_to_hear(edit driver, 256)
}

test "a start between ticks doesn't get a card with no drift blamed" {
  with Card, TrueTime = ExactCard { model: Specs { drift_ppm: 0 }, fetch_delay: 8 } {
    var driver = loaded(plain_audio(16_384))
    TrueTime.advance_to_nanos(900)
    driver.play()
    TrueTime.advance_to_nanos(16_167_000)
    expect Card.read().counter == 512
    expect_to_hear(edit driver, 775)
  }
}

test "the position holds through a thousand runs that are longer than the clock says" {
  var driver = loaded(plain_audio(16_384))
  for k in 0..1000 {
    play_between(edit driver, 200_000 * k, 200_000 * k + 100_900)
  }

  expect_to_hear(edit driver, 4843)
}

test "the position holds through a thousand runs that are shorter than the clock says" {
  var driver = loaded(plain_audio(16_384))
  for k in 0..1000 {
    play_between(edit driver, 200_000 * k + 900, 200_000 * k + 100_000)
  }

  expect_to_hear(edit driver, 4756)
}

test "a dead card is blamed, wherever between ticks it's read" {
  with Card, TrueTime = ExactCard { is_dead: true } {
    var driver = loaded(plain_audio(16_384))
    driver.play()
    TrueTime.advance_to_nanos(100_000_500)
    expect Card.read().counter == 0
    expect driver.poll() fails :card_out_of_spec
  }
}
