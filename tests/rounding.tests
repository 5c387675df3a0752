// Calls at chosen moments between two ticks of the clock, on a card that a user might provide.

import ../card { Card, Frame, Offset, Reading, Specs }
import ../playhead { Driver }

pub port TrueTime {
  advance_to(nanos: Int)
  kill_card()
}

// Its crystal is perfect, its calls take no time and it raises no interrupts.
pub type RoundingCard {
  model: Specs = Specs {},
  // How many frames play between there being room for a burst and its fetch.
  fetch_delay: Int = 0,
  // A dead card fills its FIFO, and plays nothing.
  is_dead: Bool = false,
  nanos: Int = 0,
  nanos_played: Int = 0,
  is_started: Bool = false,
  is_running: Bool = false,
}

pub fn RoundingCard.new() -> RoundingCard { RoundingCard {} }

pub RoundingCard is TrueTime {
  fn advance_to(edit self, nanos: Int) {
    if @is_running and not @is_dead { @nanos_played += nanos - @nanos }
    @nanos = nanos
  }

  fn kill_card(edit self) { @is_dead = true }
}

pub RoundingCard is Card {
  fn specs(self) -> Specs { @model }
  fn now(self) -> MonotonicTime { @clock() }

  fn reset(edit self) {
    @is_started = false
    @is_running = false
    @nanos_played = 0
  }

  fn start(edit self) -> MonotonicTime {
    @is_started = true
    @is_running = true
    @clock()
  }

  fn stop(edit self) -> Reading {
    @is_running = false
    @latch()
  }

  fn read(edit self) -> Reading { @latch() }
  fn write(edit self, _offset: Offset, _frames: [Frame]) {}
  fn write_silence(edit self, _offset: Offset, _count: Size) {}
}

// What the clock reads at first.
pub fn start_time() -> MonotonicTime { MonotonicTime.distant_past() + 24h }

fn RoundingCard.clock(self) -> MonotonicTime { start_time() + @nanos / 1000 * 1us }

fn RoundingCard.latch(self) -> Reading {
  played = @nanos_played * @model.rate / 1_000_000_000
  reach = if @is_started { max(played - @fetch_delay, 0) + @model.fifo } else { 0 }
  counter = reach / @model.counter_step * @model.counter_step % @model.buffer
  Reading { counter, at: @clock() }
}

with Card, TrueTime = RoundingCard {}

fn filled() -> Driver {
  var driver = Driver.open()
  expect driver.queue(List.filled(16_384, Frame { left: 1, right: 1 })).count == 16_384
  driver
}

fn play_between(edit driver: Driver, start_nanos: Int, stop_nanos: Int) {
  TrueTime.advance_to(start_nanos)
  driver.play()
  TrueTime.advance_to(stop_nanos)
  driver.pause()
}

fn expect_to_hear(edit driver: Driver, frame: Int) {
  status = driver.poll()
  expect (status.position - frame).abs() <= status.uncertainty
}

test "a burst that's fetched between the last tick and a pause isn't taken back" {
  var driver = filled()
  play_between(edit driver, 0, 1_333_900)

  // The card has played 64 frames, and fetched 320.
  expect driver.poll().rewritable == 16_064
  expect driver.take_back(16_384) == 16_064
}

test "a pause between ticks doesn't get the card blamed" {
  var driver = filled()
  play_between(edit driver, 0, 1_000_900)
  TrueTime.advance_to(2_000_000)
  driver.play()
  TrueTime.advance_to(6_332_500)
  expect Card.read().counter == 512
  expect_to_hear(edit driver, 256)
}

test "a start between ticks doesn't get a card with no drift blamed" {
  with Card, TrueTime = RoundingCard { model: Specs { drift_ppm: 0 }, fetch_delay: 8 } {
    var driver = filled()
    TrueTime.advance_to(900)
    driver.play()
    TrueTime.advance_to(16_167_000)
    expect Card.read().counter == 512
    expect_to_hear(edit driver, 775)
  }
}

test "the position holds through a thousand runs that are longer than the clock says" {
  var driver = filled()
  for k in 0..1000 {
    play_between(edit driver, 200_000 * k, 200_000 * k + 100_900)
  }

  expect_to_hear(edit driver, 4843)
}

test "the position holds through a thousand runs that are shorter than the clock says" {
  var driver = filled()
  for k in 0..1000 {
    play_between(edit driver, 200_000 * k + 900, 200_000 * k + 100_000)
  }

  expect_to_hear(edit driver, 4756)
}

test "a dead card is blamed, wherever between ticks it's read" {
  with Card, TrueTime = RoundingCard { is_dead: true } {
    var driver = filled()
    driver.play()
    TrueTime.advance_to(100_000_500)
    expect Card.read().counter == 0
    expect driver.poll() fails :card_out_of_spec
  }
}
