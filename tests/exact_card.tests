// A card for tests of exact answers, such as a user might provide. Its crystal is perfect, its
// calls take no time and it raises no interrupts. Time only passes when a test says so, and the
// card's clock rounds it down to a microsecond.

import ../card { Card, Frame, Offset, Reading, Specs }
import ../playhead { Driver, Status }

pub port TrueTime {
  advance_to_nanos(nanos: Int)
  kill_card()
}

pub data ExactCard {
  model: Specs = Specs {},
  // How many frames play between there being room for a burst and its fetch.
  fetch_delay: Int = 0,
  // A dead card fills its FIFO, and plays nothing.
  is_dead: Bool = false,
  nanos: Int = 0,
  nanos_played: Int = 0,
  is_started: Bool = false,
  is_running: Bool = false,
}

pub ExactCard is TrueTime {
  fn advance_to_nanos(edit self, nanos: Int) {
    if @is_running and not @is_dead { @nanos_played += nanos - @nanos }
    @nanos = nanos
  }

  fn kill_card(edit self) { @is_dead = true }
}

pub ExactCard is Card {
  fn specs(self) -> Specs { @model }
  fn now(self) -> MonotonicTime { @clock() }

  fn reset(edit self) {
    @is_started = false
    @is_running = false
    @nanos_played = 0
  }

  fn start(edit self) -> MonotonicTime {
    @is_started = true
    @is_running = true
    @clock()
  }

  fn stop(edit self) -> Reading {
    @is_running = false
    @latch()
  }

  fn read(edit self) -> Reading { @latch() }
  fn write(edit self, _offset: Offset, _frames: [Frame]) {}
  fn write_silence(edit self, _offset: Offset, _count: Size) {}
}

// What the clock reads at first.
fn start_time() -> MonotonicTime { MonotonicTime.distant_past() + 24h }

fn ExactCard.clock(self) -> MonotonicTime { start_time() + @nanos / 1000 * 1us }

fn ExactCard.latch(self) -> Reading {
  played = @nanos_played * @model.rate / 1_000_000_000
  reach = if @is_started { max(played - @fetch_delay, 0) + @model.fifo } else { 0 }
  counter = reach / @model.counter_step * @model.counter_step % @model.buffer
  Reading { counter, at: @clock() }
}

// The times below are in microseconds since the test began.

pub fn advance_to(micros: Int) { TrueTime.advance_to_nanos(micros * 1000) }

pub fn micros_of(time: MonotonicTime) -> Int { (time - start_time()).micros() }

pub fn poll_at(edit driver: Driver, micros: Int) -> Status {
  advance_to(micros)
  driver.poll()
}

// The two times for a frame. It's asked for at `micros`.
pub fn onset_at(edit driver: Driver, micros: Int, frame: Int) -> (Int, Int) {
  advance_to(micros)
  :between(onset) = driver.when_heard(frame) else panic("the frame is still to come")
  (micros_of(onset.earliest), micros_of(onset.latest))
}
