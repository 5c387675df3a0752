// The invented sound card, as a driver sees it. This file is its data sheet.
//
// The card loops through a buffer of frames, and plays whatever is there. It fetches them in bursts
// into a FIFO, so it holds each frame for a while before it's heard. Its counter follows the
// fetching and not the playing, moves in coarse steps, and starts again on each lap.
//
// A call may take effect at any moment. The clock ticks once a microsecond, and every time that the
// card gives, even an interrupt's, is the true time rounded down to a tick. So two calls may give
// the same time, though the card has played between them.

pub module

// One sample for each channel.
pub data Frame { left: i16, right: i16 }

pub const silent: Frame = Frame { left: 0, right: 0 }

// The card's address registers have 24 bits.
pub type Length = Int where 1 <= it <= 1 << 24
pub type Offset = Int where 0 <= it < 1 << 24

pub type Rate = Int where 1 <= it <= 768_000
pub type Tolerance = Int where 0 <= it <= 10_000
pub type Delay = Duration where it >= 0s

// What one model of the card promises. Lengths are in frames. The buffer is several steps long, so
// that a coarse counter still tells one lap from the next.
pub data Specs {
  // Frames in a second, give or take `drift_ppm` parts in a million.
  rate: Rate = 48_000,
  drift_ppm: Tolerance = 100,
  buffer: Length = 16_384,
  fifo: Length = 256,
  burst: Length = 64,
  // Once the FIFO has room for a burst, up to this many frames may play before it's fetched.
  fetch_delay: Offset = 8,
  counter_step: Length = 512,
  // An interrupt may be stamped this much later than the fetch that raised it.
  interrupt_latency: Delay = 100us,
}
  where burst + fetch_delay <= fifo <= buffer
    and counter_step % burst == 0
    and buffer % counter_step == 0
    and 4 * (counter_step + fetch_delay) <= buffer

// The fewest frames that a started card holds, counting the one that's being heard.
pub fn Specs.least_held(self) -> Int { @fifo - @burst - @fetch_delay + 1 }

// Says that the counter had just stepped to this value. The card raises one every so many steps,
// but may merge it into a later one, and doesn't say how many it merged. It may take any time to
// arrive, and neither `stop` nor `reset` holds back one that's on its way, or its timestamp.
pub data Interrupt { counter: Offset, at: MonotonicTime }

// The card latches its counter and the system's clock together.
pub data Reading {
  // The number of frames fetched, rounded down to `counter_step`, modulo `buffer`.
  counter: Offset,
  at: MonotonicTime,
  // The latest of the interrupts that have arrived since the previous reading.
  interrupt: Interrupt? = none,
}

pub port Card {
  specs() readonly -> Specs

  // The clock that the timestamps come from.
  now() readonly -> MonotonicTime

  // Stops the card, empties its FIFO and goes back to offset 0. The buffer keeps its contents.
  reset()

  // Starts or resumes playing, and returns when it did. An empty FIFO at once gets at least
  // `least_held` frames, and that raises no interrupt.
  start() -> MonotonicTime

  // Stops playing and fetching, and returns a reading of that moment. The FIFO keeps its frames.
  stop() -> Reading

  read() -> Reading

  // These two change the buffer, and mustn't run past its end. The card doesn't wait for them.
  write(offset: Offset, frames: [Frame])
  write_silence(offset: Offset, count: Size)
}
