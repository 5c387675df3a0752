// Audio to queue, and drivers that have queued it, for the tests to share.

import ../card { Frame }
import ../playhead { Driver, Status, Timing, Wake }

// Every frame is the same, and none is silent.
pub fn plain_audio(count: Size, level: i16 = 1) -> List<Frame> {
  List.filled(count, Frame { left: level, right: level })
}

// Each frame differs from every other, in this take or another.
pub fn distinct_audio(count: Size, take_number: i16 = 1) -> List<Frame> {
  List.filled_by(count, i => Frame { left: i16(i), right: take_number })
}

// A new driver that has queued all of this audio, with no end after it.
pub fn loaded(audio: [Frame], timing: Timing = Timing {}) -> Driver {
  var driver = Driver.open(timing)
  expect driver.queue(audio).count == audio.size
  driver
}

// The same, once it has started the card.
pub fn playing(audio: [Frame], timing: Timing = Timing {}) -> Driver {
  var driver = loaded(audio, timing)
  driver.play()
  driver
}

pub fn wake_in(status: Status) -> Wake { status.wake else panic("the card is playing") }
