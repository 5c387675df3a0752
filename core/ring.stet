// The card's buffer. Every write to the card goes through here, so this knows which parts hold
// sound, and so what the card would play if it came round again.
//
// Positions count all the frames since the card's reset, and don't wrap.

import ../card { Card, Frame, Length, Specs }

pub type Ring {
  pub readonly size: Length,
  burst: Length,
  // For each burst, how many frames of sound it begins with. The rest of it is silent. That's all
  // there is to know, since sound only ever resumes at the start of a burst.
  sound: List<u32>,
}

// Silences the whole buffer of a card that isn't playing.
pub fn Ring.new(specs: Specs) -> Ring {
  Card.write_silence(0, specs.buffer)
  sound = List.filled(specs.buffer / specs.burst, u32(0))
  Ring { size: specs.buffer, burst: specs.burst, sound }
}

// Writes over silence, either at the start of a burst or just after other sound.
pub fn Ring.write(edit self, from: Int, frames: [Frame]) {
  require from >= 0 and from % @burst + frames.size <= @size

  offset = from % @size
  split = min(frames.size, @size - offset)
  if split > 0 { @write_piece(offset, frames[..split]) }
  if split < frames.size { @write_piece(0, frames[split..]) }
}

fn Ring.write_piece(edit self, offset: Int, frames: [Frame]) {
  Card.write(offset, frames)
  end = offset + frames.size
  @sound[offset / @burst..end / @burst].fill(u32(@burst))
  if end % @burst > 0 { @sound[end / @burst] = u32(end % @burst) }
}

// Silences frames. There must be no sound after them in their last burst.
pub fn Ring.erase(edit self, from: Int, to: Int) {
  require 0 <= from <= to and from % @burst + to - from <= @size

  offset = from % @size
  split = min(to - from, @size - offset)
  if split > 0 { @erase_piece(offset, split) }
  if split < to - from { @erase_piece(0, to - from - split) }
}

fn Ring.erase_piece(edit self, offset: Int, count: Size) {
  Card.write_silence(offset, count)
  @sound[offset / @burst..(offset + count).ceil_div(@burst)].fill(0)
  @sound[offset / @burst] = u32(offset % @burst)
}

// How many frames of sound the card finds between the starts of two bursts, which may be many laps
// apart, if nothing is written meanwhile.
pub fn Ring.sound_between(self, from: Int, to: Int) -> Int {
  require 0 <= from <= to

  laps = (to - from) / @size
  var total = if laps > 0 { laps * @sound.sum(count => Int(count)) } else { 0 }
  for burst in (from + laps * @size) / @burst..to / @burst { total += @sound[burst % @sound.size] }
  total
}

// The start of the first burst in this range that has any sound.
pub fn Ring.first_sound(self, from: Int, to: Int) -> Int? {
  require from >= 0

  for burst in from / @burst..to.ceil_div(@burst) {
    if @sound[burst % @sound.size] > 0 { return burst * @burst }
  }

  none
}
