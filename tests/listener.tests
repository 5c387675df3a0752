// An application that gives every frame a serial number, and then looks at what the card really
// fetched. It knows nothing of how the driver works.

import ../card { Card, Frame, silent }
import ../playhead { Driver, Heard, Onset, Queued, SeekTarget, Status }
import ../simulator { Bench }

pub type Listener {
  last_serial: Int = 0,
  // The position at the last restart or seek. The fields below count from there.
  pub readonly first: Int = 0,
  // What should be played, in order.
  pub readonly stream: List<Frame> = [],
  // The position while each fetched slot plays, and how much of the stream has been fetched.
  positions: List<Int> = [],
  pub readonly fetched: Int = 0,
  seen: Set<Frame> = Set(),
  // What the card fetched just before each frame of the stream, and what the driver said it did.
  silence: Map<Int, Int> = Map(),
  repeated: Map<Int, Int> = Map(),
  told_silence: Map<Int, Int> = Map(),
  told_repeated: Map<Int, Int> = Map(),
  last_position: Int = 0,
  // The places in the stream that have an end, and those that have ever had one.
  ends: Set<Int> = Set(),
  past_ends: Set<Int> = Set(),
  // The silence that was in no underrun, up to the last frame of the stream that has been fetched.
  idle: Int = 0,
  // What the driver said that total would be at some frames, and when it said that some would
  // begin.
  told_idle: Map<Int, Int> = Map(),
  told_onsets: List<(Int, Onset)> = [],
}

pub fn Listener.new() -> Listener {
  Bench.record()
  Listener {}
}

pub fn Listener.queue(edit self, edit driver: Driver, count: Size) -> Queued {
  frames = List.filled_by(count, i => numbered(@last_serial + 1 + i))
  @last_serial += count
  queued = driver.queue(frames)
  if queued.underrun is some(underrun) {
    expect underrun.frame == @first + @stream.size and underrun.silence + underrun.repeated > 0
    @told_silence.get_or_insert(@stream.size, 0) += underrun.silence
    @told_repeated.get_or_insert(@stream.size, 0) += underrun.repeated
  }

  @stream.extend(frames[..queued.count])
  queued
}

pub fn Listener.take_back(edit self, edit driver: Driver, most: Size) -> Size {
  count = driver.take_back(most)
  @listen()
  expect count <= most and count <= @stream.size - @fetched
  @stream.truncate(@stream.size - count)
  size = @stream.size
  @ends.retain(index => index <= size)
  @told_idle.retain((index, _) => index < size)
  @told_onsets.retain(((index, _)) => index < size)
  count
}

pub fn Listener.finish(edit self, edit driver: Driver) {
  driver.finish()
  @ends.add(@stream.size)
  @past_ends.add(@stream.size)
}

pub fn Listener.pause(edit self, edit driver: Driver) {
  @told_onsets.clear()
  driver.pause()
}

pub fn Listener.when_heard(edit self, edit driver: Driver, frame: Int) -> Heard {
  heard = driver.when_heard(frame)
  expect (heard == :not_queued) == (frame >= @first + @stream.size)
  if heard is :between(onset) { @told_onsets.push((frame - @first, onset)) }
  @listen()
  heard
}

pub fn Listener.restart(edit self, edit driver: Driver) {
  first = driver.position
  driver.restart()
  @start_over(driver, first)
}

pub fn Listener.seek(edit self, edit driver: Driver, frame: SeekTarget) {
  position = driver.position
  first = driver.seek(frame)
  expect first == if frame >= position { frame } else { position }
  expect Bench.fetched() == 0
  @start_over(driver, first)
}

// From here on, any frame that was queued earlier is a stranger, and fails the test if it's heard.
fn Listener.start_over(edit self, driver: Driver, first: Int) {
  expect driver.position == first >= @last_position
  _ = Bench.take_recording()
  self = Listener { last_serial: @last_serial, first, last_position: first }
}

fn numbered(serial: Int) -> Frame { Frame { left: i16.wrap(serial), right: i16(serial >> 16) } }

// Polls the driver, and holds what it says against the truth.
pub fn Listener.poll(edit self, edit driver: Driver) -> Status {
  played = Bench.played()
  @listen()
  status = driver.poll()
  expect @last_position <= status.position <= @first + @fetched
  @last_position = status.position

  truth = @position_in(played)
  if status.drained { expect @ends.has(@stream.size) and truth == @stream.size }
  expect (status.position - @first - truth).abs() <= status.uncertainty
  expect status.queued == @first + @stream.size
  expect status.rewritable <= @stream.size - @fetched
  expect status.silence == @told_silence.values().sum() + (status.underrun?.silence else 0)
  expect status.repeated == @told_repeated.values().sum() + (status.underrun?.repeated else 0)
  expect status.silence + status.idle >= @silence.values().sum()
  expect status.repeated >= @repeated.values().sum()
  if @past_ends.is_empty() { expect status.idle == 0 }

  // A frame that can be taken back comes after every gap.
  if status.rewritable > 0 { @told_idle[@stream.size - status.rewritable] = status.idle }
  status
}

pub fn Listener.has_heard_all(edit self) -> Bool {
  @listen()
  @position_in(Bench.played()) == @stream.size
}

fn Listener.position_in(self, slot: Int) -> Int { @positions.get(slot) else @fetched }

// Checks the frames that the card has fetched since the last call, and those that have begun.
pub fn Listener.listen(edit self) {
  for frame in Bench.take_recording() {
    @positions.push(@fetched)
    if frame == silent {
      @silence.increment(@fetched)
    } else if @seen.has(frame) {
      @repeated.increment(@fetched)
    } else {
      expect @stream.get(@fetched) == frame
      untold = (@silence.get(@fetched) else 0) - (@told_silence.get(@fetched) else 0)
      expect untold == 0 or (untold > 0 and @past_ends.has(@fetched))
      @idle += untold
      if @told_idle.get(@fetched) is some(told) { expect told == @idle }
      expect (@repeated.get(@fetched) else 0) == (@told_repeated.get(@fetched) else 0)
      @seen.add(frame)
      @fetched += 1
    }
  }

  begun = @position_in(Bench.played() + 1)
  for (index, onset) in @told_onsets {
    expect if index < begun { Card.now() >= onset.earliest } else { Card.now() < onset.latest }
  }
}
