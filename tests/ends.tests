// Each random session runs twice: once with ends, and once with a poll in place of each end. The
// card must play the same in both, and the driver must say the same, but for which silence is idle.

import random
import ../card { Card, Frame }
import ../playhead { Driver, Status }
import ../simulator { Bench, Quirks, SimulatedCard }
import ./cards { any_setup, any_wait, pick }
import ./playback { distinct_audio }

test "an end changes nothing that's played, and makes just the silence after it idle" (seed: Int) {
  compare_ends_with_polls(seed)
}

test "an end is judged by what the card had fetched when finish read it, not just after" {
  compare_ends_with_polls(85_899_345_929)
}

fn compare_ends_with_polls(seed: Int) {
  (polled, polled_recording) = session(seed, has_ends: false)
  (ended, recording) = session(seed, has_ends: true)
  expect recording == polled_recording

  var model = Model {}
  for index, step in ended {
    (status, plain) = (step.status, polled[index].status)
    model.follow(step, plain)

    expect (status.silence, status.idle) == (model.silence, model.idle)
    expect status.repeated == plain.repeated
    expect (status.position, status.room) == (plain.position, plain.room)
    expect status.wake?.to_poll == plain.wake?.to_poll
    if not model.is_finished() { expect status.wake == plain.wake and not status.drained }
  }
}

// Splits the silence of the session with no ends into what should be an underrun and what should be
// idle.
type Model {
  silence: Int = 0,
  idle: Int = 0,
  queued: Int = 0,
  // Each end is the number of the frame that follows it.
  ends: Set<Int> = Set(),
  // The length of all the gaps so far, and the frame that follows the last one.
  gaps: Int = 0,
  frame_after_gap: Int? = none,
}

fn Model.is_finished(self) -> Bool { @ends.has(@queued) }

// `plain` is the status after the same step in the session with no ends.
fn Model.follow(edit self, step: Step, plain: Status) {
  new_silence = plain.silence - (@silence + @idle)
  if @is_finished() or (step.is_end and @is_in_time(step)) {
    @idle += new_silence
  } else {
    @silence += new_silence
  }

  gaps = plain.silence + plain.repeated
  if gaps > @gaps { @frame_after_gap = @queued }
  @gaps = gaps

  queued = step.status.queued
  if step.is_end { @ends.add(queued) }
  @ends.retain(frame => frame <= queued)
  @queued = queued
}

// Whether an end comes before the stream has run dry.
fn Model.is_in_time(self, end: Step) -> Bool {
  audio_end = @queued + @gaps
  if @frame_after_gap == @queued or end.fetched > audio_end { return false }
  if end.most_by_counter <= audio_end { return true }

  // The card is short of the end, but its counter can't show that. The driver may have other ways
  // to know, so either answer is right.
  end.status.idle > @idle
}

// The status after a call, what the card had fetched when the call began, and the most that its
// counter could then stand for.
type Step { is_end: Bool, status: Status, fetched: Int, most_by_counter: Int }

// Returns each step, and all that the card fetched. Without `has_ends`, a poll takes the place of
// each end.
fn session(seed: Int, has_ends: Bool) -> (List<Step>, List<Frame>) {
  var rng = random.new(seed)
  (specs, quirks, timing) = any_setup(edit rng)
  audio = distinct_audio(specs.buffer)

  // Calls take no time here, so each poll tells of the step before it and no more.
  with Card, Bench = SimulatedCard(specs, Quirks { ..quirks, write_time: 0s }) {
    var driver = Driver.open(timing), steps = List<Step>()
    Bench.record()
    for _ in 0..200 {
      choice = rng.below(12)
      count = pick(edit rng, [0, 1, 1, 2, specs.buffer / 2])
      if rng.chance(0.3) { Bench.sleep(any_wait(edit rng, specs)) }

      // This is what the call reads. The card may fetch more within the tick, while the call
      // writes.
      fetched = Bench.fetched()
      most_by_counter = (fetched + 1).round_up(specs.counter_step) - specs.burst
      match choice {
        0..=2 if has_ends => driver.finish()
        3 => driver.pause()
        4 | 5 => driver.play()
        6..=8 => _ = driver.queue(audio[..count])
        9 | 10 => _ = driver.take_back(count)
        else => _ = driver.poll()
      }

      steps.push(Step { is_end: choice <= 2, status: driver.poll(), fetched, most_by_counter })
    }

    (steps, Bench.take_recording())
  }
}
