// Seeks on a card with a perfect crystal, prompt fetches and no interrupts.

import ../card { Card, Specs, silent }
import ../playhead { Driver, SeekTarget, Underrun }
import ../simulator { Bench, Quirks, SimulatedCard }
import ./exact_card { ExactCard, TrueTime, advance_to, poll_at }
import ./playback { distinct_audio, playing }

with Card, TrueTime = ExactCard {}

const limit = 1_000_000_000_000_000

test "a seek before anything is queued numbers the first frame" {
  var driver = Driver.open()
  expect driver.seek(480_000) == 480_000
  first = driver.poll()
  expect (first.position, first.queued, first.uncertainty) == (480_000, 480_000, 0)
  expect first.room == 16_384 and first.wake is none

  _ = driver.queue(distinct_audio(4800))
  driver.play()
  status = poll_at(edit driver, 50_000)
  expect status.queued == 484_800 and (status.position - 482_400).abs() <= 1
}

test "a seek stops the card, and only the frames that follow it are timed and played" {
  // This card keeps what it fetches. It fetches promptly in spite of the specs that it gives.
  with Card, Bench = SimulatedCard(Specs { fetch_delay: 0 }, Quirks { merged_percent: 100 }) {
    Card.specs.answer_next(Specs {})
    zero = Card.now()
    var driver = playing(distinct_audio(16_384))
    Bench.sleep_until(zero + 100ms)
    Bench.record()
    expect driver.seek(1_440_000) == 1_440_000
    expect driver.poll().wake is none and Bench.fetched() == 0

    chapter = distinct_audio(4800, take_number: 2)
    _ = driver.queue(chapter)
    driver.play()
    :between(onset) = driver.when_heard(1_442_400) else panic("the frame is still to come")
    expect 149_980us <= onset.earliest - zero < 150ms < onset.latest - zero <= 150_020us
    expect driver.when_heard(1_000_000) == :may_have_begun
    expect driver.when_heard(1_444_800) == :not_queued

    for _ in 0..5 {
      Bench.sleep(100ms)
      _ = driver.poll()
    }

    expect Bench.played() == 24_000
    expect Bench.take_recording() == chapter + List.filled(Bench.fetched() - 4800, silent)
  }
}

test "the card stays stopped after a seek, whether it was playing or paused" {
  with Card, Bench = SimulatedCard() {
    var driver = playing(distinct_audio(16_384))
    Bench.sleep(100ms)
    if each(false, true) { driver.pause() }
    expect driver.seek(1_440_000) == 1_440_000
    _ = driver.queue(distinct_audio(100))
    Bench.sleep(1s)
    expect Bench.fetched() == 0 and driver.poll().position == 1_440_000
    expect driver.when_heard(each(0, 1_000_000, 1_440_000)) == :paused
  }
}

test "a seek to a frame that's queued keeps no audio" {
  var driver = playing(distinct_audio(16_384))
  advance_to(100_000)
  expect driver.seek(10_000) == 10_000
  first = driver.poll()
  expect (first.queued, first.rewritable) == (10_000, 0)

  _ = driver.queue(distinct_audio(4800))
  driver.play()
  status = poll_at(edit driver, 300_000)
  expect status.position == 14_800 and status.underrun == Underrun { frame: 14_800, silence: 5056 }
}

test "a seek drops the end and the idle time" {
  var driver = Driver.open()
  _ = driver.queue(distinct_audio(4800))
  driver.finish()
  driver.play()
  ended = poll_at(edit driver, 200_000)
  expect ended.drained and ended.idle == 5056

  _ = driver.seek(96_000)
  first = driver.poll()
  expect not first.drained and first.idle == 0

  _ = driver.queue(distinct_audio(4800))
  driver.finish()
  driver.play()
  status = poll_at(edit driver, 300_020)
  expect status.drained and (status.position, status.silence, status.idle) == (100_800, 0, 256)
}

test "a seek clears a fault" {
  var driver = playing(distinct_audio(4800))
  expect poll_at(edit driver, 3_600_000_000) fails :lost_track
  expect driver.seek(172_800_000) == 172_800_000
  status = driver.poll()
  expect (status.position, status.silence, status.repeated) == (172_800_000, 0, 0)
}

test "a seek to the limit works, and a restart goes on from there" {
  var driver = Driver.open()
  expect driver.seek(limit) == limit
  _ = driver.queue(distinct_audio(4800))
  expect driver.take_back(800) == 800
  status = driver.poll()
  expect (status.position, status.queued) == (limit, limit + 4000)

  driver.restart()
  restarted = driver.poll()
  expect (restarted.position, restarted.queued) == (limit, limit)
}

test "numbering goes on past the limit, through a restart or another seek" {
  var driver = Driver.open()
  _ = driver.seek(limit)
  _ = driver.queue(distinct_audio(4800))
  driver.play()
  expect poll_at(edit driver, 200_000).position == limit + 4800

  if each(false, true) { driver.restart() } else { expect driver.seek(limit) == limit + 4800 }
  expect driver.poll().queued == limit + 4800
}

test "a target is from 0 to 10^15" {
  expect SeekTarget.of(each(0, limit)) is not none
  expect SeekTarget.of(each(Int.min_value(), -1, limit + 1, Int.max_value())) is none
}

test "a seek to before the position drops the audio, and numbering goes on from the position" {
  var driver = playing(distinct_audio(16_384))
  position = poll_at(edit driver, 100_010).position
  expect position == 4800
  expect driver.seek(each(0, position - 1, position)) == position
  first = driver.poll()
  expect (first.position, first.queued, first.room) == (position, position, 16_384)
  expect first.wake is none

  _ = driver.queue(distinct_audio(100))
  driver.play()
  expect poll_at(edit driver, 200_000).underrun?.frame == position + 100
}

test "a seek goes by the last position, and not by how far the card has played since" {
  var driver = playing(distinct_audio(16_384))
  advance_to(100_000)
  expect driver.position == 0 and driver.seek(1000) == 1000
  expect driver.poll().position == 1000
}
