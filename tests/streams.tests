// Streams that end and frames that are timed, on a card with a perfect crystal, prompt fetches and
// no interrupts.

import ../card { Card }
import ../playhead { Driver, Status, Timing, Underrun, Wake }
import ./exact_card { ExactCard, TrueTime, advance_to, micros_of, onset_at, poll_at }
import ./playback { plain_audio, playing, wake_in }

with Card, TrueTime = ExactCard {}

// Plays songs of these lengths, each with an end after it.
fn playing_songs(songs: [Size]) -> Driver {
  var driver = Driver.open()
  for length in songs {
    expect driver.queue(plain_audio(length)).count == length
    driver.finish()
  }

  driver.play()
  driver
}

test "a song drains once it has been played, and the silence after it is idle" {
  var driver = playing_songs([4800])
  first = driver.poll()
  expect not first.drained and 100_011us <= wake_in(first).to_refill - first.at <= 100_020us
  expect not poll_at(edit driver, 99_990).drained

  status = poll_at(edit driver, 100_020)
  expect status.drained and status.position == 4800 and status.underrun is none
  expect (status.silence, status.idle) == (0, 256)
  expect wake_in(status).to_refill == wake_in(status).to_poll
}

test "the time to refill a finished stream is the first microsecond at which it's drained" {
  var driver = playing_songs([each(1, 4800, 15_000)])
  earliness = each(0, 1)
  first = driver.poll()
  told = (wake_in(first).to_refill - first.at).micros()
  expect poll_at(edit driver, told - earliness).drained == (earliness == 0)
}

test "a finished stream that fills the buffer has to be polled before it's drained" {
  var driver = playing_songs([16_384])
  first = driver.poll()
  wake = wake_in(first)
  expect wake.to_refill == wake.to_poll
  expect not poll_at(edit driver, (wake.to_poll - first.at).micros()).drained
}

test "a stream that's been fetched but not played isn't drained" {
  var driver = playing_songs([4800])
  advance_to(99_000)
  driver.pause()
  expect not poll_at(edit driver, 500_000).drained
  expect driver.when_heard(4800) == :not_queued and driver.when_heard(4799) == :paused

  driver.play()
  expect driver.when_heard(0) == :may_have_begun
  expect poll_at(edit driver, 501_100).drained
}

test "running dry in the next stream is an underrun again" {
  var driver = playing_songs([4800])
  for micros in [0, 99_990, 100_020] { _ = poll_at(edit driver, micros) }
  advance_to(200_000)
  expect driver.queue(plain_audio(480)).underrun is none
  resumed = driver.poll()
  expect not resumed.drained and resumed.idle == 5056
  (earliest, latest) = onset_at(edit driver, 200_000, frame: 4800)
  expect 205_300 <= earliest <= 205_333 and 205_334 <= latest <= 205_370

  dry = poll_at(edit driver, 300_000)
  expect not dry.drained and dry.idle == 5056
  expect dry.underrun == Underrun { frame: 5280, silence: 4320 }
}

test "the time to refill has come in an underrun, and moves on once there's audio" {
  var driver = playing(plain_audio(4800))
  dry = poll_at(edit driver, 200_000)
  expect dry.underrun == Underrun { frame: 4800, silence: 5056 }
  expect wake_in(dry).to_refill == dry.at

  _ = driver.queue(plain_audio(4800))
  fed = driver.poll()
  expect fed.underrun is none and fed.silence == 5056
  expect 290_200 <= micros_of(wake_in(fed).to_refill) <= 290_400
}

test "an underrun from before the end stays one" {
  var driver = playing(plain_audio(4800))
  advance_to(200_000)
  driver.finish()

  status = poll_at(edit driver, 300_000)
  expect status.drained and (status.silence, status.idle) == (5056, 4800)
  expect driver.queue(plain_audio(1)).underrun == Underrun { frame: 4800, silence: 5056 }
}

test "an end that comes just before the card needs more audio leaves no underrun" {
  var driver = playing(plain_audio(4800))
  advance_to(95_500)
  driver.finish()

  status = poll_at(edit driver, 200_000)
  expect status.drained and status.underrun is none
  expect (status.silence, status.idle) == (0, 5056)
  expect driver.queue(plain_audio(1)).underrun is none
}

test "an end is too late once a silent burst has been fetched, or a poll has counted it" {
  var driver = playing(plain_audio(4800))
  if each(false, true) { _ = poll_at(edit driver, 95_500) } else { advance_to(96_000) }
  driver.finish()

  status = poll_at(edit driver, 200_000)
  expect (status.silence, status.idle) == (64, 4992)
  expect driver.queue(plain_audio(1)).underrun == Underrun { frame: 4800, silence: 64 }
}

test "an end is in time if only the counter shows that the next burst hasn't been fetched" {
  // The card fetches that burst at 101,333.3 µs, but one that's 100 ppm fast already has.
  var driver = playing(plain_audio(5056))
  advance_to(101_330)
  driver.finish()
  expect poll_at(edit driver, 200_000).silence == 0
}

test "an end is too late after an underrun whose next frames were taken back" {
  var driver = playing(plain_audio(4800), Timing { call_time: 10ms })
  expect poll_at(edit driver, 90_000).silence == 256
  driver.pause()
  expect driver.queue(plain_audio(100)).underrun == Underrun { frame: 4800, silence: 256 }
  expect driver.take_back(100) == 100
  driver.play()

  advance_to(93_000)
  driver.finish()
  expect driver.poll().underrun == Underrun { frame: 4800, silence: 128 }
}

test "old audio that's about to come round is repeated, though the end is in time" {
  var driver = playing(plain_audio(16_384))
  advance_to(336_500)
  driver.finish()
  expect driver.poll().underrun == Underrun { frame: 16_384, silence: 0, repeated: 64 }
}

test "a stream that's finished in a pause drains once it has played on" {
  var driver = playing(plain_audio(4800))
  advance_to(50_000)
  driver.pause()
  advance_to(1_000_000)
  driver.finish()
  paused = driver.poll()
  expect not paused.drained and paused.wake is none

  driver.play()
  status = poll_at(edit driver, 1_200_000)
  expect status.drained and (status.position, status.silence, status.idle) == (4800, 0, 7488)
}

test "silence that was fetched before a pause stays an underrun, if the end comes in the pause" {
  var driver = playing(plain_audio(4800))
  advance_to(99_000)
  driver.pause()
  advance_to(1_000_000)
  driver.finish()
  driver.play()

  status = poll_at(edit driver, 1_101_000)
  expect status.drained and (status.silence, status.idle) == (192, 4864)
  expect driver.queue(plain_audio(1)).underrun == Underrun { frame: 4800, silence: 192 }
}

test "a song that's queued in time follows an end with no gap" {
  var driver = playing_songs([4800, 4800])
  (earliest, latest) = onset_at(edit driver, 50_000, frame: 4800)
  expect 99_980 <= earliest < 100_000 < latest <= 100_020

  during = poll_at(edit driver, 150_000)
  expect not during.drained and during.idle == 0

  status = poll_at(edit driver, 300_000)
  expect status.drained and (status.position, status.silence, status.idle) == (9600, 0, 5056)
}

test "taking back just the next song leaves the one before finished" {
  var driver = playing_songs([4800, 4800])
  advance_to(50_000)
  expect driver.take_back(4800) == 4800
  status = poll_at(edit driver, 200_000)
  expect status.drained and (status.silence, status.idle) == (0, 5056)
}

test "taking back a frame before an end removes it" {
  var driver = playing_songs([4800, 4800])
  advance_to(50_000)
  expect driver.take_back(4801) == 4801
  status = poll_at(edit driver, 200_000)
  expect not status.drained and (status.silence, status.idle) == (5057, 0)
}

test "taking back no frames leaves the end" {
  var driver = playing_songs([4800])
  advance_to(50_000)
  expect driver.take_back(0) == 0
  advance_to(99_000)
  expect driver.take_back(100) == 0
  status = poll_at(edit driver, 200_000)
  expect status.drained and (status.silence, status.idle) == (0, 5056)
}

test "old audio that comes round after an end is still an underrun" {
  var driver = playing_songs([4800])
  status = poll_at(edit driver, 500_000)
  expect status.drained and status.idle == 14_656
  expect status.underrun == Underrun { frame: 4800, silence: 0, repeated: 4800 }
}

test "an empty stream can end, and a restart drops the end" {
  var driver = Driver.open()
  driver.finish()
  driver.finish()
  if each(false, true) { expect driver.poll().drained }
  driver.play()
  status = poll_at(edit driver, 100_020)
  expect status.drained and status.underrun is none and status.idle == 5056

  driver.restart()
  restarted = driver.poll()
  expect not restarted.drained and restarted.idle == 0
  driver.play()
  expect driver.poll().silence == 256
}

test "queuing no frames doesn't begin a stream" {
  var driver = playing_songs([4800])
  _ = driver.queue([])
  expect poll_at(edit driver, 200_000).idle == 5056
}

test "there can be an end after every frame in the buffer" {
  var driver = playing_songs(List.filled(16_384, Size(1)))
  expect driver.take_back(16_384 - 4800) == 16_384 - 4800
  expect poll_at(edit driver, 200_000).idle == 5056
}

// Polls at `first`, and then whenever `told` says, until 450 ms.
fn poll_when_told(edit driver: Driver, first: Int, told: fn(Wake) -> MonotonicTime) {
  var micros = first
  while micros < 450_000 {
    micros = micros_of(told(wake_in(poll_at(edit driver, micros))))
  }
}

test "a card that dies just before the end of a song is noticed" {
  var driver = playing_songs([4800])
  death = each(91_000, 99_900)
  advance_to(death)
  TrueTime.kill_card()
  expect poll_when_told(edit driver, death, wake => wake.to_refill) fails :card_out_of_spec
}

test "a card that dies just before the last frame of an unfinished stream is noticed" {
  var driver = playing(plain_audio(4800))
  advance_to(91_000)
  TrueTime.kill_card()
  expect poll_when_told(edit driver, 100_000, wake => wake.to_poll) fails :card_out_of_spec
}

test "a live card costs one more wake, if its counter is behind when the song is drained" {
  var driver = playing_songs([4800])
  drained = poll_at(edit driver, 100_020)
  again = micros_of(wake_in(drained).to_poll)
  expect drained.drained and drained.idle == 256 and again < 450_000

  status = poll_at(edit driver, again)
  expect (status.silence, status.repeated) == (0, 0) and wake_in(status).to_poll - status.at > 25m
}

test "the long sleep begins just when the counter shows that the last frame was played" {
  // The counter is 5,120, and the FIFO may hold 256 of those frames.
  length = each(4864, 4865)
  var driver = playing_songs([length])
  status = poll_at(edit driver, 105_000)
  expect status.drained and (wake_in(status).to_poll - status.at > 25m) == (length == 4864)
}

test "no wake is added if the counter has passed the song, or there's no audio" {
  (songs, micros): (List<Size>, Int) = each(([4800], 200_000), ([], 0))
  var driver = playing_songs(songs)
  status = poll_at(edit driver, micros)
  expect wake_in(status).to_poll - status.at > 25m
}

test "a frame's times allow for the gaps before it, and not for those after it" {
  var driver = Driver.open()
  driver.play()
  _ = driver.queue(plain_audio(1))
  advance_to(2000)
  _ = driver.queue(plain_audio(1))

  // The frames are in slots 256 and 384, which begin at 5,333.3 and 8,000 µs.
  expect onset_at(edit driver, 4000, frame: 0) == (5332, 5335)
  expect onset_at(edit driver, 4000, frame: 1) == (7999, 8002)
}

test "a frame may have begun from just its earliest time on" {
  var driver = playing_songs([4800])
  (earliest, _) = onset_at(edit driver, 0, frame: 1000)
  expect onset_at(edit driver, earliest - 1, frame: 1000).0 == earliest
  advance_to(earliest)
  expect driver.when_heard(1000) == :may_have_begun
}

test "a number below 0 or from before a restart may have begun, unless the card is paused" {
  var driver = playing_songs([4800])
  position = poll_at(edit driver, 50_000).position
  driver.restart()
  _ = driver.queue(plain_audio(100))
  frame = each(Int.min_value(), -1, 0, position - 1, position)
  expect driver.when_heard(frame) == :paused

  driver.play()
  expect driver.when_heard(frame) == :may_have_begun
  expect onset_at(edit driver, 50_000, frame: position + 48) == (50_999, 51_002)
  expect driver.when_heard(each(position + 100, Int.max_value())) == :not_queued
}

test "a pause puts off a frame's times, and a second play or pause changes nothing" {
  (onset, status) = resume_after_pause(repeats_calls: false)
  expect onset == (149_989, 150_013) and (status.position, status.uncertainty) == (3600, 0)
  expect resume_after_pause(repeats_calls: true) == (onset, status)
}

// Returns the times for frame 4,800 as the card resumes, and a status from a little later.
fn resume_after_pause(repeats_calls: Bool) -> ((Int, Int), Status) {
  with Card, TrueTime = ExactCard {} {
    var driver = playing(plain_audio(9600))
    advance_to(25_000)
    if repeats_calls { driver.play() }
    advance_to(50_000)
    driver.pause()
    advance_to(70_000)
    if repeats_calls { driver.pause() }
    advance_to(100_000)
    driver.play()
    onset = onset_at(edit driver, 100_000, frame: 4800)
    (onset, poll_at(edit driver, 125_010))
  }
}
