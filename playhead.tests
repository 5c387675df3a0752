import ./simulator { Bench, Quirks, SimulatedCard }
import ./tests/listener { Listener }
import ./tests/playback { plain_audio, wake_in }

with Card, Bench = SimulatedCard()

// A driver that's playing this many frames, and the Listener that queued them.
fn listening(frames: Size, timing: Timing = Timing {}) -> (Driver, Listener) {
  var driver = Driver.open(timing), app = Listener.new()
  _ = app.queue(edit driver, frames)
  driver.play()
  (driver, app)
}

test "the buffer takes what fits, and makes room as the card fetches" {
  var driver = Driver.open(), app = Listener.new()
  expect app.queue(edit driver, 20_000) == Queued { count: 16_384, underrun: none }
  expect app.queue(edit driver, 1).count == 0
  driver.play()
  Bench.sleep(100ms)

  status = app.poll(edit driver)
  expect (status.position - 4800).abs() <= 1 and status.uncertainty <= 1
  expect status.room == 4992 and app.queue(edit driver, 20_000).count == 4992
}

test "a pause holds the position, and inserts no silence" {
  var (driver, app) = listening(10_000)
  Bench.sleep(100ms)
  driver.pause()
  paused_at = driver.position
  Bench.sleep(24h)
  expect app.poll(edit driver).position == paused_at

  driver.play()
  Bench.sleep(100ms)
  status = app.poll(edit driver)
  expect (status.position - 9600).abs() <= 1 and status.silence == 0
}

test "a pause adds a fraction of a frame of doubt, until readings narrow it" (seed: Int) {
  with Card, Bench = SimulatedCard(quirks: Quirks { seed, merged_percent: 0, rounds_time: true }) {
    var (driver, app) = listening(3000)
    for _ in 0..400 {
      Bench.sleep(10us)
      driver.pause()
      driver.play()
    }

    // The card plays a twentieth of a frame in a microsecond.
    expect app.poll(edit driver).uncertainty <= 20
    Bench.sleep(40ms)
    expect app.poll(edit driver).uncertainty <= 7
  }
}

test "an interrupt that's stamped after a pause doesn't get the card blamed" {
  started = Card.now()
  var (driver, _) = listening(10_000)

  // The card's 2048th frame is fetched at 37,330 µs.
  Card.stop.answer_next(Reading { counter: 2048, at: started + 37_380us })
  driver.pause()
  interrupt = card.Interrupt { counter: 2048, at: started + 37_420us }
  Card.read.answer_next(Reading { counter: 2048, at: started + 137_380us, interrupt })
  expect driver.poll().position == 1794
}

type Break = pause | restart | seek

test "an interrupt from before a break doesn't mislead the driver after it" (seed: Int) {
  specs = Specs { fetch_delay: 0, interrupt_latency: 5ms }
  quirks = Quirks { seed, merged_percent: 0, delivery_time: each(0s, 20ms) }
  with Card, Bench = SimulatedCard(specs, quirks) {
    var (driver, _) = listening(10_000)
    var first = 0
    Bench.sleep(37_380us)
    match each(Break.all) {
      :pause => driver.pause()
      :restart => {
        driver.restart()
        _ = driver.queue(plain_audio(5000))
      }
      :seek => {
        first = driver.seek(480_000)
        _ = driver.queue(plain_audio(5000))
      }
    }

    Bench.sleep(each(0s, 1ms, 100ms))
    driver.play()
    Bench.sleep(25ms)
    status = driver.poll()
    expect (status.position - first - Bench.played()).abs() <= status.uncertainty <= 1
  }
}

test "an underrun holds the position, and its silence is counted exactly" {
  var (driver, app) = listening(1000)
  Bench.sleep(100ms)
  expect app.poll(edit driver).position == 1000

  // By 101 ms the card has played 4848 frames, and fetched whole bursts up to 5056.
  expect app.queue(edit driver, 1000).underrun == Underrun { frame: 1000, silence: 4056 }
  Bench.sleep(100ms)
  expect app.poll(edit driver).position == 2000
}

test "audio that came round again while the driver wasn't called is counted too" {
  var (driver, app) = listening(1000)
  Bench.sleep(1s)
  underrun = app.queue(edit driver, 1000).underrun
  expect underrun == Underrun { frame: 1000, silence: 45_256, repeated: 2000 }
  Bench.sleep(100ms)
  expect app.poll(edit driver).position == 2000
}

test "audio can be taken back and replaced without a gap" {
  var (driver, app) = listening(16_000)
  Bench.sleep(100ms)

  // By 112 ms the card has played 5376 frames, and fetched whole bursts up to 5632.
  expect app.poll(edit driver).rewritable == 16_000 - 5632
  expect app.take_back(edit driver, 1000) == 1000
  expect app.take_back(edit driver, 16_000) == 15_000 - 5632
  expect app.take_back(edit driver, 1) == 0

  Bench.sleep(11ms)
  expect app.queue(edit driver, 9000).underrun is none
  Bench.sleep(100ms)
  expect app.poll(edit driver).silence == 0
}

test "all can be taken back before the start, but a paused card keeps its FIFO" {
  var driver = Driver.open(), app = Listener.new()
  _ = app.queue(edit driver, 1000)
  expect app.take_back(edit driver, 5000) == 1000
  _ = app.queue(edit driver, 1000)
  driver.play()
  driver.pause()
  expect app.poll(edit driver).rewritable == 1000 - 256
  expect app.take_back(edit driver, 5000) == 1000 - 256
}

test "what's taken back in a pause has to be replaced before playing" {
  var (driver, app) = listening(10_000)
  driver.pause()
  _ = app.take_back(edit driver, 10_000)

  plays_first = each(false, true)
  if plays_first { driver.play() }
  Bench.sleep(5ms)
  expect (app.queue(edit driver, 1000).underrun is none) == not plays_first
}

test "the time to refill is the last microsecond that's safe" {
  var (driver, app) = listening(10_000)
  lateness = each(0us, 1us)
  Bench.sleep_until(wake_in(driver.poll()).to_refill + 10ms + lateness)
  expect (app.queue(edit driver, 1).underrun is none) == (lateness == 0us)
}

test "the time to poll is the last microsecond that's safe from repeats" {
  // With quicker calls, the limit in the next test would come first.
  var (driver, app) = listening(10_000, Timing { call_time: 10ms })
  lateness = each(0us, 1us)
  Bench.sleep_until(wake_in(driver.poll()).to_poll + 10ms + lateness)
  expect (app.poll(edit driver).repeated == 0) == (lateness == 0us)
}

test "the time to poll is the last microsecond at which a dead card shows" {
  var (driver, _) = listening(10_000)
  Bench.set_drift(-1_000_000)
  lateness = each(0us, 1us)
  Bench.sleep_until(wake_in(driver.poll()).to_poll + 10ms + lateness)
  if lateness == 0us {
    expect driver.poll() fails :card_out_of_spec
  } else {
    expect driver.poll() succeeds
  }
}

test "a silent buffer can be left for 25 minutes, and a paused one forever" {
  var (driver, _) = listening(1000)
  Bench.sleep(100ms)
  expect wake_in(driver.poll()).to_poll - Card.now() > 25m
  driver.pause()
  expect driver.poll().wake is none
}

test "a song of any length costs one more wake at most, before that long sleep" (seed: Int) {
  quirks = Quirks { seed, drift_ppm: each(-100, 100) }
  length = 1 + seed.floor_mod(16_384)
  with Card, Bench = SimulatedCard(quirks: quirks) {
    var driver = Driver.open()
    song = plain_audio(length)
    drained = play_to_end(edit driver, song)
    wake = wake_in(drained)
    if wake.to_poll - drained.at <= 25m { Bench.sleep_until(wake.to_poll) }
    expect wake_in(driver.poll()).to_poll - Card.now() > 25m
  }
}

test "the README's loop plays a song to its end, with no underrun and no spinning" {
  song = plain_audio(each(0, 1, 16_384, 48_000), level: 1000)
  var driver = Driver.open()
  _ = play_to_end(edit driver, song)
  expect song.size <= Bench.played() <= song.size + 7
}

test "a player that's as slow as its Timing allows has no underrun, however the song ends" {
  (timing, write_time) = each(
    (Timing {}, 250us),
    (Timing { call_time: 10ms }, 2500us),
    (Timing { refill_time: 0s }, 100us),
  )

  audio = plain_audio(36_000, level: 1000)
  for length in 16_000..=36_000 {
    with Card, Bench = SimulatedCard(quirks: Quirks { write_time }) {
      var driver = Driver.open(timing)
      _ = play_to_end(edit driver, audio[..length], lateness: timing.refill_time)
      expect driver.queue(audio[..1]).underrun is none
    }
  }
}

// The README's loop, which may wake late. It expects no underrun, and four sleeps at most. Returns
// the status that says the song is drained.
fn play_to_end(edit driver: Driver, song: [Frame], lateness: Duration = 0s) -> Status {
  var sent = 0, sleeps = 0
  loop {
    sent += driver.queue(song[sent..]).count
    if sent == song.size { driver.finish() }
    driver.play()

    // The song's length is here so that a failure shows it.
    status = driver.poll()
    expect (song.size, status.silence, status.repeated) == (song.size, 0, 0) and sleeps <= 4
    if status.drained { return status }

    Bench.sleep_until(wake_in(status).to_refill + lateness)
    sleeps += 1
  }
}

test "a card that runs too fast is stopped, and every later call fails" {
  with Card, Bench = SimulatedCard(quirks: Quirks { drift_ppm: 200_000 }) {
    var (driver, _) = listening(16_000)
    Bench.sleep(200ms)
    expect driver.poll() fails :card_out_of_spec
    expect driver.play() fails :card_out_of_spec
    expect driver.pause() fails :card_out_of_spec
    expect driver.queue([]) fails :card_out_of_spec
    expect driver.take_back(1) fails :card_out_of_spec
    expect driver.finish() fails :card_out_of_spec
    expect driver.when_heard(each(-1, 15_999, 16_000)) fails :card_out_of_spec
    expect is_stopped()
  }
}

test "a card that has died doesn't pass for one that has played a lap" {
  var (driver, app) = listening(16_384)
  Bench.sleep(100ms)
  _ = app.queue(edit driver, 16_384)
  Bench.set_drift(-1_000_000)
  Bench.sleep_until(wake_in(driver.poll()).to_refill + 10ms)
  expect driver.poll() fails :card_out_of_spec
}

type Call = queue | take_back | poll | finish | when_heard

test "a call whose write the card may have overtaken fails, and stops the card" {
  var (driver, _) = listening(1000)
  match each(Call.all) {
    :queue => {
      _ = driver.poll()
      Bench.stall_next_write(20ms)
      expect driver.queue(plain_audio(1)) fails :too_slow
    }
    :take_back => {
      Bench.stall_next_write(20ms)
      expect driver.take_back(1000) fails :too_slow
    }
    :poll => {
      Bench.stall_next_write(400ms)
      expect driver.poll() fails :too_slow
    }
    :finish => {
      Bench.stall_next_write(400ms)
      expect driver.finish() fails :too_slow
    }
    :when_heard => {
      Bench.stall_next_write(400ms)
      expect driver.when_heard(999) fails :too_slow
    }
  }

  expect is_stopped()
}

test "a slow call does no harm if it writes far ahead of the card" {
  var (driver, app) = listening(10_000)
  Bench.stall_next_write(100ms)
  expect app.queue(edit driver, 5000).count == 5000
  Bench.sleep(150ms)
  expect app.poll(edit driver).silence == 0
}

test "after losing track, a restart goes on from the last position" {
  with Card, Bench = SimulatedCard(Specs { drift_ppm: 10_000 }) {
    var (driver, _) = listening(16_000)
    Bench.sleep(100ms)
    position = driver.poll().position
    Bench.sleep(1m)
    expect driver.poll() fails :lost_track
    expect is_stopped()

    driver.restart()
    status = driver.poll()
    expect (status.position, status.queued, status.room) == (position, position, 16_384)

    _ = Bench.take_recording()
    _ = driver.queue(plain_audio(10))
    driver.play()
    Bench.sleep(10ms)
    silence = List.filled(Bench.fetched() - 10, card.silent)
    expect Bench.take_recording() == plain_audio(10) + silence
    expect driver.poll().position == position + 10
  }
}

test "opening a card that was left playing stops it, and starts from the top" {
  _ = Card.start()
  Bench.sleep(100ms)
  var driver = Driver.open(), app = Listener.new()
  expect is_stopped()

  _ = app.queue(edit driver, 1000)
  driver.play()
  Bench.sleep(100ms)
  expect app.poll(edit driver).position == 1000 and app.fetched == 1000
}

test "dropping the driver stops the card" {
  _ = listening(1000)
  expect is_stopped()
}

fn is_stopped() -> Bool {
  played = Bench.played()
  Bench.sleep(1s)
  Bench.played() == played
}

test "a Timing that the buffer can't cover is refused" {
  call_time = each(340ms, Duration.from_ms(Int.max_value()))
  expect Driver.open(Timing { call_time }) fails BufferTooSmall { .. }
}

test "the longest refill_time that's accepted is 322,132 µs, and a refusal says what's needed" {
  expect Driver.open(Timing { refill_time: 322_132us }) succeeds
  expect Driver.open(Timing { refill_time: 322_133us }) fails refusal
    and refusal.needed == 16_385
    and "{refusal}" == "this Timing needs a buffer of at least 16385 frames"
}

test "each fault says what went wrong" {
  expect "{Fault.lost_track}" == "the card ran unwatched for too long to count its laps"
  expect "{Fault.card_out_of_spec}" == "the card's counter and timestamps don't fit its specs"
  expect "{Fault.too_slow}"
    == "a call outlasted call_time, and the card may have overtaken its write"
}

test "the largest buffer plays on past 2^32 frames" {
  set_time_limit(120s)
  step = 1 << 16
  specs = Specs { rate: 768_000, buffer: 1 << 24, fifo: 2 * step, burst: step, counter_step: step }
  with Card, Bench = SimulatedCard(specs, Quirks { drift_ppm: 100 }) {
    var driver = Driver.open()
    audio = plain_audio(1 << 24)
    expect driver.queue(audio).count == 1 << 24
    driver.play()
    Bench.sleep(2h)
    expect driver.queue(audio[..1000]).count == 1000
    Bench.sleep(1s)

    status = driver.poll()
    expect status.position == (1 << 24) + 1000 and status.repeated > 1 << 32
    accounted = status.position + status.silence + status.repeated
    expect Bench.fetched() <= accounted <= Bench.fetched() + step
  }
}
