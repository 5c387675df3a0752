// A sound output driver that knows which frame is being heard.
//
// Frames are numbered in the order that they're queued, from 0 or from where a seek says. The
// driver has no task of its own and never waits: each call reads the card, catches up with it and
// returns.

pub module

part promises, proofs/steps

import ./card { Card, Delay, Frame, Reading, Specs }
import ./core/device { Device, Life }
import ./core/pattern
import ./core/plan { fits }
import ./core/ring { Ring }
import ./core/tape { Slot, audio_in, repeats_in, silence_in }
import ./core/timeline { Timeline }
import ./core/tracker { Tracker }
import ./core/truth { Truth }

// The proofs only know of the calls that go through the Device.
claim never uses Card.start except [Device.start]
claim never uses Card.stop except [Device.stop]
claim never uses Card.read except [Device.read]
claim never uses Card.write except [Device.write]
claim never uses Card.write_silence except [Device.write_silence]

pub type Underrun = timeline.Underrun

// The number of a frame that `seek` can be asked for. Numbering itself goes on past this limit.
pub type SeekTarget = Int where 0 <= it <= 1_000_000_000_000_000

const no_limit = MonotonicTime.distant_future()

// What the application promises about its own speed, as the card's clock measures it.
pub data Timing {
  // The longest that one call of the driver takes. The driver writes this far ahead of the card.
  call_time: Delay = 1ms,
  // The longest that it takes to wake up, make audio and call `queue`.
  refill_time: Delay = 10ms,
}

// How long before the card needs audio the application has to hear of it.
fn Timing.notice(self) -> Duration { @refill_time + @call_time }

pub data Status {
  // When the card was read.
  at: MonotonicTime,
  // The frame that's being heard. In an underrun, it's the next one that will be.
  position: Int,
  // The true position is at most this many frames away.
  uncertainty: Int,
  // The number that the next queued frame will get.
  queued: Int,
  // How many more frames would fit.
  room: Int,
  // How many of the newest frames could be taken back.
  rewritable: Size,
  // The underrun that's still going on, as long as it has become so far.
  underrun: Underrun?,
  // The totals of all underruns, including what the card is about to play.
  silence: Int,
  repeated: Int,
  // The total of the silence that has followed an end, which is no underrun. It also includes what
  // the card is about to play.
  idle: Int,
  // Whether the stream is finished, and the card has certainly played all of its last frame.
  drained: Bool,
  // How long the application may sleep. It's none while the card is paused, since there's no limit.
  wake: Wake?,
}

// Both times allow for the Timing. Poll again after `play`, `queue`, `finish` or `take_back`, which
// move them.
pub data Wake {
  // Wake by then and queue more, and there's no underrun. In an underrun, it has already come.
  // A finished stream needs no more, so then this is when `poll` is first sure to say `drained`. If
  // it's drained already, or `to_poll` is sooner, this equals `to_poll`.
  to_refill: MonotonicTime,
  // With nothing to queue, wake by then and poll. No old audio is repeated, no lap is lost, and a
  // card that dies with audio to play is noticed.
  to_poll: MonotonicTime,
}

pub data Queued {
  // How many of the frames fitted. The caller offers the rest again later.
  count: Size,
  // The underrun that these frames put an end to.
  underrun: Underrun?,
}

// When a frame will begin, or else the first of these reasons that there's no saying.
pub type Heard = between(Onset) | not_queued | paused | may_have_begun

// The frame hasn't begun while the card's clock reads less than `earliest`, and has begun once it
// reads `latest`.
pub data Onset { earliest: MonotonicTime, latest: MonotonicTime }

// The card's buffer is too short for the Timing that was asked for.
pub data BufferTooSmall { needed: Int }

BufferTooSmall is Shown {
  fn text(self) -> Text { "this Timing needs a buffer of at least {@needed} frames" }
}

// The driver can't tell what the card has played, and has stopped it. Calls fail until `restart`
// or `seek`.
pub type Fault = lost_track | card_out_of_spec | too_slow

Fault is Shown {
  fn text(self) -> Text {
    match self {
      :lost_track => "the card ran unwatched for too long to count its laps"
      :card_out_of_spec => "the card's counter and timestamps don't fit its specs"
      :too_slow => "a call outlasted call_time, and the card may have overtaken its write"
    }
  }
}

// Dropping a Driver stops the card, which would otherwise loop forever.
//
// promises.stet has the terms of its claims. Where one leaves out `restart` and `seek`, that's
// because they start over, and each claims instead that it leaves the driver fresh.
pub unique type Driver {
  timing: Timing,
  device: Device,
  tracker: Tracker,
  timeline: Timeline,
  ring: Ring,
  // The slots from the timeline's end up to this one are silent. Later ones share their memory with
  // slots that the card may not have fetched yet.
  ready: Int,
  fault: Fault? = none,
  // The position as of the last call.
  pub readonly position: Int = 0,
} cleanup Card.reset()
  // 1. What holds of every call.
  // The position never moves backward, and what the driver believes of an honest card stays true.
  claim every method { @position >= old @position }
  claim every pub method {
    if (old self).is_right() { @is_right() }
  }
  // A call is only failed as too slow if it has outlasted `call_time`.
  claim every pub method { @is_fairly_timed(old self) }
  // A fault stops the card, which would otherwise loop its old audio, and nothing starts it again.
  claim every pub method {
    if fails {
      Card.start never called and (old @fault is not none or Card.stop called)
    }
  }
  // The claims stay about one card and one Timing, and know of each reset but the one at a drop.
  claim every method {
    @timing == old @timing and @tracker.specs == old @tracker.specs
  }
  claim every method { Device.new never called }
  claim every pub method { Card.reset.calls.size == Device.reset.calls.size }

  // 2. What holds until the driver starts over.
  // The past is never rewritten, and a call that comes when `poll` said finds no trouble.
  claim every pub method except [restart, seek] {
    @keeps_history(old self) and @is_spared(old self)
  }
  // A fault is reported at once, and is remembered.
  claim every pub method except [restart, seek] {
    (if fails fault { @fault == fault } else { @fault is none })
      and (if old @fault is some(fault) { fails fault })
  }

  // 3. What only certain calls may do, which are the ones that each claim leaves out.
  // No other call changes what will be heard.
  claim every pub method except [queue, take_back, restart, seek] { @keeps_audio(old self) }
  // No other call reports the end of an underrun.
  claim every pub method except [queue, restart, seek] { @timeline.has_told_as_much(old @timeline) }
  // No other call adds or removes an end.
  claim every pub method except [finish, take_back, restart, seek] {
    @timeline.ends() == (old @timeline).ends()
  }
  // The silence that any other call finds is idle just if the stream was finished.
  claim every pub method except [finish, restart, seek] { @timeline.keeps_idle_rule(old @timeline) }
  // No other call starts or stops a card that has no fault.
  claim every pub method except [play, pause, restart, seek] {
    if @is_trusted(old self) { @device.truth.motion == old @device.truth.motion }
  }

// Resets and silences the card. It stays paused until `play`, so that audio can be queued first.
pub fn Driver.open(timing: Timing = Timing {}) -> Driver fails BufferTooSmall uses card.Card {
  // The other claims are about the caller's Timing and this card's specs, and only apply once the
  // card has been reset.
  claim if succeeds {
    result.timing == timing and Card.specs returned result.tracker.specs
  }

  claim succeeds == (Card.reset called)

  open_for(timing, proof_only([]))
}

// This is proved for every Life, and which one it gets makes no difference to what runs.
fn open_for(timing: Timing, life: Life) -> Driver fails BufferTooSmall {
  claim if succeeds { result.is_fresh(0) }

  specs = Card.specs()
  needed = buffer_needed(specs, timing)
  if needed > specs.buffer { fail BufferTooSmall { needed } }

  var device = Device(specs, life)
  (tracker, timeline, ring) = start_afresh(edit device, specs, 0)
  Driver { timing, device, tracker, timeline, ring, ready: specs.buffer }
}

// Resets and silences the card, and returns the parts of a driver that has queued nothing on it.
inline fn start_afresh(
  edit device: Device,
  specs: Specs,
  first_frame: Int,
) -> (Tracker, Timeline, Ring) {
  device.reset(specs)
  tracker = Tracker(specs, device.now())
  timeline = Timeline(first_frame)
  ring = Ring(edit device, specs)
  proof plan.starts_silent(timeline, specs.buffer)
  (tracker, timeline, ring)
}

// A lap has to outlast the first fetch, the doubt that a reading leaves, and one round of the
// caller's loop, from the start of a `queue`, through a `poll`, to the end of the next `queue`. The
// clock's rounding adds a microsecond at each end.
fn buffer_needed(specs: Specs, timing: Timing) -> Int {
  delays = tracker.most_frames_in(specs, timing.call_time * 3 + timing.refill_time + 2us)
  specs.fifo + specs.counter_step + specs.fetch_delay + delays
}

// Starts or resumes playing.
pub fn Driver.play(edit self) fails Fault uses card.Card {
  claim if @is_trusted(old self) { @device.truth.motion == :running }

  if @fault is some(fault) { fail fault }
  if @tracker.motion != :running { @tracker.start(@device.start()) }
  proof tape.continues_on(@device.truth.tape, old @device.truth.tape, @ring.plan, @ring.size)
}

// Stops at once, and keeps all that's queued. A pause isn't an underrun.
pub fn Driver.pause(edit self) fails Fault uses card.Card {
  claim if @is_trusted(old self) { @device.truth.motion != :running }

  if @fault is some(fault) { fail fault }
  if @tracker.motion != :running { return }
  @read_card(stops: true)
  @catch_up()
}

// Queues as many of the frames as fit.
pub fn Driver.queue(edit self, frames: [Frame]) -> Queued fails Fault uses card.Card {
  // The frames go where the card can't be before the call ends, over nothing that it still needs.
  claim if succeeds {
    @tracker.is_unfetched(@timeline.end - result.count, @tracker.at + @timing.call_time)
      and @tracker.has_fetched_before(@timeline.end - @ring.size)
  }

  claim if succeeds { @timeline.queued == old @timeline.queued + result.count }

  // It only leaves frames out if the buffer is full, as far as the card is known to have fetched.
  claim if succeeds and result.count < frames.size {
    @timeline.end == @tracker.surely_fetched() + @ring.size
  }

  // They'll be fetched once, in order, after all the frames before them.
  claim if succeeds and @is_trusted(old self) {
    result.count <= frames.size and @audio() == (old self).audio() + frames[..result.count]
  }

  // The underruns that have been reported, with this one and the idle time, add up to just the gaps
  // before them.
  claim if succeeds {
    @timeline.told_silence() == (old @timeline).told_silence() + (result.underrun?.silence else 0)
      and @timeline.told_repeated()
        == (old @timeline).told_repeated() + (result.underrun?.repeated else 0)
      and (result.underrun is not some(underrun) or underrun.frame == old @timeline.queued)
  }

  claim if succeeds and @is_trusted(old self) and result.count > 0 {
    @has_gaps(@timeline.end, @timeline.told_silence(), @timeline.told_repeated(), @timeline.idle)
  }

  // That leaves `call_time` in which to call `finish`.
  claim if succeeds and result.count > 0 { @can_end_until(@tracker.at + @timing.call_time) }

  @refresh()
  spec before = self
  from = @timeline.end
  count = min(frames.size, @ready - from)
  @ring.write(edit @device, from, frames[..count])
  proof tracker.keeps_following(@tracker, before.device.truth, @device.truth)
  if count > 0 { @confirm_write(from) }
  underrun = @timeline.append(count)

  proof if before.is_in_step() {
    plan.after_append(
      before.timeline,
      @timeline,
      before.ring.plan,
      before.ring.pattern(),
      frames[..count],
    )
  }

  prove if @is_trusted(old self) { before.is_in_step() }
  prove if @is_trusted(old self) { @is_in_step() }

  Queued { count, underrun }
}

// Ends the stream after the last frame that's queued, so that the silence from here on isn't an
// underrun. Frames that are queued later begin the next stream. The end stays until a frame before
// it is taken back. Call this straight after the last `queue`, before the stream can run dry.
pub fn Driver.finish(edit self) fails Fault uses card.Card {
  // The card as it is when it's read.
  spec card = (old @device).next()

  // It adds that one end, and keeps each other that taking frames back could make the last again.
  claim if succeeds {
    @timeline.is_finished() and every frame: Int {
      if frame >= @timeline.first_unlocked() {
        @timeline.has_end(frame) == (frame == @timeline.queued or (old @timeline).has_end(frame))
      }
    }
  }

  // An end that comes in time is never taken for a dropout, and one that's late never hides one.
  claim every time: MonotonicTime {
    if @is_trusted(old self) and (old self).can_end_until(time) and card.clock <= time {
      @timeline.silence == old @timeline.silence
    }
  }

  claim if @is_trusted(old self) and card.fetched > old @timeline.end {
    @timeline.keeps_idle_rule(old @timeline)
  }

  // The silence that it finds is idle if the stream was finished or hasn't run dry, and otherwise
  // it's an underrun, as it would be in a poll.
  claim if @is_trusted(old self) {
    if not (old @timeline).ends_in_gap() and @tracker.may_have_fetched() <= old @timeline.end {
      @timeline.silence == old @timeline.silence
    } else {
      @timeline.keeps_idle_rule(old @timeline)
    }
  }

  // This is `refresh` with the end added. Catching up counts the silence that the card is about to
  // fetch, as idle if the end is there by then. So an end that's in time goes in first.
  @read_card()
  proof bounds_reading(self, old self, card)
  if @has_run_dry() {
    @catch_up()
    @add_end()
  } else {
    @add_end()
    @catch_up()
  }
}

// This is a function for the sake of its claims. They tell the proof of `finish` that an end leaves
// the rest of the driver as it was, which is too slow to work out there.
fn Driver.add_end(edit self) {
  claim if (old self).is_in_step() { @is_in_step() }
  claim @settled() == (old self).settled()

  @timeline.finish()
}

// Whether a gap has been counted after the last frame, or the card that was just read may have
// fetched past that frame.
fn Driver.has_run_dry(self) -> Bool {
  @timeline.audio_end() < @timeline.end or @tracker.most_fetched_at_reading() > @timeline.end
}

// Takes back up to `most` of the newest frames, and returns how many. They'll never be heard, and
// the next frames to be queued get their numbers. While the card plays, enough is left to cover
// this call and then `refill_time`, so that a replacement can follow without a gap. While it's
// paused, only what it may hold is left, so queue the replacement before `play`.
pub fn Driver.take_back(edit self, most: Size) -> Size fails Fault uses card.Card {
  claim if succeeds and result > 0 {
    @tracker.is_unfetched(@timeline.end, @tracker.at + (@timing.refill_time + @timing.call_time))
  }

  claim if succeeds {
    result <= most and @timeline.queued == old @timeline.queued - result
  }

  // An end stays until a frame before it is taken back.
  claim if succeeds {
    every frame: Int {
      @timeline.has_end(frame) == (frame <= @timeline.queued and (old @timeline).has_end(frame))
    }
  }

  // It leaves time for a replacement, and takes all that was asked for unless that's in the way.
  claim if succeeds and result > 0 { @is_fed_until(@replace_by()) }
  claim if succeeds and result < most { @timeline.end <= @must_keep() }

  // The newest frames are gone, as if they'd never been queued, so the card hadn't fetched them.
  claim if succeeds and @is_trusted(old self) {
    @audio().is_prefix_of((old self).audio()) and @audio().size == (old self).audio().size - result
  }

  @refresh()
  spec before = self
  count = min(most, @rewritable())
  @timeline.take_back(count)
  @ring.erase(edit @device, @timeline.end, @timeline.end + count)
  proof tracker.keeps_following(@tracker, before.device.truth, @device.truth)
  if count > 0 { @confirm_write(@timeline.end) }

  proof if before.is_in_step() {
    plan.after_take_back(before.timeline, @timeline, before.ring.plan, before.ring.pattern(), count)
  }

  prove if @is_trusted(old self) { @tracker.follows(@device.truth) }

  count
}

fn Driver.rewritable(self) -> Size {
  claim result == max(@timeline.end - @must_keep(), 0)
  claim if result > 0 {
    @tracker.is_unfetched(
      @timeline.end - result,
      @tracker.at + (@timing.refill_time + @timing.call_time),
    )
  }

  reach = @tracker.most_fetched(@tracker.at + (@timing.call_time + @timing.notice()))
  max(@timeline.end - max(reach, @timeline.locked), 0)
}

pub fn Driver.poll(edit self) -> Status fails Fault uses card.Card {
  // The card as it is when it's read.
  spec card = (old @device).next()

  claim if succeeds {
    result.position == @position and result.queued == @timeline.queued
  }

  claim if succeeds and @is_trusted(old self) {
    result.at == card.clock
      and result.position <= @frame_in(card.fetched)
      and (result.position - @frame_in(card.played())).abs() <= result.uncertainty
      and result.rewritable <= result.queued - @frame_in(card.fetched)
  }

  // The totals cover all that it has fetched, and what it's about to.
  claim if succeeds and @is_trusted(old self) {
    card.fetched <= @timeline.locked
      and @has_gaps(@timeline.locked, result.silence, result.repeated, result.idle)
      and @counts_once(@timeline.locked, result)
  }

  claim if succeeds {
    result.underrun == @timeline.underrun
      and result.silence == @timeline.silence
      and result.repeated == @timeline.repeated
      and result.idle == @timeline.idle
  }

  claim if succeeds {
    @timeline.end + result.room == @tracker.surely_fetched() + @ring.size
  }

  claim if succeeds and @is_trusted(old self) {
    if result.wake is some(wake) { @can_sleep(wake) } else { @device.truth.motion != :running }
  }

  // Until the counter shows that all the audio was played, no sleep lets a dead card pass for one
  // that has played a lap.
  claim if succeeds and @is_trusted(old self) and result.wake is some(wake) {
    @frame_in(card.count() - card.specs.fifo) >= result.queued
      or @wakes_within_lap(wake, card.count())
  }

  claim if succeeds and result.rewritable > 0 {
    @tracker.is_unfetched(
      @timeline.end - result.rewritable,
      result.at + (@timing.refill_time + @timing.call_time),
    )
  }

  // It offers all that `take_back` would give.
  claim if succeeds { @timeline.end - result.rewritable <= @must_keep() }

  // A stream isn't called drained while the card has any part of a frame left to play.
  claim if succeeds and @is_trusted(old self) and result.drained {
    @timeline.is_finished() and @frame_in(card.played()) == result.queued
  }

  // It is as soon as that's certain, and `to_refill` says when that will be.
  claim if succeeds and @is_trusted(old self) {
    result.drained == @is_drained_by(result.at)
      and (result.drained or not (old self).is_drained_by(card.clock))
  }

  claim if succeeds and @is_trusted(old self) and @timeline.is_finished() {
    result.wake is not some(wake) or @wakes_to_drain(wake.to_refill, wake.to_poll)
  }

  @refresh()
  proof drains_as_foreseen(self, old self)
  proof hears_between(self, card)
  proof is_fetched_by(self, card)
  proof is_unfetched_after(self, card.fetched)
  proof counts_gaps(self, @timeline.locked)
  proof counts_locked_audio(self)
  proof numbers_any_slot(self, card.count() - card.specs.fifo)
  earliest = @timeline.frame_at(@tracker.least_played())
  latest = @timeline.frame_at(@tracker.most_played())
  Status {
    at: @tracker.at,
    position: @position,
    uncertainty: max(@position - earliest, latest - @position),
    queued: @timeline.queued,
    room: @ready - @timeline.end,
    rewritable: @rewritable(),
    underrun: @timeline.underrun,
    silence: @timeline.silence,
    repeated: @timeline.repeated,
    idle: @timeline.idle,
    drained: @is_drained(),
    wake: @wake(),
  }
}

fn Driver.is_drained(self) -> Bool {
  claim if result { @timeline.is_finished() }
  claim if @is_in_step() { result == @is_drained_by(@tracker.at) }

  proof numbers_any_slot(self, @tracker.surely_played())
  @timeline.is_finished() and @timeline.frame_at(@tracker.least_played()) == @timeline.queued
}

// This and `unrepeated_until` are inline because every poll is measurably slower otherwise.
inline fn Driver.wake(self) -> Wake? {
  claim (result is none) == (@tracker.motion != :running)
  claim if @is_in_step() and result is some(wake) { @can_sleep(wake) }
  claim if @is_in_step() and @timeline.is_finished() and result is some(wake) {
    @wakes_to_drain(wake.to_refill, wake.to_poll)
  }

  claim if @tracker.shown_played() < @timeline.audio_end() and result is some(wake) {
    @wakes_within_lap(wake, @tracker.count())
  }

  if @tracker.motion != :running { return none }

  to_poll = @to_poll()
  to_refill = if @timeline.is_finished() { @to_drain(to_poll) } else { @to_feed(to_poll) }
  Wake { to_refill, to_poll }
}

// Three things limit a sleep. The application has to wake in time for whichever comes first.
fn Driver.to_poll(self) -> MonotonicTime {
  proved require @tracker.motion == :running
  claim result >= @tracker.at
  claim if @is_in_step() and result > @tracker.at { @is_safe_until(result + @timing.refill_time) }
  claim if @tracker.shown_played() < @timeline.audio_end() and result > @tracker.at {
    @is_within_lap_until(result + @timing.refill_time, @tracker.count())
  }

  oldest_sound = @ring.first_sound(@ready - @ring.size, @timeline.end)
  loses_laps = @tracker.laps_known_until()
  hides_death = @dead_card_shows_until(has_sound: oldest_sound is not none)
  repeats_sound = @unrepeated_until(oldest_sound)
  limit = min(loses_laps, min(hides_death, repeats_sound))

  // What's safe until each limit is safe until the first of them.
  proof {
    tracker.knows_laps_earlier(@tracker, limit - @timing.call_time, loses_laps)
    tracker.may_fetch_more(@tracker, limit - @timing.call_time, @tracker.within_lap_until())
    tracker.may_fetch_more(@tracker, limit, repeats_sound)
    finds_no_sound(self, oldest_sound, @tracker.may_fetch_by(limit))
    prove if @is_in_step() { (@ready - @ring.size) % @ring.burst == 0 }
  }

  max(limit - @timing.notice(), @tracker.at)
}

// If a call ends by this time, a card that has died can't pass for one that has played a lap.
fn Driver.dead_card_shows_until(self, has_sound: Bool) -> MonotonicTime {
  // Audio is erased once a live card would have fetched it, but only the counter can show that the
  // card didn't die first.
  if not has_sound and @tracker.shown_played() >= @timeline.audio_end() { return no_limit }

  // It's only the call's reading that has to come within the lap, and not its writes.
  @tracker.within_lap_until() + @timing.call_time
}

// Until this time, the card can't have come round again to the oldest sound in the buffer.
inline fn Driver.unrepeated_until(self, oldest_sound: Int?) -> MonotonicTime {
  start = oldest_sound else return no_limit
  @tracker.unfetched_until(start + @ring.size)
}

// When to wake and queue more of an unfinished stream, if that's sooner than `to_poll`.
fn Driver.to_feed(self, to_poll: MonotonicTime) -> MonotonicTime {
  proved require @tracker.motion == :running and to_poll >= @tracker.at
  claim @tracker.at <= result <= to_poll
  claim result == @tracker.at or @is_fed_until(result + @timing.refill_time)

  runs_dry = @tracker.unfetched_until(@timeline.end)
  time = min(max(runs_dry - @timing.notice(), @tracker.at), to_poll)
  proof tracker.may_fetch_more(@tracker, time + @timing.refill_time + @timing.call_time, runs_dry)
  time
}

// When a finished stream is first sure to be drained, if that's to come and sooner than `to_poll`.
fn Driver.to_drain(self, to_poll: MonotonicTime) -> MonotonicTime {
  proved require @tracker.motion == :running and to_poll >= @tracker.at and @timeline.is_finished()
  claim @tracker.at <= result <= to_poll
  claim if @is_in_step() { @wakes_to_drain(result, to_poll) }

  if @is_drained() { return to_poll }

  last_slot = @timeline.slot_of(@timeline.queued - 1)
  proof knows_frames_from(self, @tracker.surely_played())
  prove every count: Int {
    if @is_in_step() {
      (@frame_in(count) >= @timeline.queued) == (count > last_slot)
    }
  } by {
    passes_frame(self, @timeline.queued - 1, last_slot, count)
  }

  min(@tracker.latest_time_of(last_slot + 1), to_poll)
}

// Says when a queued frame will begin to be heard. The times hold until a pause, a restart, a
// seek or a fault, unless the frame is taken back.
pub fn Driver.when_heard(edit self, frame: Int) -> Heard fails Fault uses card.Card {
  // The card as it is when it's read.
  spec card = (old @device).next()

  // It gives the first reason that applies, and the times if none does.
  claim if succeeds and @is_trusted(old self) {
    if frame >= @timeline.queued {
      result == :not_queued
    } else if card.motion != :running {
      result == :paused
    } else if @has_begun(frame, @tracker.may_have_played()) {
      result == :may_have_begun
    } else {
      result is :between(_)
    }
  }

  claim if succeeds and @is_trusted(old self) and result is :between(onset) {
    not @has_begun(frame, card.played()) and @begins_within(frame, onset, card)
  }

  claim if succeeds and @is_trusted(old self) and result is :between(onset) {
    @is_closest_onset(frame, onset)
  }

  @refresh()
  proof {
    spec played = @tracker.may_have_played()
    knows_frames_from(self, played)
    numbers_any_slot(self, played)
    numbers_any_slot(self, played + 1)
    if @is_in_step() { plan.numbers_rise(@timeline, @ring.plan, played, played + 1) }
  }

  if frame >= @timeline.queued { return :not_queued }
  if @tracker.motion != :running { return :paused }
  if frame < @timeline.frame_at(@tracker.most_played()) { return :may_have_begun }

  // The frame that's next after a gap hasn't begun, so it's the slot that decides.
  slot = @timeline.slot_of(frame)
  proof passes_frame(self, frame, slot, @tracker.may_have_played() + 1)
  if slot <= @tracker.most_played() { return :may_have_begun }

  earliest = @tracker.earliest_time_of(slot)
  latest = @tracker.latest_time_of(slot)
  proof passes_frame(self, frame, slot, card.played() + 1)
  proof times_frame(self, frame, slot, Onset { earliest, latest }, card)
  :between(Onset { earliest, latest })
}

// Resets the card, as `open` does, and clears any fault. What was queued is dropped, with every
// end, and the next frame to be queued gets the number `position`. The totals start again from 0.
pub fn Driver.restart(edit self) uses card.Card {
  claim Card.reset called and @is_fresh(old @position)

  specs = @tracker.specs
  (@tracker, @timeline, @ring) = start_afresh(edit @device, specs, @position)
  @ready = specs.buffer
  @fault = none
}

// Restarts with the numbering moved on to `frame`, and returns the number that the next frame to be
// queued will get. The position never moves backward, so that's `position` if `frame` is before it.
pub fn Driver.seek(edit self, frame: SeekTarget) -> Int uses card.Card {
  claim result == if frame >= old @position { frame } else { old @position }
  claim Card.reset called and @is_fresh(result)

  @position = max(@position, frame)
  @restart()
  @position
}

// Reads the card and catches up with it. A call begins with this, so that it goes by where the card
// is now. `pause` and `finish` take the same two steps, but `pause` stops the card as it reads, and
// `finish` may add its end between them.
fn Driver.refresh(edit self) fails Fault {
  // A fault is remembered, and one from before is reported again.
  claim if fails fault { @fault == fault } else { @fault is none }
  claim if old @fault is some(fault) { fails fault }

  // An honest card is still followed, and is left running or stopped.
  claim if @device.is_honest { old @device.is_honest }
  claim if (old self).is_right() { @is_right() }
  claim if @is_trusted(old self) { @device.truth.motion == old @device.truth.motion }

  // A caller that keeps to its Timing meets no trouble.
  claim @is_spared(old self) and @is_fairly_timed(old self)

  // It may count a new gap, but changes nothing that's been queued, settled or reported.
  claim @timeline.keeps_idle_rule(old @timeline) and @timeline.keeps_frames(old @timeline)
  claim @timeline.has_told_as_much(old @timeline) and @timeline.queued == old @timeline.queued
  claim if @is_trusted(old self) {
    @audio() == (old self).audio() and (old self).settled().is_prefix_of(@settled())
  }

  // The tracker is up to date, and has lost none of the progress that it was sure of.
  claim if @is_trusted(old self) {
    @tracker.has_just_read((old @device).next())
      and (old @device).next().fetched <= @timeline.locked
  }

  claim if succeeds {
    @tracker.surely_played() >= (old @tracker).surely_plays_by(@tracker.at)
  }

  // For the rest of the call, it's safe to write the slots from `locked` up to `ready`.
  claim if succeeds {
    @tracker.may_fetch_by(@tracker.at + @timing.call_time) <= @timeline.locked
      and @ready == @tracker.surely_fetched() + @ring.size
  }

  claim if succeeds {
    @tracker.is_unfetched(@timeline.locked, @tracker.at + @timing.call_time)
      and @tracker.has_fetched_before(@ready - @ring.size)
  }

  @read_card()
  @catch_up()
}

// Takes a reading, and tells the tracker. With `stops`, the card stops at that very moment. Follow
// this with `catch_up`.
inline fn Driver.read_card(edit self, stops: Bool = false) fails Fault {
  proved require if stops { @tracker.motion == :running }

  if @fault is some(fault) { fail fault }
  proof tracker.keeps_following(@tracker, @device.truth, @device.next())
  @observe(if stops { @device.stop() } else { @device.read() })
  if stops { @tracker.stop() }
  proof tape.continues_on(@device.truth.tape, old @device.truth.tape, @ring.plan, @ring.size)
  prove if (old self).is_right() { @is_right() }
  proof reaches_no_further(self, old self)
}

fn Driver.observe(edit self, reading: Reading) fails Fault {
  claim never fails :too_slow
  claim @tracker.is_past(old @tracker)
  claim if succeeds { @tracker.is_within(old @tracker) }
  claim if succeeds {
    @tracker.surely_played() >= (old @tracker).surely_plays_by(@tracker.at)
  }

  claim if succeeds and @tracker.motion == :running { @tracker.fits_counter() }
  claim if (old @tracker).knows_laps_until(reading.at) { never fails :lost_track }
  claim if fails fault {
    @fault == fault and (old @device.is_honest or not @device.is_honest)
  }

  claim every truth: Truth {
    if (old @tracker).follows(truth) and truth.may_show(reading) {
      fails :lost_track or (succeeds and @tracker.has_just_read(truth))
    }
  }

  @tracker.observe(reading) catch doubt {
    match doubt {
      :ambiguous => fail @halt(:lost_track)
      :impossible => fail @halt(:card_out_of_spec)
    }
  }
}

// Accounts for all that the card has done, or may do before this call ends.
fn Driver.catch_up(edit self) fails Fault {
  spec call_end = (old @tracker).at + (old @timing).call_time
  spec is_just_read = not old @device.is_honest or (old @device).truth.clock == (old @tracker).at

  proved require @fault is none
  claim if fails fault { fault == :too_slow and @fault == fault } else { @fault is none }
  claim if @device.is_honest { old @device.is_honest }
  claim @tracker.is_unfetched(@timeline.locked, call_end)
  claim @tracker.has_fetched_before(@ready - @ring.size)
  claim @timeline.has_told_as_much(old @timeline) and @timeline.queued == old @timeline.queued
  claim if is_just_read and (old self).is_right() { @is_right() }
  claim if is_just_read and @is_trusted(old self) {
    @audio() == (old self).audio()
      and old @device.truth.fetched <= @timeline.locked
      and (old self).settled().is_prefix_of(@settled())
  }

  claim @is_fairly_timed(old self)
  claim @timeline.keeps_idle_rule(old @timeline) and @timeline.keeps_frames(old @timeline)
  claim @timeline.ends() == (old @timeline).ends()
  claim @timeline.end - @timeline.locked <= old @timeline.end - old @timeline.locked
  claim @tracker.may_fetch_by(call_end) <= @timeline.locked
    and @ready == @tracker.surely_fetched() + @ring.size
  claim if (old self).is_fed_until(@tracker.at) { @timeline.keeps_totals(old @timeline) }
  claim if (old self).is_in_step() and (old self).is_quiet_until(@tracker.at) {
    @timeline.repeated == old @timeline.repeated
  }

  claim before Ring.erase(_, _, first, _) { (old @tracker).is_unfetched(first, call_end) }

  reach = @tracker.most_fetched(@tracker.at + @timing.call_time)
  repeated = if reach > @ready { @ring.sound_between(@ready, reach) } else { 0 }
  @timeline.lock(reach, repeated)

  // Silence goes in behind the card, so that it's already there if the application runs dry. Old
  // sound within the card's reach is left alone: nobody could say how much of it we'd be in time
  // for.
  from = max(@ready, reach)
  @ready = @tracker.least_fetched() + @ring.size
  @ring.erase(edit @device, from, @ready)
  proof tracker.keeps_following(@tracker, old @device.truth, @device.truth)
  proof tracker.has_surely_fetched(@tracker, old @device.truth)
  if from < @ready { @confirm_write(from) }

  @timeline.forget_before(@tracker.least_played())
  estimate = @tracker.estimate()
  @position = max(@position, @timeline.frame_at(estimate))

  proof if (old self).is_in_step() {
    tracker.fetches_no_more(@tracker, old @device.truth, call_end)
    plan.after_lock(old @timeline, @timeline, old @ring.plan, (old @ring).pattern(), reach, @ready)
    plan.numbers_rise(@timeline, @ring.plan, old @ready - @ring.size, @ready - @ring.size)
    plan.numbers_rise(@timeline, @ring.plan, estimate, @ready - @ring.size)
  }

  prove if is_just_read and @is_trusted(old self) {
    @ring.is_on(@device.truth) and @tracker.follows(@device.truth)
  }

  prove if is_just_read and @is_trusted(old self) { fits(@timeline, @ring.plan, @ring.pattern()) }
  prove if is_just_read and @is_trusted(old self) { @is_in_step() }
}

// The caller may have been preempted in spite of its Timing. If the card could have reached the
// write by now, there's no knowing which of the old and the new frames it got.
fn Driver.confirm_write(edit self, from: Int) fails Fault {
  spec was = old @device.truth
  spec call_end = (old @tracker).at + (old @timing).call_time

  claim if fails fault { fault == :too_slow and @fault == fault } else { @fault == old @fault }
  claim if @device.is_honest { old @device.is_honest }
  claim if succeeds and @device.is_honest and @tracker.follows(was) and from >= 0 {
    was.fetched <= from and @tracker.follows(@device.truth)
  }

  claim if fails
      and @device.is_honest
      and @tracker.follows(was)
      and @tracker.may_fetch_by(call_end) <= from {
    @device.truth.clock > call_end
  }

  claim if succeeds and @device.is_honest and @ring.is_on(was) { @ring.is_on(@device.truth) }

  now = @device.now()
  proof tracker.keeps_following(@tracker, was, @device.truth)
  proof tracker.may_fetch_more(@tracker, now, call_end)
  if @tracker.most_fetched(now) > from { fail @halt(:too_slow) }
}

fn Driver.halt(edit self, fault: Fault) -> Fault {
  _ = @device.stop()
  @fault = fault
  fault
}
