// Lines the application's frames up with the card's.
//
// A "slot" counts everything that the card plays, and a "frame" only the application's audio. The
// two move apart at each gap, which is an underrun or the idle time after a stream's end.
//
//     slots:   | audio | gap | audio        | audio that can be taken back |
//                                         locked                          end

// What the card played in place of audio that came too late.
pub data Underrun {
  // The application's frame that it came before.
  frame: Int,
  silence: Int = 0,
  // Old frames that came round again, because the driver wasn't called in time to erase them.
  repeated: Int = 0,
}

type Gap { start: Int, end: Int, next_frame: Int }

pub type Timeline {
  // The application's next frame, and the slot that it would get.
  pub readonly queued: Int,
  pub readonly end: Int = 0,
  // What the card plays in each slot before this one is final.
  pub readonly locked: Int = 0,
  // The totals of all the underruns, and the one that's still going on.
  pub readonly silence: Int = 0,
  pub readonly repeated: Int = 0,
  pub readonly underrun: Underrun? = none,
  // The total of the silence that has followed an end.
  pub readonly idle: Int = 0,
  // Where streams end, oldest first. Each is the number of the frame that follows it.
  stream_ends: Deque<Int> = Deque(),
  // The gaps that may not have been played to their end, oldest first.
  gaps: Deque<Gap> = Deque(),
  // What `frame_at` should say of each slot up to the end, and the first that it still knows.
  pub readonly numbers: ProofOnly<Numbers>,
  pub readonly forgotten: ProofOnly<Int> = proof_only(0),
} where 0 <= locked <= end
  claim @numbers.frames.size == @end + 1 and 0 <= @forgotten <= @locked
  claim every i in 0..@gaps.size {
    after_gaps(@gaps.items(), i, @forgotten) <= @gaps[i].start < @gaps[i].end <= @locked
      and @gaps[i].end >= 0
  }
  // The gaps say all that `numbers` does.
  claim every i in 0..@gaps.size {
    every slot in 0..=@end {
      if after_gaps(@gaps.items(), i, @forgotten) <= slot <= @gaps[i].end {
        @numbers.frames[slot] == @gaps[i].next_frame - max(@gaps[i].start - slot, 0)
      }
    }
  }
  claim every slot in 0..=@end {
    if slot >= after_gaps(@gaps.items(), @gaps.size, @forgotten) {
      @numbers.frames[slot] == @queued - (@end - slot)
    }
  }
  // An underrun that's going on comes before the next frame.
  claim if @underrun is some(underrun) { underrun.frame == @queued and @locked == @end }
  // Whatever is added to the totals is added to that underrun, until `append` reports it.
  claim every method except [append] { @has_told_as_much(old self) }
  // Each slot is counted once, as audio, silence, a repeat or idle, and a locked one stays locked.
  claim every method {
    @end - old @end
      == (@queued - old @queued)
        + (@silence - old @silence)
        + (@repeated - old @repeated)
        + (@idle - old @idle)
  }
  claim @end == (@queued - @numbers.frames[0]) + @silence + @repeated + @idle
  claim every method { @locked >= old @locked }
  // The ends are in order, and none is past the last frame.
  claim rises_to(@stream_ends.items(), @queued)

pub spec data Numbers { frames: List<Int> }

pub spec fn Timeline.frames(self) -> [Int] { @numbers.frames }

pub spec fn Timeline.has_frame_in(self, slot: Int, frame: Int) -> Bool {
  0 <= slot < @end and @frames()[slot] == frame and @frames()[slot + 1] == frame + 1
}

// Whether a gap has been counted after the last frame.
pub spec fn Timeline.ends_in_gap(self) -> Bool { @end > 0 and @frames()[@end - 1] == @queued }

// The totals of the underruns that have been reported as ended.
pub spec fn Timeline.told_silence(self) -> Int { @silence - (@underrun?.silence else 0) }
pub spec fn Timeline.told_repeated(self) -> Int { @repeated - (@underrun?.repeated else 0) }

pub spec fn Timeline.has_told_as_much(self, before: Timeline) -> Bool {
  @told_silence() == before.told_silence() and @told_repeated() == before.told_repeated()
}

// Whether a stream ends just before this frame. One before `first_unlocked` may be forgotten.
pub spec fn Timeline.has_end(self, frame: Int) -> Bool { @ends().has(frame) }

pub spec fn Timeline.ends(self) -> [Int] { @stream_ends.items() }

// Whether no total has gone down, and any new silence is idle just if the stream was finished.
pub spec fn Timeline.keeps_idle_rule(self, before: Timeline) -> Bool {
  @lowers_no_total(before)
    and if before.is_finished() { @silence == before.silence } else { @idle == before.idle }
}

pub spec fn Timeline.lowers_no_total(self, before: Timeline) -> Bool {
  @silence >= before.silence and @repeated >= before.repeated and @idle >= before.idle
}

spec fn rises_to(frames: [Int], most: Int) -> Bool {
  (every frame in frames { frame <= most }) and every i in 0..frames.size {
    every j in 0..i { frames[j] < frames[i] }
  }
}

// The slot that follows the first `count` gaps.
spec fn after_gaps(gaps: [Gap], count: Int, forgotten: Int) -> Int {
  if 0 < count <= gaps.size { gaps[count - 1].end } else { forgotten }
}

pub fn Timeline.new(first_frame: Int) -> Timeline {
  Timeline { queued: first_frame, numbers: proof_only(Numbers { frames: [first_frame] }) }
}

// Adds frames at the end, and returns the underrun that they put an end to.
pub fn Timeline.append(edit self, count: Size) -> Underrun? {
  claim @is_appended(old self, count)
  claim if count > 0 {
    result == old @underrun and @underrun is none
  } else {
    result is none and @underrun == old @underrun
  }

  @end += count
  @queued += count
  @numbers =
    proof_only(Numbers { frames: @numbers.frames + range_list(old @queued + 1, @queued + 1) })
  if count > 0 { @underrun.take() } else { none }
}

// Puts an end after the last frame.
pub fn Timeline.finish(edit self) {
  claim identical(self, Timeline { ..old self, stream_ends: @stream_ends })
  claim @is_finished()
  claim every frame: Int {
    if frame >= @first_unlocked() {
      @has_end(frame) == (frame == @queued or (old self).has_end(frame))
    }
  }

  if @is_finished() { return }

  // An end that has a locked frame after it can never be the last again. Dropping one for each
  // that's added keeps them from piling up.
  if @stream_ends.first() is some(frame) and frame < @first_unlocked() { @stream_ends.pop_front() }
  @stream_ends.push_back(@queued)
}

// Whether there's an end with no frame after it.
pub fn Timeline.is_finished(self) -> Bool {
  claim result == @has_end(@queued)

  @stream_ends.last() == @queued
}

// The slot that follows the last frame, or 0 if there's none. It's later if a gap after that frame
// has been forgotten.
pub fn Timeline.audio_end(self) -> Int {
  claim if @forgotten < @end { (result < @end) == @ends_in_gap() }
  claim 0 <= result <= @end and every slot in result..=@end { @frames()[slot] == @queued }

  if @gaps.last() is some(gap) and gap.end == @end { gap.start } else { @end }
}

// No frame before this one can be taken back.
pub fn Timeline.first_unlocked(self) -> Int { @queued - (@end - @locked) }

// Removes the newest frames, and each end that comes after one of them.
pub fn Timeline.take_back(edit self, count: Size) {
  require count <= @end - @locked
  claim @is_taken_back(old self, count)
  claim every frame: Int {
    @has_end(frame) == (frame <= @queued and (old self).has_end(frame))
  }

  @end -= count
  @queued -= count
  @numbers = proof_only(Numbers { frames: @numbers.frames[..=@end] })
  while @stream_ends.last() is some(frame) and frame > @queued { @stream_ends.pop_back() }
}

// Gives up the slots before `slot` to the card. Those that have no audio become a gap, of which
// `repeated` hold old sound. The rest are idle if the stream is finished.
//
// This is why the count of silence is exact, though the card's position isn't. We don't measure
// where a gap ends, but choose it, far enough ahead that the card can't have got there.
pub fn Timeline.lock(edit self, slot: Int, repeated: Int) {
  require 0 <= repeated <= max(slot - @end, 0)
  claim @is_locked(old self, slot, repeated)
  claim @keeps_idle_rule(old self)

  if slot > @end {
    quiet = slot - @end - repeated
    (silence, idle) = if @is_finished() { (0, quiet) } else { (quiet, 0) }
    if silence + repeated > 0 {
      var underrun = @underrun else Underrun { frame: @queued }
      underrun.silence += silence
      underrun.repeated += repeated
      @underrun = underrun
    }

    @silence += silence
    @repeated += repeated
    @idle += idle

    if edit @gaps.last() is some(gap) and gap.end == @end {
      gap.end = slot
    } else {
      @gaps.push_back(Gap { start: @end, end: slot, next_frame: @queued })
    }

    @numbers =
      proof_only(Numbers { frames: @numbers.frames + range_list(@end, slot).map(_ => @queued) })
    @end = slot
  }

  @locked = max(@locked, slot)
}

// The frame that's played in a slot, or for a slot in a gap, the frame that follows the gap.
pub fn Timeline.frame_at(self, slot: Int) -> Int {
  require slot <= @end
  claim if slot >= @forgotten { result == @frames()[slot] }

  for gap in @gaps {
    if slot < gap.end { return gap.next_frame - max(gap.start - slot, 0) }
  }

  @queued - (@end - slot)
}

// The slot that a frame is played in. The frame mustn't come before a gap that's been forgotten.
pub fn Timeline.slot_of(self, frame: Int) -> Int {
  require frame < @queued
  claim if frame >= @frames()[@forgotten] { @has_frame_in(result, frame) }

  for i, gap in @gaps {
    invariant if frame >= @frames()[@forgotten] {
      frame >= @frames()[after_gaps(@gaps.items(), i, @forgotten)]
    }

    if frame < gap.next_frame { return gap.start - (gap.next_frame - frame) }
  }

  @end - (@queued - frame)
}

// Promises that `frame_at` won't be asked about an earlier slot again.
pub fn Timeline.forget_before(edit self, slot: Int) {
  claim identical(self, Timeline { ..old self, gaps: @gaps, forgotten: @forgotten })
  claim @forgotten <= max(old @forgotten, slot)

  while @gaps.first() is some(gap) and gap.end <= slot {
    @forgotten = proof_only(gap.end)
    @gaps.pop_front()
  }
}

pub spec fn Timeline.is_appended(self, before: Timeline, count: Int) -> Bool {
  @end == before.end + count
    and @locked == before.locked
    and @keeps_frames(before)
    and @keeps_totals(before)
    and every slot in before.end..=@end { @frames()[slot] == before.queued + (slot - before.end) }
}

pub spec fn Timeline.is_taken_back(self, before: Timeline, count: Int) -> Bool {
  count >= 0
    and @end == before.end - count
    and @locked == before.locked
    and @keeps_frames(before)
    and @keeps_totals(before)
}

pub spec fn Timeline.is_locked(self, before: Timeline, slot: Int, repeated: Int) -> Bool {
  @end == max(before.end, slot)
    and @locked == max(before.locked, slot)
    and @keeps_frames(before)
    and @repeated == before.repeated + repeated
    and @silence + @idle == before.silence + before.idle + (@end - before.end - repeated)
    and every at in before.end..=@end { @frames()[at] == before.queued }
}

pub spec fn Timeline.keeps_totals(self, before: Timeline) -> Bool {
  @silence == before.silence and @repeated == before.repeated and @idle == before.idle
}

pub spec fn Timeline.keeps_frames(self, before: Timeline) -> Bool {
  every slot in 0..=min(@end, before.end) { @frames()[slot] == before.frames()[slot] }
}
