type Few = Int where 0 <= it <= 6
type Step = append(Few) | take_back(Few) | lock(Few) | forget(Few) | finish

test "it agrees with a list that says which slots have audio" (steps: List<Step>) {
  var timeline = Timeline(0), has_audio = List<Bool>(), locked = 0, forgotten = 0
  var ends = Set<Int>(), idle = 0
  for step in steps {
    match step {
      :append(count) => {
        _ = timeline.append(count)
        has_audio.grow_by(count, true)
      }
      :take_back(wanted) => {
        count = min(wanted, has_audio.size - locked)
        timeline.take_back(count)
        has_audio.truncate(has_audio.size - count)
        ends.retain(frame => frame <= timeline.queued)
      }
      :lock(count) => {
        locked += count
        timeline.lock(locked, 0)
        while has_audio.size < locked {
          has_audio.push(false)
          if ends.has(timeline.queued) { idle += 1 }
        }
      }
      :forget(count) => {
        forgotten = min(forgotten + count, locked)
        timeline.forget_before(forgotten)
      }
      :finish => {
        timeline.finish()
        ends.add(timeline.queued)
      }
    }

    expect timeline.is_finished() == ends.has(timeline.queued) and timeline.idle == idle
    expect timeline.silence == has_audio.count(is_audio => not is_audio) - idle
    audio_end = (has_audio.find_last_where(is_audio => is_audio) else -1) + 1
    expect audio_end <= timeline.audio_end() <= max(audio_end, forgotten)
    for slot in forgotten..=has_audio.size {
      expect timeline.frame_at(slot) == has_audio[..slot].count(is_audio => is_audio)
      if has_audio.get(slot) == true { expect timeline.slot_of(timeline.frame_at(slot)) == slot }
    }
  }
}

test "an underrun grows until there's audio, and is reported once" {
  var timeline = Timeline(100)
  expect timeline.append(10) is none
  timeline.lock(10, 0)
  expect timeline.underrun is none
  timeline.lock(16, 0)
  expect timeline.append(0) is none
  timeline.lock(40, 10)
  expect timeline.gaps.size == 1
  expect timeline.append(1) == Underrun { frame: 110, silence: 20, repeated: 10 }
  expect timeline.append(1) is none

  timeline.forget_before(40)
  expect timeline.gaps.is_empty()
}

test "ends don't pile up as streams are played" {
  var timeline = Timeline(0)
  for slot in 0..1000 {
    timeline.lock(slot, 0)
    _ = timeline.append(1)
    timeline.finish()
    timeline.finish()
  }

  expect timeline.stream_ends == Deque.of([999, 1000])
}
