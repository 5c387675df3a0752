type Few = Int where 0 <= it <= 6
type Step = append(Few) | take_back(Few) | lock(Few) | forget(Few)

test "it agrees with a list that says which slots have audio" (steps: List<Step>) {
  var timeline = Timeline(0), has_audio = List<Bool>(), locked = 0, forgotten = 0
  for step in steps {
    match step {
      :append(count) => {
        _ = timeline.append(count)
        has_audio.grow_by(count, true)
      }
      :take_back(wanted) => {
        count = min(wanted, has_audio.size - locked)
        timeline.take_back(count)
        has_audio.truncate(has_audio.size - count)
      }
      :lock(count) => {
        locked += count
        timeline.lock(locked, 0)
        while has_audio.size < locked { has_audio.push(false) }
      }
      :forget(count) => {
        forgotten = min(forgotten + count, locked)
        timeline.forget_before(forgotten)
      }
    }

    expect timeline.silence == has_audio.count(is_audio => not is_audio)
    for slot in forgotten..=has_audio.size {
      expect timeline.frame_at(slot) == has_audio[..slot].count(is_audio => is_audio)
    }
  }
}

test "an underrun grows until there's audio, and is reported once" {
  var timeline = Timeline(100)
  expect timeline.append(10) is none
  timeline.lock(10, 0)
  expect timeline.underrun is none
  timeline.lock(16, 0)
  expect timeline.append(0) is none
  timeline.lock(40, 10)
  expect timeline.gaps.size == 1
  expect timeline.append(1) == Underrun { frame: 110, silence: 20, repeated: 10 }
  expect timeline.append(1) is none

  timeline.forget_before(40)
  expect timeline.gaps.is_empty()
}
