# playhead
playhead is a sound output driver for programs that need to know what's being heard right now, such as a media player that keeps its picture in step. It feeds an invented 16-bit stereo card, and comes with a simulated one. You can queue audio, pause, seek and replace audio that the card hasn't taken yet.

This page relies on three words:
- A **frame** is one sample for each channel. The default card plays 48,000 a second. Your frames are numbered as you queue them, and the *position* is the number of the one that's being heard.
- A **lap** is one pass of the card through its buffer, which takes about a third of a second. The card loops for as long as it runs, and *fetches* each frame a little before playing it. Its counter is coarse and starts again on each lap, so the driver has to estimate the position.
- An **underrun** is a gap in the sound because your audio came too late. The driver fills it with silence, and tells you exactly how much.

## Play a song
From this folder, make a program beside it and add the package:

```sh
playhead=$PWD
stet new ../song tool empty
cd ../song
stet add "$playhead" audio/playhead
```

Put this in its src/main.stet. It plays a song of one second on the simulated card, whose time passes when you sleep on its `Bench`.

```stet
import audio/playhead { Driver }
import audio/playhead/card { Card, Frame }
import audio/playhead/simulator { Bench, SimulatedCard }

fn main() {
  song = List.filled(48_000, Frame { left: 1000, right: 1000 })
  with Card, Bench = SimulatedCard() {
    var driver = Driver.open(), sent = 0
    loop {
      sent += driver.queue(song[sent..]).count
      if sent == song.size { driver.finish() }
      driver.play()  // This does nothing if it's already playing.

      status = driver.poll()
      Console.print("hearing frame {status.position} ± {status.uncertainty}")
      if status.drained { break }

      wake = status.wake else panic("the card is playing")
      Bench.sleep_until(wake.to_refill)
    }
  }
}
```

Then `stet run` prints:

```text
hearing frame 0 ± 0
hearing frame 15646 ± 2
hearing frame 31516 ± 3
hearing frame 47385 ± 3
hearing frame 48000 ± 0
```

The driver never waits, so you do the sleeping. Sleep until `wake.to_refill` if you have more audio, or else until `wake.to_poll`. Both allow for your `Timing`, which says how long a call may take (`call_time`, 1 ms by default) and how long you need to wake and refill (`refill_time`, 10 ms).

demo/main.stet also rewrites audio, pauses, runs dry and seeks. To see it, run `stet run demo/main.stet` in this folder.

## The calls
| Call | What it does |
|-|-|
| `Driver.open(timing)` | It resets the card and leaves it paused, or refuses a `Timing` that can't keep up. Use one driver for each card, since dropping a driver stops the card. |
| `queue(frames)` | It queues what fits, and returns that count and any underrun that those frames ended. |
| `finish()` | It ends the stream after the last queued frame. Later frames begin the next stream. |
| `play()`, `pause()` | They start and stop the card at once. A pause loses and inserts nothing, but adds a fraction of a frame to `uncertainty` for a while. |
| `poll()` | It returns the position, the free room, how much can be taken back, the totals of the gaps and when to wake. |
| `when_heard(frame)` | It returns two times between which the frame will begin, or else the first that applies of `:not_queued`, `:paused` and `:may_have_begun`. |
| `take_back(most)` | It removes up to `most` of the newest frames, with any end after them, and returns how many. Queue their replacement next, and in a pause, before `play`. |
| `restart()` | It pauses the card, and clears the queued audio, the ends, the totals and any fault. Numbering goes on from the last position. |
| `seek(frame)` | It restarts, with the numbering moved on to `frame`, and returns the next queued frame's number. Queue from the new place, and then `play`. |

## What to watch for
**Gaps.** The position stands still in an underrun, and the silent frames count as `silence`. If you sleep past `wake.to_poll`, the card may come round to old audio. The driver recovers from that too, and counts those frames as `repeated`.

**Ending a song.** Call `finish` straight after your last `queue`, so that the silence that follows counts as `idle` and not as an underrun. A `poll` between the two may count an underrun, and so may a `play` if the song is very short. The stream is `drained` once the card has certainly played all of it. The card runs on until you pause it, so go on waking until then.

**The next song.** After `finish`, `wake.to_refill` is when the stream will be drained, or `wake.to_poll` if that's sooner or it already is. So for a next song with no gap, queue some of it before you sleep.

**Seeking back.** The position never moves backward, so a seek to an earlier frame drops the audio but returns the last position. After each seek, keep `frame` minus what it returned. Add that to the driver's numbers, both to decode from `queued` and to show `position`, as the demo does. Otherwise a seek back plays the wrong place.

**Seeking too far.** `seek` panics unless its frame is from 0 to 10^15. Test a number from outside with `SeekTarget.of(n)`, which gives none if it's out of range.

**Faults.** When the driver can't know what was played, it stops the card, and calls fail until `restart` or `seek`.
- `lost_track` means that you slept for too long to count the laps, which is about 28 minutes on the default card.
- `too_slow` means that a call outlasted `call_time`, and the card may have overtaken its write.
- `card_out_of_spec` means that the card's readings contradict its specs.

**A card that dies.** If it dies with any of your audio unplayed, and you go on waking when you're told, a call fails. But `drained` may come first, and a `restart` or `seek` before the failure may hide the death altogether.

**A card that's out of its specs.** It isn't always noticed, even if you wake when you're told. It may be only a little out, or out by whole laps, and each pause can hide a microsecond. Queued frames may then be lost, frames that you took back may be heard, an underrun may go unreported, and the totals may be out by whole laps. The position, `uncertainty`, `drained` and a frame's times may be wrong too.

**Your own card.** Provide the `Card` port, and keep to its data sheet in card.stet. Your `Timing` and the wake times go by the card's clock, which rounds down to a microsecond.

**The simulated card.** Its calls fall exactly on ticks of that clock, unless its `Quirks` say `rounds_time: true`. While it plays, a sleep costs real time in proportion to its length. So put a limit on a sleep until `wake.to_poll`, which may be years away on a card with no drift.

## What's proved
Three things are proved whatever the card does:
- The position never moves backward.
- No total goes down, except at `restart` or `seek`.
- A call that finds a fault stops the card, and calls then fail the same way until `restart` or `seek`.

The rest assumes that the card keeps to its data sheet, and that nothing else uses it. It holds for any calls, pauses and sleeps, from `open`, `restart` or `seek` until the next of those or a fault.
- **The position is right.** It never passes what the card has fetched. The frame that's being heard when `poll` reads the card is within `uncertainty` of it.
- **No audio is lost.** The card fetches what you queue and don't take back, in order. If it fetches a frame again, that's counted as `repeated`.
- **Rewriting is safe.** What `poll` offers for taking back hasn't been fetched, and what `take_back` removes never will be. If your next call queues the replacement within your `Timing`, there's no gap before it.
- **The totals are exact.** Each frame that the card has fetched, or is about to, counts once: as your audio, `silence`, `repeated` or `idle`.
- **An end in time adds no `silence`.** It's in time if `finish` is the next call after a `queue` that took frames, and reads the card within `call_time` of when that did.
- **A late end hides no underrun.** If the card has already fetched past the last frame of an unfinished stream, `finish` adds nothing to `idle`.
- **`drained` is never early.** The stream is finished, and the card has played the whole of every frame.
- **A frame begins between its two times** from `when_heard`, unless you pause or take it back.
- **Waking in time is enough.** If your next call reads the card within `refill_time` after `wake.to_refill`, it finds no new underrun. Within `refill_time` after `wake.to_poll`, it finds no new repeats and doesn't lose track. A wake time that has already come promises nothing.
- **A seek leaves no old audio.** The card is stopped and silent, and the next frame that you queue has the number that `seek` returned.
- **Nothing is wrongly blamed.** No call fails as `card_out_of_spec`, and one only fails as `too_slow` if it outlasted `call_time`.

The exact claims are on `Driver` and its methods in playhead.stet. promises.stet has their terms, and six rules that follow from them. The proofs take the data sheet on trust, as core/truth.stet and core/tape.stet word it and core/device.stet applies it. To check the proofs, run `stet prove`.

## What's only tested
`stet test` checks exact answers, and runs random sessions on random cards. Those compare what the driver said with every frame that the card fetched. The proofs would allow a driver that's far too cautious, so only the tests show these:
- `uncertainty` is small, typically 7 frames or less on the default card, and a frame's two times are close together.
- The wake times are as late as is safe, `take_back` gives all that it safely can, and an underrun ends as soon as it can.
- An end changes nothing that the card plays. A player that wakes when it's told and calls `finish` straight after its last `queue`, even one of no frames, has no underrun to report.
- A card that dies with audio to play makes a call fail within two laps, and one that stays 10% slow makes a call fail too. Until then, the position is at most one step of the counter past what was fetched. Both assume that you wake when you're told.
- `open` refuses a `Timing` that can't keep up, and dropping the driver stops the card.
- The simulated card keeps to the data sheet that the proofs assume.

That a write landed in time is checked on every call that writes. The proofs don't rule out a panic, but random sessions find none, even on a card that lies.

## How it works
- core/tracker.stet keeps a range that holds the true position. Time widens it, and each reading of the card narrows it. Its middle is the estimate, and its ends decide what's safe.
- core/ring.stet writes the buffer. The driver erases behind the card, so silence is in place before it's needed.
- core/timeline.stet maps the card's frames to yours. The driver chooses where each gap ends, ahead of the card, which is why the count is exact.

bench/main.stet times the driver. A day of audio takes it a second or so, and a small refill with its poll takes under a microsecond.
