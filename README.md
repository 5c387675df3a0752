# playhead
A sound output driver that knows which frame is being heard. It feeds an invented 16-bit stereo card that loops through a buffer, fetches ahead in bursts, has only a coarse counter and sometimes merges its interrupts. You can queue audio, pause, take back what hasn't been fetched, end a stream, seek, ask when a frame will be heard, and learn exactly how much silence an underrun inserted.

Add it to a program with `stet add PATH_TO_THIS_FOLDER audio/playhead`.

```stet
import audio/playhead { Driver }
import audio/playhead/card { Card, Frame }
import audio/playhead/simulator { Bench, SimulatedCard }

fn main() {
  song = List.filled(48_000, Frame { left: 1000, right: 1000 })
  with Card, Bench = SimulatedCard() {
    var driver = Driver.open(), sent = 0
    loop {
      sent += driver.queue(song[sent..]).count
      if sent == song.size { driver.finish() }
      driver.play()  // This does nothing if it's already playing.

      status = driver.poll()
      Console.print("hearing frame {status.position} ± {status.uncertainty}")
      if status.drained { break }

      wake = status.wake else panic("the card is playing")
      Bench.sleep_until(wake.to_refill)
    }
  }
}
```

demo/main.stet also rewrites, pauses, runs dry and seeks both ways. Build and run it with `stet build demo/main.stet -o tmp/demo && tmp/demo`.

## The calls
| Call | What it does |
|-|-|
| `Driver.open(timing)` | Resets and silences the card, and leaves it paused. Use one driver for each card. Dropping it stops the card. |
| `queue(frames)` | Queues what fits. Returns how many frames that was, and the underrun that they ended, if any. |
| `finish()` | Ends the stream after the last frame that's queued. Frames that you queue later begin the next stream. The end stays until a frame before it is taken back. |
| `play()`, `pause()` | Start and stop at once. A pause loses nothing and inserts nothing. It adds a fraction of a frame to the uncertainty, until readings narrow it again. |
| `poll()` | Returns the position and its uncertainty, the free room, how much can be taken back, the counts of silence, whether the stream is `drained`, and when to wake. |
| `when_heard(frame)` | Returns `:between(onset)`: the frame hasn't begun before `onset.earliest`, and has by `onset.latest`. Or it returns the first that applies of `:not_queued`, `:paused` and `:may_have_begun`. |
| `take_back(most)` | Removes up to `most` of the newest frames, and returns how many. Queue their replacement next, and in a pause, before `play`. |
| `restart()` | Clears a fault, drops what's queued and every end, sets the totals to 0 and leaves the card paused. Numbering goes on from the last position. |
| `seek(frame)` | Does all that `restart` does, but numbering goes on from `frame`, or from the last position if that's later. Returns the number that the next queued frame will get. Queue from the new place, and then `play`. |

The driver never waits, so you do the sleeping: until `wake.to_refill` if you have audio, or else until `wake.to_poll`. Both allow for your `Timing`, which says how long a call may take (1 ms by default) and how long you need to wake and refill (10 ms).

The position counts only your own frames, and stands still in an underrun. If you sleep past `wake.to_poll`, the card comes round to old audio. The driver recovers from that too, and counts those frames as `repeated`.

`seek` takes a `SeekTarget`, which is an Int from 0 to 10^15. Any other number panics at the call, so test one that comes from outside with `SeekTarget.of(n)`, which gives none for it. **The position never moves backward, even at a seek.** A seek to an earlier frame still stops the card and drops the audio, but it returns `position`, and not `frame`. So after each seek, keep `frame` minus what it returned, and add that to the driver's numbers, both to decode from `queued` and to show `position`. Otherwise a seek back plays the wrong place. The demo does this.

A stream is *finished* while there's an end with no frame queued after it. Silence then counts as `idle` and isn't an underrun, though repeats still are. It's `drained` once the card has certainly played all of it, and the card runs on until you pause it. Until then, `wake.to_refill` is when it will be drained, or `wake.to_poll` if that's sooner, and afterward it's `wake.to_poll`. So for a next song with no gap, don't wait for `to_refill` after `finish`: queue some of it first.

Call `finish` straight after your last `queue`. The stream hasn't run dry if the card can't yet have fetched anything after your last frame when `finish` reads it, and no earlier call has counted an underrun there. All the silence after that frame is then `idle`. Any other call counts the silence that's `call_time` ahead of the card, so a `poll` between the two may report an underrun, and that stays one. A `play` between them may let the card fetch past the end of a very short song.

When the driver can't know what was played, it stops the card, and calls fail until `restart` or `seek`:
- `lost_track`: you overslept by so much that drift hides the number of laps. That takes about 28 minutes on the default card.
- `too_slow`: a call outlasted `call_time`, and the card may have overtaken its write.
- `card_out_of_spec`: the card's readings contradict its specs.

If the card dies with any of your audio unplayed, and you go on waking when you're told, a call fails. For that, the wake times stay within a lap until the card's counter has shown that all your audio was played, whether or not the stream is finished. With the defaults, that costs a live card one more wake at most. There are two limits:
- `drained` may come before the failure, since the counter is too coarse to tell.
- A `restart` or `seek` before the failure may hide the death altogether.

card.stet is the card's data sheet, and declares the `Card` port. simulator.stet provides that port, or you can provide it yourself. A call of the card may take effect at any moment, and each time that it gives is rounded down to a microsecond. Your `Timing` and the wake times go by what that clock reads. The simulated card's calls fall exactly on ticks, unless you ask for `SimulatedCard(quirks: Quirks { rounds_time: true })`.

While the simulated card plays, a simulated sleep costs real time in proportion to its length, since the card fetches every burst. So put a limit on a sleep until `wake.to_poll`, which may be years away on a card with no drift.

## How it works
- core/tracker.stet keeps a range that holds the true position. Time widens it, and each counter and interrupt narrows it. Its middle is the estimate, and its ends decide what's safe. They allow for a call at any moment between two ticks of the clock.
- core/ring.stet writes the buffer. The driver erases behind the card, so silence is in place before it's needed.
- core/timeline.stet maps the card's frames to yours. The driver chooses where each gap ends, ahead of the card, which is why the count is exact.

bench/main.stet times it. On the default card, whose counter steps by 512 frames, the position is typically known to within 7. A day of audio takes about 1.4 s in the driver, at three refills a second, and a small refill with its poll takes about 0.4 µs.

## What's proved
The position never moves backward, whatever the card does. `open`, `restart` and `seek` reset the card, and the driver always goes by that card's specs and your `Timing`. A call that finds a fault stops the card and fails. The card then stays stopped, and all calls fail the same way until `restart` or `seek`.

The rest assumes a card that keeps to its data sheet, and that nothing else uses it. It holds for any sequence of calls, pauses and sleeps, wherever between two ticks the calls fall, however the crystal wanders within its tolerance, and however late the interrupts come. It's about what the card really fetches, from `open`, `restart` or `seek` until the next of those or a fault.
- **Position.** The `position` that you get never passes the frames of yours that the card has fetched. The frame that was being heard when `poll` read the card is within `uncertainty` of it.
- **Audio.** The card fetches what you queue and don't take back, in order, with nothing lost. It only fetches a frame again as a counted repeat. `queue` takes all that fits, as far as the card is known to have fetched.
- **Rewriting.** What `poll` offers and what `take_back` removes haven't been fetched. What's removed never will be, and if your next call queues its replacement within your `Timing`, there's no gap before it.
- **Silence.** The totals from `poll` are exactly the silent and the repeated frames that the card has fetched or is about to, and each frame is counted once: as your audio, `silence`, `repeated` or `idle`. The silence that a call finds is `idle` if the stream was finished before that call, or if the call is a `finish` and the stream hasn't run dry. Otherwise it's an underrun. No total goes down. `idle` and the underruns that `queue` has reported add up to exactly the gaps before the frames that it has just queued.
- **Ends.** Only `finish` adds an end, and it counts until a frame before it is taken back. If it's your next call after a `queue` that took any frames, and reads the card within `call_time` of when that did, it adds nothing to `silence`. If the card has already fetched past the last frame of an unfinished stream, it adds nothing to `idle`.
- **Draining.** A stream is only called `drained` if it's finished and the card has played the whole of every frame. It is called so as soon as the card is known to have. Until then, `wake.to_refill` is the first time at which that's sure, or `wake.to_poll` if that's sooner.
- **Timing.** A frame begins between the two times from `when_heard`, unless you pause or take it back. They're when it begins on the fastest and the slowest card that the driver still allows for. If a reason applies, you get the first such reason in their place.
- **Waking.** If your next call reads the card by `refill_time` after `wake.to_refill`, it finds no new underrun. If it does so by `refill_time` after `wake.to_poll`, it finds no new repeats and doesn't lose track. Until the counter has shown that all your audio was played, such a call also comes before the counter could be back where it was. A time that has already come, and so equals `status.at`, promises nothing.
- **Seeking.** `seek` returns `frame`, or the last position if that's later, and `position` and `queued` are then that number. It leaves the card stopped, with an empty FIFO and only silence in its buffer, and clears the queued audio, the ends, the totals and any fault. The first frame that you queue next has that number, and the frame numbers in these rules count on from it.
- **Faults.** No call fails as `card_out_of_spec`, and a call only fails as `too_slow` if it has outlasted `call_time`.
- **Pausing.** `play` starts the card and `pause` stops it, and `queue`, `finish`, `take_back`, `poll` and `when_heard` do neither.

These rules would also hold for a driver that's far too cautious: one that lets you take nothing back, stretches each underrun, never lets you sleep or knows little of where the card is. Only tests show that this one does better.

The claims are on `Driver` and its methods in playhead.stet, and promises.stet says what their terms mean. Two things aren't proved, and have to be read: core/truth.stet and core/tape.stet word the data sheet, and core/device.stet applies it to each call of the port.

## What's only tested or checked
Tests run random sessions on random cards, with restarts, seeks, stalled writes, late interrupts, a clock that rounds and a wandering crystal, and compare what the driver said with every frame that the card fetched. Other tests check exact answers. Together they cover the rules above again, and these, which aren't proved:
- The simulated card keeps to core/truth.stet, so those rules aren't too strict for it.
- `uncertainty` is small, and a pause adds little to it. The two times from `when_heard` are close together. The wake times are as late as is safe.
- `poll` offers, and `take_back` gives, all that can safely be replaced. An underrun ends as soon as it safely can.
- An end changes nothing that the card plays, nor when. If you wake when you're told and `finish` straight after your last `queue`, even one of no frames, there's no silence and no repeat to report.
- `open` refuses a `Timing` that can't keep up.
- Dropping the driver stops the card.
- If the card slows down or dies with audio to play, and you wake when you're told, the position stays within a counter step of the fetch until a call fails. A card that stays at least 10% slow does make one fail. So does one that dies with as little as part of a frame unplayed, within two laps.
- The long sleeps over a silent buffer begin as soon as the counter has shown that all your audio was played.

That a write landed in time is checked on every call that writes, and the call fails if it can't be sure. The proofs don't rule out a panic: some indexes, sums and `require` lines are checked at run time. Random sessions on a card that lies about its counter and its timestamps find none.

## On a card that's out of its specs
Such a card isn't always noticed. It may be only a little out, or out by whole laps, which its counter can't show. Each pause can also hide a microsecond. **The audio that you hear and the totals may then be wrong, with no call failing,** even if you wake when you're told. So may the position, its `uncertainty`, `drained` and a frame's times.
- Frames that you queued may be lost, and frames that you took back may be heard. On a card that's 1% fast and raises no interrupts, 128 that were taken back were heard in place of new ones.
- `silence`, `repeated` and `idle` may be out by whole laps, and an underrun may go unreported. On a card that's 150 ppm fast, where 100 is allowed, `silence` was a lap short after one sleep.

Whatever the card does, it's still proved that the position never moves backward, that no total goes down except at `restart` or `seek`, and that a call that does find a fault stops the card, so that all calls fail until one of those. That a dead or very slow card makes a call fail is only tested, and has the limits given above.
