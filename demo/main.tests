import system { FakeLog, FakeStdout }

test "the player's story" {
  var stdout = FakeStdout.new()
  code = with Console = edit stdout, Log = FakeLog.new() { main() }
  expect code == 0
  expect stdout.out.utf8_lossy().trim_end() == """
    played 10s on 31 refills         frame 480027 ± 5
      the card is really at frame 480028
    took back 11712 frames           frame 480027 ± 5
    played 2s on 7 refills           frame 576035 ± 6
    paused for a minute              frame 576035 ± 6
    had no audio for 2s              frame 591872 ± 0
      before frame 591872: 80448 silent, 0 repeated
    played 1s on 4 refills           frame 639594 ± 7
    froze for 1s                     frame 655808 ± 0
      before frame 655808: 768 silent, 31296 repeated
    played 1s on 4 refills           frame 703536 ± 3
    skipped to 600s                  frame 28800000 ± 0
    played 1s on 4 refills           frame 28848001 ± 4
    skipped to 10s                   frame 480000 ± 0
    played 1s on 4 refills           frame 528003 ± 2
    """
}

type Place = Int where 0 <= it <= 3 * 60 * 60 * 48_000

test "after any seeks, the player plays and shows the place that was picked" (places: [Place; 4]) {
  with Card, Bench = SimulatedCard(quirks: Quirks { merged_percent: 100 }) {
    var player = Player { driver: Driver.open() }
    Bench.record()
    for place in places {
      _ = Bench.take_recording()
      var stdout = FakeStdout.new()
      with Console = edit stdout {
        // It fills the buffer, adds 4,992 frames in time, and then runs dry.
        player.skip_to(place, 0.5)
        Bench.sleep(100ms)
        player.refill(0.5)
        Bench.sleep(400ms)
        player.refill(0.5)
      }

      length = 16_384 + 4992
      expect Bench.take_recording()[..length] == tone(place, length, 0.5)

      shown = stdout.out.utf8_lossy()
      expect shown.starts_with("skipped to {place / 48_000 * 1s} ")
      expect shown.contains(" frame {place} ± 0\n  before frame {place + length}: ")
    }
  }
}
