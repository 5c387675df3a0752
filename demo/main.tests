import system { FakeLog, FakeStdout }

test "the player's story" {
  var stdout = FakeStdout.new()
  code = with Console = edit stdout, Log = FakeLog.new() { main() }
  expect code == 0
  expect stdout.out.utf8_lossy().trim_end() == """
    played 10s on 31 refills         frame 480027 ± 5
      the card is really at frame 480028
    took back 11712 frames           frame 480027 ± 5
    played 2s on 7 refills           frame 576035 ± 6
    paused for a minute              frame 576035 ± 6
    had no audio for 2s              frame 591872 ± 0
      before frame 591872: 80448 silent, 0 repeated
    played 1s on 4 refills           frame 639594 ± 7
    froze for 1s                     frame 655808 ± 0
      before frame 655808: 768 silent, 31296 repeated
    played 1s on 4 refills           frame 703536 ± 3
    skipped to 600s                  frame 28800000 ± 0
    played 1s on 4 refills           frame 28848001 ± 4
    skipped to 10s                   frame 480000 ± 0
    played 1s on 4 refills           frame 528003 ± 2
    """
}
