// What the driver's claims mean. None of this is built.

part of playhead

// If the card has kept to its data sheet, it isn't blamed, and unless there's some other fault, all
// that the driver believes of it is true.
spec fn Driver.is_right(self) -> Bool {
  not @device.is_honest
    or if @fault is some(fault) { fault != :card_out_of_spec } else { @is_in_step() }
}

// The plan's last lap takes the place of slots that have been fetched.
spec fn Driver.is_in_step(self) -> Bool {
  @tracker.follows(@device.truth)
    and @ring.is_on(@device.truth)
    and @ready == @ring.plan.size
    and @ready - @ring.size <= @tracker.surely_fetched()
    and agrees(@timeline, @ring.plan)
}

// Whether the claims on a call apply: the driver was right before it, the card is still honest, and
// there's no fault.
spec fn Driver.is_trusted(self, before: Driver) -> Bool {
  before.is_right() and @device.is_honest and @fault is none
}

// The frames that have been queued since the last restart, and not taken back.
spec fn Driver.audio(self) -> [Frame] { audio_in(@ring.plan) }

// What the card has fetched is the start of that audio, and left alone it will fetch the rest.
pub proof fn audio_is_played_in_order(driver: Driver) {
  spec truth = driver.device.truth

  claim if driver.is_trusted(driver) {
    audio_in(truth.tape) == driver.audio()
      and audio_in(truth.tape[..truth.fetched]).is_prefix_of(driver.audio())
  }

  tape.adds_no_audio(truth.tape, driver.ring.plan, driver.ring.size)
  tape.audio_splits(truth.tape, truth.fetched)
}
