// The driver's only way to the card. Each method makes one call of the port, and tells the proofs.
//
// Beside the real card, the proofs follow its `truth`. They take each next state from a Life, which
// is chosen in advance, and `is_honest` stays true while each step, and each of the port's answers,
// fits the data sheet. Any run of a card that keeps to its data sheet has such a Life. The claims
// are proved for every Life, and no code can read it, so they cover all those runs.

import ../card { Card, Frame, Offset, Reading, Specs }
import ./tape { as_audio, silent_slots }
import ./truth { Truth }

// The state of the card at each call of the port, in order.
pub type Life = ProofOnly<List<Truth>>

pub type Device {
  // The card as of the last call, and whether it has kept to its data sheet since its last reset.
  pub readonly truth: ProofOnly<Truth>,
  pub readonly is_honest: ProofOnly<Bool> = proof_only(false),
  future: Life,
}
  claim if @is_honest { @truth.is_possible() }

// Nothing is known of the card until it's reset.
pub fn Device.new(specs: Specs, life: Life) -> Device {
  Device { truth: proof_only(truth.blank(specs)), future: life }
}

pub fn Device.reset(edit self, specs: Specs) {
  claim Card.reset called
  claim @is_honest == @truth.is_reset(specs)

  Card.reset()
  @step(proof_only(@next().is_reset(specs)))
}

pub fn Device.now(edit self) -> MonotonicTime {
  claim Card.now returned result
  claim @is_honest
    == (old @is_honest and (old @truth).may_pass_to(@truth) and @truth.clock == result)

  now = Card.now()
  @step(proof_only(@is_honest and @truth.may_pass_to(@next()) and @next().clock == now))
  now
}

pub fn Device.start(edit self) -> MonotonicTime {
  claim Card.start returned result and Card.start.calls.size == 1
  claim @is_honest
    == (old @is_honest and (old @truth).may_start_as(@truth) and @truth.clock == result)

  at = Card.start()
  @step(proof_only(@is_honest and @truth.may_start_as(@next()) and @next().clock == at))
  at
}

pub fn Device.stop(edit self) -> Reading {
  claim Card.stop returned result and Card.stop.calls.size == 1
  claim @truth == (old self).next().stopped()
  claim @is_honest == (old self).may_answer(result)

  reading = Card.stop()
  @step(proof_only(@may_answer(reading)))
  @truth = proof_only(@truth.stopped())
  reading
}

pub fn Device.read(edit self) -> Reading {
  claim Card.read returned result and Card.read.calls.size == 1
  claim @truth == (old self).next()
  claim @is_honest == (old self).may_answer(result)

  reading = Card.read()
  @step(proof_only(@may_answer(reading)))
  reading
}

pub fn Device.write(edit self, offset: Offset, frames: [Frame]) {
  claim Card.write(offset, frames) called and Card.write.calls.size == 1
  claim @is_honest
    == (old @is_honest and (old @truth).may_write_to(@truth, offset, as_audio(frames)))

  Card.write(offset, frames)
  @step(proof_only(@is_honest and @truth.may_write_to(@next(), offset, as_audio(frames))))
}

pub fn Device.write_silence(edit self, offset: Offset, count: Size) {
  claim Card.write_silence(offset, count) called and Card.write_silence.calls.size == 1
  claim @is_honest
    == (old @is_honest and (old @truth).may_write_to(@truth, offset, silent_slots(count)))

  Card.write_silence(offset, count)
  @step(proof_only(@is_honest and @truth.may_write_to(@next(), offset, silent_slots(count))))
}

// The state of the card at the next call.
pub spec fn Device.next(self) -> Truth {
  opaque
  @future.first() else @truth
}

// Whether the card has only been read or written since `earlier`, and not started, stopped or
// reset.
pub spec fn Device.comes_after(self, earlier: Device) -> Bool {
  not @is_honest or (earlier.is_honest and earlier.truth.may_move_to(@truth))
}

pub spec fn Device.may_answer(self, reading: Reading) -> Bool {
  @is_honest and @truth.may_pass_to(@next()) and @next().may_show(reading)
}

fn Device.step(edit self, is_honest: ProofOnly<Bool>) {
  proved require if is_honest { @next().is_possible() }

  future: Life = proof_only(@future[min(1, @future.size)..])
  self = Device { truth: proof_only(@next()), is_honest, future }
}
