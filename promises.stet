// The terms of the driver's claims. None of this is built.

part of playhead

// If the card has kept to its data sheet, it isn't blamed, and unless there's some other fault, all
// that the driver believes of it is true.
spec fn Driver.is_right(self) -> Bool {
  not @device.is_honest
    or if @fault is some(fault) {
      fault != :card_out_of_spec
    } else {
      @tracker.follows(@device.truth)
    }
}
