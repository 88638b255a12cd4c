// Rounds up to three significant figures, in whole numbers, so that nothing is ever understated.
part proofs/rounding

// The number that's written as `leading`, followed by this many zeros.
pub data Rounded { leading: Int, zeros: Int } where 0 <= leading <= 999 and zeros >= 0

pub spec fn Rounded.value(self) -> Int { @leading * pow10(@zeros) }

pub fn three_figures(number: i128) -> Rounded {
  require number >= 0

  // It's the least number of three figures that reaches `number`.
  claim number <= result.value()
  claim every other: Rounded {
    if number <= other.value() { result.value() <= other.value() }
  }

  var leading = number, zeros = 0
  while leading > 999 {
    // Rounding up a digit at a time loses no more than doing it at once.
    invariant (leading - 1) * pow10(zeros) < number <= leading * pow10(zeros)

    leading = (leading - 1) / 10 + 1
    zeros += 1
  }

  rounded = Rounded { leading: Int(leading), zeros }
  prove every other: Rounded {
    if number <= other.value() { rounded.value() <= other.value() }
  } by {
    none_is_nearer(number, rounded, other)
  }

  rounded
}

pub fn up_to_three_figures(number: Int) -> Int {
  require number >= 0
  claim result == three_figures(number).value()

  rounded = three_figures(number)
  prove every n in 0..=rounded.zeros { Int(10).power(n) == pow10(n) }
  rounded.leading * Int(10).pow(rounded.zeros)
}

// A total that didn't shrink before it was rounded doesn't shrink after.
pub proof fn rounding_keeps_order(above: Int, below: Int) {
  require 0 <= above <= below

  claim above <= up_to_three_figures(above) <= up_to_three_figures(below)
}
