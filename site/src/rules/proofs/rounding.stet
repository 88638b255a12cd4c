// A lemma that `three_figures` rounds no further than it has to.
part of rounding

proof fn none_is_nearer(number: Int, rounded: Rounded, other: Rounded) {
  require (rounded.leading - 1) * pow10(rounded.zeros) < number <= other.value()
  require rounded.zeros == 0 or 999 * pow10(rounded.zeros - 1) < number

  claim rounded.value() <= other.value()

  if other.zeros < rounded.zeros {
    // With fewer zeros, even 999 would fall short.
    pow10_grows(other.zeros, rounded.zeros - 1)
  } else {
    // Otherwise both are whole numbers of the same step.
    pow10_of_sum(other.zeros - rounded.zeros, rounded.zeros)
  }
}
