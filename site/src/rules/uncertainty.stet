// Uncertainties, and how they combine. They're whole numbers, so no rounding error can make one
// shrink.

// A relative standard uncertainty in parts per billion, from nothing up to 100 %.
pub type Uncertainty = Int where 0 <= it <= 1_000_000_000

// Returns the combined uncertainty after each of `parts`, which are independent, so it's the root
// of the sum of their squares. Each total is rounded up to a whole part per billion.
pub fn running_totals(parts: [Uncertainty]) -> List<Int> {
  claim result.size == parts.size
  claim every i in 0..parts.size { is_root(result[i], parts[..i + 1].sum(square)) }

  // The total never shrinks, and never hides a part that's larger than itself.
  claim every i in 1..parts.size { result[i - 1] <= result[i] }
  claim every i in 0..parts.size { parts[i] <= result[i] }

  var totals = List<Int>()
  var variance: i128 = 0
  for part in parts {
    variance += square(part)
    totals.push(root_rounded_up(variance))
  }

  totals
}

// A coverage factor, k, which is 1 or more. A certificate often states k times the uncertainty.
pub data Coverage { numerator: Int, denominator: Int } where 1 <= denominator <= numerator

// Returns `stated` divided by k, and rounded up to a whole part per billion.
pub fn standard_uncertainty(stated: Uncertainty, k: Coverage) -> Uncertainty {
  claim (result - 1) * k.numerator < stated * k.denominator <= result * k.numerator

  // Dividing never makes an uncertainty vanish, and a k of 1 leaves it alone.
  claim (result == 0) == (stated == 0)
  claim if k.numerator == k.denominator { result == stated }

  stated.mul_div(k.denominator, k.numerator, :ceiling) else never
}

pub fn square(part: Uncertainty) -> Int { part * part }

// Whether `root` is the least whole number whose square reaches `variance`.
pub spec fn is_root(root: Int, variance: Int) -> Bool {
  root >= 0 and variance <= root * root and (root == 0 or (root - 1) * (root - 1) < variance)
}

// No list is long enough for its total to pass this.
const largest_root = 1 << 60

// Ten parts of 100 % overflow an Int, which is all that `isqrt` takes.
fn root_rounded_up(variance: i128) -> Int {
  require variance <= i128(largest_root) * largest_root
  claim is_root(result, variance)

  var low = 0, high = largest_root
  while low < high {
    middle = (low + high) / 2
    if i128(middle) * middle < variance { low = middle + 1 } else { high = middle }
  }

  low
}
