// Reads and writes uncertainties in the units that people use.
import decimal
import ./rules/records { Numeral, Reading }
import ./rules/rounding { three_figures, up_to_three_figures }
import ./rules/uncertainty { Uncertainty }

// The last place of each of these is one part per billion.
type Percent = Decimal(7)
type Ppm = Decimal(3)

pub table Scale | symbol: Str {
  percent       | "%"
  ppm           | "ppm"
}

// Anything under 0.01 % is easier to read in parts per million.
pub fn Scale.suiting(parts_per_billion: Int) -> Scale {
  if 0 < parts_per_billion < 100_000 { :ppm } else { :percent }
}

pub fn Scale.parse(self, text: Str) -> Uncertainty? {
  Uncertainty.of(match self {
    :percent => (try Percent.read(text)).units
    :ppm => (try Ppm.read(text)).units
  })
}

pub fn Scale.digits(self, parts_per_billion: Int) -> Text {
  claim is_written(result, parts_per_billion, if self == :percent { 7 } else { 3 })

  padded = match self {
    :percent => Percent.units(parts_per_billion).text()
    :ppm => Ppm.units(parts_per_billion).text()
  }

  var text: Str = padded
  spec point = padded.size - (if self == :percent { 7 } else { 3 }) - 1
  while text.strip_suffix("0") is some(shorter) {
    invariant text.bytes.is_prefix_of(padded.bytes) and text.size > point
    invariant every i in text.size..padded.size { padded[i] == '0' }

    text = shorter
  }

  text.strip_suffix(".") else text
}

// Writes an uncertainty that someone entered, with all its digits.
pub fn exact(parts_per_billion: Int) -> Text {
  claim shows(result, parts_per_billion)

  scale = Scale.suiting(parts_per_billion)
  "{scale.digits(parts_per_billion)} {scale.symbol}"
}

// Writes a combined uncertainty. It's rounded up, so that it's never understated.
pub fn rounded(parts_per_billion: Int) -> Text {
  require parts_per_billion >= 0
  claim shows(result, up_to_three_figures(parts_per_billion))

  exact(up_to_three_figures(parts_per_billion))
}

// Whether the text gives just this many parts per billion. There are 10^7 in 1 %, and 10^3 in 1
// ppm.
spec fn shows(text: [u8], parts_per_billion: Int) -> Bool {
  (text.strip_suffix(" %") is some(percent) and is_written(percent, parts_per_billion, 7))
    or (text.strip_suffix(" ppm") is some(ppm) and is_written(ppm, parts_per_billion, 3))
}

// Whether the text is `units` with this many decimal places, leaving off only the point and zeros
// after it.
spec fn is_written(text: [u8], units: Int, places: Int) -> Bool {
  full = fixed_point_text(units, places)
  text.is_prefix_of(full)
    and full.size - text.size <= places + 1
    and every i in text.size..full.size { full[i] == '0' or full[i] == '.' }
}

// Writes a combined uncertainty in a reading's own unit, also rounded up to three figures.
pub fn absolute(reading: Reading, parts_per_billion: Int) -> Text {
  (digits, power) = magnitude(reading.value)
  billionths = three_figures(i128(digits) * parts_per_billion)
  "{write_scaled(billionths.leading, billionths.zeros + power - 9)} {reading.unit}".trim()
}

pub const digits_in_an_int = 18

// Returns a value's digits, and the power of ten to multiply them by. A float would lose some, and
// could round down. Here, digits that don't fit are rounded up.
fn magnitude(value: Numeral) -> (Int, Int) {
  written = decimal.split(value) else panic("a Numeral is a number")
  (digits, power) = written.significant()
  if digits.is_empty() { return (0, 0) }
  kept = digits.first_bytes(digits_in_an_int).to_int() else panic("that many digits fit")
  if digits.size <= digits_in_an_int { return (kept, power) }
  (kept + 1, power + digits.size - digits_in_an_int)
}

// Writes `leading` times 10^`power`, with an exponent if it's under 0.001 or reaches a million.
fn write_scaled(leading: Int, power: Int) -> Text {
  if leading == 0 { return "0" }
  places = "{leading}".size - 1
  exponent = power + places
  if -3 <= exponent <= 5 { return F64.from_decimal(leading, power).without_exponent() }
  "{F64.from_decimal(leading, -places).without_exponent()}e{exponent}"
}

pub fn value_of(reading: Reading) -> Text { "{reading.value} {reading.unit}".trim() }
