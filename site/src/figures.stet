// Reads and writes uncertainties in the units that people use.
import ./rules/records { Reading }
import ./rules/rounding { up_to_three_figures }
import ./rules/uncertainty { Uncertainty }

// The last place of each of these is one part per billion.
type Percent = Decimal(7)
type Ppm = Decimal(3)

pub table Scale | symbol: Str {
  percent       | "%"
  ppm           | "ppm"
}

// Anything under 0.01 % is easier to read in parts per million.
pub fn Scale.suiting(parts_per_billion: Int) -> Scale {
  if 0 < parts_per_billion < 100_000 { :ppm } else { :percent }
}

pub fn Scale.parse(self, text: Str) -> Uncertainty? {
  Uncertainty.of(match self {
    :percent => (try Percent.read(text)).units
    :ppm => (try Ppm.read(text)).units
  })
}

pub fn Scale.digits(self, parts_per_billion: Int) -> Text {
  claim is_written(result, parts_per_billion, if self == :percent { 7 } else { 3 })

  padded = match self {
    :percent => Percent.units(parts_per_billion).text()
    :ppm => Ppm.units(parts_per_billion).text()
  }

  var text: Str = padded
  spec point = padded.size - (if self == :percent { 7 } else { 3 }) - 1
  prove point >= 0 and padded[point] == '.'
  while text.strip_suffix("0") is some(shorter) {
    invariant text.bytes.is_prefix_of(padded.bytes) and text.size > point
    invariant every i in text.size..padded.size { padded[i] == '0' }

    text = shorter
  }

  text.strip_suffix(".") else text
}

// Writes an uncertainty that someone entered, with all its digits.
pub fn exact(parts_per_billion: Int) -> Text {
  claim shows(result, parts_per_billion)

  scale = Scale.suiting(parts_per_billion)
  "{scale.digits(parts_per_billion)} {scale.symbol}"
}

// Writes a combined uncertainty. It's rounded up, so that it's never understated.
pub fn rounded(parts_per_billion: Int) -> Text {
  require parts_per_billion >= 0
  claim shows(result, up_to_three_figures(parts_per_billion))

  exact(up_to_three_figures(parts_per_billion))
}

// Whether the text gives just this many parts per billion. There are 10^7 in 1 %, and 10^3 in 1
// ppm.
spec fn shows(text: [u8], parts_per_billion: Int) -> Bool {
  (text.strip_suffix(" %") is some(percent) and is_written(percent, parts_per_billion, 7))
    or (text.strip_suffix(" ppm") is some(ppm) and is_written(ppm, parts_per_billion, 3))
}

// Whether the text is `units` with this many decimal places, leaving off only the point and zeros
// after it.
spec fn is_written(text: [u8], units: Int, places: Int) -> Bool {
  full = fixed_point_text(units, places)
  text.is_prefix_of(full)
    and full.size - text.size <= places + 1
    and every i in text.size..full.size { full[i] == '0' or full[i] == '.' }
}

// Writes a combined uncertainty in a reading's own unit, also rounded up to three figures.
pub fn absolute(reading: Reading, parts_per_billion: Int) -> Text {
  value = reading.value.to_float() else panic("a Numeral is a number")
  size = value.abs() / 1e9 * F64(parts_per_billion)
  "{three_figures(size)} {reading.unit}".trim()
}

fn three_figures(size: F64) -> Text {
  exponent = size.log10().floor().to_int() else return "{size.without_exponent()}"

  // Without the allowance, a float's error would round an exact 272 up to 273.
  leading = (size / 10.0.pow(F64(exponent)) * 100.0 - 1e-9).ceil().to_int_clamped(100, 1000)
  if -3 <= exponent <= 5 {
    return F64.from_decimal(leading, exponent - 2).without_exponent()
  }

  if leading == 1000 { return "1e{exponent + 1}" }
  "{F64.from_decimal(leading, -2).without_exponent()}e{exponent}"
}

pub fn value_of(reading: Reading) -> Text { "{reading.value} {reading.unit}".trim() }
