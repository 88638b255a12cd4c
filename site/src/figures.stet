// Reads and writes uncertainties in the units that people use.
import ./rules/records { Reading }
import ./rules/uncertainty { Uncertainty }

// The last place of each of these is one part per billion.
type Percent = Decimal(7)
type Ppm = Decimal(3)

pub table Scale | symbol: Str {
  percent       | "%"
  ppm           | "ppm"
}

// Anything under 0.01 % is easier to read in parts per million.
pub fn Scale.suiting(parts_per_billion: Int) -> Scale {
  if 0 < parts_per_billion < 100_000 { :ppm } else { :percent }
}

pub fn Scale.parse(self, text: Str) -> Uncertainty? {
  Uncertainty.of(match self {
    :percent => (try Percent.read(text)).units
    :ppm => (try Ppm.read(text)).units
  })
}

pub fn Scale.digits(self, parts_per_billion: Int) -> Text {
  padded = match self {
    :percent => Percent.units(parts_per_billion).text()
    :ppm => Ppm.units(parts_per_billion).text()
  }

  var text: Str = padded
  while text.strip_suffix("0") is some(shorter) { text = shorter }
  text.strip_suffix(".") else text
}

// Writes an uncertainty that someone entered, with all its digits.
pub fn exact(parts_per_billion: Int) -> Text {
  scale = Scale.suiting(parts_per_billion)
  "{scale.digits(parts_per_billion)} {scale.symbol}"
}

// Writes a combined uncertainty. It's rounded up, so that it's never understated.
pub fn rounded(parts_per_billion: Int) -> Text { exact(up_to_three_figures(parts_per_billion)) }

fn up_to_three_figures(number: Int) -> Int {
  var step = 1
  while number / step >= 1000 { step *= 10 }
  number.round_up(step)
}

// Writes a combined uncertainty in a reading's own unit, also rounded up to three figures.
pub fn absolute(reading: Reading, parts_per_billion: Int) -> Text {
  value = reading.value.to_float() else panic("a Numeral is a number")
  size = value.abs() / 1e9 * F64(parts_per_billion)
  "{three_figures(size)} {reading.unit}".trim()
}

fn three_figures(size: F64) -> Text {
  exponent = size.log10().floor().to_int() else return "{size.without_exponent()}"

  // Without the allowance, a float's error would round an exact 272 up to 273.
  leading = (size / 10.0.pow(F64(exponent)) * 100.0 - 1e-9).ceil().to_int_clamped(100, 1000)
  if -3 <= exponent <= 5 {
    return F64.from_decimal(leading, exponent - 2).without_exponent()
  }

  if leading == 1000 { return "1e{exponent + 1}" }
  "{F64.from_decimal(leading, -2).without_exponent()}e{exponent}"
}

pub fn value_of(reading: Reading) -> Text { "{reading.value} {reading.unit}".trim() }
