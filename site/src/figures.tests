import ./helpers/fixtures { gauge, read_from }

expect [0, 10, 99_999, 100_000, 84_000_000, 1_000_000_000].map(exact)
  == ["0 %", "0.01 ppm", "99.999 ppm", "0.01 %", "8.4 %", "100 %"]

expect [999, 1001, 99_901, 14_142_136, 85_000_000].map(rounded)
  == ["0.999 ppm", "1.01 ppm", "0.01 %", "1.42 %", "8.5 %"]

// A total can pass 100 %, though no part of it can.
expect [999_000_001, 1_414_213_563, 1 << 60].map(rounded) == ["100 %", "142 %", "116000000000 %"]

test "what's written can be read back" (scale: Scale, uncertainty: Uncertainty) {
  expect scale.parse(scale.digits(uncertainty)) == uncertainty
}

test "an uncertainty that can't be kept exactly is refused" {
  expect Scale.percent.parse(each("", "-1", "100.1", "0.00000001", "a lot")) is none
}

test "rounding neither understates a total nor reverses two" (
  one: Uncertainty,
  other: Uncertainty,
) {
  expect one <= up_to_three_figures(one) <= one + one / 100
  expect up_to_three_figures(min(one, other)) <= up_to_three_figures(max(one, other))
}

fn error_on(value: Numeral, parts_per_billion: Int) -> Text {
  absolute(Reading { ..read_from(gauge, 0), value }, parts_per_billion)
}

test "an uncertainty is put in the reading's own unit" {
  expect error_on("3.2e-9", 85_000_000) == "2.72e-10 mbar"
  expect error_on("-200", 10_000_000) == "2 mbar"
  expect error_on("5400.012", 2386) == "0.0129 mbar"
  expect error_on("9.999e-7", 10_000_000) == "1e-8 mbar"
  expect error_on("1e-7", 10_000_000) == "1e-9 mbar"
  expect error_on("0", 10_000_000) == "0 mbar"
}

test "a value's last digit still rounds its uncertainty up" {
  expect error_on("10000000.000001", 10) == "0.101 mbar"
  expect error_on("1.00000000000000001", 10_000_000) == "0.0101 mbar"
  expect error_on("1.{"0".repeat(40)}1", 10_000_000) == "0.0101 mbar"
  expect error_on("1.{"0".repeat(40)}", 10_000_000) == "0.01 mbar"
  expect error_on("9".repeat(40), 1 << 60) == "1.16e49 mbar"
}

test "the smallest and largest values get neither nothing nor infinity" {
  expect error_on("1e-320", 10_000_000) == "1e-322 mbar"
  expect error_on("1e-400", 10_000_000) == "1e-402 mbar"
  expect error_on("1.7e308", 1_414_213_563) == "2.41e308 mbar"
  expect error_on("1e-{"9".repeat(30)}", 1).starts_with("1e-")
  expect error_on("-0.0e{"9".repeat(30)}", 1) == "0 mbar"
}

test "an exponent is used under a thousandth, and from a million" {
  expect error_on("0.0999", 10_000_000) == "9.99e-4 mbar"
  expect error_on("0.09999", 10_000_000) == "0.001 mbar"
  expect error_on("99900000", 10_000_000) == "999000 mbar"
  expect error_on("99999999", 10_000_000) == "1e6 mbar"
}

test "every way of spelling a value that the form accepts has an uncertainty" {
  pieces: List<Text> = ["", "-", "+", ".", "e", "E", "0", "7"]
  var texts: List<Text> = [""]
  for _ in 0..5 {
    texts = texts.flat_map(text => pieces.map(piece => text + piece))
  }

  for text in texts {
    value = Numeral.of(text) else continue
    number = value.to_float() else panic("a Numeral is a number")
    shown = error_on(value, 1_000_000_000).cut(' ').0.to_float() else panic("it shows a number")
    expect number.abs() <= shown <= number.abs() * 1.01
  }
}

type Digits = Int where 0 <= it <= 9_000_000_000
type Power = Int where -400 <= it <= 290

test "an uncertainty in a reading's unit agrees with rounding by hand" (
  digits: Digits,
  power: Power,
  uncertainty: Uncertainty,
) {
  product = "{digits * uncertainty}"
  (first, rest) = (product.first_bytes(3), product[min(3, product.size)..])
  leading = (first.to_int() else panic("they're digits")) + Int(rest.bytes.any(it => it != '0'))
  expected = decimal.Unbounded.read("{leading}e{rest.size + power - 9}") else panic("it's a number")
  expect decimal.Unbounded.read(error_on("-{digits}e{power}", uncertainty).cut(' ').0) == expected
}
