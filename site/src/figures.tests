import ./rules/fixtures { gauge, read_from }
import ./rules/records { Numeral }

expect [0, 10, 99_999, 100_000, 84_000_000, 1_000_000_000].map(exact)
  == ["0 %", "0.01 ppm", "99.999 ppm", "0.01 %", "8.4 %", "100 %"]

expect [999, 1001, 99_901, 14_142_136, 85_000_000].map(rounded)
  == ["0.999 ppm", "1.01 ppm", "0.01 %", "1.42 %", "8.5 %"]

// A total can pass 100 %, though no part of it can.
expect [999_000_001, 1_414_213_563, 1 << 60].map(rounded) == ["100 %", "142 %", "116000000000 %"]

test "what's written can be read back" (scale: Scale, uncertainty: Uncertainty) {
  expect scale.parse(scale.digits(uncertainty)) == uncertainty
}

test "an uncertainty that can't be kept exactly is refused" {
  expect Scale.percent.parse(each("", "-1", "100.1", "0.00000001", "a lot")) is none
}

test "rounding neither understates a total nor reverses two" (
  one: Uncertainty,
  other: Uncertainty,
) {
  expect one <= up_to_three_figures(one) <= one + one / 100
  expect up_to_three_figures(min(one, other)) <= up_to_three_figures(max(one, other))
}

fn error_on(value: Numeral, parts_per_billion: Int) -> Text {
  absolute(Reading { ..read_from(gauge, 0), value }, parts_per_billion)
}

test "an uncertainty is put in the reading's own unit" {
  expect error_on("3.2e-9", 85_000_000) == "2.72e-10 mbar"
  expect error_on("-200", 10_000_000) == "2 mbar"
  expect error_on("5400.012", 2386) == "0.0129 mbar"
  expect error_on("9.999e-7", 10_000_000) == "1e-8 mbar"
  expect error_on("1e-7", 10_000_000) == "1e-9 mbar"
  expect error_on("0", 10_000_000) == "0 mbar"
}
