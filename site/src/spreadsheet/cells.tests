import ../figures
import ../rules/uncertainty { standard_uncertainty }

fn adds(stated: Str, k: Str) -> Text {
  figures.exact(standard_uncertainty(uncertainty(stated), coverage(k)))
}

test adds {
  "1 ppm", "3"                         => "0.334 ppm"
  "0.001 ppm", "2"                     => "0.001 ppm"
  "0.98 %", "1.96"                     => "0.5 %"
  "0.6%", "2"                          => "0.3 %"
  "4000\u{a0}PPM", ""                  => "0.4 %"
  "100 %", "1.000"                     => "100 %"
  "0 %", "2"                           => "0 %"
  "2E-01 %", "0.2e1"                   => "0.1 %"
  "100 %", "1e40"                      => "0.001 ppm"
  "1 %", "1.959963984540054"           => "0.5102135 %"
  "2 ppm", "1.99999999999999999999999" => "1.001 ppm"
}

test "a k that's under 1, or isn't a number, is refused" {
  expect coverage(
    each("0.5", "0", "-2", "0.99999999999999999999", "1e-40", "two", "2 %", "inf")
  ) fails Misfit { .. }
}

test "an uncertainty needs its % or ppm, and has the forms' limits" {
  expect uncertainty(
    each("", "1", "%", "-1 %", "100.1 %", "0.0005 ppm", "1 ppb", "1,5 %")
  ) fails Misfit { .. }
}

type Thousandths = Int where 1000 <= it <= 99_999

test "an uncertainty is the least that k brings up to the stated one" (
  stated: Uncertainty,
  k: Thousandths,
) {
  found = standard_uncertainty(uncertainty(figures.exact(stated)), coverage(decimal.text(k, 3)))
  expect (found - 1) * k < stated * 1000 <= found * k
}

test "a date is read in the order that's chosen, unless its year comes first" (day: Date) {
  (mark, width, year) = (each("/", "."), each(1, 2), day.year.zero_pad(4))
  (d, m) = (Int(day.day).zero_pad(width), Int(day.month).zero_pad(width))
  expect needs_order("{d}{mark}{m}{mark}{year}") and not needs_order("{day}")
  if day.year < 1000 {
    expect date("{d}{mark}{m}{mark}{year}", :day_first) fails Misfit { .. }
    expect date("{m}{mark}{d}{mark}{year}", :month_first) fails Misfit { .. }
    expect date("{day}", none) fails Misfit { .. }
    return
  }

  expect date("{d}{mark}{m}{mark}{year}", :day_first) == day
  expect date("{m}{mark}{d}{mark}{year}", :month_first) == day
  expect date("{day}", none) == day and date("{day}", :day_first) == day
}

test "the order is never guessed, even where only one would do" {
  expect date("13/04/2026", none) fails Misfit { .. }
  expect date("13/04/2026", :month_first) fails Misfit { .. }
}

test "other ways of writing a date are refused" {
  cell = each(
    "",
    "2026-02-30",
    "3/4/26",
    "2026/04/03",
    "3-4-2026",
    "3.4/2026",
    "+3/4/2026",
    "46115",
    "0000-01-01",
    "3/4/2026 12:00",
  )
  expect not needs_order(cell)
  expect date(cell, :day_first) fails Misfit { .. }
}

expect ["yes", "YES", "No", ""].map(cell => is_yes(cell)) == [true, true, false, false]
expect is_yes("y") fails Misfit { .. }
expect value("2.50") == "2.50"
expect value("1e999") fails Misfit { .. }

test "a comma becomes a point only in a number, and only a quantity's point could mean thousands" {
  expect [Content.words, :date, :quantity, :factor].map(it => with_decimal_point("1,960", it))
    == ["1,960", "1,960", "1.960", "1.960"]
  expect with_decimal_point("1.960", each(Content.words, :date, :factor)) == "1.960"
  expect with_decimal_point("1.960", :quantity) fails Misfit { .. }
}
