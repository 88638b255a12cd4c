// Reads one cell of a spreadsheet, which has been trimmed.
import decimal
import time { Date }
import unicode
import ../figures { Scale, digits_in_an_int }
import ../rules/records { Numeral }
import ../rules/uncertainty { Coverage, Uncertainty }

// Why a cell can't be read.
pub data Misfit { reason: Text }

// What a column's cells hold. A quantity may run to thousands, but a factor, such as k, doesn't.
pub type Content = words | date | quantity | factor

// Rewrites a cell from a file that has decimal commas. The functions below expect a point.
pub fn with_decimal_point(cell: Str, content: Content) -> Text {
  if content == :quantity and ambiguous_number(cell) is some(number) {
    fail misfit(
      "{number} could be read in two ways. Write {number.replace(".", "")} if its point separates thousands, or {number.replace(".", ",")} if it's a decimal point."
    )
  }

  if content is :quantity | :factor { cell.replace(",", ".") } else { cell }
}

// Returns the number that the cell begins with, if its point could be separating thousands, as that
// of 1.200 does where the decimal mark is a comma.
fn ambiguous_number(cell: Str) -> Str? {
  (number, _) =
    unicode.split_prefix_where(cell, c => c is '0'..='9' | '+' | '-' | '.' | ',' | 'e' | 'E')
  unsigned = number.strip_prefix("-") else number.strip_prefix("+") else number
  (before, some(after)) = unsigned.cut('.') else return none
  is_grouped = 1 <= before.size <= 3 and not before.starts_with("0") and after.size == 3
  if is_grouped and "{before}{after}".parse_digits(10) is not none { number } else { none }
}

pub table DateOrder | label: Str {
  day_first         | "Day first"
  month_first       | "Month first"
}

// A date such as 3/4/2026 or 03.04.2026, which doesn't say which number is the day.
data OpenDate { first: Int, second: Int, year: Int }

fn OpenDate.read(cell: Str) -> OpenDate? {
  [first, second, year] = cell.split(if cell.has('/') { '/' } else { '.' }).list() else return none
  if first.size > 2 or second.size > 2 or year.size != 4 { return none }
  OpenDate {
    first: try first.parse_digits(10),
    second: try second.parse_digits(10),
    year: try year.parse_digits(10),
  }
}

// This holds even of 13/04/2026, which could be a slip in a file that has the month first.
pub fn needs_order(cell: Str) -> Bool { OpenDate.read(cell) is not none }

pub fn date(cell: Str, order: DateOrder?) -> Date {
  // The page never guesses.
  claim if order is none and succeeds { Date.parse(cell) == result }

  // A year such as 0026 is shown as 26, and would pass for 2026.
  claim if succeeds { result.year >= 1000 }

  day = date_of_any_year(cell, order)
  if day.year < 1000 {
    fail misfit("Give the year in full. It can't be before 1000.")
  }

  day
}

fn date_of_any_year(cell: Str, order: DateOrder?) -> Date {
  open = OpenDate.read(cell) else return Date.parse(cell)
    else fail misfit("Give a real date, such as 2026-09-22, 22.09.2026 or 9/22/2026.")

  chosen = order else fail misfit("Choose whether the day or the month comes first.")
  day = match chosen {
    :day_first => Date.of(open.year, open.second, open.first)
    :month_first => Date.of(open.year, open.first, open.second)
  }

  day else fail misfit("There's no such date, with the {chosen.label.lower_ascii()}.")
}

pub fn uncertainty(cell: Str) -> Uncertainty {
  lower = cell.lower_ascii()
  for scale in Scale.all {
    digits = lower.strip_suffix(scale.symbol) else continue
    return scale.parse(unicode.trim(digits))
      else fail misfit("Give a number such as 0.25 %, from 0 to 100 % and no finer than 0.001 ppm.")
  }

  fail misfit("Give a number with its % or ppm, such as 0.25 %.")
}

// Digits that don't fit are cut off. That makes k smaller, so it can only add to an uncertainty.
pub fn coverage(cell: Str) -> Coverage {
  if cell.is_empty() { return Coverage { numerator: 1, denominator: 1 } }
  too_small = misfit("Give a number that's 1 or more, or leave it blank.")
  written = decimal.split(cell) else fail too_small
  (digits, power) = written.significant()
  whole_digits = digits.size + power
  if written.is_negative or whole_digits < 1 { fail too_small }
  kept = digits.first_bytes(digits_in_an_int).pad_end(digits_in_an_int, '0')
  Coverage {
    numerator: kept.to_int() else panic("that many digits fit"),
    denominator: Int(10).pow(max(digits_in_an_int - whole_digits, 0)),
  }
}

pub fn value(cell: Str) -> Numeral {
  Numeral.of(cell) else fail misfit("Give a number, such as 4.25 or 3.2e-9.")
}

pub fn is_yes(cell: Str) -> Bool {
  match cell.lower_ascii() {
    "yes" => true
    "no" | "" => false
    else => fail misfit("Give yes or no, or leave it blank.")
  }
}

pub fn misfit(reason: Str) -> Misfit { Misfit { reason } }
