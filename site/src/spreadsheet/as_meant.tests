// Draws files that say something in a slightly odd way. Each has to come in as it was meant, or be
// refused at the cell that's odd.
import random
import time { Date }
import unicode
import ../helpers/files { batch_of, checks_header, faults_in, imported }
import ../helpers/fixtures { Glyph, tag_from }
import ./rows { Refused }

table Padding | text: Str {
  nothing     | ""
  word        | "Own "
  prefix      | "in"
  dashes      | "out-of-"
  question    | "?"
  unit        | " (%)"
  accent      | "é"
}

// A column's name that has some word in it, in a mix of cases.
data Heading { before: Padding, after: Padding, seed: u32 }

fn Heading.around(self, word: Str) -> Text {
  var mixed = "", generator = random.new(@seed)
  for letter in word.chars {
    mixed.add(if generator.below(2) == 0 { "{letter}".upper_ascii() } else { "{letter}" })
  }

  "{@before.text}{mixed}{@after.text}".trim()
}

test "a check comes in as a pass only if nothing about tolerance could say otherwise" (
  headings: List<Heading>,
  has_own_column: Bool,
) {
  names = headings.map(it => it.around("tolerance"))
  own = if has_own_column { "out of TOLERANCE" } else { "Cost" }
  file = """
    Instrument,Against,Checked on,Valid through,Uncertainty,{own},{names.join(",")}
    G,S,2026-03-01,2027-02-28,5 ppm,yes{",no".repeat(names.size)}
    """

  if has_own_column or names.is_empty() {
    expect batch_of(file).certificates.map(it => it.was_out_of_tolerance) == [has_own_column]
  } else {
    expect faults_in(file) == names.map(name => "1 {name}")
  }
}

test "a reading comes in with no uncertainty only if nothing about uncertainty gives it one" (
  headings: List<Heading>,
  has_own_column: Bool,
) {
  names =
    headings.map(it => it.around("uncertainty")).filter(it => it.lower_ascii() != "uncertainty")
  own = if has_own_column { "UNCERTAINTY" } else { "Tolerance" }
  file = """
    Reading;Instrument;Taken;Value;{own};{names.join(";")}
    Arc;G;2026-03-01;1;2 ppm{";7 ppm".repeat(names.size)}
    """

  if has_own_column or names.is_empty() {
    expect batch_of(file).readings.map(it => it.uncertainty)
      == [if has_own_column { 2000 } else { 0 }]
  } else {
    expect faults_in(file) == names.map(name => "1 {name}")
  }
}

table Sign | text: Str {
  unsigned | ""
  plus     | "+"
  minus    | "-"
}

type Digit = Int where 0 <= it <= 9
type Digits = List<Digit> where 1 <= it.size <= 4

fn spelled(digits: Digits) -> Text { digits.map(it => "{it}").join("") }

fn reading_with(value: Str, uncertainty: Str, separator: Str = ";") -> Text {
  file = "Reading;Instrument;Taken;Value;Uncertainty\nArc;G;2026-03-01;{value};{uncertainty}"
  file.replace(";", separator)
}

type Thousands = Int where 1000 <= it <= 9_999_999

test "a number with points between its thousands never comes in, in any column" (whole: Thousands) {
  number = each("", "+") + Int(whole).with_commas().replace(",", ".")
  stated = number + each(" ppm", "ppm", "\u{a0}PPM", " %", "%")
  expect faults_in(reading_with(number, "")) == ["2 Value"]
  expect faults_in(reading_with("1", stated)) == ["2 Uncertainty"]
  expect faults_in("{checks_header.replace(",", ";")}\nG;S;2026-03-01;2027-02-28;{stated}")
    == ["2 Uncertainty"]
}

test "a value comes in as it's written, unless that's how a whole number could be written" (
  sign: Sign,
  before: Digits,
  after: Digits,
) {
  digits = "{spelled(before)}.{spelled(after)}{each("", "e-9", "E2")}"
  could_be_whole = digits.replace(".", "").to_int() is some(whole)
    and whole.with_commas().replace(",", ".") == digits

  value = "{sign.text}{digits}"
  for file in [reading_with(value, "", separator: ","), reading_with(value.replace(".", ","), "")] {
    expect batch_of(file).readings.map(it => it.value) == [value]
  }

  if could_be_whole {
    expect faults_in(reading_with(value, "")) == ["2 Value"]
  } else {
    expect batch_of(reading_with(value, "")).readings.map(it => it.value) == [value]
  }
}

test "nobody means thousands in a k" {
  file = """
    Instrument;Against;Checked on;Valid through;Uncertainty;k
    G;S;2026-03-01;2027-02-28;98 ppm;1.960
    """

  expect batch_of(file).certificates.map(it => it.uncertainty) == [50_000]
}

fn standards_tagged(tags: [Text]) -> Text {
  rows = tags.map(tag => "\"{tag}\",Reference standard,2026-03-01,2027-02-28,5 ppm")
  "{checks_header}\n{rows.join("\n")}"
}

test "a tag that's spelled in two ways never makes two instruments, in one file or in two" (
  pairs: List<(Glyph, Glyph)>,
) {
  one = tag_from(pairs.map(it => it.0))
  other = tag_from(pairs.map(it => Glyph { ..it.1, shape: it.0.shape }))
  lab = imported(standards_tagged([one]))
  if unicode.name_key(one) == unicode.name_key(other) {
    expect batch_of(standards_tagged([one, other])).instruments.map(it => it.tag) == [one]
    expect batch_of(standards_tagged([other]), lab).is_empty()
  } else {
    expect faults_in(standards_tagged([one, other, one])) == ["3 Instrument"]
    expect batch_of(standards_tagged([other]), lab) fails Refused { .. }
  }
}

type Year = Int where 0 <= it <= 2100

test "in every date column, a year comes in exactly if it has four figures" (year: Year) {
  digits = Int(year).zero_pad(4)
  cell = each("{digits}-03-01", "1/3/{digits}", "01.03.{digits}")
  checks = "{checks_header}\nG,S,{cell},{cell},5 ppm"
  readings = "Reading,Instrument,Taken,Value\nArc,G,{cell},1"
  if digits.starts_with("0") {
    expect faults_in(checks) + faults_in(readings) == ["2 Checked on", "2 Valid through", "2 Taken"]
  } else {
    check = batch_of(checks).certificates[0]
    for day in [check.checked_on, check.expires_on, batch_of(readings).readings[0].taken_on] {
      expect day == Date.of(year, 3, 1)
    }
  }
}
