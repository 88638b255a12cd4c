// Draws files that say something in a slightly odd way. Each has to come in as it was meant, or be
// refused at the cell that's odd.
import random
import ../rules/fixtures { lab_from }
import ../rules/lab { Batch }
import ./files { batch_of }
import ./rows { Refused }

// The records have I-0 to I-3.
fn batch_in(lines: [Text]) -> Batch { batch_of(lines.join("\n"), lab_from([])) }

fn faults_in(lines: [Text]) -> List<Text> {
  _ = batch_in(lines) catch Refused(refused) {
    return refused.problems.map(it => "{it.row} {it.column}")
  }

  []
}

table Padding | text: Str {
  nothing     | ""
  word        | "Own "
  prefix      | "in"
  dashes      | "out-of-"
  question    | "?"
  unit        | " (%)"
  accent      | "é"
}

// A column's name that has some word in it, in a mix of cases.
data Heading { before: Padding, after: Padding, seed: u32 }

fn Heading.around(self, word: Str) -> Text {
  var mixed = "", generator = random.new(@seed)
  for letter in word.chars {
    mixed.add(if generator.below(2) == 0 { "{letter}".upper_ascii() } else { "{letter}" })
  }

  "{@before.text}{mixed}{@after.text}".trim()
}

test "a check comes in as a pass only if nothing about tolerance could say otherwise" (
  headings: List<Heading>,
  has_own_column: Bool,
) {
  names = headings.map(it => it.around("tolerance"))
  own = if has_own_column { "out of TOLERANCE" } else { "Cost" }
  file = [
    "Instrument,Against,Checked on,Valid through,Uncertainty,{own},{names.join(",")}",
    "I-1,I-0,2026-03-01,2027-02-28,5 ppm,yes{",no".repeat(names.size)}",
  ]

  if has_own_column or names.is_empty() {
    expect batch_in(file).certificates.map(it => it.was_out_of_tolerance) == [has_own_column]
  } else {
    expect faults_in(file) == names.map(name => "1 {name}")
  }
}

test "a reading comes in with no uncertainty only if nothing about uncertainty gives it one" (
  headings: List<Heading>,
  has_own_column: Bool,
) {
  names =
    headings.map(it => it.around("uncertainty")).filter(it => it.lower_ascii() != "uncertainty")
  own = if has_own_column { "UNCERTAINTY" } else { "Tolerance" }
  file = [
    "Reading;Instrument;Taken;Value;{own};{names.join(";")}",
    "Arc;I-1;2026-03-01;1;2 ppm{";7 ppm".repeat(names.size)}",
  ]

  if has_own_column or names.is_empty() {
    expect batch_in(file).readings.map(it => it.uncertainty)
      == [if has_own_column { 2000 } else { 0 }]
  } else {
    expect faults_in(file) == names.map(name => "1 {name}")
  }
}
