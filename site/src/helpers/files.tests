// Files that several tests import, and a short way to import them.
import ../rules/lab { Batch, Lab }
import ../spreadsheet/columns { Problem }
import ../spreadsheet/rows { Refused, batch_from }
import ../spreadsheet/sheet { Sheet }

// Unless other records are given, a file is added to `three_checks`, which has H, G and S.
pub fn batch_of(text: Str, lab: Lab = imported(three_checks)) -> Batch {
  batch_from(Sheet.read(text), lab, :day_first, 1)
}

pub fn problems_in(text: Str, lab: Lab = imported(three_checks)) -> List<Problem> {
  _ = batch_of(text, lab) catch Refused(refused) { return refused.problems }
  []
}

// Each problem's row and column.
pub fn faults_in(text: Str) -> List<Text> { problems_in(text).map(it => "{it.row} {it.column}") }

pub fn imported(text: Str, lab: Lab = Lab()) -> Lab {
  lab.plus(batch_of(text, lab)) else panic("a batch fits its laboratory")
}

pub const checks_header = "Instrument,Against,Checked on,Valid through,Uncertainty"

pub const three_checks = """
  Instrument,Description,Against,checked on,Valid through,Uncertainty,k,Cost
  H,Ion gauge,g,2026-05-01,2026-12-31,2.4 %,2,90
  G,Rotor gauge,S,2026-01-10,2026-12-31,4000 ppm,,120
  S,Standard,Reference standard,2026-01-01,2026-12-31,0.6%,2,800
  """

pub const three_readings = "\u{feff}Reading;Instrument;Taken;Value;Unit\r\n"
  + "Early;H;03.04.2026;2,50;µbar\r\n"
  + "\"Arc; west\";H;01.07.2026;100;µbar\r\n"
  + "Rotor;G;09.06.2026;100;µbar\r\n"

pub const three_more_checks = """
  Instrument,Against,Checked on,Valid through,Uncertainty,Out of tolerance
  G,S,2026-06-10,2026-12-31,0.4 %,Yes
  H,S,2026-03-01,2026-04-30,0.4 %,no
  H,S,2026-06-20,2026-12-31,0.4 %,
  """

pub const five_problems = """
  Instrument,Against,Checked on,Valid through,Uncertainty
  K,S,2026-02-01,2026-12-31,1 %

  K,,2026-03-01,2026-12-31,1 %
  K,SS,2026-04-01,2026-12-31,1 %
  K,S,2026-02-30,2026-12-31,1 %
  K,S,2026-05-01,2026-12-31,1
  G,S,2026-01-10,2026-06-30,0.4 %
  """

// A row for the example, under a header that ends in Out of tolerance.
pub const failed_check = "NMR-3,RB-1,2026-03-01,2027-02-28,5 ppm,yes"

pub fn failed_check_of(tag: Str) -> Text {
  "{checks_header},Out of tolerance\n{failed_check.replace("NMR-3", tag)}"
}

// The two readings that `failed_check` bears on.
pub const nmr_readings: List<Text> = ["Spectrometer field", "Undulator peak field"]
