import ../helpers/files {
  batch_of, checks_header, faults_in, five_problems, imported, problems_in, three_checks,
  three_readings,
}

const full_header = "{checks_header},k,Out of tolerance,Description\n"

test "a check may be against an instrument that a later row brings in" {
  lab = imported(three_checks)
  expect lab.instruments.map(it => "{it.tag} {it.name}")
    == ["H Ion gauge", "G Rotor gauge", "S Standard"]
  expect lab.certificates.map(it => it.uncertainty) == [3_000_000, 4_000_000, 12_000_000]
  expect lab.certificates.map(it => it.against) == [none, lab.tagged("S")?.id, lab.tagged("G")?.id]
}

test "a new instrument gets the first description that's given, and an old one keeps its own" {
  rows = [
    "k,S,2026-02-01,2026-12-31,1 %",
    "K,S,2026-02-01,2026-12-31,1 %,,,First",
    "K,S,2026-02-02,2026-12-31,1 %,,,Second",
    "g,S,2026-02-01,2026-12-31,1 %,,,Other",
  ]
  lab = imported(full_header + rows.join("\n"), imported(three_checks))
  expect lab.instruments.map(it => "{it.tag} {it.name}")
    == ["H Ion gauge", "G Rotor gauge", "S Standard", "k First"]
  expect lab.certificates.size == 6
}

test "readings keep their values as written, and a file is skipped the second time" {
  lab = imported(three_readings, imported(three_checks))
  expect lab.readings.map(it => "{it.subject} {it.taken_on} {it.value} {it.unit}")
    == ["Early 2026-04-03 2.50 µbar", "Arc; west 2026-07-01 100 µbar", "Rotor 2026-06-09 100 µbar"]
  again = each(
    three_checks,
    three_readings,
    three_readings.replace("100", "1,0E+02"),
    three_checks.replace("Rotor gauge", "Other"),
    three_checks.replace("2.4 %,2", "12000 ppm,"),
  )
  expect batch_of(again, lab) == Batch {}
}

test "a reading's own uncertainty is compared only if the file has that column" {
  (short, long) =
    ("Reading,Instrument,Taken,Value\n", "Reading,Instrument,Taken,Value,Uncertainty\n")
  lab = imported(long + "Arc,H,2026-06-01,1,0.5 %", imported(three_checks))
  expect lab.readings.map(it => it.uncertainty) == [5_000_000]
  expect batch_of(short + "Arc,H,2026-06-01,1", lab) == Batch {}
  expect batch_of(long + "Arc,H,2026-06-01,1,", lab).readings.map(it => it.uncertainty) == [0]
}

test "every problem is listed, with its row and its column" {
  expect faults_in(five_problems)
    == ["4 Against", "5 Against", "6 Checked on", "7 Uncertainty", "8 Checked on"]
  expect faults_in(full_header + ",?,?,?,?,0.5,?") == [
    "2 Instrument", "2 Against", "2 Checked on", "2 Valid through", "2 Uncertainty", "2 k",
    "2 Out of tolerance",
  ]
  expect faults_in(full_header + "G,g,2026-02-02,2026-02-01,1 %")
    == ["2 Against", "2 Valid through"]
  expect faults_in("Reading,Instrument,Taken,Value,Uncertainty\n,K,,high,1")
    == ["2 Reading", "2 Instrument", "2 Taken", "2 Value", "2 Uncertainty"]
}

test "a column that's missing is one problem, and hides no other" {
  expect faults_in("Instrument,Against,Checked on,Uncertainty\nG,S,2026-02-02,1")
    == ["1 Valid through", "2 Uncertainty"]
  expect faults_in("Against,Checked on,Valid through,Uncertainty\nK,2026-02-02,2026-02-02,1 %")
    == ["1 Instrument"]
}

test "under a column that's nearly named, a failed check isn't also said to clash with its record" {
  header = "Instrument,Against,Checked on,Valid through,Uncertainty,Out of tolerance"
  row = "G,S,2026-06-10,2026-12-31,0.4 %,yes"
  lab = imported("{header}\n{row}", imported(three_checks))
  expect problems_in("{header}?\n{row}", lab).map(it => it.column) == ["Out of tolerance?"]
}

test "a check that differs from an earlier row's names that row" {
  rows = "\nK,S,2026-02-01,2026-12-31,1 %\nk,S,1.2.2026,2026-12-31,1 %,,yes"
  expect problems_in(full_header + rows)
    == [Column.checked_on.problem(4, "Row 3 has a different check of this instrument on that day.")]
}

test "a tag that only looks like a known one is explained, in any column" {
  file = each(
    full_header + "H,G\u{200b},2026-02-01,2026-12-31,1 %",
    "Reading,Instrument,Taken,Value\nArc,G\u{200b},2026-06-01,1",
  )

  expect problems_in(file).map(it => it.reason) == [
    "There's already an instrument tagged G. This tag differs from it only by invisible characters.",
  ]
}

test "a gauge isn't made a standard because another instrument is tagged that way" {
  namesake = "Reference standard,REFERENCE STANDARD,2026-02-01,2026-12-31,1 %"
  expect faults_in(full_header + namesake).is_empty()
  expect faults_in(full_header + namesake + "\nK,Reference standard,2026-02-01,2026-12-31,1 %")
    == ["3 Against"]
}
