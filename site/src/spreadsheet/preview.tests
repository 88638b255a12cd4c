import ../helpers/files { imported, three_checks, three_more_checks, three_readings }
import ./cells { DateOrder }
import ./rows { batch_from }
import ./sheet { Sheet }

fn preview_of(text: Str, lab: Lab, order: DateOrder = :day_first) -> Preview {
  Preview(Audit(lab), batch_from(Sheet.read(text), lab, order, 1))
}

fn with_readings() -> Lab { imported(three_readings, imported(three_checks)) }

fn words(it: Outcome) -> Text { "{it.standing.label} {it.figures?.relative else ""}".trim() }

fn listed(preview: Preview) -> List<Text> {
  preview.changes.map(it => "{it.reading.subject}: {words(it.before)} → {words(it.after)}")
}

test "new readings have the standings that their dates give them" {
  lab = imported(three_checks)
  expect preview_of(three_readings, lab, :month_first).standings == [:broken, :broken, :traceable]
  expect preview_of(three_readings, lab, :day_first).standings == [:broken, :traceable, :traceable]
}

test "each reading that new checks would change is listed, with before and after" {
  preview = preview_of(three_more_checks, with_readings())
  expect preview.batch.certificates.size == 3 and preview.new_findings() == 1
  expect listed(preview) == [
    "Early: Broken → Traceable 0.5 %",
    "Arc; west: Traceable 1.3 % → Traceable 0.5 %",
    "Rotor: Traceable 0.5 % → In doubt 0.5 %",
  ]

  shorter = three_more_checks.lines()[..3].join("\n")
  expect listed(preview_of(shorter, with_readings()))[1]
    == "Arc; west: Traceable 1.3 % → In doubt 1.3 %"
}

// The root of 0.3² + 0.391² is 0.49283, and with 0.3903 it's 0.49228. Both show as 0.493 %, but of
// 2.01 they're 0.00991 and 0.00990.
test "a change is listed only if it shows, in either of a reading's figures" {
  header = "Instrument,Against,Checked on,Valid through,Uncertainty\n"
  var lab = imported(header + "K,S,2026-02-01,2026-12-31,0.391 %", imported(three_checks))
  lab = imported("Reading,Instrument,Taken,Value\nA,K,2026-06-01,100\nB,K,2026-06-01,2.01", lab)
  preview = preview_of(header + "K,S,2026-03-01,2026-12-31,0.3903 %", lab)
  expect listed(preview) == ["B: Traceable 0.493 % → Traceable 0.493 %"]
  expect preview.changes.map(it => (it.before.figures?.absolute, it.after.figures?.absolute))
    == [("0.00991", "0.0099")]
}

test "a preview can't be applied to any other records than its own" {
  var lab = with_readings()
  preview = preview_of(three_more_checks, lab)
  lab.remove(:reading(copy lab.readings[2]))
  expect preview.apply(edit lab) fails Refusal.overtaken
  expect lab.certificates.size == 3

  lab = with_readings()
  preview.apply(edit lab)
  expect lab.certificates.size == 6 and lab.readings == with_readings().readings
}
