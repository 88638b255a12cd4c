// Compares an import with typing its rows into the forms, one at a time.
import random
import ../entries { Amount, CheckEntry, Entry, InstrumentEntry, ReadingEntry }
import ../helpers/files { batch_of, imported }
import ../helpers/fixtures { FewDays, FewInstruments, Sketch, certificates_from, day, lab_from }
import ../rules/audit { Audit, budget_of }
import ../rules/lab { Batch, Lab }
import ../rules/records { Certificate, CertificateId, InstrumentId, Reading, ReadingId, Use }

// The records have I-0 to I-3, so two of these are new.
type Tag = Int where 0 <= it <= 5
type Small = Int where 1 <= it <= 3

data CheckRow {
  tag: Tag,
  against: Tag,
  from: FewDays,
  lasts: FewDays,
  ppm: Small,
  k: Small,
  failed: Bool,
}

data ReadingRow { tag: FewInstruments, taken: Small, value: Small, is_long: Bool, ppm: Small? }

type CheckRows = List<CheckRow> where it.size <= 8

fn checks_file(rows: [CheckRow]) -> Text {
  lines = rows.map(it => {
    against = if it.against == it.tag { "Reference standard" } else { "i-{it.against}" }
    failed = if it.failed { "yes" } else { "no" }
    "I-{it.tag},{against},{day(it.from)},{day(it.from + it.lasts)},{it.ppm} ppm,{it.k},{failed}\n"
  })

  "Instrument,Against,Checked on,Valid through,Uncertainty,k,Out of tolerance\n" + lines.join("")
}

// Returns none if the file should be refused.
fn type_checks(take lab: Lab, rows: [CheckRow]) -> Lab? {
  for row in rows {
    if lab.tagged("I-{row.tag}") is not none { continue }
    entry = InstrumentEntry { id: InstrumentId(row.tag), tag: "I-{row.tag}" }
    lab.save(Entry.instrument(entry).record(lab))
  }

  for i, row in rows {
    thousandths = (row.ppm * 1000 + row.k - 1) / row.k
    entry = Entry.check(CheckEntry {
      id: CertificateId(-1 - i),
      tag: "I-{row.tag}",
      is_standard: row.against == row.tag,
      against: "I-{row.against}",
      day: day(row.from),
      expiry: day(row.from + row.lasts),
      uncertainty: Amount { digits: "{thousandths}e-3", scale: :ppm },
      was_out_of_tolerance: row.failed,
    })

    record = entry.record(lab) catch _ { return none }
    :certificate(new) = record else panic("it's a check")
    if lab.certificates.any(it => Certificate { ..it, id: new.id, extension: none } == new) {
      continue
    }

    if lab.certificates.any(
      it => (it.instrument, it.checked_on) == (new.instrument, new.checked_on)
    ) {
      return none
    }

    lab.save(record)
  }

  lab
}

// The chain, the uncertainty and the standing of each instrument on each day, without any ids.
fn answers(lab: Lab) -> List<Text> {
  audit = Audit(lab)
  lab.instruments.sorted_by(it => it.tag).flat_map(instrument => List.filled_by(26, number => {
    chain = audit.chain(Use { instrument: instrument.id, day: day(number) })
    uses = chain.uses().map(use => "{lab.instrument(use.instrument)?.tag else "?"} {use.day}")
    "{uses.join(" ")} {budget_of(chain, 0)?.at_reading else -1} {audit.standing(chain).label}"
  }))
}

fn shuffled<T: Copy + Owned>(rows: [T], seed: u32) -> List<T> {
  var mixed: List<T> = rows, generator = random.new(seed)
  generator.shuffle(edit mixed)
  mixed
}

test "checks are traced as if they'd been typed, in any order, and come in only once" (
  sketches: List<Sketch>,
  findings: List<(FewInstruments, FewDays)>,
  rows: CheckRows,
  seed: u32,
) {
  lab = lab_from(certificates_from(sketches), findings)
  (file, mixed) = (checks_file(rows), checks_file(shuffled(rows + rows, seed)))
  typed = type_checks(lab, rows) else {
    expect batch_of(each(file, mixed), lab) fails _
    return
  }

  after = imported(file, lab)
  expect answers(after) == answers(typed)
  expect imported(mixed, lab).certificates == after.certificates
  expect answers(imported(mixed, lab)) == answers(after)
  expect batch_of(file, after) == Batch {} and batch_of(mixed, after) == Batch {}
}

fn readings_file(rows: [ReadingRow]) -> Text {
  lines = rows.map(it => {
    value = if it.is_long { "{it.value}0,0E-01" } else { "{it.value}" }
    "Arc;I-{it.tag};{it.taken}.1.1970;{value};{it.ppm.map(ppm => "{ppm},5 ppm") else ""}\n"
  })

  "Reading;Instrument;Taken;Value;Uncertainty\n" + lines.join("")
}

fn type_reading(row: ReadingRow, lab: Lab) -> Reading {
  entry = Entry.reading(ReadingEntry {
    id: ReadingId(0),
    tag: "I-{row.tag}",
    day: day(row.taken - 1),
    subject: "Arc",
    value: "{row.value}",
    uncertainty: Amount { digits: row.ppm.map(ppm => "{ppm}.5") else "", scale: :ppm },
  })

  :reading(typed) = entry.record(lab) else panic("it's a reading")
  typed
}

test "a register that grows brings in each reading once, as if it had been typed" (
  first: List<ReadingRow>,
  more: List<ReadingRow>,
  seed: u32,
) {
  file = readings_file(shuffled(first + more, seed))
  lab = imported(file, imported(readings_file(first), lab_from([])))
  typed = Set.of((first + more).map(row => type_reading(row, lab)))
  found = lab.readings.map(it => Reading {
    ..it,
    id: ReadingId(0),
    value: it.value.replace("0.0E-01", ""),
  })

  expect found.size == typed.size and Set.of(found).same_as(typed)
  expect batch_of(file, lab) == Batch {}
}
