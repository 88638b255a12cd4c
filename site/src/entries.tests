import ./example
import ./helpers/fixtures { checked, day, extended, gauge, standard }

fn field_at_fault(entry: Entry) -> Field? {
  _ = entry.record(example.laboratory()) catch found { return found.field }
  none
}

test "a form that's opened and saved leaves its record as it was" {
  lab = example.laboratory()
  records = lab.instruments.map(it => Record.instrument(it))
    + lab.certificates.map(it => Record.certificate(it))
    + lab.certificates.map(it => Record.certificate(Certificate {
      ..it,
      was_out_of_tolerance: true,
    }))
    + lab.certificates.map(it => Record.certificate(extended(it, 30_000, 30_001)))
    + lab.readings.map(it => Record.reading(Reading { ..it, uncertainty: 1234 }))
    + lab.drifts.map(it => Record.drift(it))

  for record in records { expect entry_for(record, lab).record(lab) == record }
}

test "each mistake in a check is blamed on its own field" {
  good = CheckEntry {
    id: CertificateId(99),
    tag: " hp-9 ",
    against: "NMR-3",
    day: day(5),
    expiry: day(5),
    uncertainty: Amount { digits: "1" },
  }

  expect field_at_fault(:check(good)) is none
  expect field_at_fault(:check(CheckEntry { ..good, tag: "HP-11" })) == Field.tag
  expect field_at_fault(:check(CheckEntry { ..good, against: "" })) == Field.against
  expect field_at_fault(:check(CheckEntry { ..good, against: "HP-9" })) == Field.against
  expect field_at_fault(:check(CheckEntry { ..good, is_standard: true, against: "?" })) is none
  expect field_at_fault(:check(CheckEntry { ..good, day: none })) == Field.day
  expect field_at_fault(:check(CheckEntry { ..good, expiry: none })) == Field.expiry
  expect field_at_fault(:check(CheckEntry { ..good, expiry: day(4) })) == Field.expiry
  expect field_at_fault(:check(CheckEntry { ..good, uncertainty: Amount {} })) == Field.uncertainty
}

test "a corrected check has to fit its extension" {
  good = CheckEntry {
    id: CertificateId(99),
    tag: "HP-9",
    against: "NMR-3",
    day: day(10),
    expiry: day(19),
    uncertainty: Amount { digits: "1" },
    extension: Extension { granted_on: day(10), through: day(20), reason: "In a run" },
  }

  expect field_at_fault(:check(good)) is none
  expect field_at_fault(:check(CheckEntry { ..good, day: day(11) })) == Field.day
  expect field_at_fault(:check(CheckEntry { ..good, expiry: day(20) })) == Field.expiry
}

test "each mistake in an extension is blamed on its own field" {
  check = checked(gauge, standard, 10, 20)
  good = ExtensionEntry { check, granted_on: day(10), through: day(21), reason: " In a run " }
  expect good.record() == extended(check, 10, 21)
  (entry, field): (ExtensionEntry, Field?) = each(
    (ExtensionEntry { ..good, granted_on: none }, some(Field.day)),
    (ExtensionEntry { ..good, granted_on: day(9) }, some(Field.day)),
    (ExtensionEntry { ..good, granted_on: day(21) }, none),
    (ExtensionEntry { ..good, granted_on: day(22) }, some(Field.expiry)),
    (ExtensionEntry { ..good, through: none }, some(Field.expiry)),
    (ExtensionEntry { ..good, through: day(20) }, some(Field.expiry)),
    (ExtensionEntry { ..good, reason: " \u{a0}" }, some(Field.reason)),
  )

  expect field_at_fault(:extension(entry)) == field
}

test "a reading needs a subject and a finite number, but no uncertainty of its own" {
  good = ReadingEntry {
    id: ReadingId(99),
    tag: "HP-9",
    day: day(5),
    subject: "Field",
    value: "-1e-3",
  }

  expect field_at_fault(:reading(good)) is none
  expect field_at_fault(:reading(ReadingEntry { ..good, subject: " " })) == Field.subject
  value = each("", "high", "NaN", "inf", "1e999")
  expect field_at_fault(:reading(ReadingEntry { ..good, value })) == Field.value
}

test "a new instrument needs a tag of its own" {
  entry = InstrumentEntry { id: InstrumentId(99), tag: each(" ", "hp-9") }
  expect field_at_fault(:instrument(entry)) == Field.tag
}
