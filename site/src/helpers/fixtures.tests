// Short ways to write records and tags, and to generate them.
import time { Date, DayNumber }
import ../figures { Scale }
import ../rules/lab { Lab }
import ../rules/records {
  Certificate, CertificateId, Drift, DriftId, Extension, Instrument, InstrumentId, Reading,
  ReadingId, Use,
}

pub const standard = InstrumentId(0)
pub const transfer = InstrumentId(1)
pub const gauge = InstrumentId(2)
pub const spare = InstrumentId(3)

// Day 0 is January 1, 1970.
pub fn day(number: DayNumber) -> Date { Date.from_day_number(number) }

pub fn used(instrument: InstrumentId, number: DayNumber) -> Use {
  Use { instrument, day: day(number) }
}

pub fn checked(
  instrument: InstrumentId,
  against: InstrumentId?,
  from: DayNumber,
  to: DayNumber,
) -> Certificate {
  Certificate {
    id: CertificateId(from * 10 + Int(instrument)),
    instrument,
    against,
    checked_on: day(from),
    expires_on: day(to),
    uncertainty: 1,
  }
}

pub fn extended(check: Certificate, granted_on: DayNumber, through: DayNumber) -> Certificate {
  Certificate {
    ..check,
    extension: Extension { granted_on: day(granted_on), through: day(through), reason: "In a run" },
  }
}

pub fn drifted(instrument: InstrumentId, found_on: DayNumber) -> Drift {
  Drift { id: DriftId(found_on), instrument, found_on: day(found_on) }
}

pub fn read_from(instrument: InstrumentId, taken_on: DayNumber) -> Reading {
  Reading {
    id: ReadingId(taken_on),
    instrument,
    taken_on: day(taken_on),
    subject: "Pressure",
    value: "1.0",
    unit: "mbar",
    uncertainty: 0,
  }
}

// Generated records have few instruments and days, so that ties, lapses and circles are common.
pub type FewInstruments = Int where 0 <= it <= 3
pub type FewDays = Int where 0 <= it <= 12

pub data Sketch {
  instrument: FewInstruments,
  against: FewInstruments,
  from: FewDays,
  lasts: FewDays,
  was_out_of_tolerance: Bool,
  extension: ExtensionSketch?,
}

// It may be granted before its certificate expires, or after.
pub data ExtensionSketch { granted_after: FewDays, adds: FewDays }

pub fn certificates_from(sketches: [Sketch]) -> List<Certificate> {
  sketches.map(it => {
    against: InstrumentId? = if it.against == it.instrument {
      none
    } else {
      InstrumentId(it.against)
    }

    check = Certificate {
      ..checked(InstrumentId(it.instrument), against, it.from, it.from + it.lasts),
      was_out_of_tolerance: it.was_out_of_tolerance,
    }

    given = it.extension else return check
    granted_on = it.from + given.granted_after
    extended(check, granted_on, max(granted_on, it.from + it.lasts + 1) + given.adds)
  })
}

pub fn lab_from(certificates: [Certificate], findings: [(FewInstruments, FewDays)] = []) -> Lab {
  var lab = Lab()
  for id in [standard, transfer, gauge, spare] {
    lab.save(:instrument(Instrument { id, tag: "I-{Int(id)}", name: "" }))
  }

  for i, certificate in certificates {
    lab.save(:certificate(Certificate { ..certificate, id: CertificateId(i) }))
  }

  for i, (instrument, found_on) in findings {
    lab.save(:drift(Drift { ..drifted(InstrumentId(instrument), found_on), id: DriftId(i) }))
  }

  lab
}

// In a small laboratory, days are in 2026, as in "06-10", and each tag is one letter.
fn date(day: Str) -> Date { Date.parse("2026-{day}") else panic("that's a date") }

fn id_of(tag: Str) -> InstrumentId { InstrumentId(tag[0]) }

pub fn check_of(
  tag: Str,
  against: Str?,
  day: Str,
  percent: Str,
  through: Str = "12-31",
  was_out_of_tolerance: Bool = false,
) -> Certificate {
  Certificate {
    id: CertificateId(0),
    instrument: id_of(tag),
    against: against.map(it => id_of(it)),
    checked_on: date(day),
    expires_on: date(through),
    uncertainty: Scale.percent.parse(percent) else panic("that's an uncertainty"),
    was_out_of_tolerance,
  }
}

// A reading is a tag and a day, which are also its subject.
pub fn small_lab(checks: [Certificate], readings: [(Str, Str)]) -> Lab {
  var lab = Lab()
  for tag in ["S", "G", "H", "X", "Y"] {
    lab.save(:instrument(Instrument { id: id_of(tag), tag, name: "" }))
  }

  for i, check in checks {
    lab.save(:certificate(Certificate { ..check, id: CertificateId(i) }))
  }

  for i, (tag, day) in readings {
    lab.save(:reading(Reading {
      ..read_from(id_of(tag), date(day).day_number()),
      id: ReadingId(i),
      subject: "{tag} {day}",
    }))
  }

  lab
}

// Each row is one thing that a person sees in a tag, with some ways of spelling it.
const spellings: List<List<Text>> = [
  ["n", "N"],
  ["é", "É", "e\u{301}"],
  ["\u{41d}", "\u{43d}"],  // It's Cyrillic, and so not the H that it looks like.
  ["H", "h"],
  ["3"],
  ["0"],
  ["_"],
  ["-", "\u{2010}", "\u{2011}", "\u{2012}", "\u{2013}", "\u{2014}", "\u{2212}", "\u{ff0d}"],
  [" ", "\u{a0}", "\u{2009}", "\u{202f}", "\u{3000}", "\t", "\n"],
]

const unseen: List<Text> = [
  "",
  "\u{200b}",
  "\u{200d}",
  "\u{200e}",
  "\u{2060}",
  "\u{ad}",
  "\u{feff}",
  "\u{fe0f}",
  "\u{1}",
]

type Shape = Int where 0 <= it <= 8
pub data Glyph { shape: Shape, spelling: u8, followed_by: u8 }

// Space at either end doesn't count, so there's a letter at each.
pub fn tag_from(glyphs: [Glyph]) -> Text {
  middle = glyphs.map(it => {
    ways = spellings[it.shape]
    ways[Int(it.spelling) % ways.size] + unseen[Int(it.followed_by) % unseen.size]
  })

  "T{middle.join("")}T"
}
