// Short ways to write records in the rules' tests, where days are just numbered.
import time { Date, DayNumber }
import ./lab { Lab }
import ./records {
  Certificate, CertificateId, Drift, DriftId, Extension, Instrument, InstrumentId, Reading,
  ReadingId, Use,
}

pub const standard = InstrumentId(0)
pub const transfer = InstrumentId(1)
pub const gauge = InstrumentId(2)
pub const spare = InstrumentId(3)

pub fn day(number: DayNumber) -> Date { Date.from_day_number(number) }

pub fn used(instrument: InstrumentId, number: DayNumber) -> Use {
  Use { instrument, day: day(number) }
}

pub fn checked(
  instrument: InstrumentId,
  against: InstrumentId?,
  from: DayNumber,
  to: DayNumber,
) -> Certificate {
  Certificate {
    id: CertificateId(from * 10 + Int(instrument)),
    instrument,
    against,
    checked_on: day(from),
    expires_on: day(to),
    uncertainty: 1,
  }
}

pub fn extended(check: Certificate, granted_on: DayNumber, through: DayNumber) -> Certificate {
  Certificate {
    ..check,
    extension: Extension { granted_on: day(granted_on), through: day(through), reason: "In a run" },
  }
}

pub fn drifted(instrument: InstrumentId, found_on: DayNumber) -> Drift {
  Drift { id: DriftId(found_on), instrument, found_on: day(found_on) }
}

pub fn read_from(instrument: InstrumentId, taken_on: DayNumber) -> Reading {
  Reading {
    id: ReadingId(taken_on),
    instrument,
    taken_on: day(taken_on),
    subject: "Pressure",
    value: "1.0",
    unit: "mbar",
    uncertainty: 0,
  }
}

// Generated records have few instruments and days, so that ties, lapses and circles are common.
pub type FewInstruments = Int where 0 <= it <= 3
pub type FewDays = Int where 0 <= it <= 12

pub data Sketch {
  instrument: FewInstruments,
  against: FewInstruments,
  from: FewDays,
  lasts: FewDays,
  was_out_of_tolerance: Bool,
  extension: ExtensionSketch?,
}

// It may be granted before its certificate expires, or after.
pub data ExtensionSketch { granted_after: FewDays, adds: FewDays }

pub fn certificates_from(sketches: [Sketch]) -> List<Certificate> {
  sketches.map(it => {
    against: InstrumentId? = if it.against == it.instrument {
      none
    } else {
      InstrumentId(it.against)
    }

    check = Certificate {
      ..checked(InstrumentId(it.instrument), against, it.from, it.from + it.lasts),
      was_out_of_tolerance: it.was_out_of_tolerance,
    }

    given = it.extension else return check
    granted_on = it.from + given.granted_after
    extended(check, granted_on, max(granted_on, it.from + it.lasts + 1) + given.adds)
  })
}

pub fn lab_from(certificates: [Certificate], findings: [(FewInstruments, FewDays)] = []) -> Lab {
  var lab = Lab()
  for id in [standard, transfer, gauge, spare] {
    lab.save(:instrument(Instrument { id, tag: "I-{Int(id)}", name: "" }))
  }

  for i, certificate in certificates {
    lab.save(:certificate(Certificate { ..certificate, id: CertificateId(i) }))
  }

  for i, (instrument, found_on) in findings {
    lab.save(:drift(Drift { ..drifted(InstrumentId(instrument), found_on), id: DriftId(i) }))
  }

  lab
}
