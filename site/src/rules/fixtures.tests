// Short ways to write records in the rules' tests, where days are just numbered.
import time { Date, DayNumber }
import ./records { Certificate, CertificateId, InstrumentId, Use }

pub const standard = InstrumentId(0)
pub const transfer = InstrumentId(1)
pub const gauge = InstrumentId(2)
pub const spare = InstrumentId(3)

pub fn day(number: DayNumber) -> Date { Date.from_day_number(number) }

pub fn used(instrument: InstrumentId, number: DayNumber) -> Use {
  Use { instrument, day: day(number) }
}

pub fn checked(
  instrument: InstrumentId,
  against: InstrumentId?,
  from: DayNumber,
  to: DayNumber,
) -> Certificate {
  Certificate {
    id: CertificateId(from * 10 + Int(instrument)),
    instrument,
    against,
    checked_on: day(from),
    expires_on: day(to),
    uncertainty: 1,
  }
}

// Generated records have few instruments and days, so that ties, lapses and circles are common.
pub type FewInstruments = Int where 0 <= it <= 3
pub type FewDays = Int where 0 <= it <= 12

pub data Sketch {
  instrument: FewInstruments,
  against: FewInstruments,
  from: FewDays,
  lasts: FewDays,
}

pub fn certificates_from(sketches: [Sketch]) -> List<Certificate> {
  sketches.map(it => {
    against: InstrumentId? = if it.against == it.instrument {
      none
    } else {
      InstrumentId(it.against)
    }

    checked(InstrumentId(it.instrument), against, it.from, it.from + it.lasts)
  })
}
