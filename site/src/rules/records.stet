// What an engineer writes down: instruments, their certificates, readings and findings of drift.
import time { Date }
import ./uncertainty { Uncertainty }

pub type InstrumentId = distinct Int
pub type CertificateId = distinct Int
pub type ReadingId = distinct Int
pub type DriftId = distinct Int

pub type Words = Text where not it.is_blank(), "can't be blank"

// A value is kept as it was written, since its trailing zeros say how finely it was read.
pub type Numeral = Text
  where it.to_float() is some(number) and number.is_finite(), "must be a number"

// `tag` is what's on the instrument's label, such as "VG-214".
pub data Instrument { key id: InstrumentId, tag: Words, name: Text }

// One use of an instrument, to take a reading or to check another instrument.
pub data Use { instrument: InstrumentId, day: Date }

// The record of one check. `against` is the better instrument that was used for it. If that's none,
// the certificate makes `instrument` a reference standard, where a chain ends. If the instrument
// `was_out_of_tolerance`, it was then adjusted, so the certificate serves like any other.
pub data Certificate {
  key id: CertificateId,
  instrument: InstrumentId,
  against: InstrumentId?,
  checked_on: Date,
  expires_on: Date,
  uncertainty: Uncertainty,
  was_out_of_tolerance: Bool = false,
} where checked_on <= expires_on and against != instrument

// A certificate is in force from the day of its check to the end of the day on which it expires.
pub fn Certificate.covers(self, use: Use) -> Bool {
  claim result != (@instrument != use.instrument or use.day < @checked_on or use.day > @expires_on)

  @instrument == use.instrument and @checked_on <= use.day <= @expires_on
}

// The better instrument was used on the day of the check. This is what shifts the date at each hop.
pub fn Certificate.use_above(self) -> Use? { Use { instrument: try @against, day: @checked_on } }

pub fn Certificate.shares_day_with(self, other: Certificate) -> Bool {
  @instrument == other.instrument and @checked_on == other.checked_on
}

// A finding of drift that's entered as a record of its own.
pub data Drift { key id: DriftId, instrument: InstrumentId, found_on: Date, note: Text = "" }

// The record that a finding comes from.
pub type Source = drift(DriftId) | check(CertificateId)

// A finding that an instrument had drifted, at some unknown time up to `found_on`. It's never
// saved, but worked out from its source, so it can't fall out of step with that.
pub data Finding { key source: Source, instrument: InstrumentId, found_on: Date }

pub fn Drift.finding(self) -> Finding {
  Finding { source: :drift(@id), instrument: @instrument, found_on: @found_on }
}

pub fn Certificate.finding(self) -> Finding? {
  if not @was_out_of_tolerance { return none }
  Finding { source: :check(@id), instrument: @instrument, found_on: @checked_on }
}

// `uncertainty` is what the act of reading adds, such as noise or the resolution of a display.
pub data Reading {
  key id: ReadingId,
  instrument: InstrumentId,
  taken_on: Date,
  subject: Words,
  value: Numeral,
  unit: Text,
  uncertainty: Uncertainty,
}

pub fn Reading.use(self) -> Use { Use { instrument: @instrument, day: @taken_on } }

pub type Record =
  | instrument(Instrument)
  | certificate(Certificate)
  | reading(Reading)
  | drift(Drift)
