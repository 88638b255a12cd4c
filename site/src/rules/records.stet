// What an engineer writes down: instruments, their certificates, readings and findings of drift.
import time { Date }
import ./uncertainty { Uncertainty }

pub type InstrumentId = distinct Int
pub type CertificateId = distinct Int
pub type DriftId = distinct Int

// One use of an instrument, to take a reading or to check another instrument.
pub data Use { instrument: InstrumentId, day: Date }

// The record of one check. `against` is the better instrument that was used for it. If that's none,
// the certificate makes `instrument` a reference standard, where a chain ends.
pub data Certificate {
  key id: CertificateId,
  instrument: InstrumentId,
  against: InstrumentId?,
  checked_on: Date,
  expires_on: Date,
  uncertainty: Uncertainty,
} where checked_on <= expires_on and against != instrument

// A certificate is in force from the day of its check to the end of the day on which it expires.
pub fn Certificate.covers(self, use: Use) -> Bool {
  @instrument == use.instrument and @checked_on <= use.day <= @expires_on
}

// The better instrument was used on the day of the check. This is what shifts the date at each hop.
pub fn Certificate.use_above(self) -> Use? { Use { instrument: try @against, day: @checked_on } }

// A finding that an instrument had drifted, at some unknown time up to `found_on`.
pub data Drift { key id: DriftId, instrument: InstrumentId, found_on: Date, note: Text = "" }
