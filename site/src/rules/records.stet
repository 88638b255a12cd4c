// What an engineer writes down: instruments, their certificates, readings and findings of drift.
import time { Date }
import ./uncertainty { Uncertainty }

pub type InstrumentId = distinct Int
pub type CertificateId = distinct Int
pub type ReadingId = distinct Int
pub type DriftId = distinct Int

pub type Words = Text where not it.is_blank(), "can't be blank"

// A value is kept as it was written, since its trailing zeros say how finely it was read.
pub type Numeral = Text
  where it.to_float() is some(number) and number.is_finite(), "must be a number"

// `tag` is what's on the instrument's label, such as "VG-214".
pub data Instrument { key id: InstrumentId, tag: Words, name: Text }

// One use of an instrument, to take a reading or to check another instrument.
pub data Use { instrument: InstrumentId, day: Date }

// Leave to go on using a certificate after its own last day.
pub data Extension { granted_on: Date, through: Date, reason: Words } where granted_on <= through

// The record of one check. `against` is the better instrument that was used for it. If that's none,
// the certificate makes `instrument` a reference standard, where a chain ends. If the instrument
// `was_out_of_tolerance`, it was then adjusted, so the certificate serves like any other.
// `expires_on` is its own last day, whatever its `extension` says.
pub data Certificate {
  key id: CertificateId,
  instrument: InstrumentId,
  against: InstrumentId?,
  checked_on: Date,
  expires_on: Date,
  uncertainty: Uncertainty,
  was_out_of_tolerance: Bool = false,
  extension: Extension? = none,
}
  where checked_on <= expires_on
    and against != instrument
    and fits(extension, checked_on, expires_on)

fn fits(extension: Extension?, checked_on: Date, expires_on: Date) -> Bool {
  given = extension else return true
  checked_on <= given.granted_on and expires_on < given.through
}

pub fn Certificate.unextended(self) -> Certificate {
  claim result.extension is none and Certificate { ..result, extension: @extension } == self

  Certificate { ..self, extension: none }
}

// Its last day as things stood on `day`, when an extension may not have been granted yet.
pub fn Certificate.last_day_as_of(self, day: Date) -> Date {
  if @extension is some(given) and given.granted_on <= day { given.through } else { @expires_on }
}

// A certificate is in force from the day of its check to the end of its last day. If it expired
// before it was extended, it wasn't in force in between.
pub fn Certificate.covers(self, use: Use) -> Bool {
  claim result
    == (@instrument == use.instrument
      and (@checked_on <= use.day <= @expires_on
        or (@extension is some(given) and given.granted_on <= use.day <= given.through)))

  @instrument == use.instrument and @checked_on <= use.day <= @last_day_as_of(use.day)
}

// A certificate is said to have expired on the last day that it was really in force.
pub proof fn expires_when_last_in_force(check: Certificate, day: Date) {
  spec last = check.last_day_as_of(day)
  claim if last < day {
    check.covers(Use { instrument: check.instrument, day: last }) and every later: Date {
      if last < later <= day {
        not check.covers(Use { instrument: check.instrument, day: later })
      }
    }
  }
}

// Returns the numbers of the days on which it may come into force, or go out of it.
pub fn Certificate.turning_days(self) -> List<Int> {
  var days: List<Int> = [@checked_on.day_number(), @expires_on.day_number() + 1]
  if @extension is some(given) {
    days.push(given.granted_on.day_number())
    days.push(given.through.day_number() + 1)
  }

  days
}

// The better instrument was used on the day of the check. This is what shifts the date at each hop.
pub fn Certificate.use_above(self) -> Use? { Use { instrument: try @against, day: @checked_on } }

pub fn Certificate.shares_day_with(self, other: Certificate) -> Bool {
  @instrument == other.instrument and @checked_on == other.checked_on
}

// A finding of drift that's entered as a record of its own.
pub data Drift { key id: DriftId, instrument: InstrumentId, found_on: Date, note: Text = "" }

// The record that a finding comes from.
pub type Source = drift(DriftId) | check(CertificateId)

// A finding that an instrument had drifted, at some unknown time up to `found_on`. It's never
// saved, but worked out from its source, so it can't fall out of step with that.
pub data Finding { key source: Source, instrument: InstrumentId, found_on: Date }

pub fn Drift.finding(self) -> Finding {
  Finding { source: :drift(@id), instrument: @instrument, found_on: @found_on }
}

pub fn Certificate.finding(self) -> Finding? {
  if not @was_out_of_tolerance { return none }
  Finding { source: :check(@id), instrument: @instrument, found_on: @checked_on }
}

// `uncertainty` is what the act of reading adds, such as noise or the resolution of a display.
pub data Reading {
  key id: ReadingId,
  instrument: InstrumentId,
  taken_on: Date,
  subject: Words,
  value: Numeral,
  unit: Text,
  uncertainty: Uncertainty,
}

pub fn Reading.use(self) -> Use { Use { instrument: @instrument, day: @taken_on } }

pub type Record =
  | instrument(Instrument)
  | certificate(Certificate)
  | reading(Reading)
  | drift(Drift)
