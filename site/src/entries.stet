// What's been typed in each form, and how it becomes a record.
import time { Date }
import unicode
import ./figures { Scale }
import ./rules/lab { Lab }
import ./rules/records {
  Certificate, CertificateId, Drift, DriftId, Extension, Instrument, InstrumentId, Numeral, Reading,
  ReadingId, Record, Words,
}
import ./rules/tags { twin_reason }
import ./rules/uncertainty { Uncertainty }

pub type Field = tag | against | day | expiry | uncertainty | subject | value | reason
pub data Problem { field: Field, message: Text }

pub data Amount { digits: Text = "", scale: Scale = :percent }

pub data InstrumentEntry { id: InstrumentId, tag: Text = "", name: Text = "" }
pub data DriftEntry { id: DriftId, tag: Text, day: Date?, note: Text = "" }

// The form has no field for the `extension`, and only keeps it.
pub data CheckEntry {
  id: CertificateId,
  tag: Text,
  is_standard: Bool = false,
  against: Text = "",
  day: Date?,
  expiry: Date? = none,
  uncertainty: Amount = Amount {},
  was_out_of_tolerance: Bool = false,
  extension: Extension? = none,
}

// An extension is saved as a correction of its `check`.
pub data ExtensionEntry { check: Certificate, granted_on: Date?, through: Date?, reason: Text }

pub data ReadingEntry {
  id: ReadingId,
  tag: Text,
  day: Date?,
  subject: Text = "",
  value: Text = "",
  unit: Text = "",
  uncertainty: Amount = Amount {},
}

pub type Entry =
  | instrument(InstrumentEntry)
  | check(CheckEntry)
  | extension(ExtensionEntry)
  | reading(ReadingEntry)
  | drift(DriftEntry)

// Fails with the problem of the first field that has one.
pub fn Entry.record(self, lab: Lab) -> Record {
  match self {
    :instrument(entry) => :instrument(entry.record(lab))
    :check(entry) => :certificate(entry.record(lab))
    :extension(entry) => :certificate(entry.record())
    :reading(entry) => :reading(entry.record(lab))
    :drift(entry) => :drift(entry.record(lab))
  }
}

fn InstrumentEntry.record(self, lab: Lab) -> Instrument {
  tag = Words.of(unicode.trim(@tag)) else fail problem(:tag, "Give it a tag, such as VG-214.")
  instrument = Instrument { id: @id, tag, name: unicode.trim(@name) }
  if lab.rival_of(instrument) is some(other) { fail problem(:tag, twin_reason(tag, other.tag)) }
  instrument
}

fn CheckEntry.record(self, lab: Lab) -> Certificate {
  claim if succeeds { result.extension == @extension }

  instrument = look_up(lab, @tag, :tag)
  against: InstrumentId? = if @is_standard { none } else { look_up(lab, @against, :against) }
  if against == instrument {
    fail problem(:against, "An instrument can't be checked against itself.")
  }

  checked_on = @day else fail problem(:day, "Give the date of the check.")
  expires_on = @expiry else fail problem(:expiry, "Give the last day on which it's valid.")
  if expires_on < checked_on {
    fail problem(:expiry, "It can't expire before the check was made.")
  }

  if @extension is some(given) {
    if given.granted_on < checked_on {
      fail problem(
        :day,
        "It can't be after its extension was granted. Correct or remove that first.",
      )
    }

    if given.through <= expires_on {
      fail problem(:expiry, "It must be before its extension ends. Correct or remove that first.")
    }
  }

  Certificate {
    id: @id,
    instrument,
    against,
    checked_on,
    expires_on,
    uncertainty: @uncertainty.parse(),
    was_out_of_tolerance: @was_out_of_tolerance,
    extension: @extension,
  }
}

fn ExtensionEntry.record(self) -> Certificate {
  claim succeeds
    == (@granted_on is some(first)
      and @through is some(last)
      and @check.checked_on <= first <= last
      and @check.expires_on < last
      and not unicode.trim(@reason).is_blank())

  claim if succeeds {
    result.extension is some(given)
      and given.granted_on == @granted_on
      and given.through == @through
      and given.reason == unicode.trim(@reason)
  }

  // Nothing else about the check changes, least of all the uncertainty that it adds.
  claim if succeeds {
    result.uncertainty == @check.uncertainty and result.unextended() == @check.unextended()
  }

  granted_on = @granted_on else fail problem(:day, "Give the date on which it was granted.")
  if granted_on < @check.checked_on {
    fail problem(:day, "It can't be granted before the check was made.")
  }

  through = @through else fail problem(:expiry, "Give the new last day on which it's valid.")
  if through <= @check.expires_on {
    fail problem(:expiry, "It must be after the certificate's own last day.")
  }

  if through < granted_on { fail problem(:expiry, "It can't end before it was granted.") }
  reason = Words.of(unicode.trim(@reason)) else fail problem(:reason, "Say why it was extended.")
  Certificate { ..@check, extension: Extension { granted_on, through, reason } }
}

fn ReadingEntry.record(self, lab: Lab) -> Reading {
  subject = Words.of(unicode.trim(@subject)) else fail problem(:subject, "Say what was measured.")
  instrument = look_up(lab, @tag, :tag)
  taken_on = @day else fail problem(:day, "Give the date of the reading.")
  value = Numeral.of(unicode.trim(@value))
    else fail problem(:value, "Give a number, such as 4.25 or 3.2e-9.")
  uncertainty: Uncertainty = if @uncertainty.digits.is_blank() { 0 } else { @uncertainty.parse() }
  Reading { id: @id, instrument, taken_on, subject, value, unit: unicode.trim(@unit), uncertainty }
}

fn DriftEntry.record(self, lab: Lab) -> Drift {
  instrument = look_up(lab, @tag, :tag)
  found_on = @day else fail problem(:day, "Give the date on which the drift was found.")
  Drift { id: @id, instrument, found_on, note: unicode.trim(@note) }
}

fn Amount.parse(self) -> Uncertainty {
  @scale.parse(unicode.trim(@digits)) else fail problem(
    :uncertainty,
    "Give a number such as 0.25, from 0 to 100 % and no finer than 0.001 ppm.",
  )
}

fn look_up(lab: Lab, tag: Str, field: Field) -> InstrumentId {
  wanted = unicode.trim(tag)
  if wanted.is_empty() { fail problem(field, "Choose an instrument.") }
  lab.tagged(wanted)?.id else fail problem(field, "No instrument is tagged {wanted}.")
}

fn problem(field: Field, message: Str) -> Problem { Problem { field, message } }

// Fills in a form from one of `lab`'s records, so that it can be corrected.
pub fn entry_for(record: Record, lab: Lab) -> Entry {
  match record {
    :instrument(it) => :instrument(InstrumentEntry { id: it.id, tag: it.tag, name: it.name })
    :certificate(it) => :check(CheckEntry {
      id: it.id,
      tag: tag_of(lab, it.instrument),
      is_standard: it.against is none,
      against: tag_of(lab, it.against),
      day: it.checked_on,
      expiry: it.expires_on,
      uncertainty: amount_for(it.uncertainty),
      was_out_of_tolerance: it.was_out_of_tolerance,
      extension: it.extension,
    })
    :reading(it) => :reading(ReadingEntry {
      id: it.id,
      tag: tag_of(lab, it.instrument),
      day: it.taken_on,
      subject: it.subject,
      value: it.value,
      unit: it.unit,
      uncertainty: amount_for(it.uncertainty),
    })
    :drift(it) => :drift(DriftEntry {
      id: it.id,
      tag: tag_of(lab, it.instrument),
      day: it.found_on,
      note: it.note,
    })
  }
}

// With no instrument, the field is left blank.
pub fn tag_of(lab: Lab, id: InstrumentId?) -> Text {
  lab.instrument(id else return "")?.tag else panic("the instrument is in the lab")
}

fn amount_for(uncertainty: Uncertainty) -> Amount {
  scale = Scale.suiting(uncertainty)
  Amount { digits: scale.digits(uncertainty), scale }
}
