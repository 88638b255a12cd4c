// Turns a sheet's rows into new records, or lists all that's wrong with them.
import ../rules/lab { Batch, Lab }
import ../rules/records { Certificate, CertificateId, InstrumentId, Reading, ReadingId, Words }
import ../rules/repeats { sift_checks, sift_readings }
import ../rules/tags { tag_key }
import ../rules/uncertainty { Uncertainty, standard_uncertainty }
import ./cells { DateOrder, misfit }
import ./columns { Column, Problem }
import ./ids { free_ids }
import ./roster { Roster }
import ./sheet { Row, Sheet }

const standard_key = "reference standard"

pub data Refused { problems: List<Problem> }

// New records get the free ids from `first_id` on. Any row that makes no record is a repeat.
pub fn batch_from(sheet: Sheet, lab: Lab, order: DateOrder?, first_id: Int) -> Batch fails Refused {
  var problems = copy sheet.problems
  batch = match sheet.kind {
    :checks => new_checks(sheet, lab, order, first_id, edit problems)
    :readings => new_readings(sheet, lab, order, first_id, edit problems)
  }

  if not problems.is_empty() { fail Refused { problems: problems.sorted_by(it => it.row) } }
  batch
}

fn new_checks(
  sheet: Sheet,
  lab: Lab,
  order: DateOrder?,
  first_id: Int,
  edit problems: List<Problem>,
) -> Batch {
  roster = Roster.for_checks(lab.instruments, sheet.rows, first_id)
  var checks = List<Certificate>(), numbers = List<Int>()
  for row in sheet.rows {
    checks.push(check_in(row, roster, order, edit problems) else continue)
    numbers.push(row.number)
  }

  sifted = sift_checks(lab.certificates, checks)
  for position in sifted.clashes {
    check = checks[position]
    first = checks.find_where(it => it.shares_day_with(check)) else panic("it's among them")
    reason = if lab.certificates.any(it => it.shares_day_with(check)) {
      "This instrument already has a different check of that day. To correct that one, open the instrument."
    } else {
      "Row {numbers[first]} has a different check of this instrument on that day."
    }

    problems.push(Column.checked_on.problem(numbers[position], reason))
  }

  // If any code wrote to a certificate's field, tracing would have to copy each one that it finds.
  var certificates = copy sifted.fresh
  ids = free_ids(lab.certificates.map(it => Int(it.id)), first_id, certificates.size)
  for i, id in ids {
    certificates[i] = Certificate { ..certificates[i], id: CertificateId(id) }
  }

  Batch { instruments: roster.new_instruments, certificates }
}

fn check_in(
  row: Row,
  roster: Roster,
  order: DateOrder?,
  edit problems: List<Problem>,
) -> Certificate? {
  instrument = row.read(:instrument, edit problems, cell => roster.look_up(cell))

  // Without that column, there's no telling which tags the file brings in.
  against = if row.text(:instrument) is not none {
    row.read(:against, edit problems, cell => better_in(cell, instrument, roster))
  } else {
    none
  }

  checked_on = row.read(:checked_on, edit problems, cell => cells.date(cell, order))
  expires_on = row.read(:valid_through, edit problems, cell => {
    day = cells.date(cell, order)
    if checked_on is some(first) and day < first {
      fail misfit("It can't expire before the check was made.")
    }

    day
  })

  stated = row.read(:uncertainty, edit problems, cell => cells.uncertainty(cell))
  k = row.read(:k, edit problems, cell => cells.coverage(cell))
  was_out = row.read(:out_of_tolerance, edit problems, cell => cells.is_yes(cell))
  Certificate {
    id: CertificateId(0),
    instrument: try instrument,
    against: (try against).id,
    checked_on: try checked_on,
    expires_on: try expires_on,
    uncertainty: standard_uncertainty(try stated, try k),
    was_out_of_tolerance: try was_out,
  }
}

// What a check was made against, which for a reference standard has no `id`.
data Better { id: InstrumentId? }

fn better_in(cell: Str, checked: InstrumentId?, roster: Roster) -> Better {
  if cell.is_empty() { fail misfit("Give a tag, or “Reference standard”.") }
  if tag_key(cell) == standard_key {
    if roster.tagged(cell) is some(namesake) and namesake != checked {
      fail misfit(
        "This could mean a standard, or the instrument that has this tag. Change that tag."
      )
    }

    return Better { id: none }
  }

  id = roster.look_up(cell)
  if id == checked {
    fail misfit("An instrument can't be checked against itself.")
  }

  Better { id }
}

fn new_readings(
  sheet: Sheet,
  lab: Lab,
  order: DateOrder?,
  first_id: Int,
  edit problems: List<Problem>,
) -> Batch {
  roster = Roster.for_readings(lab.instruments)
  rows = sheet.rows.filter_map(row => reading_in(row, roster, order, edit problems))

  // A drift's list has no such column, and mustn't bring in copies with less uncertainty.
  var recorded = copy lab.readings
  if sheet.omits(:uncertainty) {
    for edit reading in recorded { reading.uncertainty = 0 }
  }

  var readings = sift_readings(recorded, rows)
  ids = free_ids(lab.readings.map(it => Int(it.id)), first_id, readings.size)
  for i, id in ids { readings[i].id = ReadingId(id) }
  Batch { readings }
}

fn reading_in(
  row: Row,
  roster: Roster,
  order: DateOrder?,
  edit problems: List<Problem>,
) -> Reading? {
  subject = row.read(:reading, edit problems, cell => subject_in(cell))
  instrument = row.read(:instrument, edit problems, cell => roster.look_up(cell))
  taken_on = row.read(:taken, edit problems, cell => cells.date(cell, order))
  value = row.read(:value, edit problems, cell => cells.value(cell))
  own = row.read(:uncertainty, edit problems, cell => own_uncertainty_in(cell))
  Reading {
    id: ReadingId(0),
    instrument: try instrument,
    taken_on: try taken_on,
    subject: try subject,
    value: try value,
    unit: try row.text(:unit),
    uncertainty: try own,
  }
}

fn subject_in(cell: Str) -> Words { Words.of(cell) else fail misfit("Say what was measured.") }

fn own_uncertainty_in(cell: Str) -> Uncertainty {
  if cell.is_empty() { 0 } else { cells.uncertainty(cell) }
}
