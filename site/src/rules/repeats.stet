// Decides which of an import's rows are new. A row's id means nothing yet, so it's never compared.
import decimal
import ./records { Certificate, CertificateId, Numeral, Reading, Use }
import ./uncertainty { Uncertainty }

// `clashes` has the positions of the rows that are probably corrections. Any other row that isn't
// among the `fresh` checks is a repeat.
pub data Sifted { fresh: List<Certificate>, clashes: List<Size> }

pub fn sift_checks(recorded: [Certificate], rows: [Certificate]) -> Sifted {
  // A row clashes if an earlier check shares its instrument and day, and none is the same.
  claim every i, row in rows { result.clashes.has(i) == is_clash(row, recorded, rows[..i]) }
  claim every i in result.clashes { 0 <= i < rows.size }

  // Nothing is made up, and without a clash nothing is left out.
  claim every check in result.fresh { rows.any(row => as_row(row) == check) }
  claim if result.clashes.is_empty() {
    every row in rows {
      result.fresh.has(as_row(row)) != recorded.any(it => is_same_check(it, row))
    }
  }

  // Of two checks on one day, the one entered last is used, so an import never makes such a pair.
  claim every check in result.fresh { not recorded.any(it => it.shares_day_with(check)) }
  claim result.fresh.all_distinct(it => day_of(it))
  claim result.fresh.strictly_sorted(comes_before)

  var seen = Set.of(recorded.map(it => as_row(it)))
  var days = Set.of(recorded.map(it => day_of(it)))
  var fresh = List<Certificate>(), clashes = List<Size>()
  for i, row in rows {
    invariant every check: Certificate {
      seen.has(check)
        == (recorded.any(it => as_row(it) == check) or rows[..i].any(it => as_row(it) == check))
    }

    invariant every day: Use {
      days.has(day)
        == (recorded.any(it => day_of(it) == day) or rows[..i].any(it => day_of(it) == day))
    }

    invariant every j in clashes { j < i }
    invariant every j in 0..i { clashes.has(j) == is_clash(rows[j], recorded, rows[..j]) }
    invariant every check in fresh { rows[..i].any(it => as_row(it) == check) }
    invariant every check in fresh { not recorded.any(it => it.shares_day_with(check)) }
    invariant fresh.all_distinct(it => day_of(it))
    invariant if clashes.is_empty() {
      every done in rows[..i] {
        fresh.has(as_row(done)) or recorded.any(it => is_same_check(it, done))
      }
    }

    if not seen.add(as_row(row)) { continue }
    if days.add(day_of(row)) { fresh.push(as_row(row)) } else { clashes.push(i) }
  }

  // Sorting leaves no trace of the rows' order.
  fresh.sort_with(comes_before)
  Sifted { fresh, clashes }
}

// Once a file's checks are in the records, with any ids, importing it again adds nothing.
pub proof fn checks_come_in_once(was: [Certificate], now: [Certificate], rows: [Certificate]) {
  require sift_checks(was, rows).clashes.is_empty()
  require every check in was { now.has(check) }
  require every check in sift_checks(was, rows).fresh { now.any(it => as_row(it) == check) }

  claim sift_checks(now, rows).fresh.is_empty() and sift_checks(now, rows).clashes.is_empty()

  // Every row is now the same as a record, so a first clash would have no row to be.
  again = sift_checks(now, rows)
  if again.clashes.first() is some(i) { prove again.clashes.has(i) and 0 <= i < rows.size }
}

// The same rows in another order are accepted too, and add the very same list of checks. So they
// give the same chains, uncertainties and standings.
pub proof fn order_of_checks_changes_nothing(
  recorded: [Certificate],
  rows: [Certificate],
  others: [Certificate],
) {
  require every row in rows { others.has(row) }
  require every row in others { rows.has(row) }
  require sift_checks(recorded, rows).clashes.is_empty()

  claim sift_checks(recorded, others).clashes.is_empty()
  claim sift_checks(recorded, others).fresh == sift_checks(recorded, rows).fresh

  (one, other) = (sift_checks(recorded, rows), sift_checks(recorded, others))

  // With no clash in one order, no new row has a different check on its day, in any order.
  prove every i, row in others { not is_clash(row, recorded, others[..i]) }
  if other.clashes.first() is some(i) { prove other.clashes.has(i) and 0 <= i < others.size }

  // So both lists have the same checks, and both are sorted with no ties.
  prove every check in one.fresh { other.fresh.has(check) }
  same_members_sorted(one.fresh, other.fresh, comes_before)
}

// A spreadsheet has no column for an extension, so a row still repeats a check that has one.
fn as_row(check: Certificate) -> Certificate {
  Certificate { ..check, id: CertificateId(0), extension: none }
}

fn day_of(check: Certificate) -> Use { Use { instrument: check.instrument, day: check.checked_on } }

fn comes_before(one: Certificate, other: Certificate) -> Bool {
  (one.checked_on, Int(one.instrument)) < (other.checked_on, Int(other.instrument))
}

spec fn is_clash(row: Certificate, recorded: [Certificate], earlier: [Certificate]) -> Bool {
  (recorded.any(it => it.shares_day_with(row)) or earlier.any(it => it.shares_day_with(row)))
    and not recorded.any(it => is_same_check(it, row))
    and not earlier.any(it => is_same_check(it, row))
}

spec fn is_same_check(one: Certificate, other: Certificate) -> Bool {
  one.shares_day_with(other)
    and one.against == other.against
    and one.expires_on == other.expires_on
    and one.uncertainty == other.uncertainty
    and one.was_out_of_tolerance == other.was_out_of_tolerance
}

// Returns the rows that repeat neither a record nor an earlier row.
pub fn sift_readings(recorded: [Reading], rows: [Reading]) -> List<Reading> {
  // Nothing is made up or left out, and nothing comes in twice.
  claim every reading in result { rows.has(reading) }
  claim every row in rows {
    result.any(it => gist_of(it) == gist_of(row)) != recorded.any(it => gist_of(it) == gist_of(row))
  }

  claim result.all_distinct(it => gist_of(it))

  // A row is never skipped for a reading that differs in more than its id and its value's text.
  claim every row in rows {
    result.any(it => Reading { ..it, id: row.id, value: row.value } == row)
      or recorded.any(it => Reading { ..it, id: row.id, value: row.value } == row)
  }

  var seen = Set.of(recorded.map(it => gist_of(it)))
  var fresh = List<Reading>()
  for i, row in rows {
    invariant every gist: Gist {
      seen.has(gist)
        == (recorded.any(it => gist_of(it) == gist) or fresh.any(it => gist_of(it) == gist))
    }

    invariant every done in rows[..i] { gist_of(done) returns _ and seen.has(gist_of(done)) }
    invariant every reading in fresh { not recorded.any(it => gist_of(it) == gist_of(reading)) }

    if seen.add(gist_of(row)) { fresh.push(row) }
  }

  fresh
}

pub proof fn readings_come_in_once(was: [Reading], now: [Reading], rows: [Reading]) {
  require every reading in was { now.has(reading) }
  require every reading in sift_readings(was, rows) {
    now.any(it => Reading { ..it, id: reading.id } == reading)
  }

  claim sift_readings(now, rows).is_empty()
}

// Only which spelling of a value is kept, and the readings' order, can depend on the rows' order.
pub proof fn order_of_readings_changes_nothing(
  recorded: [Reading],
  rows: [Reading],
  others: [Reading],
) {
  require every row in rows { others.has(row) }
  require sift_readings(recorded, rows) returns _, sift_readings(recorded, others) returns _

  claim every reading in sift_readings(recorded, rows) {
    sift_readings(recorded, others).any(it => gist_of(it) == gist_of(reading))
  }
}

// What a reading says, however its value is written.
data Gist { use: Use, subject: Text, value: Number, unit: Text, uncertainty: Uncertainty }

fn gist_of(reading: Reading) -> Gist {
  Gist {
    use: reading.use(),
    subject: reading.subject,
    value: number_of(reading.value),
    unit: reading.unit,
    uncertainty: reading.uncertainty,
  }
}

// A float would take two long values for the same one.
data Number { is_negative: Bool, digits: Text, power: Int }

fn number_of(value: Numeral) -> Number {
  written = decimal.split(value) else panic("a Numeral is a number")
  (digits, power) = written.significant()
  Number { is_negative: written.is_negative and not digits.is_empty(), digits, power }
}
