// Decides which of an import's rows are new. A row's id means nothing yet, so it's never compared.
import decimal
import ./records { Certificate, CertificateId, Numeral, Reading, Use }
import ./uncertainty { Uncertainty }

// `clashes` has the positions of the rows that are probably corrections. Any other row that isn't
// among the `fresh` checks is a repeat.
pub data Sifted { fresh: List<Certificate>, clashes: List<Size> }

pub fn sift_checks(recorded: [Certificate], rows: [Certificate]) -> Sifted {
  // A row clashes if an earlier check shares its instrument and day, and none is the same.
  claim every i, row in rows {
    spec earlier = recorded + rows[..i]
    result.clashes.has(i)
      == (earlier.any(it => it.shares_day_with(row)) and not earlier.any(it => is_same_check(it, row)))
  }

  claim every i in result.clashes { i < rows.size }

  // Nothing is made up, and without a clash nothing is left out.
  claim every check in result.fresh { rows.any(row => unnumbered(row) == check) }
  claim if result.clashes.is_empty() {
    every row in rows {
      result.fresh.has(unnumbered(row)) != recorded.any(it => is_same_check(it, row))
    }
  }

  // Of two checks on one day, the one entered last is used, so an import never makes such a pair.
  claim every check in result.fresh { not recorded.any(it => it.shares_day_with(check)) }
  claim result.fresh.strictly_sorted(comes_before)

  var seen = Set.of(recorded.map(it => unnumbered(it)))
  var days = Set.of(recorded.map(it => day_of(it)))
  var fresh = List<Certificate>(), clashes = List<Size>()
  for i, row in rows {
    if not seen.add(unnumbered(row)) { continue }
    if days.add(day_of(row)) { fresh.push(unnumbered(row)) } else { clashes.push(i) }
  }

  // Sorting leaves no trace of the rows' order.
  fresh.sort_with(comes_before)
  Sifted { fresh, clashes }
}

fn unnumbered(check: Certificate) -> Certificate { Certificate { ..check, id: CertificateId(0) } }

fn day_of(check: Certificate) -> Use { Use { instrument: check.instrument, day: check.checked_on } }

fn comes_before(one: Certificate, other: Certificate) -> Bool {
  (one.checked_on, Int(one.instrument)) < (other.checked_on, Int(other.instrument))
}

spec fn is_same_check(one: Certificate, other: Certificate) -> Bool {
  one.shares_day_with(other)
    and one.against == other.against
    and one.expires_on == other.expires_on
    and one.uncertainty == other.uncertainty
    and one.was_out_of_tolerance == other.was_out_of_tolerance
}

// Returns the rows that repeat neither a record nor an earlier row.
pub fn sift_readings(recorded: [Reading], rows: [Reading]) -> List<Reading> {
  // Nothing is made up or left out, and nothing comes in twice.
  claim every reading in result { rows.has(reading) }
  claim every row in rows {
    result.any(it => is_same_reading(it, row)) != recorded.any(it => is_same_reading(it, row))
  }

  claim every later in 0..result.size {
    every earlier in 0..later { not is_same_reading(result[earlier], result[later]) }
  }

  var seen = Set.of(recorded.map(it => gist_of(it)))
  var fresh = List<Reading>()
  for row in rows {
    if seen.add(gist_of(row)) { fresh.push(row) }
  }

  fresh
}

// What a reading says, however its value is written.
data Gist { use: Use, subject: Text, value: Number, unit: Text, uncertainty: Uncertainty }

fn gist_of(reading: Reading) -> Gist {
  Gist {
    use: reading.use(),
    subject: reading.subject,
    value: number_of(reading.value),
    unit: reading.unit,
    uncertainty: reading.uncertainty,
  }
}

// A float would take two long values for the same one.
data Number { is_negative: Bool, digits: Text, power: Int }

fn number_of(value: Numeral) -> Number {
  written = decimal.split(value) else panic("a Numeral is a number")
  (digits, power) = written.significant()
  Number { is_negative: written.is_negative and not digits.is_empty(), digits, power }
}

spec fn is_same_reading(one: Reading, other: Reading) -> Bool {
  one.instrument == other.instrument
    and one.taken_on == other.taken_on
    and one.subject == other.subject
    and number_of(one.value) == number_of(other.value)
    and one.unit == other.unit
    and one.uncertainty == other.uncertainty
}
