import ../helpers/fixtures { checked, day, drifted, gauge, spare, standard, transfer, used }
import ./records { Drift, InstrumentId }

// The first and last of days 0 to 99 on which a reading from `instrument` would be in doubt.
fn days_in_doubt(
  certificates: [Certificate],
  drifts: [Drift],
  instrument: InstrumentId,
) -> (Int, Int)? {
  spells = spells_of(certificates, drifts.map(it => it.finding()))
  var days = List<Int>()
  for number in 0..100 {
    chain = trace_up(certificates, used(instrument, number))
    if spells.any(spell => spell.taints(chain)) { days.push(number) }
  }

  (try days.first(), try days.last())
}

fn history() -> List<Certificate> {
  [
    checked(standard, none, 0, 99),
    checked(transfer, standard, 10, 99),
    checked(transfer, standard, 30, 99),
    checked(transfer, standard, 60, 99),
    checked(gauge, transfer, 20, 99),
    checked(gauge, transfer, 40, 99),
    checked(gauge, transfer, 80, 99),
  ]
}

test "doubt runs from the last good check until the instrument is checked again" {
  expect days_in_doubt(history(), [drifted(transfer, 50)], transfer) == (30, 59)
}

test "doubt passes down through a check, for as long as its certificate is used" {
  expect days_in_doubt(history(), [drifted(transfer, 50)], gauge) == (40, 79)
}

test "doubt doesn't pass upward" {
  expect days_in_doubt(history(), [drifted(transfer, 50)], standard) is none
}

test "a check on the day of the finding isn't the last good one, and clears the days after it" {
  expect days_in_doubt(history(), [drifted(transfer, 60)], transfer) == (30, 60)
}

test "an instrument that was never checked is in doubt on every day" {
  expect days_in_doubt(history(), [drifted(spare, 50)], spare) == (0, 99)
}

test "a check against an instrument that had drifted isn't a good one" {
  expect days_in_doubt(history(), [drifted(gauge, 70)], gauge) == (40, 79)
  expect days_in_doubt(history(), [drifted(gauge, 70), drifted(transfer, 50)], gauge) == (20, 79)
}

test "a check against a certificate from before a drift isn't a good one" {
  certificates = [
    checked(standard, none, 0, 99),
    checked(standard, none, 20, 30),
    checked(gauge, standard, 25, 99),
    checked(gauge, standard, 35, 99),
  ]

  expect days_in_doubt(certificates, [drifted(gauge, 50)], gauge) == (35, 99)
  expect days_in_doubt(certificates, [drifted(gauge, 50), drifted(standard, 15)], gauge) == (25, 99)
}

test "a check whose chain is broken neither begins nor ends the doubt" {
  certificates = history() + [checked(transfer, spare, 45, 46), checked(transfer, spare, 55, 56)]
  expect days_in_doubt(certificates, [drifted(transfer, 50)], transfer) == (30, 59)
}

test "an instrument isn't cleared by one that it had spoiled" {
  certificates = history() + [checked(transfer, gauge, 51, 99)]
  expect spells_of(certificates, [drifted(transfer, 50).finding()])[0].cleared_by?.checked_on
    == day(60)
}

test "a check that leans on the drifted instrument's own past isn't the last good one" {
  certificates = [
    checked(standard, none, 1, 99),
    checked(transfer, standard, 5, 99),
    checked(standard, transfer, 10, 99),
  ]

  drifts = [drifted(standard, 20)]
  expect spells_of(certificates, [drifts[0].finding()])[0].last_good == certificates[0]
  expect days_in_doubt(certificates, drifts, standard) == (1, 99)
  expect days_in_doubt(certificates, drifts, transfer) == (5, 99)
}

test "nor is it the next good one, however far up that is, and though that past is clear" {
  certificates = [
    checked(standard, none, 1, 99),
    checked(transfer, standard, 5, 99),
    checked(gauge, transfer, 6, 99),
    checked(standard, none, 10, 99),
    checked(standard, gauge, 30, 99),
  ]

  expect days_in_doubt(certificates, [drifted(standard, 20)], gauge) is none
  expect days_in_doubt(certificates, [drifted(standard, 20)], standard) == (10, 99)
}

test "two checks that each lean on the other instrument's past are both good" {
  certificates = [
    checked(standard, none, 1, 99),
    checked(transfer, none, 1, 99),
    checked(spare, standard, 5, 99),
    checked(standard, transfer, 10, 99),
    checked(transfer, spare, 11, 99),
  ]

  findings = [drifted(standard, 20), drifted(transfer, 21)].map(it => it.finding())
  expect spells_of(certificates, findings).map(it => it.last_good?.checked_on) == [day(10), day(11)]
}
