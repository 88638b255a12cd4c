import time { DayNumber }
import ../helpers/fixtures {
  FewDays, FewInstruments, Sketch, certificates_from, checked, drifted, extended, gauge, lab_from,
  read_from, standard, transfer, used,
}
import ./records { Certificate, Instrument }

// The transfer standard is in doubt from day 30, and the gauge was checked against it on day 40.
fn drifting() -> Audit {
  var lab = Lab()
  for id in [standard, transfer, gauge] {
    lab.save(:instrument(Instrument { id, tag: "I-{Int(id)}", name: "" }))
  }

  lab.save(:certificate(Certificate { ..checked(standard, none, 0, 99), uncertainty: 3 }))
  lab.save(:certificate(Certificate { ..checked(transfer, standard, 10, 99), uncertainty: 4 }))
  lab.save(:certificate(Certificate { ..checked(gauge, transfer, 20, 99), uncertainty: 12 }))
  lab.save(:certificate(checked(transfer, standard, 30, 99)))
  lab.save(:certificate(checked(gauge, transfer, 40, 99)))
  lab.save(:drift(drifted(transfer, 50)))
  for reading in [
    read_from(gauge, 19),
    read_from(gauge, 39),
    read_from(gauge, 70),
    read_from(transfer, 100),
  ] {
    lab.save(:reading(reading))
  }

  Audit(lab)
}

test "each reading gets its standing" {
  audit = drifting()
  standings = audit.lab.readings.map(it => audit.standing(audit.chain(it.use())))
  expect standings == [:broken, :traceable, :in_doubt, :broken]
}

test "a drift lists the readings below it, even one whose chain is broken" {
  audit = drifting()
  expect audit.readings_in_doubt(audit.spells[0])
    == [read_from(gauge, 70), read_from(transfer, 100)]
}

test "uncertainty builds up from the standard to the reading" {
  chain = drifting().chain(used(gauge, 39))
  expect budget_of(chain, 84) == Budget { at_hops: [13, 5, 3], at_reading: 85 }
}

expect budget_of(drifting().chain(used(gauge, 19)), 84) is none

test "a reading is listed once, though its chain uses the drifted instrument twice" {
  var lab = lab_from(
    [
      checked(gauge, none, 0, 99),
      checked(transfer, gauge, 10, 99),
      checked(gauge, transfer, 20, 99),
    ],
    [(2, 5)],
  )

  lab.save(:reading(read_from(gauge, 30)))
  audit = Audit(lab)
  expect audit.chain(used(gauge, 30)).uses().count(use => audit.doubts(use)) == 2
  expect audit.readings_in_doubt(audit.spells[0]) == [read_from(gauge, 30)]
}

// The gauge is certified from day 10 to day 99, and found to have drifted on day 50.
fn standings_with(recheck: Certificate, days: [DayNumber]) -> List<Standing> {
  var lab = lab_from([checked(standard, none, 0, 99), checked(gauge, standard, 10, 99), recheck])
  lab.save(:drift(drifted(gauge, 50)))
  audit = Audit(lab)
  days.map(day => audit.standing_at(used(gauge, day)))
}

test "a certificate from before a drift is in doubt once a shorter one has expired" {
  expect standings_with(checked(gauge, standard, 55, 60), [54, 60, 61])
    == [:in_doubt, :traceable, :in_doubt]
}

test "an extension doesn't lift a drift's doubt, nor pass for a good check" {
  certificates = [
    checked(standard, none, 0, 99),
    extended(checked(gauge, standard, 10, 30), 25, 90),
  ]
  audit = Audit(lab_from(certificates, [(2, 12)]))
  expect [10, 24, 25, 31, 90].all(day => audit.standing_at(used(gauge, day)) == :in_doubt)
  expect audit.standing_at(used(gauge, 91)) == :broken
}

test "a certificate from before a drift is in doubt when a late extension brings it back" {
  older = extended(checked(standard, none, 0, 20), 40, 50)
  audit = Audit(lab_from([older, checked(standard, none, 12, 30)], [(0, 10)]))
  expect [30, 39, 40].map(day => audit.standing_at(used(standard, day)))
    == [:traceable, :broken, :in_doubt]
  expect audit.revived(audit.spells[0]) == [older]
}

test "a check passes unless it says otherwise, even on the eve of a finding or on its day" {
  expect standings_with(checked(gauge, standard, 49, 99), [48, 49]) == [:traceable, :in_doubt]
  expect standings_with(checked(gauge, standard, 50, 99), [50, 51]) == [:in_doubt, :traceable]
}

test "a check that was out of tolerance doubts the days up to its own, even a standard's" {
  recheck = each(checked(gauge, standard, 30, 99), checked(gauge, none, 30, 99))
  audit = Audit(lab_from([
    checked(standard, none, 0, 99),
    checked(gauge, standard, 10, 99),
    checked(gauge, standard, 20, 99),
    Certificate { ..recheck, was_out_of_tolerance: true },
  ]))

  expect [19, 20, 30, 31].map(day => audit.standing_at(used(gauge, day)))
    == [:traceable, :in_doubt, :in_doubt, :traceable]
}

test "the certificates that are named as revived are those that bring doubt back on some day" (
  sketches: List<Sketch>,
  findings: List<(FewInstruments, FewDays)>,
) {
  audit = Audit(lab_from(certificates_from(sketches), findings))
  for spell in audit.spells {
    hops = List
      .filled_by(40, day => audit.chain(used(spell.finding.instrument, day)))
      .filter_map(chain => chain.hops.first())
      .filter(hop => spell.doubts(hop) and not spell.covers(hop.use))
    expect audit.revived(spell).map(it => Int(it.id)).sorted()
      == Set.of(hops.map(hop => Int(hop.certificate.id))).keys().sorted()
  }
}
