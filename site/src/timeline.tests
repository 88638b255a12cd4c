import ./helpers/fixtures {
  FewDays, FewInstruments, Sketch, certificates_from, checked, day, gauge, lab_from, spare,
  standard, transfer, used,
}

fn day_by_day<T: Copy>(stretches: [Stretch<T>]) -> List<T> {
  stretches.flat_map(it => it.from.through(it.to).map(_ => it.value))
}

test "the stretches agree with the rules on every day" (
  sketches: List<Sketch>,
  findings: List<(FewInstruments, FewDays)>,
) {
  audit = Audit(lab_from(certificates_from(sketches), findings))
  axis = Axis { first: 2, last: 21 }
  uses = List.filled_by(20, i => used(gauge, i + 2))
  expect day_by_day(axis.standings(audit, gauge)) == uses.map(use => audit.standing_at(use))
  expect day_by_day(axis.certificates(audit.lab, gauge))
    == uses.map(use => in_force(audit.lab.certificates, use))
  expect axis.extensions(audit.lab, gauge).flat_map(it => it.from.through(it.to))
    == uses
      .map(use => use.day)
      .filter(
        day => in_force(audit.lab.certificates, Use { instrument: gauge, day }) is some(check)
          and check.expires_on < day
      )
  expect axis.doubts(audit, gauge).flat_map(it => it.from.through(it.to))
    == uses.filter(use => audit.doubts(use)).map(use => use.day)
}

test "better instruments get higher lanes, and unrelated ones get none" {
  lab = lab_from([
    checked(gauge, standard, 1, 2),
    checked(gauge, transfer, 3, 4),
    checked(transfer, standard, 1, 9),
  ])
  expect lanes_above(lab, [gauge]) == [standard, transfer, gauge]
  expect lanes_above(lab, [spare, transfer, standard]) == [spare, standard, transfer]
}

test "instruments that were checked against each other get a lane each" {
  lab = lab_from([checked(gauge, transfer, 1, 2), checked(transfer, gauge, 1, 2)])
  expect lanes_above(lab, [gauge]) == [transfer, gauge]
}

test "any two days fit on an axis, with a few ticks" (one: Date, other: Date) {
  axis = Axis.around(Lab(), [], [one, other])
  expect axis.first <= one.day_number() <= axis.last
  expect axis.ticks().size <= most_ticks
  expect axis.ticks().all(tick => axis.first <= tick.day_number() <= axis.last)
}

expect Axis { first: 100, last: 300 }.x(day(150)) == 25.0
expect Axis { first: 10, last: 70 }.ticks() == [day(31), day(59)]

expect Axis { first: 10, last: 1400 }.ticks().map(it => "{it}")
  == ["1971-01-01", "1972-01-01", "1973-01-01"]

test "between them, the stairs have each hop once and every gap, of each certificate's last use" (
  sketches: List<Sketch>,
  starts: List<(FewInstruments, FewDays)>,
) {
  audit = Audit(lab_from(certificates_from(sketches)))
  uses = starts.map(((id, number)) => used(InstrumentId(id), number))
  stairs = stairs_for(audit, uses)

  // The certificates come in the order of their first uses, however the uses were listed.
  serving = uses.sorted_by(it => it.day).filter_map(use => in_force(audit.lab.certificates, use))
  chains = Set.of(serving).keys().map(certificate => {
    own = uses.filter(use => in_force(audit.lab.certificates, use) == certificate)
    audit.chain(own.max_by(it => it.day) else panic("it serves a use"))
  })

  expect stairs.map(it => it.gap) == chains.map(it => it.gap)

  // Drawing those chains in full would leave the same hops on top, in the same order.
  all = chains.flat_map(it => it.hops)
  expect stairs.flat_map(it => it.hops) == Set.of(all.reversed()).keys().reversed()
}
