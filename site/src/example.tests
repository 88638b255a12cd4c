import ./rules/audit { Audit, Standing }

test "the example has readings of every standing" {
  audit = Audit(laboratory())
  standings = audit.lab.readings.map(it => audit.standing(audit.chain(it.use())))
  expect Standing.all.map(wanted => standings.count(it => it == wanted)) == [8, 4, 3]
}
