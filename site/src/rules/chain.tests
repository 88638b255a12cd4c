import ./fixtures {
  FewDays, Sketch, certificates_from, checked, day, gauge, standard, transfer, used,
}

test "the date shifts back at each hop, past certificates that came later" {
  certificates = [
    checked(transfer, standard, 35, 90),
    checked(gauge, transfer, 30, 60),
    checked(standard, none, 25, 99),
    checked(transfer, standard, 20, 32),
    checked(standard, none, 10, 22),
  ]

  chain = trace_up(certificates, used(gauge, 50))
  expect chain.uses() == [used(gauge, 50), used(transfer, 30), used(standard, 20)]
  expect chain.hops.map(hop => hop.certificate.checked_on) == [day(30), day(20), day(10)]
  expect chain.gap is none
}

test "a certificate covers its first and last days, and no others" {
  only = checked(standard, none, 10, 20)
  expect trace_up([only], used(standard, 9)).gap?.reason == Reason.missing
  expect trace_up([only], used(standard, 10)).gap is none
  expect trace_up([only], used(standard, 20)).gap is none
  expect trace_up([only], used(standard, 21)).gap?.reason == Reason.expired(only)
}

test "a lapse higher up breaks the chain, though it was mended before the reading" {
  lapsed = checked(standard, none, 5, 29)
  certificates = [
    checked(standard, none, 6, 8),
    lapsed,
    checked(standard, none, 31, 99),
    checked(gauge, standard, 30, 60),
  ]

  chain = trace_up(certificates, used(gauge, 50))
  expect chain.gap == Gap { use: used(standard, 30), reason: :expired(lapsed) }
}

test "an older certificate serves again if it outlasts a newer one" {
  (older, newer) = (checked(standard, none, 0, 99), checked(standard, none, 10, 20))
  expect in_force([newer, older], used(standard, 20)) == newer
  expect in_force([newer, older], used(standard, 21)) == older
}

test "of two checks on one day, the one entered last is used" {
  (first, second) = (checked(standard, none, 10, 99), checked(standard, none, 10, 50))
  expect in_force([first, second], used(standard, 20)) == second
}

test "instruments that vouch for each other on one day reach no standard" {
  certificates = [checked(gauge, transfer, 10, 99), checked(transfer, gauge, 10, 99)]
  chain = trace_up(certificates, used(gauge, 20))
  expect chain.gap == Gap { use: used(gauge, 10), reason: :circular }
}

test "a chain may pass through an instrument twice, on different days" {
  certificates = [
    checked(gauge, none, 0, 15),
    checked(transfer, gauge, 10, 99),
    checked(gauge, transfer, 20, 99),
  ]

  chain = trace_up(certificates, used(gauge, 30))
  expect chain.uses() == [used(gauge, 30), used(transfer, 20), used(gauge, 10)]
  expect chain.gap is none
}

test "a chain is the same as it was before any later check" (sketches: List<Sketch>, at: FewDays) {
  certificates = certificates_from(sketches)
  known_then = certificates.filter(it => it.checked_on <= day(at))
  expect trace_up(certificates, used(gauge, at)) == trace_up(known_then, used(gauge, at))
}
