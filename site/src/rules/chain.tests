import time { Date }
import ../helpers/fixtures {
  FewDays, Sketch, certificates_from, checked, day, extended, gauge, standard, transfer, used,
}

test "the date shifts back at each hop, past certificates that came later" {
  certificates = [
    checked(transfer, standard, 35, 90),
    checked(gauge, transfer, 30, 60),
    checked(standard, none, 25, 99),
    checked(transfer, standard, 20, 32),
    checked(standard, none, 10, 22),
  ]

  chain = trace_up(certificates, used(gauge, 50))
  expect chain.uses() == [used(gauge, 50), used(transfer, 30), used(standard, 20)]
  expect chain.hops.map(hop => hop.certificate.checked_on) == [day(30), day(20), day(10)]
  expect chain.gap is none
}

test "a certificate covers its first and last days, and no others" {
  only = checked(standard, none, 10, 20)
  expect trace_up([only], used(standard, 9)).gap?.reason == Reason.missing
  expect trace_up([only], used(standard, 10)).gap is none
  expect trace_up([only], used(standard, 20)).gap is none
  expect trace_up([only], used(standard, 21)).gap?.reason == Reason.expired(only)
}

test "a lapse higher up breaks the chain, though it was mended before the reading" {
  lapsed = checked(standard, none, 5, 29)
  certificates = [
    checked(standard, none, 6, 8),
    lapsed,
    checked(standard, none, 31, 99),
    checked(gauge, standard, 30, 60),
  ]

  chain = trace_up(certificates, used(gauge, 50))
  expect chain.gap == Gap { use: used(standard, 30), reason: :expired(lapsed) }
}

test "an older certificate serves again if it outlasts a newer one" {
  (older, newer) = (checked(standard, none, 0, 99), checked(standard, none, 10, 20))
  expect in_force([newer, older], used(standard, 20)) == newer
  expect in_force([newer, older], used(standard, 21)) == older
}

test "of two checks on one day, the one entered last is used" {
  (first, second) = (checked(standard, none, 10, 99), checked(standard, none, 10, 50))
  expect in_force([first, second], used(standard, 20)) == second
}

test "instruments that vouch for each other on one day reach no standard" {
  certificates = [checked(gauge, transfer, 10, 99), checked(transfer, gauge, 10, 99)]
  chain = trace_up(certificates, used(gauge, 20))
  expect chain.gap == Gap { use: used(gauge, 10), reason: :circular }
}

test "a chain may pass through an instrument twice, on different days" {
  certificates = [
    checked(gauge, none, 0, 15),
    checked(transfer, gauge, 10, 99),
    checked(gauge, transfer, 20, 99),
  ]

  chain = trace_up(certificates, used(gauge, 30))
  expect chain.uses() == [used(gauge, 30), used(transfer, 20), used(gauge, 10)]
  expect chain.gap is none
}

test "a chain is the same as it was before any later check" (sketches: List<Sketch>, at: FewDays) {
  certificates = certificates_from(sketches)
  known_then = certificates.filter(it => it.checked_on <= day(at))
  expect trace_up(certificates, used(gauge, at)) == trace_up(known_then, used(gauge, at))
}

test "an extended certificate serves through its new day, for checking others too" {
  longer = extended(checked(standard, none, 10, 20), 15, 30)
  certificates = [longer, checked(gauge, standard, 30, 99), checked(transfer, standard, 31, 99)]
  expect trace_up(certificates, used(gauge, 50)).gap is none
  expect trace_up(certificates, used(transfer, 50)).gap
    == Gap { use: used(standard, 31), reason: :expired(longer) }
}

test "an extension that's granted late covers no day before that" {
  certificates = [extended(checked(standard, none, 10, 20), 25, 30)]
  expect [20, 21, 24, 25, 30, 31].map(at => in_force(certificates, used(standard, at)) is not none)
    == [true, false, false, true, true, false]
}

test "a newer check takes over from an extension, until it runs out itself" {
  (older, newer) =
    (extended(checked(standard, none, 0, 20), 15, 50), checked(standard, none, 25, 40))
  expect [24, 25, 40, 41].filter_map(at => in_force([newer, older], used(standard, at)))
    == [older, newer, newer, older]
}

test "the certificate that's called expired is the last that had run out by that day" {
  (older, newer) =
    (extended(checked(standard, none, 0, 10), 30, 40), checked(standard, none, 5, 20))
  expect trace_up([older, newer], used(standard, 29)).gap?.reason == Reason.expired(newer)
  expect trace_up([older, newer], used(standard, 41)).gap?.reason == Reason.expired(older)
}

// Before there were extensions, an engineer overwrote the expiry date on the day that one was
// granted.
fn overwritten(certificates: [Certificate], today: Date) -> List<Certificate> {
  certificates.map(check => {
    var plain = Certificate { ..check, extension: none }
    if check.extension is some(given) and given.granted_on <= today {
      plain.expires_on = given.through
    }

    plain
  })
}

test "each use gets the certificate that overwritten dates would have given it that day" (
  sketches: List<Sketch>,
) {
  certificates = certificates_from(sketches)
  for number in 0..40 {
    chain = trace_up(certificates, used(gauge, number))
    for hop in chain.hops {
      expect in_force(overwritten(certificates, hop.use.day), hop.use)
        == overwritten([hop.certificate], hop.use.day)[0]
    }

    if chain.gap is some(gap) and gap.reason is not :circular {
      expect in_force(overwritten(certificates, gap.use.day), gap.use) is none
    }
  }
}
