import ../helpers/fixtures {
  Sketch, certificates_from, checked, extended, gauge, read_from, standard, transfer,
}
import ./records { ReadingId }

test "a check that's in the records or an earlier row is skipped, whatever its id" {
  (old_one, new_one) = (checked(gauge, standard, 5, 9), checked(gauge, standard, 6, 9))
  sifted =
    sift_checks([old_one], [new_one, Certificate { ..old_one, id: CertificateId(7) }, new_one])
  expect sifted == Sifted { fresh: [as_row(new_one)], clashes: [] }
}

test "a row repeats a check that has since been extended, but only with its own last day" {
  row = checked(gauge, standard, 5, 9)
  recorded = [extended(row, 8, 20)]
  expect sift_checks(recorded, [row]) == Sifted { fresh: [], clashes: [] }
  expect sift_checks(recorded, [checked(gauge, standard, 5, 20)]).clashes == [0]
}

test "any other check of that instrument and day clashes" {
  first = checked(gauge, standard, 5, 9)
  second = each(
    checked(gauge, transfer, 5, 9),
    checked(gauge, none, 5, 9),
    checked(gauge, standard, 5, 8),
    Certificate { ..first, uncertainty: 2 },
    Certificate { ..first, was_out_of_tolerance: true },
  )

  expect sift_checks([first], [second]).clashes == [0]
  expect sift_checks([], [first, second]).clashes == [1]

  // The forms allow two checks on one day, and either may be in the register.
  expect sift_checks([first, second], [first, second]) == Sifted { fresh: [], clashes: [] }
}

test "checks come in once, and alike in either order" (typed: List<Sketch>, listed: List<Sketch>) {
  (recorded, rows) = (certificates_from(typed), certificates_from(listed))
  (forward, backward) = (sift_checks(recorded, rows), sift_checks(recorded, rows.reversed()))
  expect forward.clashes.is_empty() == backward.clashes.is_empty()
  if not forward.clashes.is_empty() { return }
  expect forward == backward
  expect sift_checks(recorded + forward.fresh, rows) == Sifted { fresh: [], clashes: [] }
}

fn are_same(one: Numeral, other: Numeral) -> Bool {
  reading = read_from(gauge, 1)
  sift_readings([Reading { ..reading, value: one }], [Reading { ..reading, value: other }])
    .is_empty()
}

test are_same {
  "100", "1.0E+02"                               => true
  "2.50", "+2.5"                                 => true
  "0", "-0.0e5"                                  => true
  "1", "-1"                                      => false
  "1", "10"                                      => false
  "9192631770.000000001", "9192631770.000000002" => false
}

test "a reading that differs in anything but its id is a new one" {
  first = read_from(gauge, 1)
  second = each(
    read_from(transfer, 1),
    read_from(gauge, 2),
    Reading { ..first, subject: "Field" },
    Reading { ..first, unit: "Mbar" },
    Reading { ..first, uncertainty: 1 },
  )

  expect sift_readings([], [first, second, Reading { ..first, id: ReadingId(9) }])
    == [first, second]
  expect sift_readings([first], [first, second]) == [second]
}
