import ../helpers/fixtures { checked, drifted, extended, gauge, read_from, spare, standard }

fn two_instruments() -> Lab {
  var lab = Lab()
  lab.save(:instrument(Instrument { id: standard, tag: "STD-1", name: "" }))
  lab.save(:instrument(Instrument { id: gauge, tag: "G-1", name: "" }))
  lab
}

test "saving a record again corrects it in place" {
  var lab = two_instruments()
  seen = Record.instrument(lab.instruments[0])
  lab.save(
    :instrument(Instrument { id: standard, tag: "std-1", name: "Standard" }),
    replacing: seen,
  )
  expect lab.instruments.map(it => it.name) == ["Standard", ""]
  expect lab.save(seen, replacing: seen) fails :out_of_date
  expect lab.save(seen) fails :out_of_date
}

test "two instruments can't share a tag, in any case" {
  var lab = two_instruments()
  expect lab.save(:instrument(Instrument { id: spare, tag: "g-1", name: "" })) fails :tag_has_rival
}

test "no instrument can be given a tag that looks like another's, by a save or an import" {
  var lab = two_instruments()
  twin = Instrument { id: spare, tag: "g\u{2013}1", name: "" }
  expect lab.save(:instrument(twin)) fails :tag_has_rival
  expect lab.plus(Batch { instruments: [twin] }) is none

  seen = Record.instrument(lab.instruments[0])
  expect lab.save(
    :instrument(Instrument { ..twin, id: standard }),
    replacing: seen,
  ) fails :tag_has_rival

  // An instrument is no twin of itself.
  lab.save(
    :instrument(Instrument { ..twin, id: gauge }),
    replacing: :instrument(copy lab.instruments[1]),
  )
}

test "twins in saved text stay, and can be corrected until a tag changes" {
  var lab = json.decode<Lab>(json.encode(two_instruments()).replace("STD-1", " G\u{2011}1"))
  seen = Record.instrument(lab.instruments[0])
  corrected = Instrument { id: standard, tag: "G\u{2011}1", name: "Standard" }
  expect lab.save(
    :instrument(Instrument { ..corrected, tag: "g\u{2011}1" }),
    replacing: seen,
  ) fails :tag_has_rival
  lab.save(:instrument(corrected), replacing: seen)
  expect lab.plus(Batch { instruments: [Instrument { id: spare, tag: "S-1", name: "" }] })
    is not none
}

test "a record can't name an instrument that isn't there" {
  var lab = two_instruments()
  record: Record = each(
    Record.certificate(checked(spare, standard, 1, 2)),
    Record.certificate(checked(gauge, spare, 1, 2)),
    Record.reading(read_from(spare, 1)),
    Record.drift(drifted(spare, 1)),
  )

  expect lab.save(record) fails :unknown_instrument
}

test "an instrument can be removed only after the records that name it" {
  var lab = two_instruments()
  record: Record = each(
    Record.certificate(checked(standard, none, 1, 2)),
    Record.certificate(checked(gauge, standard, 1, 2)),
    Record.reading(read_from(standard, 1)),
    Record.drift(drifted(standard, 1)),
  )

  unwanted = Record.instrument(lab.instruments[0])
  lab.save(record)
  expect lab.remove(unwanted) fails :still_in_use
  lab.remove(record)
  lab.remove(unwanted)
  expect lab.instruments.map(it => it.id) == [gauge]
}

test "saved text reads back, unless it has lost an instrument" {
  var lab = two_instruments()
  lab.save(:certificate(checked(gauge, standard, 1, 2)))
  text = json.encode(lab)
  expect json.try_decode<Lab>(text) == lab
  expect json.try_decode<Lab>(text.replace(`"against":0`, `"against":7`)) is none
}

test "saved text that repeats an id or a tag is refused" {
  var lab = two_instruments()
  lab.save(:reading(read_from(gauge, 8)))
  lab.save(:reading(read_from(gauge, 9)))
  text = json.encode(lab)
  expect json.try_decode<Lab>(text.replace(`"id":9`, `"id":8`)) is none
  expect json.try_decode<Lab>(text.replace("STD-1", "g-1")) is none
}

test "saved text is refused if an extension has no reason, or doesn't fit its check" {
  var lab = two_instruments()
  lab.save(:certificate(extended(checked(gauge, standard, 10, 20), 25, 29)))
  text = json.encode(lab)
  expect read_backup(text) == lab
  (right, wrong) = each(
    ("In a run", " "),
    ("1970-01-26", "1970-01-10"),  // Granted before the check
    ("1970-01-26", "1970-01-31"),  // Granted after it ends
    ("1970-01-21", "1970-01-30"),  // Adding no day
  )

  expect read_backup(text.replace(right, wrong)) is none
}
