import ../helpers/fixtures { Glyph, tag_from }

test "tags look alike exactly when a person sees the same things in them" (
  pairs: List<(Glyph, Glyph)>,
) {
  (one, other) = (pairs.map(it => it.0), pairs.map(it => it.1))
  respelled = pairs.map(it => Glyph { ..it.1, shape: it.0.shape })
  expect likeness(tag_from(one)) == likeness(tag_from(respelled))
  expect (likeness(tag_from(one)) == likeness(tag_from(other)))
    == (one.map(it => it.shape) == other.map(it => it.shape))
}

test "whatever Unicode calls a dash is one" {
  ranges = unicode.property_ranges("Dash") else panic("that's a property")
  for range in ranges.chunks(2) {
    for code in range[0]..=range[1] { expect likeness("A{Char(code)}1") == "a-1" }
  }
}

expect likeness("\u{200b} NMR-3 \u{200b}") == likeness("NMR-3")
expect ["NMR3", "NMR 3", "NMR-30", "NMR--3"].all(tag => likeness(tag) != likeness("NMR-3"))

// Whether the tag is unchanged, names the same instrument, and looks alike.
fn comparisons(one: Str, other: Str) -> List<Bool> {
  [is_unchanged(one, other), tag_key(one) == tag_key(other), likeness(one) == likeness(other)]
}

test comparisons {
  "PT 1", " PT 1 "    => [true, true, true]
  "PT 1", "pt 1"      => [false, true, true]
  "É 1", "e\u{301} 1" => [false, true, true]
  "PT 1", "PT\u{a0}1" => [false, false, true]
  "PT 1", "PT  1"     => [false, false, false]
}

fn how(tag: Str, other: Str) -> Text {
  twin_reason(tag, other).replace("There's already an instrument tagged {other}.", "").trim()
}

test how {
  "É 1-A", "E\u{301} 1-A"          => ""
  "pt 1-a", "PT 1-A"               => "This tag differs from it only in case."
  "PT 1\u{2212}A", "PT 1\u{2011}A" => "This tag differs from it only in the kind of dash."
  "PT 1-A", "PT\u{a0}1-A"          => "This tag differs from it only in the kind of space."
  "PT 1-A", "PT 1-A \u{200b}"      => "This tag differs from it only by invisible characters."
  "p\u{ad}t 1\u{2013}a", "PT 1-A"  => "This tag differs from it only in case and in the kind of dash and by invisible characters."
}
