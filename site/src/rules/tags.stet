// The three ways in which tags are compared, from the strictest to the loosest.
import unicode

// Whether a correction leaves a tag as it was. A form trims a tag, which doesn't count as a change.
pub fn is_unchanged(was: Str, now: Str) -> Bool { unicode.trim(was) == unicode.trim(now) }

// Two tags name the same instrument if this is the same for both, as it is for nmr-3 and NMR-3.
// It's what a form or a cell is looked up by, and no two instruments ever share it.
pub fn tag_key(tag: Str) -> Text { unicode.name_key(tag) }

// Two tags look alike if this is the same for both, as a pasted one and a typed one may. Such tags
// are twins. A new twin is refused, but older records may have some.
pub fn likeness(tag: Str) -> Text { without(Nuance.all, tag) }

// The ways in which two tags can differ and still look alike. Letters from different alphabets
// aren't among them.
pub table Nuance | phrase: Str {
  case           | "in case"
  dash           | "in the kind of dash"
  space          | "in the kind of space"
  invisible      | "by invisible characters"
}

// Why `tag` is refused, given an `other` that looks like it. `opening` says where that one is.
pub fn twin_reason(tag: Str, other: Str, opening: Str = "There's already") -> Text {
  differences = Nuance.all.filter(nuance => {
    rest = Nuance.all.filter(it => it != nuance)
    without(rest, tag) != without(rest, other)
  })

  taken = "{opening} an instrument tagged {other}."
  if differences.is_empty() { return taken }
  "{taken} This tag differs from it only {differences.map(it => it.phrase).join(" and ")}."
}

fn without(nuances: [Nuance], tag: Str) -> Text {
  var plain = ""
  for c in tag.chars {
    if is_dash(c) and nuances.has(:dash) {
      plain.push('-')
    } else if c.is_space() and nuances.has(:space) {
      plain.push(' ')
    } else if not (is_invisible(c) and nuances.has(:invisible)) {
      plain.push_char(c)
    }
  }

  if nuances.has(:case) { tag_key(plain) } else { unicode.nfc(unicode.trim(plain)) }
}

// Unicode files the minus signs, the hyphen bullet and the swung dash under other categories.
fn is_dash(c: Char) -> Bool {
  unicode.category(c) == :dash_punctuation
    or c is '\u{2212}' | '\u{2d7}' | '\u{207b}' | '\u{208b}' | '\u{2043}' | '\u{2053}'
}

fn is_invisible(c: Char) -> Bool {
  unicode.is_default_ignorable(c) or (unicode.category(c) == :control and not c.is_space())
}
