// Opens the page on a few records, and reads back its answers. Days are in 2026, as in "06-10", and
// each instrument's tag is one letter.
import json
import test_tabs { BrowserTab, css, open_tab }
import time { Date }
import ../figures { Scale }
import ../rules/fixtures { read_from }
import ../rules/lab { Lab }
import ../rules/records { Certificate, CertificateId, Instrument, InstrumentId, Reading, ReadingId }

fn date(day: Str) -> Date { Date.parse("2026-{day}") else panic("that's a date") }

fn id_of(tag: Str) -> InstrumentId { InstrumentId(tag[0]) }

pub fn check_of(
  tag: Str,
  against: Str?,
  day: Str,
  percent: Str,
  through: Str = "12-31",
  was_out_of_tolerance: Bool = false,
) -> Certificate {
  Certificate {
    id: CertificateId(0),
    instrument: id_of(tag),
    against: against.map(it => id_of(it)),
    checked_on: date(day),
    expires_on: date(through),
    uncertainty: Scale.percent.parse(percent) else panic("that's an uncertainty"),
    was_out_of_tolerance,
  }
}

// A reading is a tag and a day, which are also its subject.
pub fn open_lab(checks: [Certificate], readings: [(Str, Str)]) -> BrowserTab {
  var lab = Lab()
  for tag in ["S", "G", "H", "X", "Y"] {
    lab.save(:instrument(Instrument { id: id_of(tag), tag, name: "" }))
  }

  for i, check in checks {
    lab.save(:certificate(Certificate { ..check, id: CertificateId(i) }))
  }

  for i, (tag, day) in readings {
    lab.save(:reading(Reading {
      ..read_from(id_of(tag), date(day).day_number()),
      id: ReadingId(i),
      subject: "{tag} {day}",
    }))
  }

  tab = open_tab("/")
  tab.store(:unsent, "laboratory", json.encode(lab))
  tab
}

// Each reading's standing and any uncertainty, from its own sheet, earliest first.
pub fn results(tab: BrowserTab) -> List<Text> {
  tab.click("Readings")
  tab.texts(css("aside .row-link")).reversed().map(subject => {
    tab.click(subject)
    total = tab.texts(css(".ladder li:last-child .total")).map(it => it.replace("± ", ""))
    (tab.texts(css(".result .badge")) + total).join(", ")
  })
}

// The readings in the list of the finding that's open.
pub fn listed(tab: BrowserTab) -> List<Text> { tab.texts(css("article .row-link")) }
