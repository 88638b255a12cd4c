import json
import test_tabs { css, open_tab }
import time { Date }
import ../example
import ../helpers/files { failed_check_of, imported, nmr_readings }
import ../helpers/fixtures { gauge, lab_from, read_from }
import ../helpers/steps { add, back_up, fill, open_file, saved_text, standings_of, store_text }
import ../rules/lab { Lab }
import ../rules/records { Reading, ReadingId }

with test_tabs

test "a laboratory is built from nothing, and carried to another browser" {
  tab = open_tab("/")
  tab.click("Start your own")
  expect tab.is_visible("Nothing to trace yet") and tab.is_disabled("Add reading")
  tab.click("Instruments")
  expect tab.is_visible("No instruments yet")
  add(tab, "An instrument", [("Tag", "KG-1")])
  tab.click("Add check")
  tab.click("It was certified as a reference standard")
  tab.click("6 months")
  fill(tab, [("Uncertainty it adds", "0.5")])
  tab.click("Add reading")
  fill(tab, [("What was measured", "Mass"), ("Value", "200")])
  back_up(tab)

  other = open_tab("/", browser: "colleague")
  open_file(other, tab.downloads()[0].body)
  expect other.texts(css(".result > *")) == ["200", "± 1 (0.5 %)", "Traceable"]
  expect not other.is_visible("Start your own") and other.count(css("dialog")) == 0
}

test "a file that isn't a backup changes nothing" {
  tab = open_tab("/")
  open_file(tab, `{}`.bytes)
  expect tab.has_text(css("dialog [role=alert]"), "lab.json isn't a backup")
  tab.click("Close")
  expect tab.count(css("aside .row-link")) == 15
}

const written_by_hand = `
  {
    "instruments": [{"id": 1, "tag": "KG-1", "name": ""}, {"id": 2, "tag": "SC-2", "name": "Scale"}],
    "certificates": [
      {"id": 1, "instrument": 1, "checked_on": "2026-01-05", "expires_on": "2027-01-04", "uncertainty": 3000},
      {"id": 2, "instrument": 2, "against": 1, "checked_on": "2026-02-02", "expires_on": "2027-02-01", "uncertainty": 4000}
    ],
    "readings": [
      {"id": 1, "instrument": 2, "taken_on": "2026-03-03", "subject": "Mass", "value": "2", "unit": "kg", "uncertainty": 0}
    ],
    "drifts": [{"id": 1, "instrument": 1, "found_on": "2026-04-04", "note": "It was dropped."}]
  }
  `

test "a backup may be written by hand" {
  tab = open_tab("/")
  open_file(tab, written_by_hand.bytes)
  expect tab.texts(css(".result > *")) == ["2 kg", "± 1e-5 kg (5 ppm)", "In doubt"]
}

// With nothing to be `against`, a check would make its instrument a reference standard.
test "a backup with a misspelled or repeated name is refused, and not read as something else" {
  (right, wrong) = each(
    (`"against"`, `"checked_against"`),
    (`"against": 1`, `"against": 1, "against": null`),
    (`"note"`, `"notes"`),
  )

  tab = open_tab("/")
  open_file(tab, written_by_hand.replace(right, wrong).bytes)
  expect saved_text(tab) is none
  expect tab.has_text(css("dialog [role=alert]"), "lab.json isn't a backup")
}

test "a person's own records are only replaced once they agree, and can be brought back" {
  tab = open_tab("/")
  tab.click("Delete Arc 2 beam pipe pressure")
  tab.click("Records")
  tab.click("Start empty")
  expect tab.screen().contains("or another tab saves something")
  tab.click("Cancel")
  tab.click("Close")
  expect tab.count(css("aside .row-link")) == 14
  tab.click("Records")
  tab.click("Start empty")
  tab.click("Replace")
  expect tab.is_visible("Nothing to trace yet")
  tab.click("Undo")
  expect tab.count(css("aside .row-link")) == 14
}

test "a tab that's showing a record survives another tab emptying the laboratory" {
  watching = open_tab(each("/?show=drift&id=1", "/?show=instruments&id=12", "/?show=readings&id=2"))
  open_tab("/").click("Start your own")
  expect watching.count(css(".empty h1")) == 1
}

test "saved text that can't be read isn't passed off as the person's records" {
  tab = open_tab("/")
  store_text(tab, "damaged")
  tab.reload()
  expect tab.has_text(css(".notice"), "couldn't be read")
}

test "saved text that can't be read can be downloaded, even after it has been replaced" {
  tab = open_tab("/")
  damaged = written_by_hand.replace("2026-03-03", "2026-03-33")
  store_text(tab, damaged)
  tab.reload()
  tab.click("Records")
  expect tab.is_disabled("Download a backup")
  tab.click("Download the unreadable text")
  tab.click("Start empty")
  tab.reload()
  tab.click("Records")
  tab.click("Download the unreadable text")
  expect tab.downloads().map(it => it.text()) == [damaged, damaged]
}

test "every text that was ever unreadable can be downloaded, and no other" {
  tab = open_tab("/")
  add(tab, "An instrument", [("Tag", "A-1")])
  tab.click("Records")
  expect not tab.is_visible("Download the unreadable text")
  tab.click("Close")

  texts: List<Text> = [
    written_by_hand.first_bytes(200),
    written_by_hand.replace(`"against": 1`, `"against": 7`),
    written_by_hand.replace("SC-2", "kg-1"),
  ]

  for count in 1..=texts.size {
    store_text(tab, texts[count - 1])
    add(tab, "An instrument", [("Tag", "B-{count}")])
    earlier = tab.downloads().size
    tab.click("Records")
    tab.click("Download the unreadable text")
    tab.click("Close")
    expect tab.downloads()[earlier..].map(it => it.text()) == texts[..count]
  }
}

test "a tab that still shows the records can back them up, though the saved text is damaged" {
  tab = open_tab("/")
  open_file(tab, written_by_hand.bytes)
  store_text(tab, "damaged")
  expect tab.has_text(css(".notice"), "couldn't be read")
  expect not tab.has_text(css(".notice"), "example")
  back_up(tab)
  expect json.decode<Lab>(tab.downloads()[0].text()) == json.decode<Lab>(written_by_hand)
}

// The proof that records read back takes the browser's own parser on trust.
test "odd text, the largest id and the furthest dates survive a reload and a backup" {
  var lab = lab_from([])
  lab.save(:reading(Reading {
    ..read_from(gauge, 0),
    id: ReadingId(Int.max_value()),
    taken_on: Date.parse(each("0001-01-01", "9999-12-31")) else panic("it's a date"),
    subject: "\"Δp\" \\ \u{2028} 🧲 </script>",
    value: "+1.500E-300",
  }))

  tab = open_tab("/")
  open_file(tab, json.encode(lab).bytes)
  tab.reload()
  back_up(tab)
  expect json.try_decode<Lab>(tab.downloads()[0].text()) == lab
}

test "records and backups from before there was a box have it unticked" {
  text = json.encode(example.laboratory()).replace(`,"was_out_of_tolerance":false`, "")
  expect not text.contains("tolerance")
  (saved, opened) = (open_tab("/"), open_tab("/", browser: "colleague"))
  store_text(saved, text.replace("3.2e-9", "9.9e-9"))
  open_file(opened, text.replace("3.2e-9", "9.9e-9").bytes)
  for tab in [saved, opened] {
    expect tab.texts(css(".result strong, .result .badge")) == ["9.9e-9 mbar", "Traceable"]
    tab.click("Drift")
    expect tab.texts(css("aside li small")) == ["Found on Jun 2, 2026"]
  }
}

test "a backup with twin tags and a check of the year 26 opens, and the year can be corrected" {
  lab = imported(failed_check_of("NMR-3"), example.laboratory())
  tab = open_tab("/")
  open_file(
    tab,
    json.encode(lab).replace("HP-10", "NMR\u{2011}3").replace("2026-03-01", "0026-03-01").bytes,
  )
  tab.reload()
  expect standings_of(tab, nmr_readings) == ["Traceable", "Traceable"]

  tab.visit("/?show=instruments&id=6")
  tab.click("Edit the check of Mar 1, 26")
  fill(tab, [("Checked on", "2026-03-01")])
  tab.click("Readings")
  expect standings_of(tab, nmr_readings) == ["In doubt", "In doubt"]
}
