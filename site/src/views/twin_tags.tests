// Tags that look alike, in the forms, in an import and in older records.
import json
import test_tabs { css, open_tab }
import ../example
import ../helpers/files { failed_check, failed_check_of, nmr_readings }
import ../helpers/steps {
  add, choose_sheet, expect_problems, fill, open_file, previewing, saved_text, standings_of,
}

with test_tabs

test "a tag that only looks like NMR-3 is refused in an import, a new instrument and a correction" {
  (tag, difference) = each(
    ("NMR\u{2011}3", "in the kind of dash"),
    ("NMR\u{2013}3", "in the kind of dash"),
    ("NMR-3\u{200b}", "by invisible characters"),
  )

  reason = "There's already an instrument tagged NMR-3. This tag differs from it only {difference}."
  tab = previewing(failed_check_of(tag))
  expect_problems(tab, ["2 | Instrument | {reason}"])
  tab.click("Cancel")

  add(tab, "An instrument", [("Tag", tag)])
  expect tab.texts(css("form [role=alert]")) == [reason]
  tab.click("Cancel")

  tab.visit("/?show=instruments&id=8")
  tab.click("Edit HP-10")
  fill(tab, [("Tag", tag)])
  expect tab.texts(css("form [role=alert]")) == [reason]
  expect saved_text(tab) is none
}

test "tags that can be told apart are still new instruments" {
  tab = previewing(failed_check_of("NMR3") + "\n" + failed_check.replace("NMR-3", "NMR-30"))
  expect tab.texts(css(".names")) == ["2 new instruments: NMR3, NMR-30"]
}

test "a tag with two spaces in a row differs from one with one" {
  tab = open_tab("/")
  add(tab, "An instrument", [("Tag", "PT 1")])
  add(tab, "An instrument", [("Tag", "PT  1")])
  expect tab.count(css("form")) == 0
  tab.click("Instruments")
  expect tab.count(css(".lanes .tag")) == 15
}

test "one file can't bring in two tags that look alike" {
  file = failed_check_of("PT 1") + "\n" + failed_check.replace("NMR-3", "PT\u{a0}1")
  expect_problems(previewing(file), [
    "3 | Instrument | Row 2 brings in an instrument tagged PT 1. This tag differs from it only in the kind of space.",
  ])
}

test "a backup with twin tags opens, and either twin can be corrected and imported to" {
  (id, tag, findings) = each((6, "NMR-3", "2 in doubt"), (8, "NMR\u{2011}3", "1 in doubt"))
  tab = open_tab("/")
  open_file(tab, json.encode(example.laboratory()).replace("HP-10", "NMR\u{2011}3").bytes)
  expect standings_of(tab, nmr_readings) == ["Traceable", "Traceable"]

  tab.visit("/?show=instruments&id={id}")
  tab.click("Edit {tag}")
  fill(tab, [("Description", "One of two")])
  expect tab.count(css("form")) == 0 and tab.has_text(css("hgroup"), "One of two")

  choose_sheet(tab, failed_check_of(tag).bytes)
  expect tab.count(css(".names")) == 0
  tab.click("Import")
  tab.click("Drift")
  expect tab.texts(css("aside li .tag, aside li .badge"))[2..] == [tag, findings]
}
