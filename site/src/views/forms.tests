import test_tabs { css, open_tab }
import ../helpers/steps { add, fill }

with test_tabs

test "a new gauge is checked, read and traced, and is still there after a reload" {
  tab = open_tab("/")
  add(tab, "An instrument", [("Tag", "HP-11"), ("Description", "New probe")])
  expect tab.texts(css("h1")) == ["HP-11"]
  add(tab, "A check", [
    ("Instrument", "hp-11"),
    ("Checked against", "NMR-3"),
    ("Checked on", "2026-06-01"),
    ("Valid through", "2027-05-31"),
    ("Uncertainty it adds", "12"),
    ("Scale", "ppm"),
  ])
  add(tab, "A reading", [
    ("What was measured", "Field"),
    ("Instrument", "HP-11"),
    ("Value", "2000"),
    ("Unit", "mT"),
    ("Its own uncertainty", "0.0084"),
  ])

  // The parts are 5, 12 and 84 ppm, which make 85. The standard's 0.01 tips that up.
  expect tab.texts(css(".result > *")) == ["2000 mT", "± 0.171 mT (85.1 ppm)", "Traceable"]
  tab.reload()
  expect tab.texts(css(".total")) == ["± 0.01 ppm", "± 5.01 ppm", "± 13.1 ppm", "± 85.1 ppm"]
  tab.type("Day of use", "20700")
  expect tab.texts(css(".what-if b")) == ["± 85.1 ppm"]
}

test "a mistake is shown at its field, and nothing is lost or saved" {
  tab = open_tab("/?show=instruments&id=8")
  add(tab, "A check", [
    ("Instrument", "HP-10"), ("Checked against", "NMR-3"), ("Valid through", "2027-02-28"),
  ])
  expect tab.texts(css("form [role=alert]")) == ["It can't expire before the check was made."]
  expect tab.is_focused("Valid through") and tab.value("Checked against") == "NMR-3"
  tab.click("1 year")
  expect tab.value("Valid through") == "2028-02-29" and tab.count(css("form [role=alert]")) == 0
  tab.click("Save")
  expect tab.is_focused("Uncertainty it adds")
  tab.click("Cancel")
  expect tab.is_visible("It has never been checked.")

  tab.click("Add")
  tab.click("A check")
  expect tab.value("Instrument") == "" and tab.count(css("form [role=alert]")) == 0
}

test "an instrument is picked by its description, or by a tag that's the start of another" {
  tab = open_tab("/")
  add(tab, "An instrument", [("Tag", "VG-2")])
  tab.click("Add")
  tab.click("A finding of drift")
  tab.type("Instrument", "rotor")
  tab.press("enter")
  expect tab.value("Instrument") == "SRG-2"
  tab.type("Instrument", "vg-2")
  tab.press("enter")
  fill(tab, [])
  expect tab.is_visible("VG-2 drifted") and tab.is_visible("0 readings in doubt")
  expect tab.texts(css(".stats dd")) == ["None", "Mar 1, 2027", "None yet"]
}

test "a date far in the future gets a remark, and can still be drawn" {
  tab = open_tab("/")
  tab.click("Edit Arc 2 beam pipe pressure")
  expect not tab.is_visible("That's in the future.")
  tab.type("Taken on", "9999-12-31")
  expect tab.is_visible("That's in the future.")
  fill(tab, [])
  expect tab.texts(css(".story"))
    == ["Used on Dec 31, 9999. Its certificate had expired on Sep 21, 2027."]
}

test "a term ends on the day before the same date, or before the last of a month that has none" {
  (term, checked_on, through) = each(
    ("6 months", "2026-08-31", "2027-02-27"),
    ("1 year", "2024-02-29", "2025-02-27"),
    ("2 years", "2026-03-01", "2028-02-29"),
  )

  tab = open_tab("/")
  tab.click("Add")
  tab.click("A check")
  tab.type("Checked on", checked_on)
  tab.click(term)
  expect tab.value("Valid through") == through
}
