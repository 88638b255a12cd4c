import test_tabs { css, in_row, open_tab }
import ../helpers/steps { add, fill }

with test_tabs

test "a missing check mends a chain only if it was in force on the day" {
  tab = open_tab("/")
  tab.click("Dipole current at flat top")
  tab.click("Enter a missing check")
  expect ["Instrument", "Checked against", "Checked on", "Scale"].map(it => tab.value(it))
    == ["CAL-5", "CUR-1", "", "ppm"]
  fill(tab, [
    ("Checked on", "2025-03-12"),
    ("Valid through", "2025-12-31"),
    ("Uncertainty it adds", "0.4"),
  ])
  expect tab.texts(css(".result .badge")) == ["Broken"]

  tab.click(css(".ladder a", text: "CAL-5"))
  tab.click("Edit the check of Mar 12, 2025")
  fill(tab, [("Checked on", "2025-03-11")])
  expect tab.count(css("tbody tr")) == 4
  tab.back()
  expect tab.texts(css(".result > *")) == ["5400.012 A", "± 0.0129 A (2.39 ppm)", "Traceable"]
}

test "a reading whose date is corrected is traced afresh" {
  tab = open_tab("/")
  tab.type("Day of use", "20000")
  tab.click("Edit Arc 2 beam pipe pressure")
  fill(tab, [("Taken on", "2025-09-01")])
  expect tab.texts(css(".result .badge")) == ["Broken"]
  expect tab.is_visible("The chain on Sep 1, 2025") and tab.count(css("aside .row-link")) == 15
}

test "deleting a finding lifts its doubt, and can be undone and redone" {
  tab = open_tab("/?show=drift")
  expect tab.is_disabled("Undo")
  tab.click("Delete the finding")
  expect tab.is_visible("Nothing has drifted")
  tab.click("Readings")
  doubted = css("aside .badge.warning")
  expect tab.count(doubted) == 0
  tab.click("Undo")
  expect tab.count(doubted) == 4
  tab.click("Redo")
  expect tab.count(doubted) == 0
  tab.press("ctrl+z")
  tab.reload()
  expect tab.count(doubted) == 4
}

test "an instrument is deleted only after its records" {
  tab = open_tab("/?show=instruments&id=8")
  tab.click("Delete HP-10")
  expect tab.has_text(css(".toast"), "can't be deleted") and tab.is_disabled("Undo")
  tab.click("Readings")
  tab.click("Septum stray field")
  tab.click("Delete Septum stray field")
  tab.visit("/?show=instruments&id=8")
  tab.click("Delete HP-10")
  expect tab.count(css(".lanes li")) == 12
  tab.click("Undo")
  expect tab.count(css(".lanes li")) == 13
  tab.click("Redo")
  expect tab.count(css(".lanes li")) == 12
}

test "a double click deletes one check, and not the next too" {
  tab = open_tab("/?show=instruments&id=2")
  tab.double_click("Delete the check of Mar 30, 2026")
  expect tab.count(css("tbody tr")) == 2
}

test "undo never erases what another tab has saved" {
  (one, other) = (open_tab("/"), open_tab("/"))
  add(one, "An instrument", [("Tag", "A-1")])
  expect not one.is_disabled("Undo")
  add(other, "An instrument", [("Tag", "B-1")])
  expect one.is_disabled("Undo")
}

test "correcting the first of two checks on one day leaves the second in use" {
  tab = open_tab("/")
  tab.click("Start your own")
  add(tab, "An instrument", [("Tag", "KG-1")])
  tab.click("Add check")
  tab.click("It was certified as a reference standard")
  fill(tab, [("Valid through", "2027-12-31"), ("Uncertainty it adds", "1")])
  tab.click("Add check")
  fill(tab, [("Valid through", "2027-06-30"), ("Uncertainty it adds", "2")])
  tab.click(in_row("1 %", "Edit the check of Mar 1, 2027"))
  fill(tab, [("Uncertainty it adds", "3")])
  tab.reload()
  expect tab.texts(css(".total")) == ["± 2 %"]
  tab.click(in_row("2 %", "Delete the check of Mar 1, 2027"))
  expect tab.texts(css(".total")) == ["± 3 %"]
}
