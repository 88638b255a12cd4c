import test_tabs { css, open_tab }

with test_tabs

test "deleting a finding lifts its doubt, and can be undone and redone" {
  tab = open_tab("/?show=drift")
  expect tab.is_disabled("Undo")
  tab.click("Delete the finding")
  expect tab.is_visible("Nothing has drifted")
  tab.click("Readings")
  doubted = css("aside .badge.warning")
  expect tab.count(doubted) == 0
  tab.click("Undo")
  expect tab.count(doubted) == 4
  tab.click("Redo")
  expect tab.count(doubted) == 0
  tab.press("ctrl+z")
  tab.reload()
  expect tab.count(doubted) == 4
}

test "an instrument is deleted only after its records" {
  tab = open_tab("/?show=instruments&id=8")
  tab.click("Delete HP-10")
  expect tab.has_text(css(".toast"), "can't be deleted") and tab.is_disabled("Undo")
  tab.click("Readings")
  tab.click("Septum stray field")
  tab.click("Delete Septum stray field")
  tab.visit("/?show=instruments&id=8")
  tab.click("Delete HP-10")
  expect tab.count(css(".lanes li")) == 12
  tab.click("Undo")
  expect tab.count(css(".lanes li")) == 13
  tab.click("Redo")
  expect tab.count(css(".lanes li")) == 12
}

test "a double click deletes one check, and not the next too" {
  tab = open_tab("/?show=instruments&id=2")
  tab.double_click("Delete the check of Mar 30, 2026")
  expect tab.count(css("tbody tr")) == 2
}
