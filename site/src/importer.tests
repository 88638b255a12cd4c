import test_tabs { BrowserTab, css, open_tab, wait }
import ./helpers/files { three_checks, three_more_checks, three_readings }
import ./helpers/steps { choose_sheet, counts, open_with, results, saved_lab, store_lab }

with test_tabs

const redone = "The records have changed since you chose this file, so the preview has been redone."

fn previewing_more_checks() -> BrowserTab {
  tab = open_with([three_checks, three_readings])
  choose_sheet(tab, three_more_checks.bytes)
  tab
}

test "the preview is redone when another tab saves, and what that tab deleted stays deleted" {
  tab = previewing_more_checks()
  expect tab.count(css(".subject")) == 3 and not tab.is_visible(redone)
  open_tab("/").click("Delete Rotor")
  expect tab.texts(css(".subject")) == ["Early", "Arc; west"] and tab.is_visible(redone)
  tab.click("Import")
  expect results(tab) == ["Traceable, 0.5 %", "Traceable, 0.5 %"]
  tab.click("Undo")
  expect results(tab) == ["Broken", "Traceable, 1.3 %"]
}

test "a save that the tab never heard of stops the import, until the new preview is confirmed" {
  tab = previewing_more_checks()
  var lab = saved_lab(tab)
  lab.remove(:reading(copy lab.readings[2]))
  store_lab(tab, lab, is_heard: false)
  tab.click("Import")
  expect saved_lab(tab) == lab
  expect tab.is_visible("Another tab has saved something, so nothing was imported.")
  expect tab.texts(css(".subject")) == ["Early", "Arc; west"] and tab.is_visible(redone)
  tab.click("Import")
  expect saved_lab(tab).certificates.size == 6 and saved_lab(tab).readings == lab.readings
}

test "two tabs that preview the same file import it once" {
  (tab, other) = (previewing_more_checks(), open_tab("/"))
  choose_sheet(other, three_more_checks.bytes)
  other.click("Import")
  expect counts(tab) == ["Skipped rows 3"] and tab.is_disabled("Import")
  expect saved_lab(tab).certificates.size == 6
}

test "another tab's save can turn a preview into a problem" {
  (tab, other) = (previewing_more_checks(), open_tab("/"))
  choose_sheet(other, three_more_checks.replace("Yes", "No").bytes)
  other.click("Import")
  expect tab.texts(css("dialog td"))[..2] == ["2", "Checked on"] and tab.is_disabled("Import")
}

test "if storage is full, none of the import is saved, and all of it is on the page under a warning" {
  tab = previewing_more_checks()
  before = saved_lab(tab)
  wait(1m)
  tab.set_storage_full(true)
  tab.click("Import")
  expect saved_lab(tab) == before
    and tab.count(css(".notice[role=alert]"), showing: "aren't saved") == 1
  expect not tab.is_visible("Imported 3 checks. Undo takes it all back.")
  expect results(tab) == ["Traceable, 0.5 %", "In doubt, 0.5 %", "Traceable, 0.5 %"]
}
