import test_tabs { BrowserTab, css, open_tab }
import ../helpers/files { three_checks, three_more_checks, three_readings }
import ../helpers/steps { choose_sheet, counts, open_with, results }

with test_tabs

fn adds(tab: BrowserTab, tag: Str) -> List<Text> {
  tab.click("Instruments")
  tab.click(tag)
  tab.texts(css("td:nth-child(5)"))
}

test "checks are previewed from the empty page, and Cancel leaves it empty" {
  tab = open_with([])
  tab.click(each("Readings", "Instruments"))
  tab.add_file("register.csv", "text/csv", three_checks.bytes)
  tab.click("Import a spreadsheet")
  expect tab.is_disabled("Import")
  tab.type(css("input[type=file]"), "register.csv")
  expect tab.texts(css(".names")) == ["3 new instruments: H, G, S", "1 ignored column: Cost"]
  expect counts(tab) == ["New checks 3", "New findings 0", "Skipped rows 0"]
  tab.click("Cancel")
  tab.click("Instruments")
  expect tab.is_visible("No instruments yet") and tab.count(css("dialog")) == 0
}

test "imported checks survive a reload" {
  tab = open_with([three_checks])
  expect tab.is_visible("Imported 3 checks. Undo takes it all back.")
  tab.reload()
  expect ["H", "G", "S"].flat_map(tag => adds(tab, tag)) == ["1.2 %", "0.4 %", "0.3 %"]
}

test "one Undo takes back the whole import" {
  tab = open_with([three_checks])
  tab.click("Instruments")
  expect tab.texts(css(".lanes .tag")) == ["S", "G", "H"]
  tab.click("Undo")
  expect tab.is_visible("No instruments yet")
}

test "the order of day and month has to be chosen, for each file" {
  tab = open_with([three_checks])
  choose_sheet(tab, three_readings.bytes)
  expect tab.is_disabled("Import") and counts(tab).is_empty()
  tab.click("Month first")
  expect counts(tab)
    == ["New readings 3", "Traceable 1", "In doubt 0", "Broken 2", "Skipped rows 0"]
  tab.click("Day first")
  expect counts(tab)
    == ["New readings 3", "Traceable 2", "In doubt 0", "Broken 1", "Skipped rows 0"]
  tab.click("Import")
  expect results(tab) == ["Broken", "Traceable, 0.5 %", "Traceable, 1.3 %"]
  tab.click("Early")
  expect tab.texts(css("h1 + p, .result strong")) == ["Read from H on Apr 3, 2026", "2.50 µbar"]

  choose_sheet(tab, three_readings.bytes)
  expect not tab.is_checked("Day first") and counts(tab).is_empty()
}

test "a file that's imported again has nothing to import" {
  tab = open_with([three_checks, three_readings])
  choose_sheet(tab, each(three_checks, three_readings).bytes)
  if tab.is_visible("Day first") { tab.click("Day first") }
  expect counts(tab) == ["Skipped rows 3"]
  expect tab.is_visible("There's nothing to import.") and tab.is_disabled("Import")
}

test "a drift's own list is all skipped" {
  tab = open_tab("/?show=drift")
  tab.click("Download CSV")
  choose_sheet(tab, tab.downloads()[0].body)
  expect counts(tab) == ["Skipped rows 4"] and tab.is_disabled("Import")
}

test "a drift's list is skipped even with odd names, and a reading's own uncertainty" {
  tab = open_with([
    "Instrument,Against,Checked on,Valid through,Uncertainty,Out of tolerance\n007,Reference standard,2026-05-01,2026-12-31,1 %,yes",
    "Reading,Instrument,Taken,Value,Unit,Uncertainty\n\"=1; \"\"a\"\", -b\",007,2026-04-01,-2.50,1/s,2 %",
  ])

  tab.click("Drift")
  tab.click("Download CSV")
  choose_sheet(tab, tab.downloads()[0].body)
  expect counts(tab) == ["Skipped rows 1"]
}

test "each sample imports into an empty laboratory, the checks first" {
  tab = open_with([])
  tab.click("Import a spreadsheet")
  tab.click("Sample of checks")
  tab.click("Sample of readings")
  tab.click("Cancel")
  [checks, readings] = tab.downloads() else panic("there are two samples")
  choose_sheet(tab, checks.body)
  expect counts(tab) == ["New checks 4", "New findings 1", "Skipped rows 0"]
  expect tab.texts(css(".names")) == ["3 new instruments: REF-10V, DMM-1, PRB-4"]
  tab.click("Import")
  choose_sheet(tab, readings.body)
  expect counts(tab)
    == ["New readings 3", "Traceable 2", "In doubt 1", "Broken 0", "Skipped rows 0"]
}

test "a preview and a list of problems fit a phone" {
  tab = open_with([three_checks, three_readings.replace("Early", "x".repeat(60))])
  tab.resize(360, 740)
  choose_sheet(
    tab,
    three_more_checks.replace(
      "H,S,2026-06",
      each("{"K".repeat(60)},S,2026-06", "H,{"K".repeat(60)},2026-06"),
    ).bytes,
  )
  expect not tab.overflows_horizontally(css("dialog"))
}
