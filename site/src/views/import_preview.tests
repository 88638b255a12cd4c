import test_tabs { css, open_tab }
import ../helpers/files { checks_header, three_checks, three_more_checks, three_readings }
import ../helpers/steps {
  changes, choose_sheet, counts, fill, open_with, previewing, result_of, results,
}

with test_tabs

// The root of 12² + 5² is 13, and with 9 for 5 it's 15. The standard's 0.01 tips each of those up.
test "a reading's own uncertainty counts in the preview, just as it does on its sheet" {
  tab = previewing(
    "Reading,Instrument,Taken,Value,Unit,Uncertainty\nA,NMR-3,2026-10-14,1.5,T,12 ppm"
  )
  tab.click("Import")
  tab.click(css("aside a", text: "A"))
  expect tab.texts(css(".result > *")) == ["1.5 T", "± 1.96e-5 T (13.1 ppm)", "Traceable"]

  choose_sheet(tab, "{checks_header}\nNMR-3,RB-1,2026-10-01,2027-09-30,9 ppm".bytes)
  expect tab.texts(css("dialog .subject, dialog .outcome, dialog .outcome + small"))
    == ["A", "Traceable ± 13.1 ppm", "± 1.96e-5 T", "Traceable ± 15.1 ppm", "± 2.26e-5 T"]
  tab.click("Import")
  expect tab.texts(css(".result > *")) == ["1.5 T", "± 2.26e-5 T (15.1 ppm)", "Traceable"]
}

test "a check whose day was corrected comes in again from the old file, and the preview says so" {
  file = "{checks_header}\nHP-9,NMR-3,2026-01-10,2027-01-09,80 ppm"
  tab = previewing(file)
  tab.click("Import")
  expect result_of(tab, "Kicker fringe field") == "Traceable, 80.2 ppm"

  tab.click(css("hgroup .tag"))
  tab.click("Edit the check of Jan 10, 2026")
  fill(tab, [("Checked on", "2026-10-01")])
  expect result_of(tab, "Kicker fringe field") == "Broken"

  choose_sheet(tab, file.bytes)
  expect counts(tab) == ["New checks 1", "New findings 0", "Skipped rows 0"]
  expect changes(tab) == ["Kicker fringe field | Broken | Traceable ± 80.2 ppm"]
}

test "readings that differ only in an ignored column come in as one" {
  file = """
    Reading,Instrument,Taken,Value,Unit,Time
    A,NMR-3,2026-10-14,1.5,T,09:00
    A,NMR-3,2026-10-14,1.5,T,15:00
    """

  tab = previewing(file)
  expect counts(tab)
    == ["New readings 1", "Traceable 1", "In doubt 0", "Broken 0", "Skipped rows 1"]
  expect tab.texts(css(".names")) == ["1 ignored column: Time"]
}

test "the preview lists the readings that would change, and then they do" {
  tab = open_with([three_checks, three_readings])
  choose_sheet(tab, three_more_checks.bytes)
  expect counts(tab) == ["New checks 3", "New findings 1", "Skipped rows 0"]
  expect changes(tab) == [
    "Early | Broken | Traceable ± 0.5 %",
    "Arc; west | Traceable ± 1.3 % | Traceable ± 0.5 %",
    "Rotor | Traceable ± 0.5 % | In doubt ± 0.5 %",
  ]
  tab.click("Import")
  expect results(tab) == ["Traceable, 0.5 %", "In doubt, 0.5 %", "Traceable, 0.5 %"]
}

test "the preview remarks on dates in the future, and on adding to the example" {
  tab = open_tab("/")
  choose_sheet(
    tab,
    "Reading,Instrument,Taken,Value\nA,IG-7,2027-03-01,1\nB,IG-7,2027-03-02,1".bytes,
  )
  expect tab.texts(css("dialog .alert")) == [
    "Dated in the future: 1 row.",
    "This would be added to the made-up example. To begin afresh, cancel and choose “Start your own”.",
  ]
}
