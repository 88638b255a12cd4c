// Entries that could be misread, each added to the example, and what comes of mending them.
import json
import test_tabs { BrowserTab, css, open_tab }
import ../example
import ../helpers/files { checks_header, imported }
import ../helpers/steps {
  add, choose_sheet, counts, fill, open_file, previewing, result_of, rows_of, saved_text,
  standings_of,
}

with test_tabs

const failed_check = "NMR-3,RB-1,2026-03-01,2027-02-28,5 ppm,yes"

// The two readings that `failed_check` bears on.
const nmr_readings: List<Text> = ["Spectrometer field", "Undulator peak field"]

// Each is a row, a column and a reason.
fn expect_problems(tab: BrowserTab, problems: [Text]) {
  expect rows_of(tab, "dialog td", 3) == problems
  expect tab.is_disabled("Import") and saved_text(tab) is none
}

test "a failed check doesn't come in as a pass under a column that's nearly named" {
  name = each("Out of tolerance?", "OUT-OF-TOLERANCE", "In tolerance")
  expect_problems(previewing("{checks_header},{name}\n{failed_check}"), [
    "1 | {name} | The file has no “Out of tolerance” column. Rename this one if that's what it holds, or else add the missing column.",
  ])
}

test "beside the Out of tolerance column, another about tolerance is ignored" {
  (more, ignored): (Str, List<Text>) =
    each(("", List<Text>()), (",Tolerance", ["1 ignored column: Tolerance"]))
  tab = previewing("{checks_header},Out of tolerance{more}\n{failed_check}")
  expect tab.texts(css(".names")) == ignored
    and standings_of(tab, nmr_readings) == ["Traceable", "Traceable"]
  tab.click("Import")
  expect standings_of(tab, nmr_readings) == ["In doubt", "In doubt"]
}

fn reading_under(column: Str, cell: Str) -> Text {
  "Reading,Instrument,Taken,Value,Unit,{column}\nA,NMR-3,2026-10-14,1.5,T,{cell}"
}

test "a reading doesn't lose its uncertainty under a column that's nearly named" {
  expect_problems(previewing(reading_under("Uncertainty (%)", "2")), [
    "1 | Uncertainty (%) | The file has no “Uncertainty” column. Rename this one if that's what it holds, or else add the missing column.",
  ])
}

test "a reading's Uncertainty counts, and its Cost doesn't" {
  (column, cell, total) = each(("Uncertainty", "2 %", "2.01 %"), ("Cost", "2", "5.01 ppm"))
  tab = previewing(reading_under(column, cell))
  tab.click("Import")
  expect result_of(tab, "A") == "Traceable, {total}"
}

fn probe_check(uncertainty: Str, separator: Str) -> Text {
  "{checks_header}\nHP-9,NMR-3,2026-01-10,2026-12-31,".replace(",", separator) + uncertainty
}

test "between semicolons, 1.200 ppm isn't taken for 1.2 ppm" {
  expect_problems(previewing(probe_check("1.200 ppm", ";")), [
    "2 | Uncertainty | 1.200 could be read in two ways. Write 1200 if its point separates thousands, or 1,200 if it's a decimal point.",
  ])
}

test "an uncertainty that can only be read in one way comes in" {
  (cell, separator, total) = each(
    ("1200 ppm", ";", "0.121 %"),
    ("1,200 ppm", ";", "5.15 ppm"),
    ("1.2 ppm", ";", "5.15 ppm"),
    ("1.2000 ppm", ";", "5.15 ppm"),
    ("0.125 ppm", ";", "5.01 ppm"),
    ("1.200 ppm", ",", "5.15 ppm"),
  )

  tab = previewing(probe_check(cell, separator))
  tab.click("Import")
  expect result_of(tab, "Kicker fringe field") == "Traceable, {total}"
}

fn readings_of(values: [Str]) -> Text {
  "Reading;Instrument;Taken;Value\n" + values.map(it => "A;NMR-3;2026-10-14;{it}").join("\n")
}

test "between semicolons, a value that could be read in two ways stops the whole file" {
  clear: List<Str> = ["5400.012", "0.862", "5,400", "1.100e-9"]
  expect counts(previewing(readings_of(clear)))[0] == "New readings 4"
  expect_problems(previewing(readings_of(clear + ["5.400", "-757.204"])), [
    "6 | Value | 5.400 could be read in two ways. Write 5400 if its point separates thousands, or 5,400 if it's a decimal point.",
    "7 | Value | -757.204 could be read in two ways. Write -757204 if its point separates thousands, or -757,204 if it's a decimal point.",
  ])
}

fn failed_check_of(tag: Str) -> Text {
  "{checks_header},Out of tolerance\n{failed_check.replace("NMR-3", tag)}"
}

test "a tag that only looks like NMR-3 is refused in an import, a new instrument and a correction" {
  (tag, difference) = each(
    ("NMR\u{2011}3", "in the kind of dash"),
    ("NMR\u{2013}3", "in the kind of dash"),
    ("NMR-3\u{200b}", "by invisible characters"),
  )

  reason = "There's already an instrument tagged NMR-3. This tag differs from it only {difference}."
  tab = previewing(failed_check_of(tag))
  expect_problems(tab, ["2 | Instrument | {reason}"])
  tab.click("Cancel")

  add(tab, "An instrument", [("Tag", tag)])
  expect tab.texts(css("form [role=alert]")) == [reason]
  tab.click("Cancel")

  tab.visit("/?show=instruments&id=8")
  tab.click("Edit HP-10")
  fill(tab, [("Tag", tag)])
  expect tab.texts(css("form [role=alert]")) == [reason]
  expect saved_text(tab) is none
}

test "tags that can be told apart are still new instruments" {
  tab = previewing(failed_check_of("NMR3") + "\n" + failed_check.replace("NMR-3", "NMR-30"))
  expect tab.texts(css(".names")) == ["2 new instruments: NMR3, NMR-30"]
}

test "one file can't bring in two tags that look alike" {
  file = failed_check_of("PT 1") + "\n" + failed_check.replace("NMR-3", "PT\u{a0}1")
  expect_problems(previewing(file), [
    "3 | Instrument | Row 2 brings in an instrument tagged PT 1. This tag differs from it only in the kind of space.",
  ])
}

test "a backup with twin tags opens, and either twin can be corrected and imported to" {
  (id, tag, findings) = each((6, "NMR-3", "2 in doubt"), (8, "NMR\u{2011}3", "1 in doubt"))
  tab = open_tab("/")
  open_file(tab, json.encode(example.laboratory()).replace("HP-10", "NMR\u{2011}3").bytes)
  expect standings_of(tab, nmr_readings) == ["Traceable", "Traceable"]

  tab.visit("/?show=instruments&id={id}")
  tab.click("Edit {tag}")
  fill(tab, [("Description", "One of two")])
  expect tab.count(css("form")) == 0 and tab.has_text(css("hgroup"), "One of two")

  choose_sheet(tab, failed_check_of(tag).bytes)
  expect tab.count(css(".names")) == 0
  tab.click("Import")
  tab.click("Drift")
  expect tab.texts(css("aside li .tag, aside li .badge"))[2..] == [tag, findings]
}

const year_too_early = "Give the year in full. It can't be before 1000."

test "a check of the year 26 is a problem, however its date is written" {
  tab = previewing(failed_check_of("NMR-3").replace("2026-03-01", each("0026-03-01", "3/1/0026")))
  if tab.is_visible("Month first") { tab.click("Month first") }
  expect_problems(tab, ["2 | Checked on | {year_too_early}"])
}

test "a reading can be from the year 1000, but no earlier" {
  file = "Reading,Instrument,Taken,Value\nA,NMR-3,1000-01-01,1"
  expect_problems(previewing(file.replace("1000-01-01", "0999-12-31")), [
    "2 | Taken | {year_too_early}",
  ])
  tab = previewing(file)
  tab.click("Import")
  expect result_of(tab, "A") == "Broken"
}

test "a backup with twin tags and a check of the year 26 opens, and the year can be corrected" {
  lab = imported(failed_check_of("NMR-3"), example.laboratory())
  tab = open_tab("/")
  open_file(
    tab,
    json.encode(lab).replace("HP-10", "NMR\u{2011}3").replace("2026-03-01", "0026-03-01").bytes,
  )
  tab.reload()
  expect standings_of(tab, nmr_readings) == ["Traceable", "Traceable"]

  tab.visit("/?show=instruments&id=6")
  tab.click("Edit the check of Mar 1, 26")
  fill(tab, [("Checked on", "2026-03-01")])
  tab.click("Readings")
  expect standings_of(tab, nmr_readings) == ["In doubt", "In doubt"]
}
