// Files that are refused, and the ones nearest to them that aren't.
import test_tabs { css }
import ../helpers/files {
  checks_header, failed_check, failed_check_of, five_problems, nmr_readings, three_checks,
  three_more_checks, three_readings,
}
import ../helpers/steps {
  choose_sheet, counts, expect_problems, open_with, previewing, result_of, rows_of, standings_of,
}

with test_tabs

test "a file's problems are listed, and nothing is added" {
  tab = open_with([three_checks])
  choose_sheet(tab, five_problems.bytes)
  expect rows_of(tab, "dialog td", 3) == [
    "4 | Against | Give a tag, or “Reference standard”.",
    "5 | Against | No instrument is tagged SS.",
    "6 | Checked on | Give a real date, such as 2026-09-22, 22.09.2026 or 9/22/2026.",
    "7 | Uncertainty | Give a number with its % or ppm, such as 0.25 %.",
    "8 | Checked on | This instrument already has a different check of that day. To correct that one, open the instrument.",
  ]
  expect tab.is_disabled("Import")
  tab.click("Cancel")
  tab.click("Instruments")
  expect tab.texts(css(".lanes .tag")) == ["S", "G", "H"]
}

test "the last of many problems can be scrolled to" {
  tab = open_with([three_checks])
  choose_sheet(tab, ("Reading,Instrument,Taken,Value\n" + "Arc,K,2026-06-01,1\n".repeat(500)).bytes)
  expect tab.has_text(css("dialog [role=alert]"), "500 problems")
  tab.scroll_by(css("dialog .data-table"), 0.0, 100_000.0)
  expect tab.texts(css("dialog td")).chunks(3).last()?.join(" | ")
    == "501 | Instrument | No instrument is tagged K."
}

test "a file that's been mended can be chosen again, under the same name" {
  tab = open_with([three_checks])
  choose_sheet(tab, five_problems.bytes)
  expect tab.value(css("input[type=file]")) == ""
  tab.add_file("register.csv", "text/csv", five_problems.lines()[..2].join("\n").bytes)
  tab.type(css("input[type=file]"), "register.csv")
  expect counts(tab) == ["New checks 1", "New findings 0", "Skipped rows 0"]
}

test "a file with a column missing is refused, naming it" {
  tab = open_with([])
  choose_sheet(tab, three_checks.replace("Valid through", "Due").bytes)
  expect tab.texts(css("dialog td"))
    == ["1", "Valid through", "A file of checks needs this column."]
}

test "a file in Windows-1252 is refused, with advice" {
  tab = open_with([three_checks])
  choose_sheet(tab, three_readings.replace("\u{feff}", "").bytes.replace("µ", [0xb5]))
  expect tab.has_text(css("dialog [role=alert]"), "Save it as UTF-8") and tab.is_disabled("Import")
}

test "a problem shows all of a long column's name" {
  name = "Was the instrument found to be out of tolerance when it came in for this check?"
  tab = open_with([three_checks])
  tab.resize(each(360, 1360), 740)
  choose_sheet(tab, three_more_checks.replace("Out of tolerance", name).bytes)
  expect not tab.overflows_horizontally(css("dialog"))
  expect not tab.overflows_horizontally(css("dialog td", text: name))
}

test "a failed check doesn't come in as a pass under a column that's nearly named" {
  name = each("Out of tolerance?", "OUT-OF-TOLERANCE", "In tolerance")
  expect_problems(previewing("{checks_header},{name}\n{failed_check}"), [
    "1 | {name} | The file has no “Out of tolerance” column. Rename this one if that's what it holds, or else add the missing column.",
  ])
}

test "beside the Out of tolerance column, another about tolerance is ignored" {
  (more, ignored): (Str, List<Text>) =
    each(("", List<Text>()), (",Tolerance", ["1 ignored column: Tolerance"]))
  tab = previewing("{checks_header},Out of tolerance{more}\n{failed_check}")
  expect tab.texts(css(".names")) == ignored
    and standings_of(tab, nmr_readings) == ["Traceable", "Traceable"]
  tab.click("Import")
  expect standings_of(tab, nmr_readings) == ["In doubt", "In doubt"]
}

fn reading_under(column: Str, cell: Str) -> Text {
  "Reading,Instrument,Taken,Value,Unit,{column}\nA,NMR-3,2026-10-14,1.5,T,{cell}"
}

test "a reading doesn't lose its uncertainty under a column that's nearly named" {
  expect_problems(previewing(reading_under("Uncertainty (%)", "2")), [
    "1 | Uncertainty (%) | The file has no “Uncertainty” column. Rename this one if that's what it holds, or else add the missing column.",
  ])
}

test "a reading's Uncertainty counts, and its Cost doesn't" {
  (column, cell, total) = each(("Uncertainty", "2 %", "2.01 %"), ("Cost", "2", "5.01 ppm"))
  tab = previewing(reading_under(column, cell))
  tab.click("Import")
  expect result_of(tab, "A") == "Traceable, {total}"
}

fn probe_check(uncertainty: Str, separator: Str) -> Text {
  "{checks_header}\nHP-9,NMR-3,2026-01-10,2026-12-31,".replace(",", separator) + uncertainty
}

test "between semicolons, 1.200 ppm isn't taken for 1.2 ppm" {
  expect_problems(previewing(probe_check("1.200 ppm", ";")), [
    "2 | Uncertainty | 1.200 could be read in two ways. Write 1200 if its point separates thousands, or 1,200 if it's a decimal point.",
  ])
}

test "an uncertainty that can only be read in one way comes in" {
  (cell, separator, total) = each(
    ("1200 ppm", ";", "0.121 %"),
    ("1,200 ppm", ";", "5.15 ppm"),
    ("1.2 ppm", ";", "5.15 ppm"),
    ("1.2000 ppm", ";", "5.15 ppm"),
    ("0.125 ppm", ";", "5.01 ppm"),
    ("1.200 ppm", ",", "5.15 ppm"),
  )

  tab = previewing(probe_check(cell, separator))
  tab.click("Import")
  expect result_of(tab, "Kicker fringe field") == "Traceable, {total}"
}

fn readings_of(values: [Str]) -> Text {
  "Reading;Instrument;Taken;Value\n" + values.map(it => "A;NMR-3;2026-10-14;{it}").join("\n")
}

test "between semicolons, a value that could be read in two ways stops the whole file" {
  clear: List<Str> = ["5400.012", "0.862", "5,400", "1.100e-9"]
  expect counts(previewing(readings_of(clear)))[0] == "New readings 4"
  expect_problems(previewing(readings_of(clear + ["5.400", "-757.204"])), [
    "6 | Value | 5.400 could be read in two ways. Write 5400 if its point separates thousands, or 5,400 if it's a decimal point.",
    "7 | Value | -757.204 could be read in two ways. Write -757204 if its point separates thousands, or -757,204 if it's a decimal point.",
  ])
}

const year_too_early = "Give the year in full. It can't be before 1000."

test "a check of the year 26 is a problem, however its date is written" {
  tab = previewing(failed_check_of("NMR-3").replace("2026-03-01", each("0026-03-01", "3/1/0026")))
  if tab.is_visible("Month first") { tab.click("Month first") }
  expect_problems(tab, ["2 | Checked on | {year_too_early}"])
}

test "a reading can be from the year 1000, but no earlier" {
  file = "Reading,Instrument,Taken,Value\nA,NMR-3,1000-01-01,1"
  expect_problems(previewing(file.replace("1000-01-01", "0999-12-31")), [
    "2 | Taken | {year_too_early}",
  ])
  tab = previewing(file)
  tab.click("Import")
  expect result_of(tab, "A") == "Broken"
}
