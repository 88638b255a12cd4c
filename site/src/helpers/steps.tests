// Steps that several page tests take, and ways to read back what the page shows.
import json
import test_tabs { BrowserTab, css, in_row, open_tab }
import ../rules/lab { Lab }
import ../rules/records { Certificate }
import ./fixtures { small_lab }

// It's spelled out, and not taken from logbook.stet, since saved records depend on it.
pub const saved_key = "laboratory"

// The page takes this for another tab's save, unless it isn't heard, as in a tab that's frozen.
pub fn store_text(tab: BrowserTab, text: Str, is_heard: Bool = true) {
  tab.store(:unsent, saved_key, text, is_heard: is_heard)
}

pub fn store_lab(tab: BrowserTab, lab: Lab, is_heard: Bool = true) {
  store_text(tab, json.encode(lab), is_heard: is_heard)
}

pub fn saved_text(tab: BrowserTab) -> Text? { tab.stored(:unsent, saved_key) }

pub fn saved_lab(tab: BrowserTab) -> Lab {
  json.decode<Lab>(saved_text(tab) else panic("something has been saved"))
}

pub fn open_on(lab: Lab, address: Str = "/") -> BrowserTab {
  tab = open_tab(address)
  store_lab(tab, lab)
  tab
}

pub fn open_lab(checks: [Certificate], readings: [(Str, Str)]) -> BrowserTab {
  open_on(small_lab(checks, readings))
}

// Fills in the form that's open, and saves it.
pub fn fill(tab: BrowserTab, fields: [(Str, Str)]) {
  for (label, text) in fields { tab.type(label, text) }
  tab.focus("Save")
  tab.click("Save")
}

pub fn add(tab: BrowserTab, kind: Str, fields: [(Str, Str)]) {
  tab.click("Add")
  tab.click(kind)
  fill(tab, fields)
}

pub fn back_up(tab: BrowserTab) {
  tab.click("Records")
  tab.click("Download a backup")
}

pub fn open_file(tab: BrowserTab, bytes: [u8]) {
  tab.add_file("lab.json", "application/json", bytes)
  tab.click("Records")
  tab.type(css("input[type=file]"), "lab.json")
}

pub fn choose_sheet(tab: BrowserTab, bytes: [u8]) {
  tab.add_file("register.csv", "text/csv", bytes)
  tab.click("Records")
  tab.click(css("dialog button", text: "Import a spreadsheet"))
  tab.type(css("input[type=file]"), "register.csv")
}

// Opens the example, and chooses a file with this text.
pub fn previewing(text: Str) -> BrowserTab {
  tab = open_tab("/")
  choose_sheet(tab, text.bytes)
  tab
}

// Starts with an empty laboratory, and imports these files, with the day first.
pub fn open_with(sheets: [Str]) -> BrowserTab {
  tab = open_tab("/")
  tab.click("Start your own")
  for sheet in sheets {
    choose_sheet(tab, sheet.bytes)
    if tab.is_visible("Day first") { tab.click("Day first") }
    tab.click("Import")
  }

  tab
}

// Each row of a table, with its cells joined by bars.
pub fn rows_of(tab: BrowserTab, cells: Str, width: Size) -> List<Text> {
  tab.texts(css(cells)).chunks(width).map(row => row.join(" | "))
}

// Opens a reading, and returns its standing and any uncertainty, as in "Traceable, 0.5 %".
pub fn result_of(tab: BrowserTab, subject: Str) -> Text {
  tab.click("Readings")
  tab.click(css("aside a", text: subject))
  total = tab.texts(css(".ladder li:last-child .total")).map(it => it.replace("± ", ""))
  (tab.texts(css(".result .badge")) + total).join(", ")
}

// Every reading's result, earliest first.
pub fn results(tab: BrowserTab) -> List<Text> {
  tab.click("Readings")
  tab.texts(css("aside .row-link")).reversed().map(subject => result_of(tab, subject))
}

// These come from the list of readings, which has to be on the screen.
pub fn standings_of(tab: BrowserTab, subjects: [Text]) -> List<Text> {
  subjects.flat_map(subject => tab.texts(in_row(subject, css("aside .badge"))))
}

// Each problem is a row, a column and a reason. They stop the import, and nothing has been saved.
pub fn expect_problems(tab: BrowserTab, problems: [Text]) {
  expect rows_of(tab, "dialog td", 3) == problems
  expect tab.is_disabled("Import") and saved_text(tab) is none
}

// Each reading that an import's preview lists, with its result before and after.
pub fn changes(tab: BrowserTab) -> List<Text> {
  rows_of(tab, "dialog .subject, dialog .outcome", 3)
}

// The figures in an import's preview.
pub fn counts(tab: BrowserTab) -> List<Text> {
  tab.texts(css("dialog dt, dialog dd")).chunks(2).map(pair => pair.join(" "))
}

// The readings in the list of the finding that's open.
pub fn listed(tab: BrowserTab) -> List<Text> { tab.texts(css("article .row-link")) }
