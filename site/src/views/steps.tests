// Steps that several page tests take.
import test_tabs { BrowserTab, css }

// Fills in the form that's open, and saves it.
pub fn fill(tab: BrowserTab, fields: [(Str, Str)]) {
  for (label, text) in fields { tab.type(label, text) }
  tab.focus("Save")
  tab.click("Save")
}

pub fn add(tab: BrowserTab, kind: Str, fields: [(Str, Str)]) {
  tab.click("Add")
  tab.click(kind)
  fill(tab, fields)
}

pub fn open_file(tab: BrowserTab, bytes: [u8]) {
  tab.add_file("lab.json", "application/json", bytes)
  tab.click("Records")
  tab.type(css("input[type=file]"), "lab.json")
}
