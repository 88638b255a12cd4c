import json
import test_tabs { BrowserTab, css, open_tab }
import ./helpers/fixtures { lab_from }
import ./helpers/steps { add, back_up, saved_key, saved_lab, saved_text, store_lab, store_text }

with test_tabs

fn add_instrument(tab: BrowserTab, label: Str) { add(tab, "An instrument", [("Tag", label)]) }

fn own_laboratory() -> BrowserTab {
  tab = open_tab("/")
  tab.click("Start your own")
  add_instrument(tab, "A-1")
  tab
}

fn tags_in(records: Lab) -> List<Text> { records.instruments.map(it => "{it.tag}") }

fn saved_tags(tab: BrowserTab) -> List<Text> { tags_in(saved_lab(tab)) }

fn downloaded_tags(tab: BrowserTab) -> List<Text> {
  tags_in(json.decode<Lab>(tab.downloads()[0].text()))
}

fn warns_of_loss(tab: BrowserTab) -> Bool {
  tab.count(css(".notice[role=alert]"), showing: "aren't saved") == 1
}

test "while storage is full, the page goes on saying so, and offers a backup of everything" {
  tab = own_laboratory()
  tab.set_storage_full(true)
  expect not warns_of_loss(tab)
  add_instrument(tab, "B-1")
  tab.click("Dismiss")
  add_instrument(tab, "C-1")
  expect warns_of_loss(tab)
  tab.click("Download them now")
  expect downloaded_tags(tab) == ["A-1", "B-1", "C-1"]

  tab.visit("/?show=instruments")
  expect tab.texts(css(".lanes .tag")) == ["A-1"]
}

test "once there's room, the next change saves the ones that had failed" {
  tab = own_laboratory()
  tab.set_storage_full(true)
  add_instrument(tab, "B-1")
  expect warns_of_loss(tab) and saved_tags(tab) == ["A-1"]
  tab.set_storage_full(false)
  add_instrument(tab, "C-1")
  expect not warns_of_loss(tab) and saved_tags(tab) == ["A-1", "B-1", "C-1"]
}

test "saved text that can't be read isn't replaced until there's room to keep a copy" {
  tab = open_tab("/")
  store_text(tab, "damaged")
  tab.set_storage_full(true)
  add_instrument(tab, "A-1")
  expect warns_of_loss(tab) and saved_text(tab) == "damaged"
  tab.set_storage_full(false)
  add_instrument(tab, "B-1")
  expect tab.stored(:unsent, "{saved_key}.unread") == "damaged"
}

test "a tab whose save failed doesn't erase what another has saved since" {
  tab = own_laboratory()
  tab.set_storage_full(true)
  add_instrument(tab, "B-1")
  tab.set_storage_full(false)
  add_instrument(open_tab("/"), "C-1")
  add_instrument(tab, "D-1")
  for button in ["Undo", "Redo", "Undo"] {
    tab.click(button)
    expect warns_of_loss(tab) and saved_tags(tab) == ["A-1", "C-1"]
  }

  // With nothing of its own left to lose, it takes in the other tab's records.
  tab.click("Undo")
  tab.click("Instruments")
  expect tab.texts(css(".lanes .tag")) == ["A-1", "C-1"]
  expect not warns_of_loss(tab) and saved_tags(tab) == ["A-1", "C-1"]
}

fn save_unheard(tab: BrowserTab) { store_lab(tab, lab_from([]), is_heard: false) }

test "undo and redo don't erase a save that the tab never heard of" {
  tab = own_laboratory()
  tab.click("Undo")
  save_unheard(tab)
  tab.click(each("Undo", "Redo"))
  expect saved_tags(tab) == ["I-0", "I-1", "I-2", "I-3"]
  expect tab.is_disabled("Undo") and tab.is_disabled("Redo")
}

test "a tab that still shows the example asks before replacing records that it never heard of" {
  tab = open_tab("/")
  save_unheard(tab)
  tab.click("Start your own")
  tab.click("Cancel")
  expect saved_tags(tab) == ["I-0", "I-1", "I-2", "I-3"]
}

test "the browser asks before changes that aren't saved are left behind" {
  tab = own_laboratory()
  tab.set_storage_full(true)
  add_instrument(tab, "B-1")
  tab.reload()
  expect tab.browser_messages() == ["Leave site?"]
}

test "changes that aren't saved go along to the page's other screens, with no question" {
  tab = own_laboratory()
  tab.set_storage_full(true)
  add_instrument(tab, "B-1")
  tab.click("Instruments")
  tab.click("Drift")
  expect tab.is_visible("Nothing has drifted")
  tab.back()
  expect tab.texts(css(".lanes .tag")) == ["A-1", "B-1"]
  tab.forward()
  expect tab.is_visible("Nothing has drifted") and tab.browser_messages().is_empty()
}

test "a backup has the records that the tab never heard of" {
  tab = own_laboratory()
  save_unheard(tab)
  back_up(tab)
  expect downloaded_tags(tab) == ["I-0", "I-1", "I-2", "I-3"]
}

test "a tab that can't save, since another has, still downloads its own changes" {
  tab = own_laboratory()
  tab.set_storage_full(true)
  add_instrument(tab, "B-1")
  tab.set_storage_full(false)
  add_instrument(open_tab("/"), "C-1")
  tab.click("Download them now")
  expect downloaded_tags(tab) == ["A-1", "B-1"] and warns_of_loss(tab)
}

test "undo never erases what another tab has saved" {
  (one, other) = (open_tab("/"), open_tab("/"))
  add(one, "An instrument", [("Tag", "A-1")])
  expect not one.is_disabled("Undo")
  add(other, "An instrument", [("Tag", "B-1")])
  expect one.is_disabled("Undo")
}
