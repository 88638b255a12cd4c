import json
import test_tabs { BrowserTab, css, open_tab }
import ./views/steps { add }

with test_tabs

fn add_instrument(tab: BrowserTab, label: Str) { add(tab, "An instrument", [("Tag", label)]) }

fn own_laboratory() -> BrowserTab {
  tab = open_tab("/")
  tab.click("Start your own")
  add_instrument(tab, "A-1")
  tab
}

fn tags_in(text: Str) -> List<Text> { json.decode<Lab>(text).instruments.map(it => "{it.tag}") }

fn saved_tags(tab: BrowserTab) -> List<Text> {
  tags_in(tab.stored(:unsent, "laboratory") else panic("something has been saved"))
}

fn warns_of_loss(tab: BrowserTab) -> Bool {
  tab.count(css(".notice[role=alert]"), showing: "aren't saved") == 1
}

test "while storage is full, the page goes on saying so, and offers a backup of everything" {
  tab = own_laboratory()
  tab.set_storage_full(true)
  expect not warns_of_loss(tab)
  add_instrument(tab, "B-1")
  tab.click("Dismiss")
  add_instrument(tab, "C-1")
  expect warns_of_loss(tab)
  tab.click("Download them now")
  expect tags_in(tab.downloads()[0].text()) == ["A-1", "B-1", "C-1"]

  tab.visit("/?show=instruments")
  expect tab.texts(css(".lanes .tag")) == ["A-1"]
}

test "once there's room, the next change saves the ones that had failed" {
  tab = own_laboratory()
  tab.set_storage_full(true)
  add_instrument(tab, "B-1")
  expect warns_of_loss(tab) and saved_tags(tab) == ["A-1"]
  tab.set_storage_full(false)
  add_instrument(tab, "C-1")
  expect not warns_of_loss(tab) and saved_tags(tab) == ["A-1", "B-1", "C-1"]
}

test "saved text that can't be read isn't replaced until there's room to keep a copy" {
  tab = open_tab("/")
  tab.store(:unsent, "laboratory", "damaged")
  tab.set_storage_full(true)
  add_instrument(tab, "A-1")
  expect warns_of_loss(tab) and tab.stored(:unsent, "laboratory") == "damaged"
  tab.set_storage_full(false)
  add_instrument(tab, "B-1")
  expect tab.stored(:unsent, "laboratory.unread") == "damaged"
}
