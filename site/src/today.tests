// A page test starts at 09:00 UTC on March 1, 2027. In Honolulu that's 23:00 on February 28, and
// on Kiritimati it's 23:00 on March 1.
import test_tabs { BrowserTab, css, open_blank_tab, wait }
import ./helpers/fixtures { checked, lab_from, standard }
import ./helpers/steps { back_up, store_lab }

with test_tabs

const february_28 = 20_877

fn open_in(zone: Str, address: Str) -> BrowserTab {
  tab = open_blank_tab()
  tab.set_time_zone(zone)
  tab.visit(address)
  tab
}

test "a certificate runs out at the reader's own midnight, while the page stays open" {
  (zone, last_day, before, after) = each(
    ("Pacific/Honolulu", february_28, "Feb 28", "Mar 1"),
    ("Pacific/Kiritimati", february_28 + 1, "Mar 1", "Mar 2"),
  )

  tab = open_in(zone, "/?show=instruments&id=0")
  store_lab(tab, lab_from([checked(standard, none, last_day - 9, last_day)]))
  wait(58m)
  expect tab.is_visible("The chain on {before}, 2027") and tab.count(css(".total")) == 1
  wait(3m)
  expect tab.texts(css(".story"))
    == ["Used on {after}, 2027. Its certificate had expired on {before}, 2027."]
  tab.click("Instruments")
  expect tab.texts(css(".stats dd")) == ["0", "0", "4", "0"]
}

test "a form starts on the reader's own date, and calls the next one the future" {
  (kind, field) =
    each(("A reading", "Taken on"), ("A check", "Checked on"), ("A finding of drift", "Found on"))

  tab = open_in("Pacific/Honolulu", "/")
  tab.click("Add")
  tab.click(kind)
  expect tab.value(field) == "2027-02-28" and not tab.is_visible("That's in the future.")
  tab.type(field, "2027-03-01")
  expect tab.is_visible("That's in the future.")
}

test "a backup is named for the reader's own date" {
  tab = open_in("Pacific/Honolulu", "/")
  back_up(tab)
  expect tab.downloads()[0].name == "calibrations-2027-02-28.json"
}

test "the dates in the records are the same in every zone" {
  tab = open_in(each("Pacific/Honolulu", "Pacific/Kiritimati"), "/?show=drift")
  expect tab.texts(css(".stats dd")) == ["Aug 19, 2025", "Jun 2, 2026", "Jun 15, 2026"]
}
