import json
import test_tabs { css, open_tab }
import ./example
import ./helpers/steps { add, fill, saved_text, store_text }

with test_tabs

test "a form that was left open doesn't take back another tab's correction" {
  (one, other) = (open_tab("/"), open_tab("/"))
  one.click("Edit Arc 2 beam pipe pressure")
  other.click("Edit Arc 2 beam pipe pressure")
  fill(other, [("Value", "9.9e-9")])
  fill(one, [("What was measured", "Arc 2 at rest")])
  expect other.texts(css("h1, .result strong")) == ["Arc 2 beam pipe pressure", "9.9e-9 mbar"]
  expect one.has_text(css("form [role=alert]"), "Another tab has changed")
  expect one.value("What was measured") == "Arc 2 at rest"

  one.click("Cancel")
  one.click("Edit Arc 2 beam pipe pressure")
  expect one.count(css("form [role=alert]")) == 0
  fill(one, [("What was measured", "Arc 2 at rest")])
  expect other.texts(css("h1, .result strong")) == ["Arc 2 at rest", "9.9e-9 mbar"]
}

test "a form that was left open doesn't bring back a check that another tab has deleted" {
  (one, other) = (open_tab("/?show=instruments&id=2"), open_tab("/?show=instruments&id=2"))
  one.click("Edit the check of Mar 30, 2026")
  other.click("Delete the check of Mar 30, 2026")
  fill(one, [])
  expect other.count(css("tbody tr")) == 2
}

test "a form that was left open doesn't move its reading to the gauge that now has the tag" {
  (one, other) = (open_tab("/"), open_tab("/?show=instruments&id=13"))
  one.click("Edit Arc 2 beam pipe pressure")
  other.click("Edit VG-214")
  fill(other, [("Tag", "VG-214 retired")])
  add(other, "An instrument", [("Tag", "VG-214")])
  fill(one, [])
  other.click("Readings")
  expect other.texts(css("hgroup .tag")) == ["VG-214 retired"]
}

test "a form doesn't take back a correction that its tab never heard of" {
  tab = open_tab("/")
  tab.click("Edit Arc 2 beam pipe pressure")
  corrected = json.encode(example.laboratory()).replace("3.2e-9", "9.9e-9")
  store_text(tab, corrected, is_heard: false)
  fill(tab, [("Unit", "hPa")])
  expect saved_text(tab) == corrected
  tab.click("Cancel")
  expect tab.texts(css(".result strong")) == ["9.9e-9 mbar"]
}

test "a correction is saved though another tab has changed some other record" {
  (one, other) = (open_tab("/"), open_tab("/?id=1"))
  one.click("Edit Arc 2 beam pipe pressure")
  other.click("Delete Dipole current at injection")
  fill(one, [("Value", "9.9e-9")])
  expect other.texts(css(".result strong")) == ["9.9e-9 mbar"]
  expect other.count(css("aside .row-link")) == 14
}

test "the browser asks before a form is left behind" {
  tab = open_tab("/")
  tab.click("Add")
  tab.click("A finding of drift")
  tab.type("What was found", "The rotor was corroded.")
  tab.reload()
  expect tab.browser_messages() == ["Leave site?"]
}

test "Escape asks before it throws away what was typed" {
  tab = open_tab("/")
  tab.click("Add")
  tab.click("A finding of drift")
  tab.type("What was found", "The rotor was corroded.")
  tab.press("escape")
  tab.click("Keep editing")
  expect tab.value("What was found") == "The rotor was corroded."
  tab.press("escape")
  tab.click("Discard")
  expect tab.count(css("dialog")) == 0
}

// Each form, with a field in it.
const forms: List<(Text, Text)> = [
  ("An instrument", "Description"),
  ("A check", "Uncertainty it adds"),
  ("A reading", "Unit"),
  ("A finding of drift", "What was found"),
]

type WayOut = escape | back | reload

test "however a form is left, what was typed stays or the person is asked" {
  way = each(WayOut.escape, WayOut.back, WayOut.reload)
  (kind, field) = forms[each(0..4)]
  tab = open_tab("/")
  tab.click("Drift")
  tab.click("Add")
  tab.click(kind)
  tab.type(field, "12")
  match way {
    :escape => {
      tab.press("escape")
      tab.click("Keep editing")
    }
    :back => tab.back()
    :reload => tab.reload()
  }

  if way == :reload {
    expect tab.browser_messages() == ["Leave site?"]
  } else {
    expect tab.value(field) == "12" and tab.browser_messages().is_empty()
  }
}

test "Escape asks before it throws away an extension, once something is typed" {
  tab = open_tab("/?show=instruments&id=7")
  tab.click("Extend the certificate of Jan 14, 2025")
  tab.press("escape")
  tab.click("Extend the certificate of Jan 14, 2025")
  tab.type("Reason", "In a run")
  tab.press("escape")
  tab.click("Keep editing")
  expect tab.value("Reason") == "In a run"
}

test "nothing is asked when there's nothing to lose" {
  tab = open_tab("/")
  add(tab, "An instrument", [("Tag", "A-1")])
  tab.click("Add")
  tab.click(forms[each(0..4)].0)
  tab.press("escape")
  expect tab.count(css("dialog")) == 0
  tab.reload()
  expect tab.browser_messages().is_empty()
}

test "two tabs that have forms open at once both keep their records" {
  (one, other) = (open_tab("/"), open_tab("/"))
  one.click("Add")
  one.click("An instrument")
  add(other, "An instrument", [("Tag", "B-1")])
  fill(one, [("Tag", "b-1")])
  expect one.is_visible(
    "There's already an instrument tagged B-1. This tag differs from it only in case."
  )
  fill(one, [("Tag", "A-1")])
  other.click("Instruments")
  expect other.texts(css(".lanes .tag"))[13..] == ["B-1", "A-1"]
}
