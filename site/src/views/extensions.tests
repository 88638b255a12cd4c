// An extension, followed across the screens. In a page test, today is March 1, 2027.
import test_tabs { BrowserTab, css, open_tab }
import ../example
import ../helpers/steps {
  add, back_up, choose_sheet, fill, open_file, result_of, rows_of, saved_lab, saved_text,
  store_text,
}
import ../rules/lab { Lab }

with test_tabs

const hall_probe = "the certificate of Jan 14, 2025"
const mapping = "Granted on Jan 5, 2026: “Mapping campaign”"

fn open_instrument(tab: BrowserTab, tag: Str) {
  tab.click("Instruments")
  tab.click(tag)
}

fn extend(tab: BrowserTab, tag: Str, checked_on: Str, granted_on: Str, through: Str) {
  open_instrument(tab, tag)
  tab.click("Extend the certificate of {checked_on}")
  fill(tab, [
    ("Granted on", granted_on),
    ("Extended through", through),
    ("Reason", "Mapping campaign"),
  ])
}

fn with_hall_probe_extended() -> BrowserTab {
  tab = open_tab("/")
  extend(tab, "HP-9", "Jan 14, 2025", "2026-01-05", "2026-03-31")
  tab
}

fn extension_shown(tab: BrowserTab) -> List<Text> { tab.texts(css(".extension > div > *")) }

test "the sheet has the certificate's own last day, beside its one extension" {
  tab = with_hall_probe_extended()
  expect tab.texts(css("td"))[1] == "Jan 13, 2026"
  expect extension_shown(tab) == ["Through Mar 31, 2026", mapping]
  expect not tab.is_visible("Extend {hall_probe}")
}

// Every reading's sheet, from its value down to the foot of its chain.
fn all_sheets(tab: BrowserTab) -> List<List<Text>> {
  example.laboratory().readings.map(reading => {
    tab.click("Readings")
    tab.click(reading.subject)
    tab.texts(css("h1, .result, .verdict, .ladder li"))
  })
}

test "an extension is named by the hop that needs it, and no other reading changes" {
  set_time_limit(120s)
  tab = with_hall_probe_extended()
  (before, after) = (all_sheets(open_tab("/", browser: "colleague")), all_sheets(tab))
  expect after.filter(it => not before.has(it)).map(it => it[0]) == ["Kicker fringe field"]
  expect result_of(tab, "Kicker fringe field") == "Traceable, 80.2 ppm"
  expect tab.texts(css(".story"))[2]
    == "Used on Mar 17, 2026. Checked against NMR-3 on Jan 14, 2025, valid through Jan 13, 2026. Extended on Jan 5, 2026 through Mar 31, 2026, for “Mapping campaign”."
  expect tab.texts(css(".adds"))[2] == "adds 80 ppm"
}

fn read_hall_probe(tab: BrowserTab, day: Str) -> List<Text> {
  add(tab, "A reading", [
    ("What was measured", "Field"),
    ("Instrument", "HP-9"),
    ("Taken on", day),
    ("Value", "1"),
  ])
  tab.texts(css(".result .badge"))
}

test "an extension is needed from the day after the certificate's own last, through its own" {
  tab = with_hall_probe_extended()
  for (day, is_needed) in [("2026-01-13", false), ("2026-01-14", true), ("2026-03-31", true)] {
    expect read_hall_probe(tab, day) == ["Traceable"]
    expect tab.has_text(css(".ladder"), "Extended") == is_needed
  }

  expect read_hall_probe(tab, "2026-04-01") == ["Broken"]
  expect tab.texts(css(".story"))
    == ["Used on Apr 1, 2026. Its certificate had expired on Mar 31, 2026."]
}

// The axis begins on August 29, 2023, and has 1,051 days. The extension adds the 77 from day 869.
test "the chart dots the added stretch, and the slider changes color at its end" {
  tab = with_hall_probe_extended()
  _ = result_of(tab, "Kicker fringe field")
  expect ["x", "width"].map(name => tab.attribute(css("rect.extension"), name) else "")
    == ["82.64%", "7.32%"]
  expect tab.attribute(css(".is-traceable + .track.is-broken"), "x") == "89.96%"
  expect tab.texts(css(".legend li:has(.dotted)")) == ["Added by an extension"]
  for (number, standing) in [("20543", "Traceable"), ("20544", "Broken")] {
    tab.type("Day of use", number)
    expect tab.texts(css(".what-if .badge")) == [standing]
  }

  expect tab.is_visible("The chain on Apr 1, 2026")
}

test "the timeline dots an extension only until a newer check takes over" {
  (tag, checked_on, count) = each(("HP-9", "Jan 14, 2025", 1), ("VG-214", "Oct 7, 2025", 0))
  tab = open_tab("/")
  extend(tab, tag, checked_on, "2026-01-05", "2026-12-31")
  tab.click("Instruments")
  expect tab.count(css("rect.extension")) == count and tab.is_visible("Added by an extension")
}

test "an extension that's granted late doesn't mend a reading from before that day" {
  tab = open_tab("/")
  extend(tab, "HP-9", "Jan 14, 2025", "2026-03-18", "2026-03-31")
  expect result_of(tab, "Kicker fringe field") == "Broken"
  expect tab.texts(css(".story")) == [
    "Used on Mar 17, 2026. Its certificate had expired on Jan 13, 2026. It wasn't extended until Mar 18, 2026.",
  ]
  expect read_hall_probe(tab, "2026-03-18") == ["Traceable"]
}

test "what's due follows an extension, from the day it's granted" {
  (granted_on, due, through) =
    each(("2027-03-01", "2", "Jul 31, 2027"), ("2027-03-02", "3", "Apr 26, 2027"))
  tab = open_tab("/")
  extend(tab, "DCCT-R", "Apr 27, 2026", granted_on, "2027-07-31")
  tab.click("Instruments")
  expect tab.texts(css(".stats dd")) == ["10", "1", "2", due]
  tab.click("Table")
  expect rows_of(tab, "td", 5)
    .has("DCCT-R | Reference current transducer | {through} | ± 1.25 ppm | Traceable")
}

test "a register that has the extended check can still be imported" {
  tab = with_hall_probe_extended()
  register = """
    Instrument,Against,Checked on,Valid through,Uncertainty
    HP-9,NMR-3,2025-01-14,2026-01-13,80 ppm
    HP-9,NMR-3,2026-04-01,2027-03-31,70 ppm
    """

  choose_sheet(tab, register.bytes)
  tab.click("Import")
  expect tab.count(css("tbody tr")) == 2
  expect extension_shown(tab) == ["Through Mar 31, 2026", mapping]
}

test "an extension mends the chains of the instruments below, for as long as it reaches" {
  tab = open_tab("/")
  expect result_of(tab, "Dipole current at flat top") == "Broken"
  extend(tab, "CAL-5", "Jan 22, 2024", "2025-01-10", "2025-04-13")
  expect result_of(tab, "Dipole current at flat top") == "Traceable, 2.39 ppm"

  open_instrument(tab, "CAL-5")
  tab.click("Edit the extension of the certificate of Jan 22, 2024")
  expect ["Granted on", "Extended through", "Reason"].map(it => tab.value(it))
    == ["2025-01-10", "2025-04-13", "Mapping campaign"]
  fill(tab, [("Extended through", "2025-03-10")])
  expect result_of(tab, "Dipole current at flat top") == "Broken"
}

test "a newer check takes over from an extension" {
  tab = open_tab("/")
  extend(tab, "VG-214", "Oct 7, 2025", "2026-09-01", "2026-12-31")
  expect extension_shown(tab)[0] == "Through Dec 31, 2026"
  expect result_of(tab, "Arc 2 after scrubbing") == "Traceable, 7.15 %"
  expect tab.texts(css(".stairs text"))[0] == "Sep 22, 2026"
}

test "an extension is refused at the field that's wrong, and nothing is saved" {
  (label, text, message) = each(
    ("Granted on", "2025-01-13", "It can't be granted before the check was made."),
    ("Extended through", "2026-01-13", "It must be after the certificate's own last day."),
    ("Reason", "   ", "Say why it was extended."),
  )

  tab = open_tab("/?show=instruments&id=7")
  tab.click("Extend {hall_probe}")
  fill(tab, [
    ("Granted on", "2026-01-05"),
    ("Extended through", "2026-03-31"),
    ("Reason", "Mapping campaign"),
    (label, text),
  ])
  expect tab.texts(css("form [role=alert]")) == [message] and tab.is_focused(label)
  expect saved_text(tab) is none
}

test "the form starts with today, and says which days a late extension leaves out" {
  tab = open_tab("/?show=instruments&id=7")
  tab.click("Extend {hall_probe}")
  expect tab.value("Granted on") == "2027-03-01"
  expect tab.has_text(css("form .alert"), "the days between Jan 13, 2026 and Mar 1, 2027")
  tab.type("Granted on", "2026-01-14")
  expect tab.count(css("form .alert")) == 0
  tab.type("Granted on", "2026-01-15")
  expect tab.count(css("form .alert")) == 1
}

test "correcting the check keeps its extension, and is refused if that would no longer fit" {
  tab = with_hall_probe_extended()
  tab.click("Edit the check of Jan 14, 2025")
  fill(tab, [("Valid through", "2026-04-30")])
  expect tab.texts(css("form [role=alert]"))
    == ["It must be before its extension ends. Correct or remove that first."]
  fill(tab, [("Valid through", "2026-01-13"), ("Uncertainty it adds", "12")])
  expect extension_shown(tab) == ["Through Mar 31, 2026", mapping]
  expect result_of(tab, "Kicker fringe field") == "Traceable, 13.1 ppm"
}

test "an extension survives a reload and a backup" {
  tab = with_hall_probe_extended()
  tab.reload()
  expect extension_shown(tab) == ["Through Mar 31, 2026", mapping]
  back_up(tab)

  other = open_tab("/", browser: "colleague")
  open_file(other, tab.downloads()[0].body)
  expect result_of(other, "Kicker fringe field") == "Traceable, 80.2 ppm"
  open_instrument(other, "HP-9")
  expect extension_shown(other) == ["Through Mar 31, 2026", mapping]
}

test "removing an extension leaves the records as they were, and one Undo brings it back" {
  tab = with_hall_probe_extended()
  tab.click("Remove the extension of {hall_probe}")
  expect tab.is_visible("Extend {hall_probe}")
  expect saved_lab(tab) == example.laboratory()
  expect result_of(tab, "Kicker fringe field") == "Broken"
  expect tab.has_text(css(".verdict"), "Its certificate had expired on Jan 13, 2026.")
  tab.click("Undo")
  expect result_of(tab, "Kicker fringe field") == "Traceable, 80.2 ppm"
}

test "deleting the check deletes its extension, and one Undo brings back both" {
  tab = with_hall_probe_extended()
  tab.click("Delete the check of Jan 14, 2025")
  expect not (saved_text(tab) else "Mapping").contains("Mapping")
  tab.click("Undo")
  expect extension_shown(tab) == ["Through Mar 31, 2026", mapping]
}

test "a form that was left open doesn't overwrite or drop another tab's extension" {
  one = open_tab("/?show=instruments&id=7")
  (button, fields): (Str, List<(Str, Str)>) = each(
    (
      "Extend the certificate of Jan 14, 2025",
      [("Extended through", "2027-12-31"), ("Reason", "Other")],
    ),
    ("Edit the check of Jan 14, 2025", [("Uncertainty it adds", "12")]),
  )

  one.click(button)
  other = with_hall_probe_extended()
  fill(one, fields)
  expect one.has_text(css("form [role=alert]"), "Another tab has changed")
  expect extension_shown(other) == ["Through Mar 31, 2026", mapping]
}

test "an extension's form doesn't bring back what another tab has deleted" {
  tab = open_tab("/?show=instruments&id=7")
  tab.click("Extend {hall_probe}")
  open_tab("/").click("Start your own")
  fill(tab, [("Extended through", "2027-12-31"), ("Reason", "In a run")])
  expect tab.has_text(css("form [role=alert]"), "Another tab has changed")
  expect saved_lab(tab) == Lab()
}

test "removing an extension doesn't take back a correction that its tab never heard of" {
  tab = with_hall_probe_extended()
  corrected = (saved_text(tab) else "").replace("2026-03-31", "2026-04-30")
  store_text(tab, corrected, is_heard: false)
  tab.click("Remove the extension of {hall_probe}")
  expect saved_text(tab) == corrected
  expect tab.is_visible("Another tab has changed this record.")
}

test "an extension with a long reason and the furthest date fits a phone" {
  tab = open_tab("/?show=instruments&id=7")
  tab.resize(360, 740)
  tab.click("Extend {hall_probe}")
  fill(tab, [("Extended through", "9999-12-31"), ("Reason", "x".repeat(200))])
  expect tab.has_text(css(".ladder"), "Extended on Mar 1, 2027 through Dec 31, 9999")
  expect not tab.overflows_horizontally(css("html"))
  expect tab.bounding_boxes(css(".extension > *")).all(box => box.x + box.width <= 360.0)
}
