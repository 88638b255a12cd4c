import test_tabs { css, open_tab }
import ../helpers/fixtures { check_of, checked, drifted }
import ../helpers/steps { add, fill, listed, open_lab, result_of, results, rows_of }

with test_tabs

test "a drift lists the readings that rest on it, and not just those of the same dates" {
  tab = open_tab("/")
  tab.click("Drift")
  expect tab.texts(css(".stats dd")) == ["Aug 19, 2025", "Jun 2, 2026", "Jun 15, 2026"]
  expect tab.is_visible("4 readings in doubt") and tab.is_visible("4 in doubt")
  expect rows_of(tab, "article td", 4) == [
    "Outgassing test chamber | 2.75e-5 mbar | Nov 25, 2025 | Read from it directly",
    "Collimator bake-out | 6.4e-8 mbar | Apr 14, 2026 | SRG-2 → IG-7",
    "RF cavity conditioning | 1.6e-8 mbar | Aug 11, 2026 | SRG-2 → IG-7 → VG-305",
    "RF cavity with beam | 9.1e-10 mbar | Nov 18, 2026 | SRG-2 → IG-7 → VG-305",
  ]
}

test "each reading in doubt is a dot in its instrument's lane" {
  tab = open_tab("/?show=drift")
  expect tab.texts(css(".lanes .tag")) == ["SE-1", "SRG-2", "IG-7", "VG-305"]
  expect tab.count(css("circle.reading")) == 4 and tab.count(css(".stairs")) == 3
  expect tab.count(css(".bar.is-in_doubt")) == 2

  // It's on day 1,170 of the axis's 1,480.
  dot = css("[aria-label='Trace Collimator bake-out'] circle")
  expect tab.attribute(dot, "cx") == "79.05%" and tab.attribute(dot, "cy") == "140"
  expect tab.bounding_box(dot).width >= 14.0
  tab.click("Trace Collimator bake-out")
  expect tab.texts(css("h1")) == ["Collimator bake-out"]
}

test "the readings in doubt can be taken away as a spreadsheet" {
  tab = open_tab("/?show=drift")
  tab.click("Download CSV")
  file = tab.downloads()[0]
  lines = file.body.utf8_lossy().trim().lines()
  expect file.name == "in-doubt-SRG-2-2026-06-02.csv" and lines.size == 5
  expect lines[2] == "Collimator bake-out,6.4e-8,mbar,IG-7,2026-04-14,SRG-2 → IG-7"
}

// A spreadsheet leaves a cell alone if it starts with an apostrophe.
test "a tag that looks like a number or a date isn't turned into one by a spreadsheet" {
  tag = each("007", "1E5", "3-4")
  tab = open_tab("/?show=instruments&id=11")
  tab.click("Edit IG-7")
  fill(tab, [("Tag", tag)])
  tab.click("Drift")
  tab.click("Download CSV")
  expect csv.rows(tab.downloads()[0].text(), ',')[2]
    == ["Collimator bake-out", "6.4e-8", "mbar", "'{tag}", "2026-04-14", "SRG-2 → {tag}"]
}

fn rechecked_for_a_month() -> List<Certificate> {
  [
    check_of("S", none, "01-01", "0.3"),
    check_of("G", "S", "01-10", "0.4"),
    check_of("G", "S", "03-05", "0.4", through: "04-04"),
  ]
}

test "a certificate from before a drift doesn't vouch for the gauge again" {
  tab = open_lab(rechecked_for_a_month(), [("G", "04-04"), ("G", "04-05")])
  expect results(tab) == ["Traceable, 0.5 %", "Traceable, 0.5 %"]
  add(tab, "A finding of drift", [("Instrument", "G"), ("Found on", "2026-03-01")])
  expect tab.texts(css(".stats dd")) == ["Jan 10, 2026", "Mar 1, 2026", "Mar 5, 2026"]
  expect listed(tab) == ["G 04-05"] and tab.texts(css("aside .badge")) == ["1 in doubt"]
  expect tab.texts(css("article .alert")) == [
    "A certificate from before the drift can't vouch for the instrument again. So the doubt comes back after the next good check, whenever one of these is in use: Jan 10, 2026.",
  ]

  expect results(tab) == ["Traceable, 0.5 %", "In doubt, 0.5 %"]
  expect tab.texts(css(".verdict p")) == [
    "The chain relies on G as it was on Apr 5, 2026, and the drift found on Mar 1, 2026 puts that day in doubt. The certificate in use, of Jan 10, 2026, is from before that drift.",
  ]
  expect tab.texts(css(".story")).last()
    == "Used on Apr 5, 2026, when it may have drifted. Checked against S on Jan 10, 2026, valid through Dec 31, 2026."
}

test "the doubt from an old certificate spreads downward, and outlasts the next check" {
  tab = open_lab(
    rechecked_for_a_month()
      + [check_of("H", "G", "05-01", "1.2"), check_of("G", "S", "06-01", "0.4")],
    [("G", "05-31"), ("G", "06-01"), ("H", "07-01")],
  )

  add(tab, "A finding of drift", [("Instrument", "G"), ("Found on", "2026-03-01")])
  expect listed(tab) == ["G 05-31", "H 07-01"]
  expect tab.texts(css("article td:last-child")) == ["Read from it directly", "G → H"]
  expect tab.count(css(".spell")) == 2 and tab.count(css(".bar.is-in_doubt")) == 1
  expect results(tab) == ["In doubt, 0.5 %", "Traceable, 0.5 %", "In doubt, 1.3 %"]
  expect tab.has_text(css(".verdict"), "G as it was on May 1, 2026")
  expect tab.has_text(css(".verdict"), "The certificate in use, of Jan 10, 2026,")
}

test "an instrument doesn't vouch for itself" {
  tab = open_lab(
    [
      check_of("X", none, "01-01", "0.3"),
      check_of("Y", "X", "01-05", "0.4"),
      check_of("X", "Y", "01-10", "1.2"),
    ],
    [("X", "01-03"), ("Y", "01-07"), ("X", "01-12")],
  )

  expect results(tab) == ["Traceable, 0.3 %", "Traceable, 0.5 %", "Traceable, 1.3 %"]
  tab.click(css("hgroup .tag"))
  expect tab.texts(css("td .badge")) == ["Traceable", "Traceable"]

  add(tab, "A finding of drift", [("Instrument", "X"), ("Found on", "2026-01-20")])
  expect tab.texts(css(".stats dd")) == ["Jan 1, 2026", "Jan 20, 2026", "None yet"]
  expect tab.texts(css("article .alert")) == [
    "A check isn't good if the chain above it passes through the instrument being checked. That rules out: Jan 10, 2026.",
  ]
  expect listed(tab) == ["X 01-03", "Y 01-07", "X 01-12"]
  expect results(tab) == ["In doubt, 0.3 %", "In doubt, 0.5 %", "In doubt, 1.3 %"]
}

// HP-9 was checked against NMR-3 during the doubt, but that certificate had expired by the reading.
test "a reading whose chain breaks below the drift isn't in its list" {
  tab = open_tab("/")
  add(tab, "A finding of drift", [("Instrument", "NMR-3"), ("Found on", "2025-02-01")])
  expect tab.texts(css(".stats dd")) == ["May 21, 2024", "Feb 1, 2025", "May 11, 2026"]
  expect listed(tab) == ["Spectrometer field", "Undulator peak field"]
  expect result_of(tab, "Kicker fringe field") == "Broken"
  expect tab.texts(css(".verdict p")) == [
    "The chain breaks at HP-9, which was used on Mar 17, 2026. Its certificate had expired on Jan 13, 2026.",
  ]
}

test "a drift reaches back past a check that another drift had spoiled" {
  tab = open_tab("/")
  add(tab, "A finding of drift", [("Instrument", "VG-305"), ("Found on", "2026-09-01")])
  expect tab.texts(css(".stats dd")) == ["Apr 8, 2025", "Sep 1, 2026", "None yet"]
  expect tab.has_text(css("article .alert"), "That rules out: Mar 24, 2026.")
  expect tab.texts(css("article .row-link"))
    == ["RF cavity before venting", "RF cavity conditioning", "RF cavity with beam"]
}
