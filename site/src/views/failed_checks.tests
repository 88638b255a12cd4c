// A check that found its instrument out of tolerance, followed across the screens.
import test_tabs { BrowserTab, css, open_tab }
import ../helpers/fixtures { check_of }
import ../helpers/steps { add, back_up, fill, listed, open_file, open_lab, results, standings_of }

with test_tabs

const out_of_tolerance = "It was found out of tolerance, and was adjusted"

// VG-214's readings from before and after its check of September 22.
const arc_2: List<Text> = ["Arc 2 beam pipe pressure", "Arc 2 after scrubbing"]

fn tick_september_check(tab: BrowserTab) {
  tab.visit("/?show=instruments&id=13")
  tab.click("Edit the check of Sep 22, 2026")
  tab.click(out_of_tolerance)
  fill(tab, [])
}

test "a check that revealed a drift doesn't clear the readings before it" {
  tab = open_tab("/")
  tick_september_check(tab)
  add(tab, "A finding of drift", [("Instrument", "VG-214"), ("Found on", "2026-09-23")])
  tab.click("Readings")
  expect standings_of(tab, arc_2) == ["In doubt", "In doubt"]
}

fn expect_september_finding(tab: BrowserTab) {
  tab.click("Readings")
  expect standings_of(tab, arc_2) == ["In doubt", "Traceable"]
  tab.click("Drift")
  expect tab.texts(css("aside li small"))
    == ["Found by a check on Sep 22, 2026", "Found on Jun 2, 2026"]
  expect tab.texts(css(".stats dd")) == ["Oct 7, 2025", "Sep 22, 2026", "Sep 22, 2026"]
  expect tab.texts(css("article .row-link")) == ["Arc 2 beam pipe pressure"]
}

test "a check's finding follows it through a reload, a backup, unticking and undo" {
  set_time_limit(120s)
  tab = open_tab("/")
  tick_september_check(tab)
  expect_september_finding(tab)
  tab.reload()
  expect_september_finding(tab)

  back_up(tab)
  tab.click("Close")
  other = open_tab("/", browser: "colleague")
  open_file(other, tab.downloads()[0].body)
  expect_september_finding(other)

  tab.click(css("aside a", showing: "VG-214"))
  expect tab.has_text(css(".note"), "A check found it") and not tab.is_visible("Delete the finding")
  tab.click("Edit the check")
  tab.click(out_of_tolerance)
  fill(tab, [])
  expect tab.texts(css("h1, aside li small")) == ["SRG-2 drifted", "Found on Jun 2, 2026"]
  expect tab.is_visible("Delete the finding")
  tab.click("Readings")
  expect standings_of(tab, arc_2) == ["Traceable", "Traceable"]
  tab.click("Undo")
  expect_september_finding(tab)
}

test "a ticked check is marked among its instrument's, and the next one starts unticked" {
  tab = open_tab("/")
  tick_september_check(tab)
  expect tab.texts(css("td:first-child"))
    == ["Sep 22, 2026 Out of tolerance", "Oct 7, 2025", "Oct 15, 2024"]
  tab.click("Add check")
  expect not tab.is_checked(out_of_tolerance)
  expect tab.has_text(
    css("form"),
    "wasn't adjusted, it has no new certificate, so enter only a finding",
  )
  tab.click("Cancel")
  tab.click("Report drift")
  expect tab.has_text(css("form"), out_of_tolerance)
  tab.click("Cancel")
  tab.click("Found to have drifted on Sep 22, 2026, by a check")
  expect tab.texts(css("h1")) == ["VG-214 drifted"]
}

// The example's first check and its finding both have the id 1.
test "a standard's check can be ticked, and stays apart from a finding of the same id or day" {
  tab = open_tab("/?show=instruments&id=1")
  tab.click("Edit the check of May 15, 2023")
  tab.click(out_of_tolerance)
  fill(tab, [])
  add(tab, "A finding of drift", [("Instrument", "CUR-1"), ("Found on", "2023-05-15")])
  expect tab.count(css("aside li")) == 3
  tab.click("Delete the finding")
  tab.click(css("aside a", showing: "Found by a check on May 15, 2023"))
  expect tab.texts(css("h1, .stats dd"))
    == ["CUR-1 drifted", "None", "May 15, 2023", "May 15, 2023"]
  tab.visit("/?show=drift&id=1")
  expect tab.texts(css("h1")) == ["SRG-2 drifted"]
}

fn open_june_lab(standard_through: Str = "12-31") -> BrowserTab {
  open_lab(
    [
      check_of("S", none, "01-01", "0.3", through: standard_through),
      check_of("G", "S", "01-10", "0.4"),
      check_of("G", "S", "06-10", "0.4", was_out_of_tolerance: true),
    ],
    [("G", "06-09"), ("G", "06-10"), ("G", "06-11")],
  )
}

test "a check's finding moves with its day, and goes when it's deleted" {
  tab = open_june_lab()
  expect results(tab) == ["In doubt, 0.5 %", "In doubt, 0.5 %", "Traceable, 0.5 %"]
  tab.click("Drift")
  tab.click("Edit the check")
  fill(tab, [("Checked on", "2026-06-12")])
  expect tab.texts(css("aside li small")) == ["Found by a check on Jun 12, 2026"]
  expect listed(tab) == ["G 06-09", "G 06-10", "G 06-11"]

  tab.click(css("hgroup .tag"))
  tab.click("Delete the check of Jun 12, 2026")
  tab.click("Drift")
  expect tab.is_visible("Nothing has drifted")
  expect results(tab) == List<Text>.filled(3, "Traceable, 0.5 %")
}

test "a ticked check can be the last good one of a later finding" {
  tab = open_june_lab()
  add(tab, "A finding of drift", [("Instrument", "G"), ("Found on", "2026-06-11")])
  expect tab.texts(css("aside .badge")) == ["2 in doubt", "2 in doubt"]
  expect tab.texts(css(".stats dd")) == ["Jun 10, 2026", "Jun 11, 2026", "None yet"]
  expect listed(tab) == ["G 06-10", "G 06-11"]
  tab.click(css("aside a", showing: "by a check"))
  expect listed(tab) == ["G 06-09", "G 06-10"]
}

test "a ticked check whose chain is broken is still a finding" {
  tab = open_june_lab(standard_through: "05-31")
  expect results(tab) == ["In doubt, 0.5 %", "Broken", "Broken"]
  tab.click("Drift")
  expect tab.texts(css(".stats dd")) == ["Jan 10, 2026", "Jun 10, 2026", "None yet"]
  expect listed(tab) == ["G 06-09", "G 06-10", "G 06-11"]
}
