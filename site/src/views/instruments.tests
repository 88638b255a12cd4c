// In a page test, today is March 1, 2027.
import test_tabs { css, open_tab }
import ../helpers/steps { rows_of }

with test_tabs

test "the overview counts the instruments as they stand today" {
  tab = open_tab("/?show=instruments")

  // VG-305 is in doubt, both Hall probes are broken, and VG-305, CAL-5 and DCCT-R are due.
  expect tab.texts(css(".stats dd")) == ["10", "1", "2", "3"]
  expect tab.texts(css(".lanes .tag")).join(" ")
    == "CUR-1 CAL-5 DCCT-R DCCT-12 RB-1 NMR-3 HP-9 HP-10 SE-1 SRG-2 IG-7 VG-305 VG-214"
  expect tab.count(css(".bar")) == 30 and tab.count(css(".bar.is-broken")) == 2
}

test "the table has what's due soonest first" {
  tab = open_tab("/?show=instruments")
  tab.click("Table")
  rows = rows_of(tab, "td", 5)
  expect rows[..2] == [
    "VG-305 | Ion gauge, RF cavity | Mar 23, 2027 | ± 4.75 % | In doubt",
    "CAL-5 | Current calibrator | Mar 29, 2027 | ± 0.584 ppm | Traceable",
  ]
  expect rows.last() == "HP-10 | Hall probe, on loan | None in force | Unknown | Broken"
}

// The axis has 1,597 days. VG-305's doubtful check is on day 1,156, and today is day 1,498.
test "the timeline joins each check to what it was made against" {
  tab = open_tab("/?show=instruments")
  link = css(".links .is-in_doubt line[y1='644']")
  expect tab.count(css(".links line")) == 25
  expect ["x1", "y2"].map(name => tab.attribute(link, name) else "") == ["72.39%", "588"]
  expect tab.attribute(css("line.today"), "x1") == "93.8%"
}

// VG-214 has three checks, and IG-7 and SRG-2 have four each.
test "a search keeps the matches and the instruments above them, with their lines" {
  tab = open_tab("/?show=instruments")
  tab.type("Search the timeline", each("cold", " vg-21 "))
  expect tab.texts(css(".lanes .tag")) == ["SE-1", "SRG-2", "IG-7", "VG-214"]
  expect tab.count(css(".links line")) == 11 and tab.count(css(".bar")) == 13
  tab.click("IG-7")
  tab.back()
  expect tab.count(css(".lanes .tag")) == 4
}

test "a search that finds nothing says so, and can be cleared" {
  tab = open_tab("/?show=instruments")
  tab.type("Search the timeline", "voltmeter")
  expect tab.is_visible("No instrument has that in its tag or description.")
  expect tab.count(css(".lanes .tag")) == 0
  tab.type("Search the timeline", "")
  expect tab.count(css(".lanes .tag")) == 13
}
