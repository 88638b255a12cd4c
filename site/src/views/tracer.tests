import test_tabs { BrowserTab, css, open_tab }

with test_tabs

fn slide_to(tab: BrowserTab, day: Str) {
  tab.type("Day of use", "{Date.parse(day)?.day_number() else panic("that's a date")}")
}

fn line_of(tab: BrowserTab, selector: Str) -> Text {
  ["x1", "y1", "x2", "y2"].map(name => tab.attribute(css(selector), name) else "").join(" ")
}

fn span_of(tab: BrowserTab, selector: Str) -> List<Text> {
  ["x", "width"].map(name => tab.attribute(css(selector), name) else "")
}

// The checks span the 1,239 days from 2023-05-02, and each margin is 88, so the axis has 1,415. The
// reading is on day 1,194, and the checks above it are on days 977, 753, 571 and 88.
test "the stairs climb through the days of the chain's checks" {
  tab = open_tab("/")
  expect tab.texts(css(".lanes .tag")) == ["SE-1", "SRG-2", "IG-7", "VG-214"]
  expect List.filled_by(7, i => line_of(tab, ".stairs line:nth-of-type({i + 1})")) == [
    "84.38% 196 69.05% 196",
    "69.05% 196 69.05% 140",
    "69.05% 140 53.22% 140",
    "53.22% 140 53.22% 84",
    "53.22% 84 40.35% 84",
    "40.35% 84 40.35% 28",
    "40.35% 28 6.22% 28",
  ]
  expect line_of(tab, ".stem") == "84.38% 196 84.38% 252"
  expect tab.texts(css(".stairs text")) == ["Oct 7, 2025", "Feb 25, 2025", "Aug 27, 2024"]
  expect ["used", "unused", "too_late"].map(part => tab.count(css(".part-{part}"))) == [4, 3, 6]

  // SRG-2 is in doubt for the 300 days from day 928.
  expect ["x", "width"].map(name => tab.attribute(css(".spell"), name) else "")
    == ["65.55%", "21.2%"]
}

test "another day takes another chain, and leaves the reading as it was" {
  tab = open_tab("/")
  slide_to(tab, "2026-09-22")
  expect tab.texts(css(".what-if > *"))
    == ["If it were read on Sep 22, 2026:", "Traceable", "± 7.15 %"]
  expect tab.texts(css(".stairs text")) == ["Sep 22, 2026", "Jul 7, 2026", "Jun 15, 2026"]
  expect tab.is_visible("The chain on Sep 22, 2026") and tab.count(css(".part-too_late")) == 0
  expect tab.texts(css(".result > *")) == ["3.2e-9 mbar", "± 2.72e-10 mbar (8.5 %)", "Traceable"]
  tab.click("Back to May 12, 2026")
  expect tab.is_visible("The chain on May 12, 2026") and tab.count(css(".what-if")) == 0
}

test "the chain breaks on the day after a certificate expires" {
  tab = open_tab("/")
  expect tab.count(css(".track.is-broken")) == 2
  slide_to(tab, "2025-08-14")
  expect tab.texts(css(".what-if .badge")) == ["Traceable"] and tab.count(css(".gap")) == 0
  slide_to(tab, "2025-08-15")
  expect tab.texts(css(".what-if .badge")) == ["Broken"] and tab.count(css(".gap")) == 1
}

test "a day that was tried doesn't carry over to the next reading" {
  tab = open_tab("/")
  slide_to(tab, "2025-08-15")
  tab.click("Arc 2 after scrubbing")
  expect tab.is_visible("The chain on Dec 8, 2026")
}

// VG-214 has no certificate for the 53 days from day 924, and then the one that's used for 350.
test "the bars and the slider's track cover the right days" {
  tab = open_tab("/")
  expect span_of(tab, ".part-used[y='185']") == ["69.01%", "24.74%"]
  expect span_of(tab, ".is-traceable + .track.is-broken") == ["65.27%", "3.74%"]
}

test "the legend explains the gray bars and the slider's colors, even while another day is tried" {
  tab = open_tab("/")
  slide_to(tab, each("2026-05-12", "2025-08-15"))
  expect tab.texts(css(".legend li:has(.unused)")) == ["Certificate not used"]
  expect ["traceable", "in_doubt", "broken"].flat_map(
    name => tab.texts(css(".legend li:has(.slider.is-{name})"))
  ) == ["Traceable", "In doubt", "Broken"]
}
