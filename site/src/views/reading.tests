import test_tabs { css, open_tab }
import ../helpers/steps { fill }

with test_tabs

test "each hop shows the certificate of its own day, and the total so far" {
  tab = open_tab("/")
  expect tab.texts(css(".result > *")) == ["3.2e-9 mbar", "± 2.72e-10 mbar (8.5 %)", "Traceable"]
  expect tab.texts(css(".ladder .tag")) == ["SE-1", "SRG-2", "IG-7", "VG-214"]
  expect tab.texts(css(".story")) == [
    "Used on Aug 27, 2024. Certified as a reference standard on May 2, 2023, valid through May 1, 2025.",
    "Used on Feb 25, 2025. Checked against SE-1 on Aug 27, 2024, valid through Aug 26, 2025.",
    "Used on Oct 7, 2025. Checked against SRG-2 on Feb 25, 2025, valid through Feb 24, 2026.",
    "Used on May 12, 2026. Checked against IG-7 on Oct 7, 2025, valid through Oct 6, 2026.",
  ]
  expect tab.texts(css(".adds"))
    == ["adds 0.3 %", "adds 0.4 %", "adds 1.2 %", "adds 8.4 %", "adds 0 %"]
  expect tab.texts(css(".total")) == ["± 0.3 %", "± 0.5 %", "± 1.3 %", "± 8.5 %", "± 8.5 %"]
}

test "a broken chain says where, and gives no combined uncertainty" {
  tab = open_tab("/")
  tab.click("Dipole current at flat top")
  expect tab.texts(css(".result > *")) == ["5400.012 A", "± unknown", "Broken"]
  expect tab.texts(css(".ladder .tag")) == ["CAL-5", "DCCT-R", "DCCT-12"]
  expect tab.texts(css(".story"))[0]
    == "Used on Mar 11, 2025. Its certificate had expired on Jan 21, 2025."
  expect tab.count(css(".total")) == 0
  tab.click("Septum stray field")
  expect tab.texts(css(".story")) == ["Used on Jan 27, 2026. It had never been checked."]
}

test "a traceable reading names its standard, and each bar is its share of the total" {
  tab = open_tab("/")
  expect tab.texts(css(".verdict")) == [
    "The chain reaches the reference standard SE-1 as it was on Aug 27, 2024, through 4 certificates.",
  ]
  expect tab.attribute(css(".ladder li:nth-child(3) .meter div"), "style")?.contains("15.3%")
    == true
}

test "a reading whose date is corrected is traced afresh" {
  tab = open_tab("/")
  tab.type("Day of use", "20000")
  tab.click("Edit Arc 2 beam pipe pressure")
  fill(tab, [("Taken on", "2025-09-01")])
  expect tab.texts(css(".result .badge")) == ["Broken"]
  expect tab.is_visible("The chain on Sep 1, 2025") and tab.count(css("aside .row-link")) == 15
}
