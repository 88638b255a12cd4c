import test_tabs { css, open_tab }
import ../helpers/steps { add, fill }

with test_tabs

test "a missing check mends a chain only if it was in force on the day" {
  tab = open_tab("/")
  tab.click("Dipole current at flat top")
  tab.click("Enter a missing check")
  expect ["Instrument", "Checked against", "Checked on", "Scale"].map(it => tab.value(it))
    == ["CAL-5", "CUR-1", "", "ppm"]
  fill(tab, [
    ("Checked on", "2025-03-12"),
    ("Valid through", "2025-12-31"),
    ("Uncertainty it adds", "0.4"),
  ])
  expect tab.texts(css(".result .badge")) == ["Broken"]

  tab.click(css(".ladder a", text: "CAL-5"))
  tab.click("Edit the check of Mar 12, 2025")
  fill(tab, [("Checked on", "2025-03-11")])
  expect tab.count(css("tbody tr")) == 4
  tab.back()
  expect tab.texts(css(".result > *")) == ["5400.012 A", "± 0.0129 A (2.39 ppm)", "Traceable"]
}

test "checks that go round in a circle break the chain, and the page says why" {
  tab = open_tab("/")
  add(tab, "A check", [
    ("Instrument", "IG-7"),
    ("Checked against", "VG-214"),
    ("Checked on", "2025-10-07"),
    ("Valid through", "2025-10-07"),
    ("Uncertainty it adds", "1"),
  ])
  expect tab.texts(css(".verdict p")) == [
    "The chain breaks at VG-214, which was used on Oct 7, 2025. The checks of that day go round in a circle, and never reach a standard.",
  ]
}

test "a reading in doubt says why, and leads back to the finding" {
  tab = open_tab("/?show=drift")
  tab.click("RF cavity with beam")
  expect tab.texts(css(".verdict p")) == [
    "The chain relies on SRG-2 as it was on Feb 10, 2026, and the drift found on Jun 2, 2026 puts that day in doubt.",
  ]
  expect tab.texts(css(".ladder .is-in_doubt h3 .tag")) == ["SRG-2", "IG-7", "VG-305"]
  tab.click("the drift found on Jun 2, 2026")
  expect tab.texts(css("h1")) == ["SRG-2 drifted"]
}
