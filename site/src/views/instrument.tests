// In a page test, today is March 1, 2027.
import test_tabs { css, in_row, open_tab }
import ../helpers/steps { add, fill }

with test_tabs

test "an instrument's sheet has its certificates, and today's chain" {
  tab = open_tab("/?show=instruments")
  tab.click("DCCT-R")
  expect tab.texts(css("td")).filter(it => it != "").chunks(6).map(row => row.join(" | ")) == [
    "Apr 27, 2026 | Apr 26, 2027 | Extend | CAL-5 | 1.1 ppm | Traceable",
    "Mar 11, 2025 | May 10, 2026 | Extend | CAL-5 | 1.2 ppm | Broken",
    "Apr 9, 2024 | Apr 8, 2025 | Extend | CAL-5 | 1.2 ppm | Traceable",
  ]
  expect tab.is_visible("The chain on Mar 1, 2027")
  expect tab.texts(css(".total")) == ["± 0.3 ppm", "± 0.584 ppm", "± 1.25 ppm"]
}

test "correcting the first of two checks on one day leaves the second in use" {
  tab = open_tab("/")
  tab.click("Start your own")
  add(tab, "An instrument", [("Tag", "KG-1")])
  tab.click("Add check")
  tab.click("It was certified as a reference standard")
  fill(tab, [("Valid through", "2027-12-31"), ("Uncertainty it adds", "1")])
  tab.click("Add check")
  fill(tab, [("Valid through", "2027-06-30"), ("Uncertainty it adds", "2")])
  tab.click(in_row("1 %", "Edit the check of Mar 1, 2027"))
  fill(tab, [("Uncertainty it adds", "3")])
  tab.reload()
  expect tab.texts(css(".total")) == ["± 2 %"]
  tab.click(in_row("2 %", "Delete the check of Mar 1, 2027"))
  expect tab.texts(css(".total")) == ["± 3 %"]
}
