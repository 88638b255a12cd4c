import test_tabs { css }
import ../helpers/fixtures { checked, drifted, gauge, lab_from, read_from, standard, transfer }
import ../helpers/steps { open_on }

with test_tabs

// Day 0 is January 1, 1970. The standard's check of the 10th leans on its own use on the 5th. That
// use is in doubt, so nothing clears the transfer standard, on which the readings from the 10th
// rest.
test "each finding has its own count, which goes past the first page, as its download does" {
  var lab = lab_from([
    checked(standard, none, 0, 99),
    checked(transfer, standard, 4, 99),
    checked(standard, transfer, 9, 99),
  ])

  lab.save(:drift(drifted(standard, 19)))
  lab.save(:drift(drifted(transfer, 2)))
  for day in 0..80 { lab.save(:reading(read_from(standard, day))) }
  tab = open_on(lab, address: "/?show=drift")
  expect tab.texts(css(".stats dd")) == ["Jan 1, 1970", "Jan 20, 1970", "None yet"]
  expect tab.texts(css("aside .badge")) == ["80 in doubt", "71 in doubt"]
  expect tab.is_visible("80 readings in doubt") and tab.count(css("article .row-link")) < 80
  tab.click("Download CSV")
  expect tab.downloads()[0].text().trim().lines().size == 1 + 80
}

// The limit is some ten times what this takes. Tracing each reading for each finding runs past it.
test "years of findings don't freeze the screen" {
  set_time_limit(30s)
  var lab = lab_from([])
  for day in 0..800 {
    lab.save(:certificate(checked(standard, none, day, day)))
    lab.save(:certificate(checked(transfer, standard, day, day)))
    lab.save(:certificate(checked(gauge, transfer, day, day)))
    lab.save(:reading(read_from(gauge, day)))
    lab.save(:drift(drifted(transfer, day)))
  }

  tab = open_on(lab, address: "/?show=drift")

  // Each finding puts its own day in doubt, and the day before.
  expect tab.texts(css("aside .badge")) == List<Text>.filled(799, "2 in doubt") + ["1 in doubt"]
}
