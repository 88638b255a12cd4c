import test_tabs { css, open_tab }
import ./helpers/steps { rows_of }
import ./rules/audit { Audit, Standing }

test "the example has readings of every standing" {
  audit = Audit(laboratory())
  standings = audit.lab.readings.map(it => audit.standing(audit.chain(it.use())))
  expect Standing.all.map(wanted => standings.count(it => it == wanted)) == [8, 4, 3]
}

test "the example in README.md runs as it's shown" with test_tabs {
  tab = open_tab("/")
  tab.click("Undulator peak field")
  expect tab.texts(css(".result > *")) == ["0.8621 T", "± 6.92e-5 T (80.2 ppm)", "Traceable"]
  expect rows_of(tab, ".ladder .tag, .ladder .adds, .ladder .total", 3)[..3] == [
    "RB-1 | adds 0.01 ppm | ± 0.01 ppm",
    "NMR-3 | adds 5 ppm | ± 5.01 ppm",
    "HP-9 | adds 80 ppm | ± 80.2 ppm",
  ]
  expect tab.texts(css(".story")) == [
    "Used on May 21, 2024. Certified as a reference standard on Nov 2, 2023, valid through Nov 1, 2027.",
    "Used on Jan 14, 2025. Checked against RB-1 on May 21, 2024, valid through May 20, 2026.",
    "Used on Sep 2, 2025. Checked against NMR-3 on Jan 14, 2025, valid through Jan 13, 2026.",
  ]

  steps.add(tab, "A finding of drift", [("Instrument", "NMR-3"), ("Found on", "2025-02-01")])
  expect tab.texts(css(".stats dd")) == ["May 21, 2024", "Feb 1, 2025", "May 11, 2026"]
  expect rows_of(tab, "article .row-link, article td:last-child", 2)
    == ["Spectrometer field | Read from it directly", "Undulator peak field | NMR-3 → HP-9"]
  tab.click("Undulator peak field")
  expect tab.texts(css(".result > *")) == ["0.8621 T", "± 6.92e-5 T (80.2 ppm)", "In doubt"]

  tab.click("Undo")
  tab.click("Start your own")
  expect tab.is_visible("Nothing to trace yet")
}
