import json
import test_tabs { css, open_blank_tab, open_tab }
import ./example
import ./helpers/fixtures {
  FewDays, FewInstruments, Sketch, certificates_from, gauge, lab_from, read_from,
}
import ./helpers/steps { open_on, store_text }

with test_tabs

test "every screen fits a phone" {
  tab = open_blank_tab()
  tab.resize(360, 740)
  for address in ["/", "/?show=instruments", "/?show=instruments&id=3", "/?show=drift"] {
    tab.visit(address)
    expect not tab.overflows_horizontally(css("html"))
  }
}

test "long words and numbers don't push a screen off a phone" {
  var text = json.encode(example.laboratory())
  for word in ["SRG-2", "VG-214", "DCCT-R", "CAL-5", "gauge", "pressure", "mbar", "corroded"] {
    text = text.replace(word, word + "x".repeat(60))
  }

  tab = open_tab("/")
  store_text(tab, text.replace("3.2e-9", "3.{"2".repeat(60)}"))
  tab.resize(360, 740)
  for query in ["", "id=2", "id=13", "show=instruments", "show=instruments&id=10", "show=drift"] {
    tab.visit("/?{query}")
    expect (query, tab.overflows_horizontally(css("html"))) == (query, false)
  }
}

test "any records can be drawn, however tangled" (
  sketches: List<Sketch>,
  findings: List<(FewInstruments, FewDays)>,
  taken_on: FewDays,
) {
  set_time_limit(120s)
  var lab = lab_from(certificates_from(sketches), findings)
  lab.save(:reading(read_from(gauge, taken_on)))
  tab = open_on(lab)
  expect tab.texts(css("h1")) == ["Pressure"]
  is_broken = tab.texts(css(".result .badge")) == ["Broken"]
  expect tab.count(css(".stairs .gap")) == Int(is_broken)
  expect tab.count(css(".stairs .dot")) == Int(not is_broken)
  expect (tab.count(css(".total")) == 0) == is_broken
}

test "clicking and typing at random breaks nothing" {
  set_time_limit(120s)
  open_tab(each("/", "/?show=instruments&id=11", "/?show=drift")).run_random_steps(60)
}
