import test_tabs { css, open_tab }

with test_tabs

test "the list has every reading, newest first, with its standing" {
  tab = open_tab("/")
  expect tab.texts(css("aside td small"))[..3]
    == ["VG-214 · Dec 8, 2026", "VG-305 · Nov 18, 2026", "DCCT-12 · Oct 13, 2026"]
  expect tab.texts(css("aside td .badge")).map(label => label.first_bytes(1)).join("")
    == "TITITIBTBIBTTTT"
}

test "a reading is found by its instrument, and opened" {
  tab = open_tab("/")
  tab.type(css("aside input[type=search]"), "nmr")
  expect tab.texts(css("aside .row-link")) == ["Spectrometer field"]
  tab.click("Spectrometer field")
  expect tab.texts(css(".result > *")) == ["1.402317 T", "± 7.02e-6 T (5.01 ppm)", "Traceable"]
  tab.back()
  expect tab.texts(css("h1")) == ["Arc 2 beam pipe pressure"]
}

test "a link to a reading that isn't there says so" {
  expect open_tab("/?show=readings&id=999").is_visible("No such reading")
}

test "the list can be narrowed to the broken readings" {
  tab = open_tab("/")
  tab.click("Filter by Standing")
  tab.click(css("label:nth-of-type(3) input[type=checkbox]"))
  expect tab.texts(css("aside .row-link"))
    == ["Kicker fringe field", "Septum stray field", "Dipole current at flat top"]
}
