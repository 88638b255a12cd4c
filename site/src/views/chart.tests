import test_tabs { BrowserTab, css }
import ../helpers/fixtures { checked, drifted, lab_from, read_from, standard }
import ../helpers/steps { open_on }
import ../rules/lab { Lab }
import ../rules/records { Instrument, Reading, ReadingId }

with test_tabs

// Each instrument but the first is checked against the one before it, and has a reading. The first
// has drifted.
fn open_lanes(count: Int, address: Str) -> BrowserTab {
  var lab = Lab()
  for i in 0..count {
    id = InstrumentId(i)
    lab.save(:instrument(Instrument { id, tag: "I-{i}", name: "" }))
    lab.save(:certificate(checked(id, if i > 0 { InstrumentId(i - 1) } else { none }, i, 99)))
    lab.save(:reading(Reading { ..read_from(id, 50), id: ReadingId(i) }))
  }

  lab.save(:drift(drifted(standard, 60)))
  open_on(lab, address: address)
}

const note = "Beyond 20 instruments, the lines between them are left out."

test "beyond 20 lanes, the timeline keeps its checks, but not the lines between them" {
  (lanes, lines) = each((20, 19), (21, 0))
  tab = open_lanes(lanes, "/?show=instruments")
  expect tab.count(css(".links line")) == lines and tab.count(css(".links .check")) == lanes
  expect tab.count(css(".links .dot")) == lines + 1 and tab.is_visible(note) == (lines == 0)
}

// Each lane has a hop for its reading, and each but the last has one for the check below it. A hop
// has a line along its lane, and each but the top lane's two can have a line upward.
test "beyond 20 lanes, a drift's chart keeps only the lines along them" {
  (lanes, along, upward) = each((20, 39, 37), (21, 41, 0))
  tab = open_lanes(lanes, "/?show=drift")
  expect tab.count(css(".stairs line")) == along + upward
  expect tab.count(css("circle.reading")) == lanes and tab.is_visible(note) == (upward == 0)
}

// A standard is certified, and then each day the next instrument in a ring is checked against the
// one before it, and read. So the chains have 2, 3, 4 and so on hops, but between them there are
// just two for each day: the reading's own use, and the use that its instrument was checked
// against.
test "what a screen draws grows with the records, and not with all their chains' lengths" {
  (size, days) = (each(2, 4), each(2, 30))
  var lab = lab_from([checked(standard, none, 0, 99)])
  lab.save(:drift(drifted(standard, 60)))
  for day in 1..=days {
    id = InstrumentId(day % size)
    lab.save(:certificate(checked(id, InstrumentId((day - 1) % size), day, 99)))
    lab.save(:reading(read_from(id, day)))
  }

  tab = open_on(lab, address: "/?show=drift")
  expect tab.count(css("circle.reading")) == days and tab.count(css(".stairs .check")) == 2 * days
  for screen in ["readings", "instruments", "drift"] {
    tab.visit("/?show={screen}")
    expect tab.count(css(".chart line, .chart circle, .chart rect")) <= 30 + 10 * days
  }
}

test "one reading's chain keeps all its lines, however long it is" {
  expect open_lanes(21, "/").count(css(".stairs line")) == 21 + 20
}

test "a drift's list begins on the first screen, however tall its chart is" {
  tab = open_lanes(each(12, 38), "/?show=drift")
  tab.resize(1360, 900)
  first = tab.bounding_boxes(css("article tbody tr"))[0]
  expect first.y + first.height <= 900.0
}

test "a search that leaves few lanes brings their lines back" {
  tab = open_lanes(21, "/?show=instruments")
  tab.type("Search the timeline", "I-5")
  expect tab.count(css(".links line")) == 5 and not tab.is_visible(note)
}
