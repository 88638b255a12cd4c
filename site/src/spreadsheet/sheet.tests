import ../helpers/files { three_checks, three_readings }

fn cells_in(text: Str, column: Column) -> List<Text> {
  Sheet.read(text).rows.map(row => "{row.number}: {row.text(column) else "?"}")
}

fn faults_before_parsing(text: Str) -> List<Text> {
  problems = Sheet.read(text).problems catch only { [only] }
  problems.map(it => "{it.row} {it.column}".trim())
}

test "the header tells the kind, in any order or case, and other columns are ignored" {
  checks =
    Sheet.read("Value, UNCERTAINTY ,against,Instrument,valid through,checked ON,Cost,Cost,,\n")
  expect checks.kind == :checks and checks.problems.is_empty() and checks.rows.is_empty()
  expect checks.ignored == ["Value", "Cost", "Cost"]

  readings = Sheet.read("Taken,k,Value,,Instrument,Reading\n1,2,3,4,5,6")
  expect readings.kind == :readings and readings.ignored == ["k", "D (no name)"]
}

test "rows are numbered as in a spreadsheet, with any line ends, and empty ones are left out" {
  text = "\u{feff}\n;;\nReading;Instrument;Taken;Value\n\"Two\nlines\";H\n\n ; ;;\n\"Arc; west\"\n"
  end = each("\n", "\r\n", "\r")
  expect cells_in(text.replace("\n", end), :reading) == ["4: Two{end}lines", "7: Arc; west"]
}

test "a decimal comma is a point only between semicolons, and only in a number" {
  semicolons =
    `"Reading";"Instrument";"Taken";"Value";"Notes, if any"` + "\nArc 2,3;H;;2,50;a,b,c,d,e"
  expect cells_in(semicolons, :value) == ["2: 2.50"]
  expect cells_in(semicolons, :reading) == ["2: Arc 2,3"]
  expect cells_in("Reading,Instrument,Taken,Value\na;b;c;d;e,H,,\"2,50\"", :value) == ["2: 2,50"]
}

test "an optional column that's missing is blank" {
  expect cells_in("Reading,Instrument,Taken,Value\nArc,'007", :unit) == ["2: "]
  expect cells_in("Reading,Instrument,Taken,Value\nArc,'007", :instrument) == ["2: 007"]
}

test faults_before_parsing {
  "Instrument,Against,Checked on,Uncertainty" => ["1 Valid through"]
  "\nReading,Value,value"             => ["2 Instrument", "2 Taken", "2 Value"]
  "Reading,Instrument,Taken,Value\na,H,b,2,5\na,H,b,2,," => ["2 E"]
  "Reading,Instrument,Taken,Value\n\"a\nb\",H\n\"c,H" => ["3"]
  ""                                  => ["1"]
  "Reading\tInstrument\tTaken\tValue" => ["1"]
  "Reading,Instrument,Taken,Value,Against,Checked on,Valid through,Uncertainty" => ["1"]
}

test "the order of dates is needed if any date cell leaves it open" {
  expect Sheet.read(three_readings).needs_order() and not Sheet.read(three_checks).needs_order()
  expect Sheet.read(three_checks.replace("2026-12-31", "31/12/2026")).needs_order()
  expect not Sheet.read(three_checks.replace("800", "31/12/2026")).needs_order()
}
