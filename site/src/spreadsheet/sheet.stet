// Splits a CSV file into rows, and finds its kind and its columns from its header.
import csv
import unicode

pub table Column   | label: Str         | is_number: Bool {
  reading          | "Reading"          | false
  instrument       | "Instrument"       | false
  against          | "Against"          | false
  checked_on       | "Checked on"       | false
  valid_through    | "Valid through"    | false
  taken            | "Taken"            | false
  value            | "Value"            | true
  unit             | "Unit"             | false
  uncertainty      | "Uncertainty"      | true
  k                | "k"                | true
  out_of_tolerance | "Out of tolerance" | false
  description      | "Description"      | false
}

pub type Kind = checks | readings

pub fn Kind.required(self) -> List<Column> {
  match self {
    :checks => [:instrument, :against, :checked_on, :valid_through, :uncertainty]
    :readings => [:reading, :instrument, :taken, :value]
  }
}

pub fn Kind.optional(self) -> List<Column> {
  match self {
    :checks => [:k, :out_of_tolerance, :description]
    :readings => [:unit, :uncertainty]
  }
}

fn Kind.has(self, column: Column) -> Bool { @required().has(column) or @optional().has(column) }

// Whether a column of this name may have been meant as this optional one. Ignoring it would then
// turn a failed check into a pass, or understate a reading's uncertainty.
fn Column.may_be_meant_by(self, name: Str) -> Bool {
  match self {
    :out_of_tolerance => unicode.fold_simple(name).contains("tolerance")
    :uncertainty => unicode.fold_simple(name).contains("uncertainty")
    else => false
  }
}

// `row` is as a spreadsheet numbers it. `column` is empty if no one column is at fault.
pub data Problem { row: Int, column: Text, reason: Text }

// `cells` has every column of the sheet's kind, apart from one that the sheet has a problem with,
// in the header or in this row.
pub data Row { number: Int, cells: Map<Column, Text> }

pub data Sheet {
  kind: Kind,
  named: List<Column>,
  ignored: List<Text>,
  rows: List<Row>,
  problems: List<Problem>,
}

// A row of the file that isn't empty, with its cells trimmed.
data Line { number: Int, cells: List<Text> }

// Fails with a Problem if the file's cells or its kind can't be told.
pub fn Sheet.read(text: Str) -> Sheet {
  separator: csv.Separator = if names_known(text, ';') > names_known(text, ',') { ';' } else { ',' }
  var reader = csv.reader(csv.repair(text, separator), separator)
  header = next_line(edit reader) else Line { number: 1, cells: [] }
  var lines = List<Line>()
  while next_line(edit reader) is some(line) { lines.push(line) }

  columns = header.cells.map(name => column_named(name))
  named = columns.filter_map(it => it)
  kind = kind_of(named) else fail Problem {
    row: header.number,
    column: "",
    reason: "The header has to name the columns of just one kind, between commas or semicolons. Checks need {labels(Kind.checks.required())}. Readings need {labels(Kind.readings.required())}.",
  }

  var problems = List<Problem>(), places = Map<Column, Size?>()
  for column in kind.required() + kind.optional() {
    if named.count(it => it == column) > 1 {
      problems.push(column.problem(header.number, "More than one column has this name."))
    } else if kind.required().has(column) and not named.has(column) {
      problems.push(column.problem(header.number, "A file of {kind.name} needs this column."))
    } else if not named.has(column) and header.cells.any(name => column.may_be_meant_by(name)) {
      reason = "The file has no “{column.label}” column. Rename this one if that's what it holds, or else add the missing column."
      for name in header.cells.filter(it => column.may_be_meant_by(it)) {
        problems.push(Problem { row: header.number, column: name, reason })
      }
    } else {
      places[column] = columns.find(column)
    }
  }

  rows = lines.map(line => line.row(places, edit problems, has_decimal_comma: separator == ';'))
  Sheet {
    kind,
    named,
    ignored: ignored_names(kind, header, lines),
    rows,
    problems: problems + lines.filter_map(line => line.overrun(header.cells.size)),
  }
}

pub fn Column.problem(self, row: Int, reason: Str) -> Problem {
  Problem { row, column: @label, reason }
}

pub fn labels(columns: [Column]) -> Text { columns.map(it => it.label).join(", ") }

fn next_line(edit reader: csv.Reader) -> Line? {
  loop {
    has_row = reader.next() catch e {
      fail Problem {
        row: reader.row_number,
        column: "",
        reason: "The file can't be read from here on, since {e.kind.message()}.",
      }
    }

    if not has_row { return none }

    // A drift's list is downloaded with an apostrophe before a cell such as 007.
    cells: List<Text> = reader.row.map(cell => unicode.trim(csv.unescape_formula(cell)))
    if cells.any(cell => not cell.is_empty()) { return Line { number: reader.row_number, cells } }
  }
}

// How many columns the header names, if this is its separator.
fn names_known(text: Str, separator: csv.Separator) -> Int {
  var reader = csv.reader(csv.repair(text, separator), separator)
  header = next_line(edit reader) catch _ { none }
  header?.cells.count(name => column_named(name) is not none) else 0
}

fn column_named(name: Str) -> Column? {
  Column.all.first_where(it => it.label.equals_no_case_ascii(name))
}

// A register of checks may have a Value column too, so this goes by which kind has more of the
// columns that it alone needs.
fn kind_of(named: [Column]) -> Kind? {
  checks = Kind.checks.required().count(it => named.has(it) and not Kind.readings.has(it))
  readings = Kind.readings.required().count(it => named.has(it) and not Kind.checks.has(it))
  if checks > readings { Kind.checks } else if readings > checks { Kind.readings } else { none }
}

fn ignored_names(kind: Kind, header: Line, lines: [Line]) -> List<Text> {
  var names = List<Text>()
  for place, name in header.cells {
    if column_named(name) is some(column) and kind.has(column) { continue }
    if not name.is_empty() {
      names.push(name)
    } else if lines.any(line => not line.cell(place).is_empty()) {
      names.push("{letters(place)} (no name)")
    }
  }

  names
}

// A row may leave off its last cells.
fn Line.cell(self, place: Size) -> Str { @cells.get(place) else "" }

fn Line.row(
  self,
  places: Map<Column, Size?>,
  edit problems: List<Problem>,
  has_decimal_comma: Bool,
) -> Row {
  var cells = Map<Column, Text>()
  for column, place in places {
    cell = if place is some(at) { @cell(at) } else { "" }
    if has_decimal_comma
        and column is :value | :uncertainty
        and ambiguous_number(cell) is some(number) {
      problems.push(
        column.problem(
          @number,
          "{number} could be read in two ways. Write {number.replace(".", "")} if its point separates thousands, or {number.replace(".", ",")} if it's a decimal point.",
        )
      )
      continue
    }

    cells[column] = if column.is_number and has_decimal_comma {
      cell.replace(",", ".")
    } else {
      cell
    }
  }

  Row { number: @number, cells }
}

// Returns the number that the cell begins with, if its point could be separating thousands, as that
// of 1.200 does where the decimal mark is a comma.
fn ambiguous_number(cell: Str) -> Str? {
  (number, _) =
    unicode.split_prefix_where(cell, c => c is '0'..='9' | '+' | '-' | '.' | ',' | 'e' | 'E')
  unsigned = number.strip_prefix("-") else number.strip_prefix("+") else number
  (before, some(after)) = unsigned.cut('.') else return none
  is_grouped = 1 <= before.size <= 3 and not before.starts_with("0") and after.size == 3
  if is_grouped and "{before}{after}".parse_digits(10) is not none { number } else { none }
}

// Between commas, a value of 2,5 would otherwise be read as 2.
fn Line.overrun(self, width: Size) -> Problem? {
  place = try @cells.find_last_where(cell => not cell.is_empty())
  if place < width { return none }
  Problem {
    row: @number,
    column: letters(place),
    reason: "The header ends before this column. A cell may have been split in two.",
  }
}

// A spreadsheet's name for a column: A for 0, Z for 25, and then AA.
fn letters(place: Int) -> Text {
  last = "{Char(u8('A' + place % 26))}"
  if place < 26 { last } else { letters(place / 26 - 1) + last }
}
