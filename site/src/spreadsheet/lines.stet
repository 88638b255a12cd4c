// Splits a CSV file into lines of cells.
import csv
import unicode
import ./columns { Problem, column_named }

// A row of the file that isn't empty, with its cells trimmed.
pub data Line { number: Int, cells: List<Text> }

// A row may leave off its last cells.
pub fn Line.cell(self, place: Size) -> Str { @cells.get(place) else "" }

// It's the one by which the header names more columns.
pub fn separator_of(text: Str) -> csv.Separator {
  if names_known(text, ';') > names_known(text, ',') { ';' } else { ',' }
}

// How many columns the header names, if this is its separator.
fn names_known(text: Str, separator: csv.Separator) -> Int {
  var reader = csv.reader(csv.repair(text, separator), separator)
  header = next_line(edit reader) catch _ { none }
  header?.cells.count(name => column_named(name) is not none) else 0
}

// Returns the header, and the lines below it.
pub fn lines_of(text: Str, separator: csv.Separator) -> (Line, List<Line>) fails Problem {
  var reader = csv.reader(csv.repair(text, separator), separator)
  header = next_line(edit reader) else Line { number: 1, cells: [] }
  var lines = List<Line>()
  while next_line(edit reader) is some(line) { lines.push(line) }
  (header, lines)
}

fn next_line(edit reader: csv.Reader) -> Line? {
  loop {
    has_row = reader.next() catch e {
      fail Problem {
        row: reader.row_number,
        column: "",
        reason: "The file can't be read from here on, since {e.kind.message()}.",
      }
    }

    if not has_row { return none }

    // A drift's list is downloaded with an apostrophe before a cell such as 007.
    cells: List<Text> = reader.row.map(cell => unicode.trim(csv.unescape_formula(cell)))
    if cells.any(cell => not cell.is_empty()) { return Line { number: reader.row_number, cells } }
  }
}

// Between commas, a value of 2,5 would otherwise be read as 2.
pub fn Line.overrun(self, width: Size) -> Problem? {
  place = try @cells.find_last_where(cell => not cell.is_empty())
  if place < width { return none }
  Problem {
    row: @number,
    column: letters(place),
    reason: "The header ends before this column. A cell may have been split in two.",
  }
}

// A spreadsheet's name for a column: A for 0, Z for 25, and then AA.
pub fn letters(place: Int) -> Text {
  last = "{Char(u8('A' + place % 26))}"
  if place < 26 { last } else { letters(place / 26 - 1) + last }
}
