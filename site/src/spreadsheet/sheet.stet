// A CSV file as rows of cells, each under its column.
import ./cells { Content, Misfit }
import ./columns { Column, Kind, Problem }
import ./header { Header, Place }
import ./lines { Line, lines_of, separator_of }

pub type Sheet {
  pub readonly kind: Kind,
  pub readonly ignored: List<Text>,
  pub readonly rows: List<Row>,
  pub readonly problems: List<Problem>,
  places: Map<Column, Place>,
}

// `cells` has every column of the sheet's kind.
pub type Row { pub readonly number: Int, cells: Map<Column, Cell> }

// A cell is `reported` if the sheet's problems already have one about it, or about its column.
type Cell = text(Text) | reported

// Fails if the file's cells or its kind can't be told.
pub fn Sheet.read(text: Str) -> Sheet fails Problem {
  separator = separator_of(text)
  (first, lines) = lines_of(text, separator)
  header = Header(first)
  places = header.places()
  var problems = places.values().flat_map(it => it.problems())
  rows = lines.map(line => row_in(line, places, edit problems, has_decimal_comma: separator == ';'))
  problems.append(lines.filter_map(line => line.overrun(first.cells.size)))
  Sheet { kind: header.kind, ignored: header.ignored_names(lines), rows, problems, places }
}

fn row_in(
  line: Line,
  places: Map<Column, Place>,
  edit problems: List<Problem>,
  has_decimal_comma: Bool,
) -> Row {
  var found = Map<Column, Cell>()
  for column, place in places {
    found[column] = cell_in(line, place, column.content, has_decimal_comma) catch misfit {
      problems.push(column.problem(line.number, misfit.reason))
      Cell.reported
    }
  }

  Row { number: line.number, cells: found }
}

fn cell_in(line: Line, place: Place, content: Content, has_decimal_comma: Bool) -> Cell {
  match place {
    :at(position) if has_decimal_comma =>
      :text(cells.with_decimal_point(line.cell(position), content))
    :at(position) => :text(line.cell(position))
    :absent => :text("")
    :refused(_) => :reported
  }
}

// Whether the file leaves out this optional column, which isn't the same as leaving it blank.
pub fn Sheet.omits(self, column: Column) -> Bool { @places[column] is :absent }

// Whether any date leaves it open which number is the day.
pub fn Sheet.needs_order(self) -> Bool {
  dates = @places.keys().filter(column => column.content == :date)
  @rows.any(row => dates.any(column => row.text(column) is some(cell) and cells.needs_order(cell)))
}

// Returns none if the cell has already been reported.
pub fn Row.text(self, column: Column) -> Str? {
  match @cells[column] {
    :text(text) => text
    :reported => none
  }
}

// Returns none if the cell has a problem, which is added to `problems` unless it has been reported.
pub fn Row.read<T: Owned>(
  self,
  column: Column,
  edit problems: List<Problem>,
  parse: fn(Str) -> T fails Misfit,
) -> T? {
  parse(try @text(column)) catch misfit {
    problems.push(column.problem(@number, misfit.reason))
    return none
  }
}
