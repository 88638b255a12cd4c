// Finds a file's kind, and where each of its columns is, from its first line.
import ./columns { Column, Kind, Problem, column_named, labels }
import ./lines { Line, letters }

// A column is `absent` if it's optional, and the file simply leaves it out.
pub type Place = at(Size) | absent | refused(List<Problem>)

// `columns` has what each of the line's cells names, if anything.
pub type Header { line: Line, columns: List<Column?>, pub readonly kind: Kind }

pub fn Header.new(take line: Line) -> Header fails Problem {
  columns = line.cells.map(name => column_named(name))
  kind = kind_of(columns.filter_map(it => it)) else fail Problem {
    row: line.number,
    column: "",
    reason: "The header has to name the columns of just one kind, between commas or semicolons. Checks need {labels(Kind.checks.required())}. Readings need {labels(Kind.readings.required())}.",
  }

  Header { line, columns, kind }
}

// A register of checks may have a Value column too, so this goes by which kind has more of the
// columns that it alone needs.
fn kind_of(named: [Column]) -> Kind? {
  checks = Kind.checks.required().count(it => named.has(it) and not Kind.readings.has(it))
  readings = Kind.readings.required().count(it => named.has(it) and not Kind.checks.has(it))
  if checks > readings { Kind.checks } else if readings > checks { Kind.readings } else { none }
}

// Has every column of the file's kind.
pub fn Header.places(self) -> Map<Column, Place> {
  Map.of(@kind.required() + @kind.optional(), column => (column, @place_of(column)))
}

fn Header.place_of(self, column: Column) -> Place {
  if @columns.count(it => it == column) > 1 {
    return :refused([column.problem(@line.number, "More than one column has this name.")])
  }

  if @columns.find(column) is some(position) { return :at(position) }
  if @kind.required().has(column) {
    return :refused([column.problem(@line.number, "A file of {@kind.name} needs this column.")])
  }

  near_misses = @line.cells.filter(name => column.may_be_meant_by(name))
  if near_misses.is_empty() { return :absent }
  reason = "The file has no “{column.label}” column. Rename this one if that's what it holds, or else add the missing column."
  :refused(near_misses.map(name => Problem { row: @line.number, column: name, reason }))
}

pub fn Place.problems(self) -> List<Problem> {
  if self is :refused(found) { found } else { [] }
}

// A column with no name is only mentioned if one of the `lines` has something in it.
pub fn Header.ignored_names(self, lines: [Line]) -> List<Text> {
  var names = List<Text>()
  for position, name in @line.cells {
    if @columns[position] is some(column) and @kind.has(column) { continue }
    if not name.is_empty() {
      names.push(name)
    } else if lines.any(line => not line.cell(position).is_empty()) {
      names.push("{letters(position)} (no name)")
    }
  }

  names
}
