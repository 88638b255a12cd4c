// The two kinds of file, their columns, and all that's special about each column.
import unicode
import ./cells { Content }

// If an optional column is missing, another whose name has its `clue` may have been meant for it.
// Ignoring that one would turn a failed check into a pass, or understate a reading's uncertainty.
pub table Column   | label: Str         | content: Content | clue: Str? {
  reading          | "Reading"          | :words           | none
  instrument       | "Instrument"       | :words           | none
  against          | "Against"          | :words           | none
  checked_on       | "Checked on"       | :date            | none
  valid_through    | "Valid through"    | :date            | none
  taken            | "Taken"            | :date            | none
  value            | "Value"            | :quantity        | none
  unit             | "Unit"             | :words           | none
  uncertainty      | "Uncertainty"      | :quantity        | "uncertainty"
  k                | "k"                | :factor          | none
  out_of_tolerance | "Out of tolerance" | :words           | "tolerance"
  description      | "Description"      | :words           | none
}

pub fn Column.may_be_meant_by(self, name: Str) -> Bool {
  @clue is some(word) and unicode.fold_simple(name).contains(word)
}

pub fn column_named(name: Str) -> Column? {
  Column.all.first_where(it => it.label.equals_no_case_ascii(name))
}

pub fn labels(columns: [Column]) -> Text { columns.map(it => it.label).join(", ") }

pub type Kind = checks | readings

pub fn Kind.required(self) -> List<Column> {
  match self {
    :checks => [:instrument, :against, :checked_on, :valid_through, :uncertainty]
    :readings => [:reading, :instrument, :taken, :value]
  }
}

pub fn Kind.optional(self) -> List<Column> {
  match self {
    :checks => [:k, :out_of_tolerance, :description]
    :readings => [:unit, :uncertainty]
  }
}

pub fn Kind.has(self, column: Column) -> Bool { @required().has(column) or @optional().has(column) }

// `row` is as a spreadsheet numbers it. `column` is empty if no one column is at fault.
pub data Problem { row: Int, column: Text, reason: Text }

pub fn Column.problem(self, row: Int, reason: Str) -> Problem {
  Problem { row, column: @label, reason }
}
