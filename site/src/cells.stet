// A table as it was pasted, before anyone has said what its columns are.
import csv
import unicode
import ./sheet { unlabeled }

// Why an import is refused, in words that say what to mend.
pub data Unreadable { message: Text }

// What was read, or else the message of its refusal, as a value that a view can keep and show.
pub type Reading<T> = ok(T) | refused(Text)

pub fn reading_of<T>(read: fn() -> T fails Unreadable) -> Reading<T> {
  :ok(read() catch unreadable { return :refused(unreadable.message) })
}

pub fn is_blank(cell: Str) -> Bool { unicode.trim(cell).is_empty() }

pub fn has_line_break(cell: Str) -> Bool { cell.has('\n') or cell.has('\r') }

// Whether a cell looks like a number. It needn't be a valid count.
pub fn is_number(cell: Str) -> Bool {
  bytes = unicode.trim(cell).bytes
  bytes.any(byte => byte.is_digit())
    and bytes.all(byte => byte is '0'..='9' | ',' | '.' | ' ' | '+' | '-')
}

pub fn yes_or_no(cell: Str) -> Bool? {
  match unicode.name_key(cell) {
    "yes" | "y" | "true" | "1" => true
    "no" | "n" | "false" | "0" => false
    else => none
  }
}

// The runs of letters, so "num_failures?" has "num" and "failures".
pub fn words_in(text: Str) -> List<Text> {
  var words = List<Text>(), word = ""
  for c in "{text} ".chars {
    if unicode.is_letter(c) {
      word.push_char(c)
    } else if not word.is_empty() {
      words.push(replace(edit word, ""))
    }
  }

  words
}

// `at` is where the column is among a row's cells.
pub data Column { key at: Size, heading: Text }

pub fn Column.name(self) -> Text {
  if @heading.is_empty() { "Column {@at + 1}" } else { @heading }
}

// `number` counts from 1, as a spreadsheet's rows do.
pub data Row { number: Int, cells: List<Text> }

// A row that stops short, such as a note under the table, shows blanks.
pub fn Row.cell(self, at: Size) -> Str { @cells.get(at) else "" }

// Values that differ only in capitals or surrounding spaces are one, and have the same `id`.
pub data Value { key id: Text, spelling: Text }

pub fn Value.name(self) -> Str {
  if @spelling.is_empty() { unlabeled } else { @spelling }
}

pub fn Row.value_id(self, at: Size) -> Text { unicode.name_key(@cell(at)) }

// `width` is how many cells the row of headings has. That row isn't one of `rows`.
// `first_joined` is the number of the first row that took up more than one line of the text.
pub data Table {
  columns: List<Column> = [],
  width: Size = 0,
  rows: List<Row> = [],
  first_joined: Int? = none,
}

// Splits text into rows and cells, and passes over the rows that are blank.
pub fn Table.parse(text: Str, separator: csv.Separator) -> Table {
  repaired = csv.repair(text, separator, csv.Leniency { quotes: :allow_bare })
  all = csv.reader_with_blank_lines(repaired, separator).read_all() catch e {
    fail Unreadable { message: "Line {e.line}: {e.kind.message()}." }
  }

  var rows = List<Row>()
  for at, cells in all {
    if cells.all(cell => is_blank(cell)) { continue }
    rows.push(Row { number: at + 1, cells: cells.map(cell => csv.unescape_formula(cell)) })
  }

  // The headings and blank rows count too, since either may have swallowed a record.
  joined = all.find_where(cells => cells.any(cell => has_line_break(cell)))
  Table.of(rows, joined.map(at => at + 1))
}

// The first row has the headings. A column with no heading and no values is dropped.
fn Table.of(take rows: List<Row>, first_joined: Int?) -> Table {
  if rows.is_empty() { return Table { first_joined } }
  header = rows.remove(0)
  var columns = List<Column>()
  for at, heading in header.cells {
    if is_blank(heading) and rows.all(row => is_blank(row.cell(at))) { continue }
    columns.push(Column { at, heading: unicode.trim(heading) })
  }

  Table { columns, width: header.cells.size, rows, first_joined }
}

// The first `most` different values that a column has in the wanted rows, as they're first spelled.
pub fn Table.values(self, column: Column, most: Int, is_wanted: fn(Row) -> Bool) -> List<Value> {
  var found = List<Value>(), seen = Set<Text>(), spellings = Set<Text>()
  for row in @rows {
    if found.size == most { break }

    // Most cells repeat an earlier one exactly, which is far quicker to see than their id is.
    if spellings.has(row.cell(column.at)) or not is_wanted(row) { continue }
    spellings.add(row.cell(column.at))
    id = row.value_id(column.at)
    if seen.add(id) {
      found.push(Value { id, spelling: unicode.trim(row.cell(column.at)) })
    }
  }

  found
}
