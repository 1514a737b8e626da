// A table as it was pasted, before anyone has said what its columns are.
import unicode

// Why an import is refused, in words that say what to mend.
pub data Unreadable { message: Text }

pub fn is_blank(cell: Str) -> Bool { unicode.trim(cell).is_empty() }

// `at` is where the column is among a row's cells.
pub data Column { key at: Size, heading: Text }

pub fn Column.name(self) -> Text { if @heading.is_empty() { "Column {@at + 1}" } else { @heading } }

// `number` counts from 1, as a spreadsheet's rows do.
pub data Row { number: Int, cells: List<Text> }

// A row that stops short, such as a note under the table, shows blanks.
pub fn Row.cell(self, at: Size) -> Str { @cells.get(at) else "" }

// `width` is how many cells the row of headings has. That row isn't one of `rows`.
pub data Table { columns: List<Column> = [], width: Size = 0, rows: List<Row> = [] }

// The first row has the headings. A column with no heading and no values is dropped.
pub fn Table.of(take rows: List<Row>) -> Table {
  if rows.is_empty() { return Table {} }
  header = rows.remove(0)
  var columns = List<Column>()
  for at, heading in header.cells {
    if is_blank(heading) and rows.all(row => is_blank(row.cell(at))) { continue }
    columns.push(Column { at, heading: unicode.trim(heading) })
  }

  Table { columns, width: header.cells.size, rows }
}

const sample_size = 3

// A few of a column's values, from its first rows.
pub fn Table.samples(self, column: Column) -> List<Text> {
  var found = List<Text>()
  for row in @rows {
    value = unicode.trim(row.cell(column.at))
    if value.is_empty() or found.any(other => unicode.name_key(other) == unicode.name_key(value)) {
      continue
    }

    found.push(value)
    if found.size == sample_size { break }
  }

  found
}
