// Reads and writes a sheet as CSV, or as the cells that a spreadsheet copies.
import csv
import ./cells { Row, Table, Unreadable, has_line_break, is_blank }
import ./choices { Choices }
import ./importing { import_table }
import ./sheet { Sheet }

// This tells Excel that a file is UTF-8.
const byte_order_mark = "\u{feff}"

// Reads a table as it's first guessed to be.
pub fn read(file: Str) -> Sheet { as_guessed(read_table(file)) }

fn as_guessed(source: Table) -> Sheet { import_table(source, Choices.guess(source)).sheet }

pub fn read_table(file: Str) -> Table {
  text = file.strip_prefix(byte_order_mark) else file
  if has_tab_in_headings(text) { return split_at(text, '\t') }
  separator = csv.guess_separator(text)

  // Labels that are full of semicolons can mislead the guess, even in a file that we wrote.
  if separator != ',' and imports_with(text, ',') and not imports_with(text, separator) {
    return split_at(text, ',')
  }

  split_at(text, separator)
}

fn imports_with(text: Str, separator: csv.Separator) -> Bool {
  _ = as_guessed(split_at(text, separator)) catch _ { return false }
  true
}

// Whether the first row that isn't blank has a tab outside quotes. A quote only opens at the start
// of a cell, so one that stands for inches hides nothing.
fn has_tab_in_headings(text: Str) -> Bool {
  var is_quoted = false, may_open = true, has_tab = false, is_blank = true
  for byte in text.bytes {
    if byte == '"' and (is_quoted or may_open) {
      // A doubled quote closes, and then opens again.
      (is_quoted, may_open) = (not is_quoted, true)
    } else if is_quoted {
      if not byte.is_space() { is_blank = false }
    } else if byte is '\r' | '\n' {
      if not is_blank { break }
      (may_open, has_tab) = (true, false)
    } else {
      may_open = byte is ',' | ';' | '|' | '\t'
      if byte == '\t' { has_tab = true }
      if not may_open and not byte.is_space() { is_blank = false }
    }
  }

  has_tab
}

fn split_at(text: Str, separator: csv.Separator) -> Table {
  repaired = csv.repair(text, separator, csv.Leniency { quotes: :allow_bare })
  all = csv.reader_with_blank_lines(repaired, separator).read_all() catch e {
    fail Unreadable { message: "Line {e.line}: {e.kind.message()}." }
  }

  var rows = List<Row>()
  for at, cells in all {
    if cells.all(cell => is_blank(cell)) { continue }
    rows.push(Row { number: at + 1, cells: cells.map(cell => csv.unescape_formula(cell)) })
  }

  // The headings and blank rows count too, since either may have swallowed a record.
  joined = all.find_where(cells => cells.any(cell => has_line_break(cell)))
  Table.of(rows, joined.map(at => at + 1))
}

pub fn write(sheet: Sheet) -> Text {
  var out = csv.Writer.for_people(',')
  out.write_row([sheet.role] + sheet.columns + ["Successes", "Attempts"])
  for record in sheet.records {
    out.write_row(
      [record.competitor] + record.groups + ["{record.tally.successes}", "{record.tally.attempts}"]
    )
  }

  byte_order_mark + out.take_text()
}
