// Reads and writes a sheet as CSV, or as the cells that a spreadsheet copies.
import csv
import ./cells { Table }
import ./importing { import_as_guessed }
import ./separator { choose_separator }
import ./sheet { Sheet }

// This tells Excel that a file is UTF-8.
const byte_order_mark = "\u{feff}"

// Reads a table as it's first guessed to be.
pub fn read(file: Str) -> Sheet { import_as_guessed(read_table(file)) }

// Choosing the separator can take far longer than splitting at it. See `comma_overrules`.
pub fn read_table(file: Str) -> Table {
  text = file.strip_prefix(byte_order_mark) else file
  Table.parse(text, choose_separator(text))
}

pub fn write(sheet: Sheet) -> Text {
  var out = csv.Writer.for_people(',')
  out.write_row([sheet.role] + sheet.columns + ["Successes", "Attempts"])
  for record in sheet.records {
    out.write_row(
      [record.competitor] + record.groups + ["{record.tally.successes}", "{record.tally.attempts}"]
    )
  }

  byte_order_mark + out.take_text()
}
