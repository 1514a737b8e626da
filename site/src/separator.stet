// Chooses what separates the cells of a table's text.
import csv
import ./cells { Table }
import ./importing { import_as_guessed }

pub fn choose_separator(text: Str) -> csv.Separator {
  // A spreadsheet copies its cells with tabs, however many commas are in them.
  if has_tab_in_headings(text) { return '\t' }
  guessed = csv.guess_separator(text)
  if comma_overrules(text, guessed) { ',' } else { guessed }
}

// Labels that are full of semicolons can mislead the guess, even in a file that we wrote. So commas
// win if the table imports with them and not with the guess. This can run the whole import twice.
fn comma_overrules(text: Str, guessed: csv.Separator) -> Bool {
  guessed != ',' and imports_with(text, ',') and not imports_with(text, guessed)
}

fn imports_with(text: Str, separator: csv.Separator) -> Bool {
  _ = import_as_guessed(Table.parse(text, separator)) catch _ { return false }
  true
}

// Whether the first row that isn't blank has a tab outside quotes. The csv library can't say, since
// it has to be told the separator before it knows where a quote opens.
fn has_tab_in_headings(text: Str) -> Bool {
  var at = 0, has_tab = false, has_heading = false
  while at < text.size {
    match text[at] {
      '\r' | '\n' if has_heading => break
      '\r' | '\n' => has_tab = false
      '\t' => has_tab = true
      ',' | ';' | '|' => {}
      else => {
        (content, size) = first_cell(text.bytes[at..])
        if content.any(byte => not byte.is_space()) { has_heading = true }
        at += size
        continue
      }
    }

    at += 1
  }

  has_tab
}

const cell_ends = ascii_set(",;|\t\r\n")

// What's in the cell that some text starts with, and how many bytes the cell takes up. A quote only
// opens at the start, so one that stands for inches hides nothing. A doubled quote closes one cell
// and opens another, which hides just the same tabs.
fn first_cell(text: [u8]) -> ([u8], Size) {
  if text.strip_prefix("\"") is some(quoted) {
    content = quoted.cut('"').0
    return (content, content.size + 2)
  }

  size = text.find_in(cell_ends) else text.size
  (text[..size], size)
}
