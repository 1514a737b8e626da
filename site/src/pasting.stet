// Keeps the lines of pasted text from being joined into one row unseen.
import browser
import extra/data_table/clipboard_text
import widgets/toasts
import ./cells { has_line_break }

// Stops a paste that has a cell of several lines, and returns why. It goes by the clipboard and not
// by the edits, since the grid trims a count and drops whatever lands on Remove.
pub fn refuse_joined_rows(paste: ClipboardEvent) -> Text? {
  rows = clipboard_text.read(try paste.clipboard_data?.get_data("text/plain"))
  if not rows.any(cells => cells.any(cell => has_line_break(cell))) { return none }
  paste.prevent_default()
  paste.stop_propagation()
  "Nothing was pasted, since a cell runs over more than one line. Ditto marks may have joined rows together."
}

// In a field of one line, the browser turns line breaks into spaces.
pub fn warn_of_joined_lines(paste: TextEvent) {
  if paste.in_text_field and has_line_break(paste.text.trim()) {
    toasts.show("The lines that you pasted were joined into one.", kind: :warning)
  }
}
