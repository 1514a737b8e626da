// Keeps one set of records in the browser, with its Undo and Redo.
import storage
import extra/undo
import ./examples { Example }
import ./refusal { Refusal }
import ./sheet { Sheet }

pub helper notebook(example: Example) {
  var history = undo.History<Sheet>.new(max_steps: 100)
  live original = example.original()

  // Undoing past another tab's change would erase it.
  live saved =
    storage.slot("records-{example.name}", @original, on.outside_change: @history.clear())

  pub live sheet = @saved.value
  pub live is_edited = not @sheet.reads_like(@original)
  pub live can_undo = @history.can_undo()
  pub live can_redo = @history.can_redo()

  // Makes a change as one step. If it's refused, nothing changes, and this returns the reason.
  pub fn change(make_change: pure fn(edit Sheet) fails Refusal) -> Text? {
    before = @saved.change(sheet => {
      was = copy sheet
      make_change(edit sheet)
      was
    }) catch refusal {
      return refusal.message()
    }

    if before != @sheet { @history.record(before) }
    none
  }

  pub fn replace_with(next: Sheet) { _ = change(sheet => sheet = next) }

  pub fn restore() { replace_with(copy @original) }

  pub fn undo() {
    var earlier = copy @sheet
    if @history.undo(edit earlier) { @saved.set(earlier) }
  }

  pub fn redo() {
    var later = copy @sheet
    if @history.redo(edit later) { @saved.set(later) }
  }
}
