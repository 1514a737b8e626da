// Keeps one set of records in the browser, with its Undo and Redo.
import storage
import extra/undo
import widgets/toasts
import ./examples { Example }
import ./refusal { Refusal }
import ./sheet { Renaming, Sheet }

// `on.rename` hears of each column that this tab renames, even by Undo or Redo.
pub helper notebook(example: Example, on.rename: Renaming) {
  var history = undo.History<Sheet>.new(max_steps: 100)
  live original = example.original()

  // Undoing past another tab's change would erase it.
  live saved =
    storage.slot("records-{example.name}", @original, on.outside_change: @history.clear())

  pub live sheet = @saved.value
  pub live is_unreadable = @saved.is_unreadable
  pub live is_edited = not @sheet.reads_like(@original)
  pub live can_undo = @history.can_undo()
  pub live can_redo = @history.can_redo()

  // Makes a change as one step. If it's refused, nothing changes, and this returns the reason.
  pub fn change(make_change: pure fn(edit Sheet) fails Refusal) -> Text? {
    before = copy @sheet
    problem = save(make_change)
    if problem is none and before != @sheet { @history.record(before) }
    problem
  }

  pub fn replace_with(next: Sheet) -> Text? { change(sheet => sheet = next) }

  pub fn restore() -> Text? { replace_with(copy @original) }

  pub fn undo() -> Text? {
    var earlier = copy @sheet
    if @history.undo(edit earlier) { save(sheet => sheet = copy earlier) } else { none }
  }

  pub fn redo() -> Text? {
    var later = copy @sheet
    if @history.redo(edit later) { save(sheet => sheet = copy later) } else { none }
  }

  // A tab that was frozen can miss another's change. It then catches up, and changes nothing.
  fn save(make_change: pure fn(edit Sheet) fails Refusal) -> Text? {
    shown = copy @sheet
    @saved.change(sheet => {
      if sheet != shown { fail Refusal.out_of_date }
      make_change(edit sheet)
    }) catch refusal {
      return refusal.message()
    }

    if shown.renaming_to(@sheet) is some(renaming) { on.rename(renaming) }
    none
  }
}

// Says why a change was refused, where there's no form to say it in.
pub fn report(problem: Text?) {
  if problem is some(message) { toasts.show(message, kind: :error) }
}
