// Adds, renames and removes the columns that records can be grouped by.
import icons { Icon }
import widgets/dialog
import ./notebook { notebook, report }

pub view ColumnsDialog(book: notebook, on.close) {
  var new_name = ""

  // A name is saved as its field loses the focus, which may be to Done. A toast doesn't move that
  // button from under the pointer, and can still be read once the dialog has gone.
  fn rename_role(name: Text) { report(book.change(sheet => sheet.rename_role(name))) }

  fn rename(column: Text, name: Text) {
    report(book.change(sheet => sheet.rename_column(column, name)))
  }

  fn remove(column: Text) { report(book.change(sheet => sheet.remove_column(column))) }

  fn add() {
    name = copy @new_name
    problem = book.change(sheet => sheet.add_column(name))
    if problem is none { @new_name = "" }
    report(problem)
  }

  // A name that was typed but never added is surely wanted.
  fn finish() {
    if not @new_name.is_blank() { add() }
    if @new_name.is_blank() { on.close() }
  }

  <dialog.Dialog aria-label="Columns" on.close={on.close()}>
    <div class="stack">
      <h2>"Columns"</h2>
      <label>
        "What the competitors are called"
        <input value={book.sheet.role} on.change={rename_role(value)}/>
      </label>
      <p>"The page looks for a reversal in each of these grouping columns."</p>
      for at, column in book.sheet.columns key at {
        <div class="line">
          <input
            aria-label="Name of column {at + 1}"
            value={column}
            on.change={rename(column, value)}
          />
          // After the first half of a double click, this is the next column's button.
          <button
            class="ghost icon"
            aria-label="Remove the column {column}"
            disabled={book.sheet.columns.size == 1}
            on.click={if event.click_count < 2 { remove(column) }}
          >
            <Icon name={icons.trash_2}/>
          </button>
        </div>
      }
      <form class="line" on.submit={add()}>
        <input
          aria-label="New column"
          placeholder="Another way to group them"
          value={edit @new_name}
        />
        <button>"Add column"</button>
      </form>
      <button class="primary done" on.click={finish()}>"Done"</button>
    </div>
  </dialog.Dialog>
}
