// The part of the page where records are entered and changed.
import icons { Icon }
import ./columns_dialog { ColumnsDialog }
import ./examples { Example }
import ./notebook { notebook }
import ./record_form { RecordForm }
import ./record_grid { RecordGrid }

pub view Records(book: notebook, example: Example) {
  var is_editing_columns = false

  <section class="part" id="records">
    <header>
      <hgroup>
        <h2>"The records"</h2>
        <p>
          "Double-click a cell to change it, and the rainbows follow. It’s all saved in this browser."
        </p>
      </hgroup>
      <div class="row">
        <button class="ghost" disabled={not book.can_undo} on.click={book.undo()}>
          <Icon name={icons.undo_2}/>"Undo"
        </button>
        <button class="ghost" disabled={not book.can_redo} on.click={book.redo()}>
          <Icon name={icons.redo_2}/>"Redo"
        </button>
        <button class="ghost" disabled={not book.is_edited} on.click={book.restore()}>
          if example == :mine { "Clear all" } else { "Restore the example" }
        </button>
        <button on.click={@is_editing_columns = true}>
          <Icon name={icons.columns_3}/>"Columns"
        </button>
      </div>
    </header>
    <RecordForm book={book}/>
    if not book.sheet.records.is_empty() { <RecordGrid book={book}/> }
    if @is_editing_columns {
      <ColumnsDialog book={book} on.close={@is_editing_columns = false}/>
    }
  </section>
}
