// The part of the page where records are entered and changed.
import browser
import icons { Icon }
import ./columns_dialog { ColumnsDialog }
import ./examples { Example }
import ./import_dialog { ImportDialog }
import ./notebook { notebook, report }
import ./record_form { RecordForm }
import ./record_grid { RecordGrid }
import ./sheet_csv
import ./study { Study }
import ./wording { announce }

type Dialog = columns | importing

pub view Records(book: notebook, example: Example, study: Study, on.imported) {
  var dialog: Dialog? = none
  live is_empty = book.sheet.records.is_empty()

  fn download() {
    Files.download(File([sheet_csv.write(book.sheet)], "{example.title}.csv"))
  }

  <section class="part">
    <header>
      <hgroup>
        <h2>"The records"</h2>
        <p>
          if @is_empty {
            "Each record says how often one competitor succeeded at one kind of task."
          } else {
            "Double-click a cell to change it. It’s all saved in this browser."
          }
        </p>
      </hgroup>
      <div class="row">
        <HistoryButtons book={book} example={example}/>
        <button on.click={@dialog = :columns}><Icon name={icons.columns_3}/>"Columns"</button>
        <button disabled={@is_empty} on.click={download()}>
          <Icon name={icons.download}/>"Download"
        </button>
        if example == :mine {
          <button on.click={@dialog = :importing}><Icon name={icons.upload}/>"Import"</button>
        }
      </div>
    </header>
    if book.is_unreadable {
      <p class="unreadable danger" role="alert">
        "What was saved here couldn’t be read, so it has been set aside."
      </p>
    }
    <RecordForm book={book}/>
    if not @is_empty {
      <RecordGrid book={book}/>
      // The rainbow is out of sight from here, so the verdict is repeated.
      <p class="so-far">{announce(study).headline}" "<a href="#top">"See the rainbow"</a></p>
    }
    if @dialog == :columns { <ColumnsDialog book={book} on.close={@dialog = none}/> }
    if @dialog == :importing {
      <ImportDialog book={book} on.imported={on.imported()} on.close={@dialog = none}/>
    }
  </section>
}

view HistoryButtons(book: notebook, example: Example) {
  <button class="ghost" disabled={not book.can_undo} on.click={report(book.undo())}>
    <Icon name={icons.undo_2}/>"Undo"
  </button>
  <button class="ghost" disabled={not book.can_redo} on.click={report(book.redo())}>
    <Icon name={icons.redo_2}/>"Redo"
  </button>
  <button class="ghost" disabled={not book.is_edited} on.click={report(book.restore())}>
    if example == :mine { "Clear all" } else { "Restore the example" }
  </button>
}
