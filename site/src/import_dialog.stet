// Takes records that are pasted from a spreadsheet, or read from a CSV file.
import uploads
import widgets/dialog
import ./cells { Reading, Table, reading_of }
import ./choices { Choices }
import ./import_choices { ImportChoices }
import ./import_preview { ImportPreview, warnings_for }
import ./importing { Imported, import_table }
import ./notebook { notebook }
import ./sheet_csv
import ./ticks { columns_to_tick, tick_list }

const sample = """
  Pupil,Topic,Term,Successes,Attempts
  Al,Fractions,Autumn,18,20
  Bo,Algebra,Spring,7,15
  """

const max_file_bytes = 5_000_000

pub view ImportDialog(book: notebook, on.imported, on.close) {
  var text = ""
  var problem: Text? = none

  // Until something is chosen, the guess follows the text.
  var chosen: Choices? = none

  live pasted = reading_of(() => sheet_csv.read_table(@text))
  live source = if @pasted is :ok(it) { it } else { Table {} }
  live choices = if @chosen is some(made) and made.suit(@source) {
    made
  } else {
    Choices.guess(@source)
  }

  live to_tick = columns_to_tick(@source, @choices)
  live lists = @to_tick.map(column => tick_list(@source, column))
  live preview: Reading<Imported> = match @pasted {
    :ok(it) => reading_of(() => import_table(it, @choices))
    :refused(message) => :refused(message)
  }

  // What's imported is the very sheet that the preview shows.
  fn submit() {
    imported = match @preview {
      :ok(it) => it
      :refused(message) => {
        if @text.is_blank() { @problem = message } else { Window.focus("import-preview") }
        return
      }
    }

    @problem = book.replace_with(imported.sheet)
    if @problem is not none { return }
    on.imported()
    on.close()
    Window.scroll_to("top")
  }

  // The file goes into the box first, where a mistake in it can be mended.
  action open(files: List<File>) {
    restart if running

    file = files.first() else return
    if Files.size(file) > max_file_bytes {
      @problem = "That file is over 5 MB, which is too large."
    } else if await Files.read_text(file) is some(content) {
      (@text, @problem) = (content, none)
    } else {
      @problem = "That file isn’t UTF-8 text. Save it as “CSV UTF-8”, or paste its cells here."
    }
  }

  // A stray click outside shouldn't throw away what has been pasted. This isn't a form, in which
  // Enter on one of the choices would start the import.
  <dialog.AlertDialog class="import" aria-label="Import records" on.close={on.close()}>
    <uploads.DropZone on.files={open(value)}>
      <div class="stack">
        <h2>"Import records"</h2>
        <p>
          "Start with a row of headings. You can then say what each column is, and see the result "
          "before anything changes."
        </p>
        <label>
          "Cells from a spreadsheet, or CSV"
          <textarea
            autofocus
            spellcheck="false"
            placeholder={sample}
            value={edit @text}
            on.input={@problem = none}
          ></textarea>
        </label>
        if not @text.is_blank() {
          <div class="panes">
            if not @source.columns.is_empty() {
              <ImportChoices
                source={@source}
                choices={@choices}
                lists={@lists}
                on.choose={@chosen = value}
              />
            }
            <ImportPreview preview={@preview} warnings={warnings_for(@source, @lists, @choices)}/>
          </div>
        }
        if @problem is some(message) { <p class="danger" role="alert">{message}</p> }
        if not book.sheet.records.is_empty() {
          <p class="muted">
            "These will replace your records. Undo brings yours back, until you reload or close this page."
          </p>
        }
        <footer class="row">
          <uploads.FileButton accept=".csv,.tsv,.txt" multiple={false} on.files={open(value)}>
            "Open a file"
          </uploads.FileButton>
          <button on.click={on.close()}>"Cancel"</button>
          <button class="primary" on.click={submit()}>"Look for a reversal"</button>
        </footer>
      </div>
    </uploads.DropZone>
  </dialog.AlertDialog>
}
