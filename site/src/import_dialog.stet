// Takes records that are pasted from a spreadsheet, or read from a CSV file.
import uploads
import widgets/dialog
import ./notebook { notebook }
import ./sheet_csv

const sample = """
  Pupil,Topic,Term,Successes,Attempts
  Al,Fractions,Autumn,18,20
  Bo,Algebra,Spring,7,15
  """

const max_file_bytes = 5_000_000

pub view ImportDialog(book: notebook, on.imported, on.close) {
  var text = ""
  var problem: Text? = none

  fn submit() {
    sheet = sheet_csv.read(@text) catch unreadable {
      @problem = unreadable.message
      return
    }

    @problem = book.replace_with(sheet)
    if @problem is not none { return }
    on.imported()
    on.close()
    Window.scroll_to("top")
  }

  // The file goes into the box first, where a mistake in it can be mended.
  action open(files: List<File>) {
    restart if running

    file = files.first() else return
    if Files.size(file) > max_file_bytes {
      @problem = "That file is over 5 MB, which is too large."
    } else if await Files.read_text(file) is some(content) {
      (@text, @problem) = (content, none)
    } else {
      @problem = "That file isn’t UTF-8 text. Save it as “CSV UTF-8”, or paste its cells here."
    }
  }

  // A stray click outside shouldn't throw away what has been pasted.
  <dialog.AlertDialog aria-label="Import records" on.close={on.close()}>
    <uploads.DropZone on.files={open(value)}>
      <form on.submit={submit()}>
        <h2>"Import records"</h2>
        <p>
          "Start with a row of headings. Put the competitor first, then any grouping columns, and "
          "then successes and attempts. If each row is one attempt, end it with yes or no instead."
        </p>
        <label>
          "Cells from a spreadsheet, or CSV"
          <textarea autofocus spellcheck="false" placeholder={sample} value={edit @text}></textarea>
        </label>
        if @problem is some(message) { <p class="danger" role="alert">{message}</p> }
        if not book.sheet.records.is_empty() {
          <p class="muted">
            "These will replace your records. Undo brings yours back, until you reload or close this page."
          </p>
        }
        <footer>
          <uploads.FileButton accept=".csv,.tsv,.txt" multiple={false} on.files={open(value)}>
            "Open a file"
          </uploads.FileButton>
          <button type="button" on.click={on.close()}>"Cancel"</button>
          <button class="primary">"Look for a reversal"</button>
        </footer>
      </form>
    </uploads.DropZone>
  </dialog.AlertDialog>
}
