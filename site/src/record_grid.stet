// The records as a spreadsheet, to edit in place.
import browser
import fields
import icons { Icon }
import extra/data_table
import extra/data_table/grid
import ./notebook { notebook, report }
import ./pasting { refuse_joined_rows, warn_of_joined_lines }
import ./refusal { max_attempts }
import ./sheet { Edit, Record, Sheet }
import ./tally { Tally, parse_count }

// The grid would read an Int by its own rule, so this has it read a count as the form does.
data Count { number: Size } where number <= max_attempts

Count is Shown {
  fn text(self) -> Text { "{@number}" }
}

Count is FromText {
  misfit = "must be a whole number from 0 to 1,000,000,000"

  fn read(text: Str) -> Count? {
    Count { number: parse_count(text) catch _ { return none } }
  }
}

// The grid edits a row's fields by name, so there's one for each column that a sheet can have.
data Row {
  id: Int,
  competitor: Text,
  group_0: Text,
  group_1: Text,
  group_2: Text,
  group_3: Text,
  group_4: Text,
  group_5: Text,
  successes: Count,
  attempts: Count,
} where successes.number <= attempts.number, "There can’t be more successes than attempts."

Row is fields.Fields

fn row_of(record: Record) -> Row {
  Row {
    id: record.id,
    competitor: record.competitor,
    group_0: record.groups.get(0) else "",
    group_1: record.groups.get(1) else "",
    group_2: record.groups.get(2) else "",
    group_3: record.groups.get(3) else "",
    group_4: record.groups.get(4) else "",
    group_5: record.groups.get(5) else "",
    successes: Count { number: record.tally.successes },
    attempts: Count { number: record.tally.attempts },
  }
}

fn Row.record(self, column_count: Size) -> Record {
  groups = [@group_0, @group_1, @group_2, @group_3, @group_4, @group_5]
  Record {
    id: @id,
    competitor: @competitor,
    groups: groups[..column_count],
    tally: Tally { successes: @successes.number, attempts: @attempts.number },
  }
}

fn columns(sheet: Sheet) -> List<data_table.Column> {
  var found: List<data_table.Column> = [data_table.column("competitor", sheet.role)]
  for at, name in sheet.columns { found.push(data_table.column("group_{at}", name)) }
  found.push(data_table.column("successes", "Successes", numeric: true))
  found.push(data_table.column("attempts", "Attempts", numeric: true))
  found.push(data_table.actions_column("Remove"))
  found
}

// Removes a record by F2 on its Remove cell. The grid opens that cell for F2, but also for its
// repeats and for a double click, which would take the next record too, and for Enter, which people
// press after Tab as they type. So a record that's opened goes only if F2 is the next key let go.
helper removal_by_f2(on.remove: Int) {
  var opened: Int? = none

  pub fn open(id: Int) { @opened = id }

  pub fn listen_to(element: HTMLElement) {
    element.on_keyup(up => if @opened.take() is some(id) and up.key == "F2" { on.remove(id) })
    element.on_focusout(_ => @opened = none)
    element.on_dblclick(_ => @opened = none)
  }
}

// Says why an edit or a paste was refused, and keeps the grid from saying otherwise. The grid's own
// news is "Changed 8 cells" once it has passed edits on, whatever becomes of them, and it stays up
// if a paste is stopped. It can't be cleared from outside, so record_grid.css hides it.
helper refusal_notice() {
  var was_refused = false

  // `problem` is none for a change that was accepted.
  pub fn show(problem: Text?) {
    @was_refused = problem is not none
    report(problem)
  }

  // Other news, such as that a paste doesn't fit, is still true.
  pub fn contradicts(news: Str) -> Bool { @was_refused and news.starts_with("Changed") }
}

pub view RecordGrid(book: notebook) {
  live removal = removal_by_f2(on.remove: remove(value))
  live notice = refusal_notice()
  live table = data_table.table(
    book.sheet.records.map(record => row_of(record)),
    row => "{row.id}",
    columns(book.sheet),
    is_paged: false,
  )
  live cursor = grid.cursor(
    @table,
    can_edit: (_, field) => field != "actions",
    on.edit: save(value),
    on.open: @removal.open(value.id),
  )

  fn save(edits: [grid.Edit<Row>]) {
    width = book.sheet.columns.size
    made = edits.map(it => Edit { seen: it.before.record(width), changed: it.after.record(width) })
    @notice.show(book.change(sheet => sheet.update(made)))
  }

  // The grid has acted on a paste by the time that it bubbles, so this captures it on its way in.
  fn stop_pastes_that_join_rows(element: HTMLElement) {
    element.on_paste(
      paste => if refuse_joined_rows(paste) is some(problem) { @notice.show(problem) },
      capture: true,
    )
  }

  fn remove(id: Int) { report(book.change(sheet => sheet.remove(id))) }

  <grid.Grid
    table={@table}
    cursor={@cursor}
    label="Records"
    class="record-grid"
    class.hides-news={@notice.contradicts(@cursor.news)}
    style.max-height="26rem"
    on.mount={
      stop_pastes_that_join_rows(element)
      @removal.listen_to(element)
    }
    on.paste={warn_of_joined_lines(event)}
  >
    view cell(row, field) {
      if field == "actions" {
        <button
          class="ghost icon small"
          tabindex="-1"
          aria-label="Remove record {row.id}"
          on.click={remove(row.id)}
        >
          <Icon name={icons.trash_2}/>
        </button>
      } else {
        {@table.cell_text(row, field)}
      }
    }
  </grid.Grid>
}
