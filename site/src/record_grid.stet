// The records as a spreadsheet, to edit in place.
import browser
import fields
import icons { Icon }
import extra/data_table
import extra/data_table/grid
import ./notebook { notebook, report }
import ./pasting { refuse_joined_rows, warn_of_joined_lines }
import ./refusal { max_attempts }
import ./sheet { Edit, Record, Sheet }
import ./tally { Tally, parse_count }

// The grid would read an Int by its own rule, so this has it read a count as the form does.
data Count { number: Size } where number <= max_attempts

Count is Shown {
  fn text(self) -> Text { "{@number}" }
}

Count is FromText {
  misfit = "must be a whole number from 0 to 1,000,000,000"

  fn read(text: Str) -> Count? {
    Count { number: parse_count(text) catch _ { return none } }
  }
}

// The grid edits a row's fields by name, so there's one for each column that a sheet can have.
data Row {
  id: Int,
  competitor: Text,
  group_0: Text,
  group_1: Text,
  group_2: Text,
  group_3: Text,
  group_4: Text,
  group_5: Text,
  successes: Count,
  attempts: Count,
} where successes.number <= attempts.number, "There can’t be more successes than attempts."

Row is fields.Fields

fn row_of(record: Record) -> Row {
  Row {
    id: record.id,
    competitor: record.competitor,
    group_0: record.groups.get(0) else "",
    group_1: record.groups.get(1) else "",
    group_2: record.groups.get(2) else "",
    group_3: record.groups.get(3) else "",
    group_4: record.groups.get(4) else "",
    group_5: record.groups.get(5) else "",
    successes: Count { number: record.tally.successes },
    attempts: Count { number: record.tally.attempts },
  }
}

fn Row.record(self, column_count: Size) -> Record {
  groups = [@group_0, @group_1, @group_2, @group_3, @group_4, @group_5]
  Record {
    id: @id,
    competitor: @competitor,
    groups: groups[..column_count],
    tally: Tally { successes: @successes.number, attempts: @attempts.number },
  }
}

fn columns(sheet: Sheet) -> List<data_table.Column> {
  var found: List<data_table.Column> = [data_table.column("competitor", sheet.role)]
  for at, name in sheet.columns { found.push(data_table.column("group_{at}", name)) }
  found.push(data_table.column("successes", "Successes", numeric: true))
  found.push(data_table.column("attempts", "Attempts", numeric: true))
  found.push(data_table.actions_column("Remove"))
  found
}

pub view RecordGrid(book: notebook) {
  // The grid opens a Remove cell for F2, but also for its repeats and for a double click, which
  // would take the next record too, and for Enter, which people press after Tab as they type. So a
  // record that's opened goes only when F2 is let go.
  var opened: Int? = none
  var was_refused = false

  live table = data_table.table(
    book.sheet.records.map(record => row_of(record)),
    row => "{row.id}",
    columns(book.sheet),
    is_paged: false,
  )
  live cursor = grid.cursor(
    @table,
    can_edit: (_, field) => field != "actions",
    on.edit: save(value),
    on.open: @opened = value.id,
  )

  fn save(edits: [grid.Edit<Row>]) {
    width = book.sheet.columns.size
    made = edits.map(it => Edit { seen: it.before.record(width), changed: it.after.record(width) })
    problem = book.change(sheet => sheet.update(made))
    @was_refused = problem is not none
    report(problem)
  }

  fn screen(paste: ClipboardEvent) {
    problem = refuse_joined_rows(paste) else return
    @was_refused = true
    report(problem)
  }

  fn remove(id: Int) { report(book.change(sheet => sheet.remove(id))) }

  <grid.Grid
    table={@table}
    cursor={@cursor}
    label="Records"
    class="record-grid"
    class.refused={@was_refused and @cursor.news.starts_with("Changed")}
    style.max-height="26rem"
    // The grid has acted on a paste by the time that it bubbles up to here.
    on.mount={element.on_paste(paste => screen(paste), capture: true)}
    on.paste={warn_of_joined_lines(event)}
    on.keyup={if @opened.take() is some(id) and event.key == "F2" { remove(id) }}
    on.focusout={@opened = none}
    on.dblclick={@opened = none}
  >
    view cell(row, field) {
      if field == "actions" {
        <button
          class="ghost icon small"
          tabindex="-1"
          aria-label="Remove record {row.id}"
          on.click={remove(row.id)}
        >
          <Icon name={icons.trash_2}/>
        </button>
      } else {
        {@table.cell_text(row, field)}
      }
    }
  </grid.Grid>
}
