// Makes a sheet of a table, as the teacher has chosen to read it.
import ./cells { Column, Row, Table, Unreadable, is_blank, is_number, yes_or_no }
import ./choices { Choices, max_outcomes }
import ./import_spec {
  are_read_from, attempts_in, has_counts_of, have_same_counts, is_read_from, is_untried, kept_rows,
  reading_keeps_the_counts, spelling_changes_no_count, successes_in,
}
import ./refusal { Refusal, max_attempts, max_competitors, max_records }
import ./roles { Counts, Layout, Role, layout_of }
import ./sheet { Record, Sheet, is_kept_as, respelled }
import ./split { is_total }
import ./tally { Tally, parse_count }

// The sheet that a table gives, and how many of its rows are counted, have no attempts or are left
// out.
pub data Imported { sheet: Sheet, counted: Size, untried: Size, left_out: Size }

// The sheet that a table gives with its starting roles and marks.
pub fn import_as_guessed(source: Table) -> Sheet {
  import_table(source, Choices.guess(source)).sheet
}

pub fn import_table(source: Table, choices: Choices) -> Imported {
  claim if succeeds {
    result.counted + result.untried + result.left_out == source.rows.size
  }

  claim if succeeds and layout_of(source.columns, choices.roles) returns chosen {
    rows = kept_rows(source, choices)
    result.left_out == source.rows.size - rows.size
      and result.counted == rows.count(row => attempts_in(row, chosen.counts, choices) > 0)
      and result.untried == rows.count(row => attempts_in(row, chosen.counts, choices) == 0)
  }

  // Each competitor's counts are exactly the sum of their rows.
  claim if succeeds and layout_of(source.columns, choices.roles) returns chosen {
    every id: Text {
      has_counts_of(result.sheet.records, id, kept_rows(source, choices), chosen, choices)
    }
  }

  if source.rows.is_empty() {
    fail Unreadable { message: "There has to be a row of headings, and at least one record." }
  }

  check_first_row(source, choices)
  layout = layout_of(source.columns, choices.roles)
  check_columns(source, layout, choices)

  records = read_rows(source, layout, choices)
  proof reading_keeps_the_counts(records, kept_rows(source, choices), layout, choices)
  sheet = sheet_of(records, layout)

  untried = records.count(record => record.tally.is_empty())
  Imported {
    sheet,
    counted: records.size - untried,
    untried,
    left_out: source.rows.size - records.size,
  }
}

// Refuses a table whose first row looks like a record.
fn check_first_row(source: Table, choices: Choices) {
  column =
    source.columns.first_where(it => is_data(it.heading, choices.roles.get(it.at))) else return
  advice = if column.heading.is_empty() {
    "{column.name()} has none."
  } else {
    "If “{column.heading}” is one, reword it so that it can’t be a count or an outcome."
  }

  fail Unreadable { message: "The first row has to be the columns’ headings. {advice}" }
}

// A record that was taken for the headings would be lost, so one with a slip in it counts too.
fn is_data(heading: Str, role: Role?) -> Bool {
  match role {
    some(:competitor) | some(:group) | some(:ignore) => false
    some(:attempts) => is_number(heading) or heading.is_empty()
    some(:outcome) => is_number(heading) or heading.is_empty() or yes_or_no(heading) is not none
    else => is_number(heading)
  }
}

fn check_columns(source: Table, layout: Layout, choices: Choices) {
  if layout.named().first_where(column => column.heading.is_empty()) is some(column) {
    fail Unreadable { message: "{column.name()} needs a heading." }
  }

  if layout.counts is :outcomes(column, _) and choices.outcomes(source, column) is none {
    fail Unreadable {
      message: "An Outcome can have up to {max_outcomes} different values, and “{column.name()}” has more.",
    }
  }
}

// Makes a record of each row that isn't left out.
fn read_rows(source: Table, layout: Layout, choices: Choices) -> List<Record> {
  claim if succeeds {
    are_read_from(result, kept_rows(source, choices), layout, choices)
  }

  last_read = source.columns.last_where(column => choices.roles.get(column.at) != :ignore)
    else panic("the competitor's column is read")
  var records = List<Record>()
  for done, row in source.rows {
    spec so_far = source.rows[..done].filter(it => not choices.leaves_out(it, source.columns))

    invariant are_read_from(records, so_far, layout, choices)

    if choices.leaves_out(row, source.columns) { continue }
    check_width(row, last_read, source.width)
    records.push(read_record(row, layout, choices))
  }

  records
}

// With a cell too few or too many, the others may be under the wrong headings.
fn check_width(row: Row, last_read: Column, width: Size) {
  has_extra = row.cells.size > width and not row.cells[width..].all(cell => is_blank(cell))
  if row.cells.size <= last_read.at or has_extra {
    fail Unreadable { message: "Row {row.number}: {Refusal.wrong_width.message()}" }
  }
}

fn bad_cell(row: Row, column: Column, problem: Str) -> Unreadable {
  Unreadable { message: "Row {row.number}, under “{column.name()}”: {problem}" }
}

fn read_record(row: Row, layout: Layout, choices: Choices) -> Record {
  claim if succeeds { is_read_from(result, row, layout, choices) }

  competitor = row.cell(layout.competitor.at)
  if is_blank(competitor) {
    fail bad_cell(row, layout.competitor, Refusal.no_competitor.message())
  }

  groups = layout.groups.map(column => Text(row.cell(column.at)))
  Record { competitor, groups, tally: read_tally(row, layout.counts, choices) }
}

fn read_tally(row: Row, counts: Counts, choices: Choices) -> Tally {
  claim if succeeds {
    result.successes == successes_in(row, counts, choices)
      and result.attempts == attempts_in(row, counts, choices)
  }

  // Nobody is given a failure for what they didn't try.
  claim if is_untried(row, counts, choices) and succeeds { result.attempts == 0 }

  match counts {
    :out_of(first, second) => {
      (successes, attempts) = read_pair(row, first, second)
      if successes > attempts {
        fail bad_cell(row, first, Refusal.more_successes_than_attempts.message())
      }

      Tally { successes, attempts }
    }
    :against(first, second) => {
      (successes, failures) = read_pair(row, first, second)
      if successes + failures > max_attempts {
        fail bad_cell(row, second, Refusal.too_many_attempts.message())
      }

      Tally { successes, attempts: successes + failures }
    }
    :outcomes(outcome, how_many) => read_outcome(row, outcome, how_many, choices)
  }
}

fn read_outcome(row: Row, outcome: Column, how_many: Column?, choices: Choices) -> Tally {
  mark = choices.mark(outcome, row.value_id(outcome.at)) else fail bad_cell(
    row,
    outcome,
    "Mark “{row.cell(outcome.at).trim()}” as a success, a failure or not tried.",
  )
  if mark == :not_tried { return Tally {} }
  attempts = match how_many {
    none => 1
    some(column) if is_blank(row.cell(column.at)) => 0
    some(column) => read_count(row, column)
  }

  Tally { successes: if mark == :success { attempts } else { 0 }, attempts }
}

fn read_pair(row: Row, first: Column, second: Column) -> (Size, Size) {
  if is_blank(row.cell(first.at)) and is_blank(row.cell(second.at)) { return (0, 0) }
  (read_count(row, first), read_count(row, second))
}

fn read_count(row: Row, column: Column) -> Size {
  cell = row.cell(column.at)
  if is_blank(cell) {
    fail bad_cell(row, column, "Fill in this count, or leave both blank.")
  }

  parse_count(cell) catch refusal { fail bad_cell(row, column, refusal.message()) }
}

// Outcomes are always pooled, and counts only if there would be too many records otherwise.
fn sheet_of(records: [Record], layout: Layout) -> Sheet {
  claim if succeeds { have_same_counts(result.records, records) }

  if records.is_empty() {
    fail Unreadable { message: "Every row is left out. Tick the competitors and labels to keep." }
  }

  is_pooled = layout.counts is :outcomes(_, _) or records.size > max_records
  spelled = respelled(records)
  proof spelling_changes_no_count(spelled, records)
  kept = if is_pooled { pooled(spelled) } else { spelled }
  check_limits(kept)
  sheet = build(layout.named().map(column => column.heading), kept) catch refusal {
    fail Unreadable { message: refusal.message() }
  }

  proof spelling_changes_no_count(sheet.records, kept)
  sheet
}

// A sheet would refuse these too, but couldn't say what to mend.
fn check_limits(records: [Record]) {
  competitors = Set.of(records.map(record => record.competitor)).size
  if competitors > max_competitors {
    fail Unreadable {
      message: "{Refusal.too_many_competitors.message()} This would have {competitors.with_commas()}, so untick some, or make another column the Competitor.",
    }
  }

  if records.size > max_records {
    fail Unreadable {
      message: "{Refusal.too_many_records.message()} This would make {records.size.with_commas()}, so set a Group to Ignore, or untick some labels.",
    }
  }

  if records.first_where(record => record.tally.attempts > max_attempts) is some(record) {
    labels = List.filled_by(record.groups.size, at => Text(record.subgroup(at))).join(", ")
    fail Unreadable {
      message: "{Refusal.too_many_attempts.message()} The rows for {record.competitor}, {labels} add up to more.",
    }
  }
}

// Makes one record of all the attempts that have the same competitor and groups.
fn pooled(records: [Record]) -> List<Record> {
  claim result.sum(r => r.tally.successes) == records.sum(r => r.tally.successes)
  claim result.sum(r => r.tally.attempts) == records.sum(r => r.tally.attempts)
  claim have_same_counts(result, records)
  claim result.all_distinct(r => (r.competitor, r.groups))
  claim every record in records {
    any pool in result {
      pool.competitor == record.competitor and pool.groups == record.groups
    }
  }

  claim every pool in result {
    rows = rows_of(records, pool.competitor, pool.groups)
    rows.size > 0 and is_total(pool.tally, rows)
  }

  var totals = Map<(Text, List<Text>), Tally>()
  for done, record in records {
    invariant totals.values().sum(t => t.successes) == records[..done].sum(r => r.tally.successes)
    invariant totals.values().sum(t => t.attempts) == records[..done].sum(r => r.tally.attempts)
    invariant have_same_counts(
      totals.map(((competitor, groups), tally) => Record { competitor, groups, tally }),
      records[..done],
    )
    invariant every earlier in records[..done] { totals.has((earlier.competitor, earlier.groups)) }
    invariant every key, _ in totals { rows_of(records[..done], key.0, key.1).size > 0 }
    invariant every key: (Text, List<Text>) {
      is_total(totals.get(key) else Tally {}, rows_of(records[..done], key.0, key.1))
    }

    edit total = totals.get_or_insert((record.competitor, copy record.groups), Tally {})
    total = total.plus(record.tally)
  }

  totals.map(((competitor, groups), tally) => Record { competitor, groups, tally })
}

spec fn rows_of(records: [Record], competitor: Str, groups: [Text]) -> [Record] {
  records.filter(r => r.competitor == competitor and r.groups == groups)
}

fn build(headings: [Text], records: [Record]) -> Sheet {
  claim if succeeds {
    result.records.size == records.size
      and every at, given in records { is_kept_as(result.records[at], given) }
  }

  var sheet = Sheet.with_headings(headings[0], headings[1..])
  sheet.add(records)
  sheet
}
