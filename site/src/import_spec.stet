// States what a table's rows count for, from the cells alone. The import is proved against this.
import unicode
import ./cells { Column, Row, Table, is_blank }
import ./choices { Choices, Mark }
import ./roles { Counts, Layout }
import ./sheet { Record, is_kept_as }
import ./tally { parse_count }

pub spec fn kept_rows(source: Table, choices: Choices) -> [Row] {
  source.rows.filter(row => not choices.leaves_out(row, source.columns))
}

spec fn number_in(row: Row, column: Column) -> Int {
  if not is_blank(row.cell(column.at)) and parse_count(row.cell(column.at)) returns count {
    count
  } else {
    0
  }
}

spec fn is_marked(row: Row, outcome: Column, choices: Choices, mark: Mark) -> Bool {
  choices.mark(outcome, row.value_id(outcome.at)) == mark
}

pub spec fn attempts_in(row: Row, counts: Counts, choices: Choices) -> Int {
  match counts {
    :out_of(_, attempts) => number_in(row, attempts)
    :against(successes, failures) => number_in(row, successes) + number_in(row, failures)
    :outcomes(outcome, _) if is_marked(row, outcome, choices, :not_tried) => 0
    :outcomes(_, some(how_many)) => number_in(row, how_many)
    :outcomes(_, none) => 1
  }
}

pub spec fn successes_in(row: Row, counts: Counts, choices: Choices) -> Int {
  match counts {
    :out_of(successes, _) | :against(successes, _) => number_in(row, successes)
    :outcomes(outcome, _) => if is_marked(row, outcome, choices, :success) {
      attempts_in(row, counts, choices)
    } else {
      0
    }
  }
}

// Whether a row is marked as not tried, or its counts are all blank.
pub spec fn is_untried(row: Row, counts: Counts, choices: Choices) -> Bool {
  match counts {
    :out_of(first, second) | :against(first, second) =>
      is_blank(row.cell(first.at)) and is_blank(row.cell(second.at))
    :outcomes(outcome, how_many) => is_marked(row, outcome, choices, :not_tried)
      or (how_many is some(column) and is_blank(row.cell(column.at)))
  }
}

pub spec fn is_read_from(record: Record, row: Row, layout: Layout, choices: Choices) -> Bool {
  record.competitor == row.cell(layout.competitor.at)
    and record.groups.size == layout.groups.size
    and (every at, column in layout.groups { record.groups[at] == row.cell(column.at) })
    and record.tally.successes == successes_in(row, layout.counts, choices)
    and record.tally.attempts == attempts_in(row, layout.counts, choices)
}

pub spec fn are_read_from(
  records: [Record],
  rows: [Row],
  layout: Layout,
  choices: Choices,
) -> Bool {
  records.size == rows.size
    and every at, row in rows { is_read_from(records[at], row, layout, choices) }
}

// `id` stands for a competitor, however their name is spelled.
pub spec fn successes_of(records: [Record], id: Str) -> Int {
  records.sum(it => if unicode.name_key(it.competitor) == id { it.tally.successes } else { 0 })
}

pub spec fn attempts_of(records: [Record], id: Str) -> Int {
  records.sum(it => if unicode.name_key(it.competitor) == id { it.tally.attempts } else { 0 })
}

pub spec fn have_same_counts(first: [Record], second: [Record]) -> Bool {
  every id: Text {
    successes_of(first, id) == successes_of(second, id)
      and attempts_of(first, id) == attempts_of(second, id)
  }
}

// Whether a competitor's records add up to just what their rows do.
pub spec fn has_counts_of(
  records: [Record],
  id: Str,
  rows: [Row],
  layout: Layout,
  choices: Choices,
) -> Bool {
  successes_of(records, id) == rows.sum(row => if row.value_id(layout.competitor.at) == id {
    successes_in(row, layout.counts, choices)
  } else {
    0
  })
    and attempts_of(records, id) == rows.sum(row => if row.value_id(layout.competitor.at) == id {
      attempts_in(row, layout.counts, choices)
    } else {
      0
    })
}

pub proof fn reading_keeps_the_counts(
  records: [Record],
  rows: [Row],
  layout: Layout,
  choices: Choices,
) {
  spec untried = records.count(record => record.tally.is_empty())

  require are_read_from(records, rows, layout, choices)

  claim untried == rows.count(row => attempts_in(row, layout.counts, choices) == 0)
  claim rows.size - untried == rows.count(row => attempts_in(row, layout.counts, choices) > 0)
  claim every id: Text { has_counts_of(records, id, rows, layout, choices) }

  if rows.size > 0 {
    reading_keeps_the_counts(records[..rows.size - 1], rows[..rows.size - 1], layout, choices)
  }
}

pub proof fn spelling_changes_no_count(kept: [Record], given: [Record]) {
  require kept.size == given.size and every at, it in given { is_kept_as(kept[at], it) }
  claim have_same_counts(kept, given)

  if given.size > 0 {
    last = given.size - 1
    spelling_changes_no_count(kept[..last], given[..last])

    prove unicode.name_key(kept[last].competitor) == unicode.name_key(given[last].competitor)
  }
}
