// What the teacher has said about how a table is read.
import ./cells { Column, Row, Table, Value, yes_or_no }
import ./guess { guess_roles }
import ./roles { Role }

pub const max_outcomes = 20

pub table Mark | label: Str {
  success      | "Success"
  failure      | "Failure"
  not_tried    | "Not tried"
}

// The keys are a column's `at`, and a value's `id`. A column that has no role is unset.
pub data Choices {
  headed: List<Column>,
  roles: Map<Size, Role>,
  marks: Map<(Size, Text), Mark> = Map(),
  unticked: Map<Size, Set<Text>> = Map(),
}

pub fn Choices.guess(source: Table) -> Choices {
  Choices { headed: headed_columns(source), roles: guess_roles(source) }
}

// Whether these were made for a table with the same headings.
pub fn Choices.suit(self, source: Table) -> Bool { @headed == headed_columns(source) }

// A column with no heading comes and goes with its values.
fn headed_columns(source: Table) -> List<Column> {
  source.columns.filter(column => not column.heading.is_empty())
}

pub fn Choices.mark(self, column: Column, id: Str) -> Mark? {
  // A blank is never a failure unless the teacher says so.
  claim if id == "" and not @marks.has((column.at, Text(id))) { result == :not_tried }

  if @marks.get((column.at, Text(id))) is some(chosen) { return chosen }
  if id.is_empty() { return :not_tried }
  if try yes_or_no(id) { :success } else { :failure }
}

// The values that need marks, or none if there are too many.
pub fn Choices.outcomes(self, source: Table, column: Column) -> List<Value>? {
  values = source.values(column, max_outcomes + 1, row => not @leaves_out(row, source.columns))
  if values.size > max_outcomes { none } else { values }
}

pub fn Choices.is_ticked(self, column: Column, id: Str) -> Bool {
  not (@unticked.get(column.at) is some(ids) and ids.has(id))
}

pub fn Choices.tick(edit self, column: Column, values: [Value], is_ticked: Bool) {
  edit ids = @unticked.get_or_insert(column.at, Set())
  for value in values {
    if is_ticked { ids.swap_remove(value.id) } else { ids.add(value.id) }
  }
}

// A column's ticks count only while it's the Competitor or a Group.
pub fn Choices.leaves_out(self, row: Row, columns: [Column]) -> Bool {
  claim result == any column in columns {
    (@roles.get(column.at) == :competitor or @roles.get(column.at) == :group)
      and not @is_ticked(column, row.value_id(column.at))
  }

  columns.any(
    column => @unticked.get(column.at) is some(ids)
      and @roles.get(column.at) is some(:competitor) | some(:group)
      and ids.has(row.value_id(column.at))
  )
}
