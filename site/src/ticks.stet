// The competitors and labels that can be unticked, and those that look as if they should be.
import unicode
import ./cells { Column, Table, Value, words_in }
import ./choices { Choices }
import ./refusal { max_columns }
import ./roles { having }

pub data TickList { column: Column, values: List<Value>, totals: List<Value> }

// A wide table starts with most of its columns as Groups, which aren't worth listing yet.
pub fn columns_to_tick(source: Table, choices: Choices) -> List<Column> {
  groups = having(source.columns, choices.roles, :group)
  having(source.columns, choices.roles, :competitor)
    + if groups.size <= max_columns { groups } else { [] }
}

pub fn tick_list(source: Table, column: Column) -> TickList {
  values = source.values(column, source.rows.size, _ => true)
  TickList { column, values, totals: values.filter(value => says_total(value.id)) }
}

pub fn TickList.matching(self, search: Str) -> List<Value> {
  wanted = unicode.name_key(search)
  @values.filter(
    value => (if value.id.is_empty() { value.name() } else { value.id }).contains(wanted)
  )
}

fn says_total(id: Str) -> Bool {
  id.contains("total") and words_in(id).any(word => word is "total" | "subtotal")
}

const most_named = 5

pub fn TickList.warning(self, choices: Choices) -> Text? {
  ticked = @totals.filter(value => choices.is_ticked(@column, value.id))
  if ticked.is_empty() { return none }
  if ticked is [only] {
    return "“{only.name()}”, under “{@column.name()}”, looks like a total. Untick it if it repeats other rows."
  }

  var names = ticked[..min(ticked.size, most_named)].map(value => "“{value.name()}”").join(", ")
  if ticked.size > most_named {
    names.add(" and {(ticked.size - most_named).with_commas()} more")
  }

  "{names}, under “{@column.name()}”, look like totals. Untick them if they repeat other rows."
}
