// What a column can be, and which sets of roles make a table that can be read.
import ./cells { Column, Unreadable }
import ./refusal { Refusal, max_columns }

pub table Role | label: Str {
  competitor   | "Competitor"
  group        | "Group"
  successes    | "Successes"
  attempts     | "Attempts"
  failures     | "Failures"
  outcome      | "Outcome"
  how_many     | "How many"
  ignore       | "Ignore"
}

// Where a row's counts come from.
pub type Counts =
  | out_of(successes: Column, attempts: Column)
  | against(successes: Column, failures: Column)
  | outcomes(outcome: Column, how_many: Column?)

pub data Layout { competitor: Column, groups: List<Column>, counts: Counts }

// The columns whose headings the sheet keeps.
pub fn Layout.named(self) -> List<Column> { [@competitor] + @groups }

// The keys of `roles` are the columns' `at`.
pub fn layout_of(columns: [Column], roles: Map<Size, Role>) -> Layout {
  claim if succeeds {
    having(columns, roles, :competitor) == [result.competitor]
      and having(columns, roles, :group) == result.groups
      and 1 <= result.groups.size <= 6
      and every column in columns { is_read_as(column, roles.get(column.at), result.counts) }
  }

  if columns.first_where(column => not roles.has(column.at)) is some(unset) {
    fail Unreadable { message: "Choose a role for “{unset.name()}”." }
  }

  [competitor] = having(columns, roles, :competitor)
    else fail Unreadable { message: "Exactly one column has to be the Competitor." }
  groups = having(columns, roles, :group)
  if groups.is_empty() { fail Unreadable { message: Refusal.no_column.message() } }
  if groups.size > max_columns {
    fail Unreadable { message: "{Refusal.too_many_columns.message()} Set the others to Ignore." }
  }

  counts = match (
    having(columns, roles, :successes),
    having(columns, roles, :attempts),
    having(columns, roles, :failures),
    having(columns, roles, :outcome),
    having(columns, roles, :how_many),
  ) {
    ([successes], [attempts], [], [], []) => Counts.out_of(successes, attempts)
    ([successes], [], [failures], [], []) => Counts.against(successes, failures)
    ([], [], [], [outcome], []) => Counts.outcomes(outcome, none)
    ([], [], [], [outcome], [how_many]) => Counts.outcomes(outcome, how_many)
    else => fail Unreadable {
      message: "The counts have to come from exactly one of these: Successes and Attempts; Successes and Failures; Outcome; or Outcome and How many.",
    }
  }

  Layout { competitor, groups, counts }
}

// No column is unset, and none whose role gives counts is passed over or read as something else.
spec fn is_read_as(column: Column, role: Role?, counts: Counts) -> Bool {
  match role {
    none => false
    some(:competitor) | some(:group) | some(:ignore) => true
    some(:successes) => counts is :out_of(it, _) | :against(it, _) and it == column
    some(:attempts) => counts is :out_of(_, it) and it == column
    some(:failures) => counts is :against(_, it) and it == column
    some(:outcome) => counts is :outcomes(it, _) and it == column
    some(:how_many) => counts is :outcomes(_, some(it)) and it == column
  }
}

pub fn having(columns: [Column], roles: Map<Size, Role>, role: Role) -> List<Column> {
  columns.filter(column => roles.get(column.at) == role)
}
