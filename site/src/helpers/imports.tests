// Imports a table without the page, and draws the rows that generated tests import.
import ../cells { Table }
import ../choices { Choices }
import ../importing { import_table }
import ../roles { Role }
import ../sheet_csv { read, read_table }
import ../tally { Tally }

// `roles` has the name of each column's role, with spaces between them.
fn choices_for(source: Table, roles: Str) -> Choices {
  var choices = Choices.guess(source)
  for at, name in roles.words().list() {
    choices.roles[source.columns[at].at] = Role.from_name(name) else panic("that's a role")
  }

  choices
}

// The records that are imported, or else just the reason that they aren't.
pub fn lines(text: Str, roles: Str = "") -> List<Text> {
  source = read_table(text)
  imported = import_table(source, choices_for(source, roles)) catch e { return [e.message] }
  imported.sheet.records.map(
    r => "{r.competitor} {r.groups.join(" ")} {r.tally.successes}/{r.tally.attempts}"
  )
}

// Why a table is refused with its starting roles, or "none".
pub fn problem(text: Str) -> Text {
  _ = read(text) catch e { return e.message }
  "none"
}

pub table Shooter | typed: Str | meaning: Str {
  al              | "Al"       | "al"
  shouted         | "AL "      | "al"
  bo              | "Bo"       | "bo"
}

pub table Answer | typed: Str | is_yes: Bool {
  yes            | "yes"      | true
  y              | " Y"       | true
  truth          | "TRUE"     | true
  one            | "1"        | true
  no             | "No"       | false
  n              | "n"        | false
  untruth        | "false"    | false
  zero           | "0"        | false
}

pub data Shot { shooter: Shooter, is_far: Bool, is_windy: Bool, answer: Answer }

// Most of these could also be a yes or a no, or look different with a comma.
pub table Amount | number: Size {
  zero           | 0
  one            | 1
  few            | 5
  many           | 1200
}

pub data Score { shooter: Shooter, hits: Amount, misses: Amount }

pub fn Score.tally(self) -> Tally {
  Tally { successes: @hits.number, attempts: @hits.number + @misses.number }
}

// `counts` gives the last two cells of a row.
pub fn table_of(scores: [Score], headings: Str, counts: fn(Tally) -> (Size, Size)) -> Text {
  var text = "Who\tShot\t{headings}\n"
  for score in scores {
    (first, second) = counts(score.tally())
    text.add("{score.shooter.typed}\tNear\t{first.with_commas()}\t{second.with_commas()}\n")
  }

  text
}
