// Guesses the columns' roles: a competitor, their groups, and then either successes and attempts,
// or a yes or no for a single attempt.
import unicode
import ./cells { Column, Row, Table, is_blank, is_number, words_in, yes_or_no }
import ./roles { Role }
import ./tally { Tally }

// What a table's rows end in: successes and attempts, a yes or no, or what could be either.
type Ending = counts | outcome | unclear

// The key is a column's `at`. A column that isn't in the result starts unset.
pub fn guess_roles(source: Table) -> Map<Size, Role> {
  var roles = Map<Size, Role>()
  [first, ..] = source.columns else return roles
  roles[first.at] = :competitor
  [.., previous, last] = source.columns else return roles

  ending = ending_of(source, previous, last)
  groups_end = source.columns.size - if ending == :outcome { 1 } else { 2 }
  for at in 1..groups_end { roles[source.columns[at].at] = :group }

  // A wrong guess would give wrong rates that look right.
  if ending == :unclear or counts_failures(last.heading) { return roles }
  if ending == :counts { roles[previous.at] = :successes }
  roles[last.at] = if ending == :counts { :attempts } else { :outcome }
  roles
}

const failure_words: List<Text> = [
  "errors", "fail", "failed", "fails", "failure", "failures", "incorrect", "losses", "lost",
  "missed", "misses", "mistakes", "unsuccessful", "wrong",
]

const success_words: List<Text> = [
  "correct", "hit", "hits", "made", "pass", "passed", "passes", "right", "success", "successes",
  "successful", "win", "wins", "won",
]

// A heading such as "Hits and misses" is for both, but "Failed (y or n)" isn't.
fn counts_failures(heading: Str) -> Bool {
  words = words_in(unicode.name_key(heading).replace("+", " and ").replace("&", " and "))
  for at, word in words {
    is_for_both = words[..at] is [first, "and" | "or"] and success_words.has(first)
    if failure_words.has(word) and not is_for_both { return true }
  }

  false
}

fn names_attempts(heading: Str) -> Bool {
  unicode.name_key(heading) is "attempts" | "tries" | "trials" | "total"
}

fn ending_of(source: Table, previous: Column, last: Column) -> Ending {
  if names_attempts(last.heading) { return :counts }
  for row in source.rows {
    cell = unicode.trim(row.cell(last.at))
    if cell is "0" | "1" { continue }
    if yes_or_no(cell) is not none { return :outcome }
    if is_number(cell) { return :counts }
  }

  // These are counts, though they're the wrong way round.
  if names_attempts(previous.heading) { return :counts }
  could_be_counts =
    source.columns.size > 2 and source.rows.all(row => reads_as_counts(row, previous, last))
  if could_be_counts { :unclear } else { :outcome }
}

fn reads_as_counts(row: Row, successes: Column, attempts: Column) -> Bool {
  if is_blank(row.cell(successes.at)) and is_blank(row.cell(attempts.at)) { return true }
  _ = Tally.parse(row.cell(successes.at), row.cell(attempts.at)) catch _ { return false }
  true
}
