import test_tabs { BrowserTab }
import ./choices { Choices }
import ./helpers/driving { open_with, set_roles }
import ./helpers/imports { Score, lines, problem, table_of }
import ./helpers/reading { preview, recorded, roles }
import ./sheet_csv { read, read_table }

const failed_loaves = "Baker,Loaf,Failed?\nAl,Buns,yes\nAl,Rye,yes\nBo,Buns,no\nBo,Rye,no"

fn expect_nothing_is_imported(tab: BrowserTab) {
  tab.click("Look for a reversal")
  expect preview(tab)[0].starts_with("Choose a role") and recorded(tab).is_empty()
}

test "an outcome that's headed by a word for failures starts unset" with test_tabs {
  tab = open_with(failed_loaves.replace("Failed?", each("Failed?", "Failed.", "has_failed")))
  expect roles(tab) == "competitor,group,"
  expect_nothing_is_imported(tab)
}

test "an outcome that's headed “Passed?” starts as one" with test_tabs {
  expect roles(open_with(failed_loaves.replace("Failed?", "Passed?"))) == "competitor,group,outcome"
}

test "counts that end in a word for failures start unset" with test_tabs {
  heading = each("num_failures", "#Wrong")
  tab = open_with("Baker,Loaf,num_successes,{heading}\nAl,Buns,5,5\nBo,Buns,2,8")
  expect roles(tab) == "competitor,group,,"
  set_roles(tab, ["num_successes: Successes", "{heading}: Failures"])
  expect preview(tab)[1..] == ["Al 5 of 10 (50.0%)", "Bo 2 of 10 (20.0%)"]
}

const one_each: List<Text> = ["Al 1 of 1 (100.0%)", "Bo 0 of 1 (0.0%)"]

test "1s and 0s that could be counts start unset, though a row's are blank" with test_tabs {
  tab = open_with("Baker,Loaf,Good,Baked\nAl,Buns,1,1\nAl,Rye,0,0\nBo,Buns,0,1\nBo,Rye,,")
  expect roles(tab) == "competitor,group,,"
  set_roles(tab, ["Good: Successes", "Baked: Attempts"])
  expect preview(tab)[0] == "2 rows counted, 2 with no attempts, and 0 left out."
  expect preview(tab)[1..] == one_each
}

test "1s, 0s and blanks after a label start as an outcome" with test_tabs {
  tab = open_with("Baker,Loaf,Passed\nAl,Buns,1\nAl,Buns,\nBo,Buns,0")
  expect roles(tab) == "competitor,group,outcome" and preview(tab)[1..] == one_each
}

// The roles of a table's last two columns, whose headings and rows are given.
fn last_roles(headings: Str, rows: [Text]) -> (Role?, Role?) {
  text = "Who\tLoaf\t{headings}" + rows.map(row => "\nAl\tBuns\t{row}").join("")
  guessed = guess_roles(read_table(text))
  (guessed.get(2), guessed.get(3))
}

table Word | text: Str {
  failed   | "Failed"
  failures | "failures"
  wrong    | "WRONG"
  misses   | "Misses"
  errors   | "errors"
}

// Words that can stand beside one for failures, and leave it about failures alone.
table Aside | text: Str {
  nothing   | ""
  has       | "has"
  answers   | "y or n"
  more      | "late and"
  negated   | "or not passed"
}

type Byte = u8 where 32 < it < 127
type Gap = List<Byte> where it.size <= 3

// Any punctuation, digits and underscores, or else a space.
fn gap_text(gap: [Byte]) -> Text {
  marks = gap.map(byte => Char(byte)).filter(c => c is not 'a'..='z' | 'A'..='Z')
  if marks.is_empty() { " " } else { marks.map(c => "{c}").join("") }
}

test "failures are never taken for attempts or successes, whatever is round the word" (
  word: Word,
  asides: [Aside; 2],
  gaps: [Gap; 2],
) {
  for (before, after) in [(gap_text(gaps[0]), gap_text(gaps[1])), ("“", "”"), ("¿", "—")] {
    heading = "{asides[0].text}{before}{word.text}{after}{asides[1].text}"
    headings = "Good\t\"{heading.replace("\"", "\"\"")}\""
    expect last_roles(headings, ["2\t5"]) == (none, none)
    expect last_roles(headings, ["Gas\tyes"]).1 is none
  }
}

test "a heading for both hits and misses, or with “errors” inside a word, starts with a role" {
  heading = each(
    "Hits and misses",
    "Wins + losses",
    "right&wrong",
    "hits_and_misses",
    "Pass or fail",
    "Terrors",
  )
  expect last_roles("Good\t{heading}", ["2\t5"]) == (Role.successes, Role.attempts)
}

expect last_roles("Good\tNot passed & failed", ["2\t5"]) == (none, none)

table Pair   | text: Str {
  untried    | "0\t0"
  missed     | "0\t1"
  made       | "1\t1"
  impossible | "1\t0"
  several    | "2\t5"
  labeled    | "Gas\t1"
  answered   | "1\tyes"
}

test "a row of blank counts, wherever it is, changes no starting role" (
  first: Pair,
  rest: List<Pair>,
  at: u8,
) {
  rows = ([first] + rest).map(pair => Text(pair.text))
  blanks: List<Text> = ["\t", " \t\u{a0}", ""]
  for blank in blanks {
    var with_blank = copy rows
    with_blank.insert(at % (rows.size + 1), blank)
    expect last_roles("Good\tBaked", with_blank) == last_roles("Good\tBaked", rows)
  }
}

// The columns that start with no role, in a table that's refused for that.
fn unset(text: Str) -> List<Text> {
  source = read_table(text)
  roles = Choices.guess(source).roles
  headings = source.columns.filter(it => not roles.has(it.at)).map(it => it.heading)
  expect problem(text) == "Choose a role for “{headings[0]}”."
  headings
}

expect unset("Who,Shot,Hits,Misses\nAl,Near,2,5") == ["Hits", "Misses"]
expect unset("Who,Shot,Missed\nAl,Near,yes") == ["Missed"]

test "a first record of one attempt isn't mistaken for an outcome" {
  expect lines("Who,Shot,Scored,Attempts\nAl,Near,1,1\n") == ["Al Near 1/1"]
  expect lines("Who,Shot,Scored,Thrown\nAl,Near,1,1\nAl,Far,2,5\n") == ["Al Near 1/1", "Al Far 2/5"]
}

test "an empty subgroup isn't taken for a failure because no count is over 1" {
  expect unset("Baker,Loaf,Good,Baked\nAl,Bun,0,1\nAl,Rye,0,0") == ["Good", "Baked"]
}

test "counts that are the wrong way round aren't taken for a label and an outcome" {
  expect problem("Who,Shot,Attempts,Successes\nAl,Near,5,1\nAl,Far,4,0")
    == "Row 2, under “Attempts”: There can’t be more successes than attempts."
}

test "failures aren't taken for attempts" {
  heading = each("Incorrect", "Fails", "Number of failures", "Failed attempts")
  expect unset("Who,Shot,Correct,{heading}\nAl,Near,2,5") == ["Correct", heading]
}

test "a count with a comma shows that the last column has attempts" {
  expect lines("Who\tShot\tHits\tThrown\nAl\tNear\t1\t1\nAl\tFar\t900\t1,200")
    == ["Al Near 1/1", "Al Far 900/1200"]
}

test "a slip in the first yes or no is pointed out" {
  expect problem("Who,Shot,Scored\nAl,Near,yse\nAl,Far,no")
    == "Row 2, under “Scored”: Mark “yse” as a success, a failure or not tried."
}

test "attempts can be headed N" {
  expect lines("Who,Shot,Hits,N\nAl,Near,2,5") == ["Al Near 2/5"]
}

fn tallies(text: Str) -> List<Tally> { read(text).records.map(record => record.tally) }

test "a table of counts is read as those counts, unless it could be yes and no" (
  first: Score,
  rest: List<Score>,
) {
  scores = [first] + rest
  heading = each("Attempts", " TRIES", "Thrown", "Hits and misses")
  text = table_of(scores, "Hits\t{heading}", it => (it.successes, it.attempts))
  if heading is "Attempts" | " TRIES" or scores.any(score => score.tally().attempts > 1) {
    expect tallies(text) == scores.map(score => score.tally())
  } else {
    expect unset(text) == ["Hits", heading]
  }
}

test "a table whose headings give another layout is never read as other counts" (
  first: Score,
  rest: List<Score>,
) {
  scores = [first] + rest
  text = match each("Attempts\tHits", "Hits\tMisses", "Hits\tNo. of errors") {
    "Attempts\tHits" => table_of(scores, "Attempts\tHits", it => (it.attempts, it.successes))
    headings => table_of(scores, headings, it => (it.successes, it.attempts - it.successes))
  }

  expect problem(text) != "none" or tallies(text) == scores.map(score => score.tally())
}
