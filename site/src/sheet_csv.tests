import ./sheet { Record }
import ./tally { Tally }

fn lines(text: Str) -> List<Text> {
  read(text).records
    .map(r => "{r.competitor} {r.groups.join(" ")} {r.tally.successes}/{r.tally.attempts}")
}

fn problem(text: Str) -> Text {
  _ = read(text) catch e { return e.message }
  "none"
}

test "cells that were copied from a spreadsheet are read, and blank rows are skipped" {
  text = "Pupil\tTopic\tTerm\tRight\tAsked\nAl\tSums\tFall\t1,200\t1,500\n\t\t\t\t\nal \tShapes\tFall\t0\t0\n"
  expect read(text).role == "Pupil" and read(text).columns == ["Topic", "Term"]
  expect lines(text) == ["Al Sums Fall 1200/1500", "Al Shapes Fall 0/0"]
}

test "single attempts are counted up" {
  expect lines("Who,Shot,Scored\nAl,Near,yes\nAl,Far,No\nAl,Near,0\nAl,Near,1\n")
    == ["Al Near 2/3", "Al Far 0/1"]
}

test "a first record of one attempt isn't mistaken for an outcome" {
  expect lines("Who,Shot,Scored,Attempts\nAl,Near,1,1\n") == ["Al Near 1/1"]
  expect lines("Who,Shot,Scored,Thrown\nAl,Near,1,1\nAl,Far,2,5\n") == ["Al Near 1/1", "Al Far 2/5"]
}

test "a mistake is reported with its row" {
  expect problem("Who,Shot,Hits,Tries\n\nAl,Near,7,5")
    == "Row 3, under “Hits”: There can’t be more successes than attempts."
  expect problem("Who,Shot,Hits,Tries\nAl,Near,2,5\nAl,2,5")
    == "Row 3: Each record needs one cell for each column."
  expect problem("Who,Shot,Hits,Tries\n,Near,2,5")
    == "Row 2, under “Who”: Each record needs a competitor’s name."
  expect problem("Who,Shot,Scored\nAl,Near,yes\nAl,Far,maybe")
    == "Row 3, under “Scored”: Mark “maybe” as a success, a failure or not tried."
  expect problem("Who,Shot,Hits,Tries\nAl,\"Near,2,5") == "Line 2: a quote isn't closed."
}

test "a table needs headings, a record and a grouping column" {
  expect problem("") == "There has to be a row of headings, and at least one record."
  expect problem("Al,Near,2,5\nBo,Far,1,5").starts_with(no_headings)
  expect problem("Who,Hits,Tries\nAl,2,5") == "There has to be at least one grouping column."
}

test "no text makes the reader panic" (text: Text) { _ = problem(text) }

test "what's written reads back the same" (label: Text, name: Text, successes: u8, failures: u8) {
  var sheet = Sheet.with_headings("=Who", ["Shot; or \"throw\""])
  tally = Tally { successes, attempts: Int(successes) + failures }
  sheet.add([Record { competitor: "-{name}", groups: [label], tally }])
  expect read(write(sheet)) == sheet
}

test "semicolons in a label aren't taken for separators" {
  var sheet = Sheet.with_headings("Who", ["Shot; or throw"])
  sheet.add([Record { competitor: "=Al", groups: [";\n;"], tally: Tally {} }])
  expect read(write(sheet)) == sheet
}

expect unset("Who,Shot,Hits,Misses\nAl,Near,2,5") == ["Hits", "Misses"]
expect unset("Who,Shot,Missed\nAl,Near,yes") == ["Missed"]

table Shooter | typed: Str | meaning: Str {
  al          | "Al"       | "al"
  shouted     | "AL "      | "al"
  bo          | "Bo"       | "bo"
}

table Answer | typed: Str | is_yes: Bool {
  yes        | "yes"      | true
  y          | " Y"       | true
  truth      | "TRUE"     | true
  one        | "1"        | true
  no         | "No"       | false
  n          | "n"        | false
  untruth    | "false"    | false
  zero       | "0"        | false
}

data Shot { shooter: Shooter, is_far: Bool, is_windy: Bool, answer: Answer }

test "an import of yes and no keeps each competitor's totals in each group" (
  first: Shot,
  rest: List<Shot>,
) {
  shots = [first] + rest
  rows = shots.map(it => "{it.shooter.typed},{it.is_far},{it.is_windy},{it.answer.typed}")
  sheet = read("Who,Far,Windy,Scored\n" + rows.join("\n"))
  expect sheet.records.sum(record => record.tally.attempts) == shots.size
  for shot in shots {
    alike = shots.filter(
      it => (it.shooter.meaning, it.is_far, it.is_windy)
        == (shot.shooter.meaning, shot.is_far, shot.is_windy)
    )
    kept = sheet.records.filter(
      record => record.competitor.lower_ascii() == shot.shooter.meaning
        and record.groups == ["{shot.is_far}", "{shot.is_windy}"]
    )
    expect kept.sum(record => record.tally.attempts) == alike.size
    expect kept.sum(record => record.tally.successes) == alike.count(it => it.answer.is_yes)
  }
}

test "single attempts count against the limit on records only once they're pooled" {
  expect lines("Who,Shot,Scored\n" + "Al,Near,yes\nAl,Near,no\nAl,Near,no\n".repeat(400))
    == ["Al Near 400/1200"]
}

test "an import that's over a limit says which" {
  head = "Who,Shot,Hits,Tries\n"
  expect problem(head + "Al,Near,1,1000000000") == "none"
  expect problem(head + "Al,Near,1,1000000001")
    == "Row 2, under “Tries”: A record can have up to 1,000,000,000 attempts."
  expect problem(head + List.filled_by(1001, at => "Al,shot {at},1,2").join("\n"))
    == "There’s room for 1,000 records. This would make 1,001, so set a Group to Ignore, or untick some labels."
  expect problem(head + List.filled_by(13, at => "player {at},Near,1,2").join("\n"))
    == "A rainbow has room for 12 competitors. This would have 13, so untick some, or make another column the Competitor."
  expect problem("Who,A,B,C,D,E,F,G,Hits,Tries\nAl,a,b,c,d,e,f,g,1,2")
    == "There’s room for 6 grouping columns. Set the others to Ignore."
}

// The columns that start with no role, in a table that's refused for that.
fn unset(text: Str) -> List<Text> {
  source = read_table(text)
  roles = Choices.guess(source).roles
  headings = source.columns.filter(it => not roles.has(it.at)).map(it => it.heading)
  expect problem(text) == "Choose a role for “{headings[0]}”."
  headings
}

test "an empty subgroup isn't taken for a failure because no count is over 1" {
  expect unset("Baker,Loaf,Good,Baked\nAl,Bun,0,1\nAl,Rye,0,0") == ["Good", "Baked"]
}

test "counts that are the wrong way round aren't taken for a label and an outcome" {
  expect problem("Who,Shot,Attempts,Successes\nAl,Near,5,1\nAl,Far,4,0")
    == "Row 2, under “Attempts”: There can’t be more successes than attempts."
}

test "failures aren't taken for attempts" {
  heading = each("Incorrect", "Fails", "Number of failures", "Failed attempts")
  expect unset("Who,Shot,Correct,{heading}\nAl,Near,2,5") == ["Correct", heading]
}

test "a count with a comma shows that the last column has attempts" {
  expect lines("Who\tShot\tHits\tThrown\nAl\tNear\t1\t1\nAl\tFar\t900\t1,200")
    == ["Al Near 1/1", "Al Far 900/1200"]
}

test "a slip in the first yes or no is pointed out" {
  expect problem("Who,Shot,Scored\nAl,Near,yse\nAl,Far,no")
    == "Row 2, under “Scored”: Mark “yse” as a success, a failure or not tried."
}

// Most of these could also be a yes or a no, or look different with a comma.
table Amount | number: Size {
  zero       | 0
  one        | 1
  few        | 5
  many       | 1200
}

data Score { shooter: Shooter, hits: Amount, misses: Amount }

fn Score.tally(self) -> Tally {
  Tally { successes: @hits.number, attempts: @hits.number + @misses.number }
}

// `counts` gives the last two cells of a row.
fn table_of(scores: [Score], headings: Str, counts: fn(Tally) -> (Size, Size)) -> Text {
  var text = "Who\tShot\t{headings}\n"
  for score in scores {
    (first, second) = counts(score.tally())
    text.add("{score.shooter.typed}\tNear\t{first.with_commas()}\t{second.with_commas()}\n")
  }

  text
}

fn tallies(text: Str) -> List<Tally> { read(text).records.map(record => record.tally) }

test "a table of counts is read as those counts, unless it could be yes and no" (
  first: Score,
  rest: List<Score>,
) {
  scores = [first] + rest
  heading = each("Attempts", " TRIES", "Thrown", "Hits and misses")
  text = table_of(scores, "Hits\t{heading}", it => (it.successes, it.attempts))
  if heading is "Attempts" | " TRIES" or scores.any(score => score.tally().attempts > 1) {
    expect tallies(text) == scores.map(score => score.tally())
  } else {
    expect unset(text) == ["Hits", heading]
  }
}

test "a table whose headings give another layout is never read as other counts" (
  first: Score,
  rest: List<Score>,
) {
  scores = [first] + rest
  text = match each("Attempts\tHits", "Hits\tMisses", "Hits\tNo. of errors") {
    "Attempts\tHits" => table_of(scores, "Attempts\tHits", it => (it.attempts, it.successes))
    headings => table_of(scores, headings, it => (it.successes, it.attempts - it.successes))
  }

  expect problem(text) != "none" or tallies(text) == scores.map(score => score.tally())
}

const no_headings = "The first row has to be the columns’ headings."

test "a first record isn't taken for the headings" {
  counts = each("900\t1,200", "3\t4.0", "3\tfour", "\t")
  expect problem("Al\tNear\t{counts}\nAl\tFar\t9\t12\nBo\tFar\t9\t12").starts_with(no_headings)
}

test "attempts can be headed N" {
  expect lines("Who,Shot,Hits,N\nAl,Near,2,5") == ["Al Near 2/5"]
}

test "whatever its records are, a table is refused without its headings" (
  first: Score,
  second: Score,
  rest: List<Score>,
) {
  text = table_of([first, second] + rest, "Hits\tAttempts", it => (it.successes, it.attempts))
  expect problem(text) == "none"
  expect problem(text.lines()[1..].join("\n")).starts_with(no_headings)
}

test "and so is a table of yes and no" (first: Shot, second: Shot, rest: List<Shot>) {
  rows = ([first, second] + rest).map(it => "{it.shooter.typed},{it.is_far},{it.answer.typed}")
  expect problem(rows.join("\n")).starts_with(no_headings)
}

table Mark   | text: Str {
  comma      | ", b"
  commas     | ",b,c,d,e"
  semicolons | ";b;c;d;e"
  bars       | "|b|c|d|e"
  inches     | " 5\" b"
  tab        | "\tb"
  line_break | "\nb"
}

type Marks = List<Mark> where it.size <= 3

fn marked(word: Str, marks: [Mark]) -> Text { word + marks.map(mark => Text(mark.text)).join("") }

// A sheet with one record. The marks are in its two headings, its name and its label.
fn marked_sheet(marks: [Marks; 4]) -> Sheet {
  var sheet = Sheet.with_headings(marked("Who", marks[0]), [marked("Shot", marks[1])])
  tally = Tally { successes: 4, attempts: 8 }
  sheet.add([
    Record { competitor: marked("Al", marks[2]), groups: [marked("Near", marks[3])], tally },
  ])
  sheet
}

// Like a spreadsheet, this quotes only the cells that it has to.
fn cells_of(sheet: Sheet, separator: Str) -> Text {
  record = sheet.records[0]
  rows: List<List<Text>> = [
    [sheet.role, sheet.columns[0], "Hits", "Tries"],
    [record.competitor, record.groups[0], "4", "8"],
  ]
  rows.map(row => row.map(cell => quoted_if_needed(cell, separator)).join(separator)).join("\r\n")
}

fn quoted_if_needed(cell: Str, separator: Str) -> Text {
  if not (cell.contains(separator) or cell.has('\t') or cell.has('\n')) { return cell }
  "\"" + cell.replace("\"", "\"\"") + "\""
}

test "tabs between the headings separate the cells, whatever is in them" (marks: [Marks; 4]) {
  sheet = marked_sheet(marks)
  for blank_rows in ["", "\n \t\t\t\r\n"] {
    expect read(blank_rows + cells_of(sheet, "\t")) == sheet
  }
}

test "a download reads back the same, whatever is in its headings" (marks: [Marks; 4]) {
  sheet = marked_sheet(marks)
  expect read(write(sheet)) == sheet
}

test "a tab that's in quotes or in a record separates nothing" {
  text = each(
    "\"W\tho\",Shot,Hits,Tries\nAl,Near,2,5",
    "Who,\"\"\"Shot\"\"\tby\",Hits,Tries\nAl,Near,2,5",
    "Who,\"Shot\n\tby\",Hits,Tries\nAl,Near,2,5",
    "Who 5\",\"Sh\tot\",Hits,Tries\nAl,Near,2,5",
    "Who,Shot,Hits,Tries\nAl,Near\t,2,5",
    "Who,Shot,Hits,Tries\rAl,Near\t,2,5\r",
  )
  for separator in [",", ";", "|"] {
    expect lines(text.replace(",", separator)) == ["Al Near 2/5"]
  }
}

test "nor does one in a blank row above the headings" {
  blank_row = each(" \t", ",\t,\"\",")
  expect lines("{blank_row}\nWho,Shot,Hits,Tries\nAl,Near,2,5") == ["Al Near 2/5"]
}
