import ./helpers/imports { Score, Shot, lines, problem, table_of }
import ./helpers/tables { batters }
import ./sheet_csv { read, read_table }

const batters_roles = "ignore group attempts successes ignore competitor"

test "the columns can be in any order, and a row with blank counts has no attempts" {
  expect lines(batters, batters_roles) == [
    "Jeter 1995 12/48",
    "Jeter 1996 183/582",
    "Justice 1995 104/411",
    "Justice 1996 45/140",
    "Justice 1997 0/0",
  ]
}

test "one blank count beside a filled one is refused" {
  expect lines(batters.replace("183", " "), batters_roles)
    == ["Row 3, under “Hits”: Fill in this count, or leave both blank."]
  expect lines("Who,Shot,Won,Lost\nAl,Near,3,", "competitor group successes failures")
    == ["Row 2, under “Lost”: Fill in this count, or leave both blank."]
}

test "successes and failures add up to the attempts, which can be a billion" {
  (head, roles) = ("Who,Shot,Won,Lost\n", "competitor group successes failures")
  expect lines(head + "Al,Near,600000000,400000000\nAl,Far,,\nAl,Far,5,2", roles)
    == ["Al Near 600000000/1000000000", "Al Far 0/0", "Al Far 5/7"]
  expect lines(head + "Al,Near,600000000,400000001", roles)
    == ["Row 2, under “Lost”: A record can have up to 1,000,000,000 attempts."]
}

test "a column is dropped only if it has neither a heading nor a value" {
  source = read_table(",Who,,Shot,,Hits,Tries, \n,Al,x,,,2,5,\n,Bo,,, ,1,5")
  expect source.columns.map(it => it.name()) == ["Who", "Column 3", "Shot", "Hits", "Tries"]
  expect lines("Who,Shot,Hits,Tries,\nAl,Near,2,5,,\nBo,Far,1,5") == ["Al Near 2/5", "Bo Far 1/5"]
}

test "only a column that's read needs a heading of its own" {
  text = ",Who,Shot,shot,Hits,Tries,2027\n1,Al,Near,x,2,5,7"
  expect lines(text, "ignore competitor group ignore successes attempts ignore") == ["Al Near 2/5"]
  expect lines(text, "group competitor group ignore successes attempts ignore")
    == ["Column 1 needs a heading."]
  expect lines(text, "ignore competitor group group successes attempts ignore")
    == ["There’s already a column called “shot”."]
  expect lines(text, "ignore competitor group ignore successes ignore failures") == [
    "The first row has to be the columns’ headings. If “2027” is one, reword it so that it can’t be a count or an outcome.",
  ]
  expect lines("Who,Shot,Hits,\nAl,Near,2,5")
    == ["The first row has to be the columns’ headings. Column 4 has none."]
}

test "a row can lack an ignored cell, but not a count, and can't have a value too many" {
  (head, roles) = ("Who,Shot,Hits,Tries,Note\n", "competitor group successes attempts ignore")
  expect lines(head + "Al,Near,2,5", roles) == ["Al Near 2/5"]
  expect lines(head + each("Al,Near", "Al,Near,2", "Al,Near,2,1,500,good"), roles)
    == ["Row 2: Each record needs one cell for each column."]
}

test "a blank outcome or a blank How many is no attempt, and never a failure" {
  text = "Who,Shot,In,Times\nAl,A,yes,3\nAl,A,no,1\nAl,B, ,5\nAl,C,no,\nAl,D,,n/a"
  expect lines(text, "competitor group outcome how_many")
    == ["Al A 3/4", "Al B 0/0", "Al C 0/0", "Al D 0/0"]
  expect lines(text, "competitor group outcome ignore")
    == ["Al A 1/2", "Al B 0/0", "Al C 0/1", "Al D 0/0"]
  expect lines(text + "\nAl,E,no,n/a", "competitor group outcome how_many")
    == ["Row 7, under “Times”: “n/a” isn’t a count. Use a whole number, 0 or more."]
}

test "an Outcome can have 20 values, however they're spelled, and no more" {
  text = "Who,Test,Grade\n" + List.filled_by(20, at => "Al,A,g{at}\nAl,A, G{at}\n").join("")
  source = read_table(text)
  var choices = Choices.guess(source)
  for at in 0..20 {
    choices.marks[(2, "g{at}")] = if at < 5 { :success } else { :failure }
  }

  expect import_table(source, choices).sheet.records[0].tally
    == Tally { successes: 10, attempts: 40 }
  expect lines(text + "Al,A,")
    == ["An Outcome can have up to 20 different values, and “Grade” has more."]
}

test "only four sets of roles give the counts" {
  others = Role.all.filter(role => role != :competitor and role != :group)
  roles = [others[each(0..6)], others[each(0..6)], others[each(0..6)]]
  names = roles.filter(role => role != :ignore).map(role => Text(role.name)).sorted().join(" ")
  found = lines(
    "Who,Shot,A,B,C\nAl,Near,1,1,1",
    "competitor group {roles[0].name} {roles[1].name} {roles[2].name}",
  )
  match names {
    "attempts successes" | "outcome" | "how_many outcome" => expect found == ["Al Near 1/1"]
    "failures successes" => expect found == ["Al Near 1/2"]
    else => expect found[0].starts_with("The counts have to come from exactly one of these")
  }
}

test "rows of counts stay apart until there would be over 1,000 records" {
  text = "Who,Shot,Hits,Tries\n" + "Al,Near,1,2\nAL, near,1,3\n".repeat(500)
  expect lines(text).size == 1000 and lines(text)[1] == "Al Near 1/3"
  expect lines(text + "Al,Far,,") == ["Al Near 1000/2500", "Al Far 0/0"]
}

test "rows that are left out count against no limit, and give no spelling" {
  source = read_table(
    "Who,Shot,Hits,Tries\n"
      + List.filled_by(2000, at => "p{at},NEAR,1,2\n").join("")
      + "Al,Near,1,2\nAl,Near,1,3"
  )
  var choices = Choices.guess(source)
  choices.unticked[0] = Set.of(List.filled_by(2000, at => "p{at}"))
  imported = import_table(source, choices)
  expect imported.sheet.records.map(record => record.groups[0]) == ["Near", "Near"]
  expect (imported.counted, imported.left_out) == (2, 2000)
}

test "outcomes become one record however they're spelled, unless that's over a billion attempts" {
  text = "Who,Shot,In,Times\nAl,Near,yes,600000000\nal ,NEAR,no,400000000"
  roles = "competitor group outcome how_many"
  expect lines(text, roles) == ["Al Near 600000000/1000000000"]
  expect lines(text + "\nAl,Near,no,1", roles)
    == ["A record can have up to 1,000,000,000 attempts. The rows for Al, Near add up to more."]
}

test "single attempts are counted up" {
  expect lines("Who,Shot,Scored\nAl,Near,yes\nAl,Far,No\nAl,Near,0\nAl,Near,1\n")
    == ["Al Near 2/3", "Al Far 0/1"]
}

test "an import of yes and no keeps each competitor's totals in each group" (
  first: Shot,
  rest: List<Shot>,
) {
  shots = [first] + rest
  rows = shots.map(it => "{it.shooter.typed},{it.is_far},{it.is_windy},{it.answer.typed}")
  sheet = read("Who,Far,Windy,Scored\n" + rows.join("\n"))
  expect sheet.records.sum(record => record.tally.attempts) == shots.size
  for shot in shots {
    alike = shots.filter(
      it => (it.shooter.meaning, it.is_far, it.is_windy)
        == (shot.shooter.meaning, shot.is_far, shot.is_windy)
    )
    kept = sheet.records.filter(
      record => record.competitor.lower_ascii() == shot.shooter.meaning
        and record.groups == ["{shot.is_far}", "{shot.is_windy}"]
    )
    expect kept.sum(record => record.tally.attempts) == alike.size
    expect kept.sum(record => record.tally.successes) == alike.count(it => it.answer.is_yes)
  }
}

test "single attempts count against the limit on records only once they're pooled" {
  expect lines("Who,Shot,Scored\n" + "Al,Near,yes\nAl,Near,no\nAl,Near,no\n".repeat(400))
    == ["Al Near 400/1200"]
}

test "an import that's over a limit says which" {
  head = "Who,Shot,Hits,Tries\n"
  expect problem(head + "Al,Near,1,1000000000") == "none"
  expect problem(head + "Al,Near,1,1000000001")
    == "Row 2, under “Tries”: A record can have up to 1,000,000,000 attempts."
  expect problem(head + List.filled_by(1001, at => "Al,shot {at},1,2").join("\n"))
    == "There’s room for 1,000 records. This would make 1,001, so set a Group to Ignore, or untick some labels."
  expect problem(head + List.filled_by(13, at => "player {at},Near,1,2").join("\n"))
    == "A rainbow has room for 12 competitors. This would have 13, so untick some, or make another column the Competitor."
  expect problem("Who,A,B,C,D,E,F,G,Hits,Tries\nAl,a,b,c,d,e,f,g,1,2")
    == "There’s room for 6 grouping columns. Set the others to Ignore."
}

test "a mistake is reported with its row" {
  expect problem("Who,Shot,Hits,Tries\n\nAl,Near,7,5")
    == "Row 3, under “Hits”: There can’t be more successes than attempts."
  expect problem("Who,Shot,Hits,Tries\nAl,Near,2,5\nAl,2,5")
    == "Row 3: Each record needs one cell for each column."
  expect problem("Who,Shot,Hits,Tries\n,Near,2,5")
    == "Row 2, under “Who”: Each record needs a competitor’s name."
  expect problem("Who,Shot,Scored\nAl,Near,yes\nAl,Far,maybe")
    == "Row 3, under “Scored”: Mark “maybe” as a success, a failure or not tried."
}

const no_headings = "The first row has to be the columns’ headings."

test "a table needs headings, a record and a grouping column" {
  expect problem("") == "There has to be a row of headings, and at least one record."
  expect problem("Al,Near,2,5\nBo,Far,1,5").starts_with(no_headings)
  expect problem("Who,Hits,Tries\nAl,2,5") == "There has to be at least one grouping column."
}

test "a first record isn't taken for the headings" {
  counts = each("900\t1,200", "3\t4.0", "3\tfour", "\t")
  expect problem("Al\tNear\t{counts}\nAl\tFar\t9\t12\nBo\tFar\t9\t12").starts_with(no_headings)
}

test "whatever its records are, a table is refused without its headings" (
  first: Score,
  second: Score,
  rest: List<Score>,
) {
  text = table_of([first, second] + rest, "Hits\tAttempts", it => (it.successes, it.attempts))
  expect problem(text) == "none"
  expect problem(text.lines()[1..].join("\n")).starts_with(no_headings)
}

test "a table of yes and no is refused without its headings" (
  first: Shot,
  second: Shot,
  rest: List<Shot>,
) {
  rows = ([first, second] + rest).map(it => "{it.shooter.typed},{it.is_far},{it.answer.typed}")
  expect problem(rows.join("\n")).starts_with(no_headings)
}
