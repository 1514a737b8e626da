import ./helpers/tables { batters }
import ./sheet_csv { read_table }

// `roles` has the name of each column's role, with spaces between them.
fn choices_for(source: Table, roles: Str) -> Choices {
  var choices = Choices.guess(source)
  for at, name in roles.words().list() {
    choices.roles[source.columns[at].at] = Role.from_name(name) else panic("that's a role")
  }

  choices
}

// The records that are imported, or else just the reason that they aren't.
fn lines(text: Str, roles: Str = "") -> List<Text> {
  source = read_table(text)
  imported = import_table(source, choices_for(source, roles)) catch e { return [e.message] }
  imported.sheet.records.map(
    r => "{r.competitor} {r.groups.join(" ")} {r.tally.successes}/{r.tally.attempts}"
  )
}

const batters_roles = "ignore group attempts successes ignore competitor"

test "the columns can be in any order, and a row with blank counts has no attempts" {
  expect lines(batters, batters_roles) == [
    "Jeter 1995 12/48",
    "Jeter 1996 183/582",
    "Justice 1995 104/411",
    "Justice 1996 45/140",
    "Justice 1997 0/0",
  ]
}

test "one blank count beside a filled one is refused" {
  expect lines(batters.replace("183", " "), batters_roles)
    == ["Row 3, under “Hits”: Fill in this count, or leave both blank."]
  expect lines("Who,Shot,Won,Lost\nAl,Near,3,", "competitor group successes failures")
    == ["Row 2, under “Lost”: Fill in this count, or leave both blank."]
}

test "successes and failures add up to the attempts, which can be a billion" {
  (head, roles) = ("Who,Shot,Won,Lost\n", "competitor group successes failures")
  expect lines(head + "Al,Near,600000000,400000000\nAl,Far,,\nAl,Far,5,2", roles)
    == ["Al Near 600000000/1000000000", "Al Far 0/0", "Al Far 5/7"]
  expect lines(head + "Al,Near,600000000,400000001", roles)
    == ["Row 2, under “Lost”: A record can have up to 1,000,000,000 attempts."]
}

test "a column is dropped only if it has neither a heading nor a value" {
  source = read_table(",Who,,Shot,,Hits,Tries, \n,Al,x,,,2,5,\n,Bo,,, ,1,5")
  expect source.columns.map(it => it.name()) == ["Who", "Column 3", "Shot", "Hits", "Tries"]
  expect lines("Who,Shot,Hits,Tries,\nAl,Near,2,5,,\nBo,Far,1,5") == ["Al Near 2/5", "Bo Far 1/5"]
}

test "only a column that's read needs a heading of its own" {
  text = ",Who,Shot,shot,Hits,Tries,2027\n1,Al,Near,x,2,5,7"
  expect lines(text, "ignore competitor group ignore successes attempts ignore") == ["Al Near 2/5"]
  expect lines(text, "group competitor group ignore successes attempts ignore")
    == ["Column 1 needs a heading."]
  expect lines(text, "ignore competitor group group successes attempts ignore")
    == ["There’s already a column called “shot”."]
  expect lines(text, "ignore competitor group ignore successes ignore failures") == [
    "The first row has to be the columns’ headings. If “2027” is one, reword it so that it can’t be a count or an outcome.",
  ]
  expect lines("Who,Shot,Hits,\nAl,Near,2,5")
    == ["The first row has to be the columns’ headings. Column 4 has none."]
}

test "a row can lack an ignored cell, but not a count, and can't have a value too many" {
  (head, roles) = ("Who,Shot,Hits,Tries,Note\n", "competitor group successes attempts ignore")
  expect lines(head + "Al,Near,2,5", roles) == ["Al Near 2/5"]
  expect lines(head + each("Al,Near", "Al,Near,2", "Al,Near,2,1,500,good"), roles)
    == ["Row 2: Each record needs one cell for each column."]
}

test "a blank outcome or a blank How many is no attempt, and never a failure" {
  text = "Who,Shot,In,Times\nAl,A,yes,3\nAl,A,no,1\nAl,B, ,5\nAl,C,no,\nAl,D,,n/a"
  expect lines(text, "competitor group outcome how_many")
    == ["Al A 3/4", "Al B 0/0", "Al C 0/0", "Al D 0/0"]
  expect lines(text, "competitor group outcome ignore")
    == ["Al A 1/2", "Al B 0/0", "Al C 0/1", "Al D 0/0"]
  expect lines(text + "\nAl,E,no,n/a", "competitor group outcome how_many")
    == ["Row 7, under “Times”: “n/a” isn’t a count. Use a whole number, 0 or more."]
}

test "an Outcome can have 20 values, however they're spelled, and no more" {
  text = "Who,Test,Grade\n" + List.filled_by(20, at => "Al,A,g{at}\nAl,A, G{at}\n").join("")
  source = read_table(text)
  var choices = Choices.guess(source)
  for at in 0..20 {
    choices.marks[(2, "g{at}")] = if at < 5 { :success } else { :failure }
  }

  expect import_table(source, choices).sheet.records[0].tally
    == Tally { successes: 10, attempts: 40 }
  expect lines(text + "Al,A,")
    == ["An Outcome can have up to 20 different values, and “Grade” has more."]
}

test "only the ticket's four sets of roles give the counts" {
  others = Role.all.filter(role => role != :competitor and role != :group)
  roles = [others[each(0..6)], others[each(0..6)], others[each(0..6)]]
  names = roles.filter(role => role != :ignore).map(role => Text(role.name)).sorted().join(" ")
  found = lines(
    "Who,Shot,A,B,C\nAl,Near,1,1,1",
    "competitor group {roles[0].name} {roles[1].name} {roles[2].name}",
  )
  match names {
    "attempts successes" | "outcome" | "how_many outcome" => expect found == ["Al Near 1/1"]
    "failures successes" => expect found == ["Al Near 1/2"]
    else => expect found[0].starts_with("The counts have to come from exactly one of these")
  }
}

test "rows of counts stay apart until there would be over 1,000 records" {
  text = "Who,Shot,Hits,Tries\n" + "Al,Near,1,2\nAL, near,1,3\n".repeat(500)
  expect lines(text).size == 1000 and lines(text)[1] == "Al Near 1/3"
  expect lines(text + "Al,Far,,") == ["Al Near 1000/2500", "Al Far 0/0"]
}

test "rows that are left out count against no limit, and give no spelling" {
  source = read_table(
    "Who,Shot,Hits,Tries\n"
      + List.filled_by(2000, at => "p{at},NEAR,1,2\n").join("")
      + "Al,Near,1,2\nAl,Near,1,3"
  )
  var choices = Choices.guess(source)
  choices.unticked[0] = Set.of(List.filled_by(2000, at => "p{at}"))
  imported = import_table(source, choices)
  expect imported.sheet.records.map(record => record.groups[0]) == ["Near", "Near"]
  expect (imported.counted, imported.left_out) == (2, 2000)
}

test "outcomes become one record however they're spelled, unless that's over a billion attempts" {
  text = "Who,Shot,In,Times\nAl,Near,yes,600000000\nal ,NEAR,no,400000000"
  roles = "competitor group outcome how_many"
  expect lines(text, roles) == ["Al Near 600000000/1000000000"]
  expect lines(text + "\nAl,Near,no,1", roles)
    == ["A record can have up to 1,000,000,000 attempts. The rows for Al, Near add up to more."]
}
