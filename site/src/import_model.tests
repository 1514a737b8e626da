// Checks the whole path from text to records against a slow model of README.md's rules.
import ./choices { Choices, Mark }
import ./importing { import_table }
import ./roles { Role }
import ./sheet_csv { read_table }

table Name | typed: Str | meaning: Str {
  al       | "Al"       | "al"
  shouted  | " AL"      | "al"
  bo       | "Bo"       | "bo"
  total    | "Total"    | "total"
}

table Label | typed: Str | meaning: Str {
  easy      | "Easy"     | "easy"
  padded    | "easy "    | "easy"
  hard      | "Hard"     | "hard"
  blank     | ""         | ""
}

table Grade | typed: Str | meaning: Str {
  good      | "A"        | "a"
  lowered   | "a "       | "a"
  no        | "No"       | "no"
  blank     | ""         | ""
}

type Few = Int where 0 <= it <= 3
type Shape = attempts | failures | outcome | how_many

// `counts` has the hits and the misses, or none if they're blank. Their sum is also How many.
data Line { name: Name, label: Label, grade: Grade, counts: (Few, Few)?, has_gap: Bool }

data Teacher { shape: Shape, marks: [Mark; 3], names_out: Name?, labels_out: Label?, turn: u8 }

const grades: List<Text> = ["a", "no", ""]

fn Teacher.leaves_out(self, line: Line) -> Bool {
  @names_out?.meaning == line.name.meaning or @labels_out?.meaning == line.label.meaning
}

// A line's successes and attempts.
fn Teacher.reads(self, line: Line) -> (Int, Int) {
  (hits, misses) = line.counts else (0, 0)
  if @shape is :attempts | :failures { return (hits, hits + misses) }
  attempts = if @shape == :how_many { hits + misses } else { 1 }
  match @marks[grades.find(line.grade.meaning) else panic("that's a grade")] {
    :success => (attempts, attempts)
    :failure => (0, attempts)
    :not_tried => (0, 0)
  }
}

// The columns are rotated, so that each of them can be anywhere.
fn Teacher.turned<T: Copy>(self, cells: [T]) -> List<T> { cells[@turn % 6..] + cells[..@turn % 6] }

fn Teacher.text(self, lines: [Line]) -> Text {
  var text = @turned<Text>(["Who", "Task", "Grade", "Hits", "Misses", "All"]).join("\t")
  for line in lines {
    counts: List<Text> = match line.counts {
      _ if @leaves_out(line) => ["n/a", "", "50%"]
      some((hits, misses)) => ["{hits}", "{misses}", "{hits + misses}"]
      none => ["", " ", ""]
    }

    words: List<Text> = [line.name.typed, line.label.typed, line.grade.typed]
    text.add((if line.has_gap { "\n\t\t\n" } else { "\n" }) + @turned(words + counts).join("\t"))
  }

  text
}

fn Teacher.choices(self) -> Choices {
  counts: List<Role> = match @shape {
    :attempts => [:ignore, :successes, :ignore, :attempts]
    :failures => [:ignore, :successes, :failures, :ignore]
    :outcome => [:outcome, :ignore, :ignore, :ignore]
    :how_many => [:outcome, :ignore, :ignore, :how_many]
  }

  var choices = Choices { headed: [], roles: Map() }
  for at, role in @turned([Role.competitor, Role.group] + counts) {
    choices.roles[at] = role
    out = if role == :competitor { @names_out?.meaning } else { @labels_out?.meaning }
    if out is some(id) { choices.unticked[at] = Set.of([Text(id)]) }
    for which, id in grades { choices.marks[(at, id)] = @marks[which] }
  }

  choices
}

test "an import has the rows that the model keeps, each counted once" (
  teacher: Teacher,
  first: Line,
  rest: List<Line>,
) {
  lines = [first] + rest
  kept = lines.filter(line => not teacher.leaves_out(line))
  imported = import_table(read_table(teacher.text(lines)), teacher.choices()) catch e {
    expect kept.is_empty() and e.message.starts_with("Every row is left out.")
    return
  }

  expect imported.left_out == lines.size - kept.size
  expect imported.counted == kept.count(line => teacher.reads(line).1 > 0)
  expect imported.untried == kept.count(line => teacher.reads(line).1 == 0)

  var expected = List<(Text, Size, Size)>()
  for line in kept {
    (names, (successes, attempts)) =
      ("{line.name.meaning}/{line.label.meaning}", teacher.reads(line))
    if teacher.shape is :outcome | :how_many
        and expected.find_where(it => it.0 == names) is some(at) {
      expected[at] = (names, expected[at].1 + successes, expected[at].2 + attempts)
    } else {
      expected.push((names, successes, attempts))
    }
  }

  expect expected == imported.sheet.records.map(
    it => ("{it.competitor}/{it.groups[0]}".lower_ascii(), it.tally.successes, it.tally.attempts)
  )
}
