import ./helpers/values { study_of }
import ./sheet_csv

// The rows are separated by spaces.
fn bakery(rows: Str, fewest: Fewest = 1) -> Study {
  study_of(sheet_csv.read("Baker,Loaf,Good,Attempts\n" + rows.replace(" ", "\n")), fewest: fewest)
}

fn said(rows: Str, fewest: Fewest = 1) -> Text {
  found = announce(bakery(rows, fewest: fewest))
  "{found.label}. {found.headline} {found.detail}"
}

expect said("Al,Bun,80,100 Al,Rye,1,10 Bo,Bun,9,10 Bo,Rye,20,100")
  == "Full reversal. Al did better overall, yet Bo did better for every loaf. Al: 81 of 110. Bo: 29 of 110."

expect said("Al,Bun,80,100 Al,Rye,1,10 Bo,Bun,9,10 Bo,Rye,20,100 Bo,Pita,0,1")
  == "Full reversal. Al did better overall, yet Bo did better for every loaf that both tried. Al: 81 of 110. Bo: 29 of 111. 1 subgroup is unknown for at least one of them, and counted neither way."

expect said("Al,Bun,8,10 Bo,Bun,9,10 Bo,Rye,0,10").starts_with(
  "Full reversal. Al did better overall, yet Bo did better for the only loaf that both tried."
)

expect said("Al,Bun,80,100 Al,Rye,2,10 Bo,Bun,9,10 Bo,Rye,20,100")
  == "Partly reversed. Al did better overall, but Bo did better in 1 of the 2 subgroups that they share. Al: 82 of 110. Bo: 29 of 110. They tied in 1 subgroup."

expect said("Al,Bun,1,10 Bo,Bun,9,10")
  == "No reversal. Bo did better overall, and splitting by loaf never puts Al ahead. Bo: 9 of 10. Al: 1 of 10."

expect said("Al,Bun,1,2 Bo,Bun,2,4")
  .starts_with("Level overall. Al and Bo did equally well overall,")

expect said("Al,Bun,2,2 Bo,Rye,2,4")
  .starts_with("Nothing shared. Al did better overall, but has no loaf in common with Bo.")

expect said("Al,Bun,2,2 Bo,Bun,0,0").starts_with("Unknown. There are no attempts by Bo,")
expect said("Al,Bun,2,2").starts_with("Nothing to compare yet.")

expect ["Stone size", "ZIP code", "Été"].map(heading => in_a_sentence(heading))
  == ["stone size", "ZIP code", "été"]

fn note(rows: Str) -> Text { mix_note(bakery(rows)) }

expect note("Al,Bun,2,2 Bo,Rye,2,4")
  == "There’s no loaf that everyone tried, so they can’t be given the same mix."

expect note("Al,Bun,2,2 Bo,Bun,1,2 Bo,Rye,2,4")
  == "The best rate is the outermost stripe. The same mix leaves out Rye, which not everyone tried."

expect note("Al,Bun,2,2 Bo,Bun,1,2 Cy,Rye,2,4")
  .ends_with("Turn on “Only these two” to even out the pair’s.")

test "of two subgroups that outweigh the rival's by 10 points each, the note has the first" {
  expect note("Al,Bun,24,30 Al,Rye,16,20 Al,Pita,5,50 Bo,Bun,18,20 Bo,Rye,9,10 Bo,Pita,14,70")
    .contains("“Bun” made up 30% of the attempts for Al, and 20% for Bo.")
}

fn remarks(rows: Str) -> List<Text> {
  found = bakery(rows)
  List.filled_by(found.split.subgroups.size, at => remark_on(found, at)?.text else "")
}

test "a subgroup is called reversed only if it opposes an overall order" {
  expect remarks("Al,Bun,9,9 Al,Rye,1,4 Al,Pita,1,2 Bo,Bun,1,9 Bo,Rye,2,4 Bo,Pita,2,4")
    == ["Al above Bo", "Reversed: Bo above Al", "Al level with Bo"]
  expect remarks("Al,Bun,2,2 Al,Rye,0,2 Bo,Bun,0,2 Bo,Rye,2,2") == ["Al above Bo", "Bo above Al"]
}

test "a headline says when it means the subgroups with enough attempts" {
  rows = "Al,Bun,80,100 Al,Rye,1,10 Bo,Bun,18,20 Bo,Rye,20,100 Al,Pita,1,2"
  expect said("{rows} Bo,Pita,1,1", fewest: 2)
    == "Full reversal. Al did better overall, yet Bo did better for every loaf with enough attempts. Al: 82 of 112. Bo: 39 of 121. 1 subgroup was set aside for too few attempts."
  expect said("{rows} Bo,Pita,0,1", fewest: 2)
    == "Partly reversed. Al did better overall, but Bo did better in 2 of the 2 subgroups with enough attempts. Al: 82 of 112. Bo: 38 of 121. 1 subgroup was set aside for too few attempts. A full reversal would need Bo ahead in every subgroup that both tried."
  expect said("{rows} Bo,Pita,0,1", fewest: 11).starts_with(
    "Partly reversed. Al did better overall, but Bo did better in the only subgroup with enough attempts."
  )
  expect said("{rows} Bo,Pita,0,1", fewest: 21)
    == "Too few to tell. Al did better overall, but no loaf has enough attempts to compare Al with Bo. Al: 82 of 112. Bo: 38 of 121. 3 subgroups were set aside for too few attempts."
}

test "a pair can still be evened out over a subgroup that's set aside" {
  expect mix_note(bakery("Al,Bun,2,2 Bo,Bun,1,2 Cy,Rye,1,4", fewest: 3))
    .ends_with("Turn on “Only these two” to even out the pair’s.")
}
