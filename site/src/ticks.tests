import ./sheet_csv { read_table }

fn warning_for(labels: [Text]) -> Text? {
  source = read_table("Who,Loaf,Good\n" + labels.map(label => "Al,{label},yes").join("\n"))
  tick_list(source, source.columns[1]).warning(Choices.guess(source))
}

test "the word total or subtotal gets a warning, wherever it is" {
  label = each("Total", "GRAND TOTAL", "Subtotal", "Sub-total:", "Rye (total)", "total_2026")
  expect warning_for(["Buns", label])
    == "“{label}”, under “Loaf”, looks like a total. Untick it if it repeats other rows."
}

expect warning_for(["Totally rye", "Teetotal", "Totalité", ""]) is none

test "a warning names only the first few totals" {
  expect warning_for(List.filled_by(7, at => "Total {at}"))
    == "“Total 0”, “Total 1”, “Total 2”, “Total 3”, “Total 4” and 2 more, under “Loaf”, look like totals. Untick them if they repeat other rows."
}
