import ./examples { Example }
import ./helpers/values { study_of }
import ./sheet_csv
import ./study { Choice }

test "the airports are shaded from the most punctual to the least" {
  found = study_of(Example.airlines.original())
  expect easiest_first(found).map(it => "{found.split.subgroups[it.subgroup]} {it.shade}")
    == ["Phoenix 0", "San Diego 25", "Los Angeles 50", "Seattle 75", "San Francisco 100"]
}

fn order(records: Str, choice: Choice = Choice {}) -> List<Text> {
  found = study_of(sheet_csv.read("Who,Loaf,Good,Attempts\n{records}"), choice)
  easiest_first(found).map(it => found.split.subgroups[it.subgroup])
}

test "the easiest is what each did better at, though all the attempts together say otherwise" {
  expect order("Al,Bun,9,10\nAl,Rye,800,1000\nBo,Bun,200,1000\nBo,Rye,1,10") == ["Bun", "Rye"]
}

test "averages are compared exactly" {
  expect order("Al,Rye,999999998,999999999\nAl,Bun,999999999,1000000000") == ["Bun", "Rye"]

  // As floats, 0.1 + 0.2 is more than 0.3 + 0.
  expect order("Al,Rye,3,10\nBo,Rye,0,10\nAl,Bun,1,10\nBo,Bun,2,10") == ["Rye", "Bun"]
}

test "a pair on their own go by their own rates, and keep equal subgroups in the records' order" {
  records = "Cy,Rye,0,2\nAl,Bun,1,2\nBo,Rye,1,2"
  expect order(records) == ["Bun", "Rye"]
  expect order(records, Choice { pair: ("Al", "Bo"), is_pair_only: true }) == ["Rye", "Bun"]
}
