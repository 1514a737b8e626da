import ./examples { Example }
import ./sheet_csv
import ./study { study_of }

test "the airports are shaded from the most punctual to the least" {
  found = study_of(Example.airlines.original())
  expect easiest_first(found).map(it => "{found.split.subgroups[it.subgroup]} {it.shade}")
    == ["Phoenix 0", "San Diego 25", "Los Angeles 50", "Seattle 75", "San Francisco 100"]
}

test "the bars show the very mix that each rate is worked out on" (step: Step) {
  found = study_of(Example.gardeners.original())
  for who, card in found.split.cards {
    percents = shares(found, who, step)
    var rate = 0.0
    for subgroup, part in card.parts {
      if part.rough_rate() is some(known) {
        rate += known * percents[subgroup] / 100.0
      } else {
        expect percents[subgroup] == 0.0
      }
    }

    expect percents.sum().is_near(100.0, 1e-9)
    expect rate.is_near(found.runners[who].rate_at(step)?.rough() else -1.0, 1e-9)
  }
}

test "the easiest goes by everyone's attempts together, even if each did better at another" {
  text = "Who,Loaf,Good,Attempts\nAl,Bun,9,10\nAl,Rye,800,1000\nBo,Bun,200,1000\nBo,Rye,1,10"
  found = study_of(sheet_csv.read(text))
  expect easiest_first(found).map(it => found.split.subgroups[it.subgroup]) == ["Rye", "Bun"]
}
