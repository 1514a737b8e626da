import ./examples { Example }
import ./study { study_of }

test "the bars show the very mix that each rate is worked out on" (step: Step) {
  found = study_of(Example.gardeners.original())
  for who, card in found.split.cards {
    percents = shares(found, who, step)
    var rate = 0.0
    for subgroup, part in card.parts {
      if part.rough_rate() is some(known) {
        rate += known * percents[subgroup] / 100.0
      } else {
        expect percents[subgroup] == 0.0
      }
    }

    expect percents.sum().is_near(100.0, 1e-9)
    expect rate.is_near(found.runners[who].rate_at(step)?.rough() else -1.0, 1e-9)
  }
}
