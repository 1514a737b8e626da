// Puts subgroups in order, from the easiest to the hardest.
import ./mix { is_rate_on, rate_on, better_parts_average_higher }
import ./ranking { goes_before, is_before, is_best_first }
import ./rate { Rate }
import ./study { Study, has_each_once }
import ./tally { beats }

// `shade` is from 0 for the easiest subgroup to 100 for the hardest.
pub data Shade { key subgroup: Size, shade: Int }

// The plain average of the rates of those who tried a subgroup. Pooling their attempts instead
// would fall for the paradox.
fn ease_of(study: Study, subgroup: Size) -> Rate? {
  require subgroup < study.split.subgroups.size
  claim is_rate_on(result, study.tallies_in(subgroup), votes(study, subgroup))
  claim (result is not none) == is_tried(study, subgroup)

  rate_on(study.tallies_in(subgroup), votes(study, subgroup))
}

// Everyone who tried a subgroup counts once, and the others don't count.
fn votes(study: Study, subgroup: Size) -> List<Int> {
  require subgroup < study.split.subgroups.size
  claim result == study.split.cards.map(card => min(card.parts[subgroup].attempts, 1))

  study.tallies_in(subgroup).map(tally => if tally.is_empty() { 0 } else { 1 })
}

spec fn is_tried(study: Study, subgroup: Size) -> Bool {
  require subgroup < study.split.subgroups.size

  any card in study.split.cards { card.parts[subgroup].attempts > 0 }
}

// Equal subgroups are in the records' order. One that nobody tried has no ease, and is left out.
pub fn easiest_first(study: Study) -> List<Shade> {
  claim result.all_distinct(it => it.subgroup)
  claim every it in result { it.subgroup < study.split.subgroups.size }
  claim every subgroup in 0..study.split.subgroups.size {
    is_tried(study, subgroup) == any it in result { it.subgroup == subgroup }
  }

  claim every later in 0..result.size {
    every earlier in 0..later {
      not goes_before(
        ease_of(study, result[later].subgroup),
        ease_of(study, result[earlier].subgroup),
      )
    }
  }

  eases = List.filled_by(study.split.subgroups.size, subgroup => ease_of(study, subgroup))
  tried = best_known_first(study.recorded_order, eases)
  shades = List.filled_by(tried.size, at => Shade {
    subgroup: tried[at],
    shade: at * 100 / max(tried.size - 1, 1),
  })

  prove every at, subgroup in tried { shades[at].subgroup == subgroup }
  shades
}

// There can be 1,000 subgroups, which is too many for `best_first`, so this searches by halves.
fn best_known_first(positions: [Size], rates: [Rate?]) -> List<Size> {
  proved require has_each_once(positions, rates.size)
  claim result.all_distinct(at => at) and is_best_first(result, rates)
  claim every at, rate in rates { result.has(at) == (rate is not none) }

  var sorted = List<Size>()
  for done, next in positions {
    // What's been seen so far is in order, apart from the unknown rates, which are dropped.
    invariant sorted.all_distinct(at => at) and is_best_first(sorted, rates)
    invariant every at, rate in rates {
      sorted.has(at) == (rate is not none and positions[..done].has(at))
    }

    if rates[next] is none { continue }
    sorted.insert(place_for(rates[next], sorted, rates), next)
  }

  sorted
}

// Where a rate belongs in a sorted list, which is after any that equal it.
fn place_for(rate: Rate?, sorted: [Size], rates: [Rate?]) -> Size {
  proved require is_best_first(sorted, rates)
  claim result <= sorted.size
  claim every at, other in sorted { goes_before(rate, rates[other]) == (at >= result) }

  place = sorted.partition_point(other => not is_before(rate, rates[other]))

  // The list is in order, so the two neighbors settle it for all the rest.
  prove if place > 0 { not goes_before(rate, rates[sorted[place - 1]]) }
  prove if place < sorted.size { goes_before(rate, rates[sorted[place]]) }

  place
}

// If the same competitors tried two subgroups, and each did better at one, that one comes first.
pub proof fn what_each_did_better_at_is_easier(study: Study, better: Size, worse: Size) {
  require better < study.split.subgroups.size and worse < study.split.subgroups.size
  require is_tried(study, better)
  require every card in study.split.cards {
    beats(card.parts[better], card.parts[worse])
      or (card.parts[better].attempts == 0 and card.parts[worse].attempts == 0)
  }

  claim if easiest_first(study) returns shades {
    every first, easier in shades {
      every second, harder in shades {
        if easier.subgroup == better and harder.subgroup == worse { first < second }
      }
    }
  }

  prove votes(study, better) == votes(study, worse)

  if ease_of(study, better) is some(high) and ease_of(study, worse) is some(low) {
    better_parts_average_higher(
      study.tallies_in(better),
      study.tallies_in(worse),
      votes(study, better),
      high,
      low,
    )
  }
}
