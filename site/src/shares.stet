// How much of each competitor's mix is in each subgroup, for the bars beside the rainbow.
import ./mix { Step, last_step }
import ./study { Study }
import ./tally { Tally, beats }

// `shade` is from 0 for the easiest subgroup to 100 for the hardest.
pub data Shade { key subgroup: Size, shade: Int }

// The subgroups from easiest to hardest, going by everyone's attempts together. One that nobody
// tried has no difficulty, and is left out.
pub fn easiest_first(study: Study) -> List<Shade> {
  var tried = List<(Size, F64)>()
  for subgroup in 0..study.split.subgroups.size {
    var pooled = Tally {}
    for tally in study.tallies_in(subgroup) { pooled = pooled.plus(tally) }
    if pooled.rough_rate() is some(rate) { tried.push((subgroup, rate)) }
  }

  tried.sort_by(((_, rate)) => -rate)
  List.filled_by(tried.size, at => Shade {
    subgroup: tried[at].0,
    shade: at * 100 / max(tried.size - 1, 1),
  })
}

// If the same competitors tried two subgroups, and each did better at one, that one comes first.
pub proof fn what_each_did_better_at_is_easier(study: Study, better: Size, worse: Size) {
  require better < study.split.subgroups.size and worse < study.split.subgroups.size
  require any card in study.split.cards { card.parts[better].attempts > 0 }
  require every card in study.split.cards {
    beats(card.parts[better], card.parts[worse])
      or (card.parts[better].attempts == 0 and card.parts[worse].attempts == 0)
  }

  claim if easiest_first(study) returns shades {
    every first, easier in shades {
      every second, harder in shades {
        if easier.subgroup == better and harder.subgroup == worse { first < second }
      }
    }
  }
}

// Each subgroup's percentage of one competitor's mix. It's empty if they have no attempts.
pub fn shares(study: Study, who: Size, step: Step) -> List<F64> {
  card = study.split.cards[who]
  if card.overall.is_empty() { return [] }
  total_weight = study.mix.sum()
  List.filled_by(card.parts.size, subgroup => {
    own = F64(card.parts[subgroup].attempts) / F64(card.overall.attempts)
    same = if total_weight == 0 { own } else { F64(study.mix[subgroup]) / F64(total_weight) }
    100.0 * (own + (same - own) * F64(step) / F64(last_step))
  })
}
