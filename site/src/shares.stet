// How much of each competitor's mix is in each subgroup, for the bars beside the rainbow.
import ./mix { Step, last_step }
import ./study { Study }

// Each subgroup's percentage of one competitor's mix. It's empty if they have no attempts.
pub fn shares(study: Study, who: Size, step: Step) -> List<F64> {
  card = study.split.cards[who]
  if card.overall.is_empty() { return [] }
  total_weight = study.mix.sum()
  List.filled_by(card.parts.size, subgroup => {
    own = F64(card.parts[subgroup].attempts) / F64(card.overall.attempts)
    same = if total_weight == 0 { own } else { F64(study.mix[subgroup]) / F64(total_weight) }
    100.0 * (own + (same - own) * F64(step) / F64(last_step))
  })
}
