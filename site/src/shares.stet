// How much of each competitor's mix is in each subgroup, for the bars and the note beside the
// rainbow.
import big { Integer }
import ./mix { Step, blend }
import ./rate { Rate }
import ./study { Study }

// Each subgroup's share of one competitor's mix. It's empty if they have no attempts. These are
// exact, since a float can't say whether a share is all or nothing, or only close to it.
pub fn shares(study: Study, who: Size, step: Step) -> List<Rate> {
  card = study.split.cards[who]
  if card.overall.is_empty() { return [] }
  total_weight = study.mix.sum()
  nothing = part_of(0, 1)
  List.filled_by(card.parts.size, subgroup => {
    // One that they never tried isn't in the same mix either. In a wide column that's most of them.
    if card.parts[subgroup].is_empty() { return copy nothing }
    own = part_of(card.parts[subgroup].attempts, card.overall.attempts)
    if step == 0 or total_weight <= 0 { return own }
    blend(own, part_of(study.mix[subgroup], total_weight), step)
  })
}

fn part_of(part: Int, whole: Int) -> Rate {
  require whole > 0

  Rate(Integer.from_int(part), Integer.from_int(whole))
}
