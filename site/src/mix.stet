// Moves each competitor from the mix of subgroups that they faced to one that everyone shares.
import big { Integer }
import ./duel { reverses }
import ./rate { Rate, exceeds, rate_of }
import ./split { Scorecard, Split }
import ./tally { Tally, beats }

// How far the slider has gone, from each competitor's own mix at 0 to the same mix at 100.
pub const last_step = 100
pub type Step = Int where 0 <= it <= last_step

// Each subgroup's weight in the same mix, which is everyone's attempts there. A subgroup that
// somebody never tried has none, since it would take a guess at how they'd have done. A competitor
// with no attempts anywhere has no rate to adjust, and doesn't hold the others back.
pub fn same_mix(split: Split) -> List<Int> {
  claim is_same_mix(result, split)

  List.filled_by(split.subgroups.size, at => pooled_weight(split.cards, at))
}

pub spec fn is_same_mix(weights: [Int], split: Split) -> Bool {
  weights.size == split.subgroups.size and every at, weight in weights {
    weight
      == if everyone_tried(split, at) {
        split.cards.sum(card => card.parts[at].attempts)
      } else {
        0
      }
  }
}

// Somebody tried this subgroup, and so did everyone who tried anything.
pub spec fn everyone_tried(split: Split, at: Int) -> Bool {
  require 0 <= at < split.subgroups.size

  (any card in split.cards { card.parts[at].attempts > 0 })
    and every card in split.cards { card.parts[at].attempts > 0 or card.overall.attempts == 0 }
}

// The same mix leaves out no subgroup that it could have had, and takes in none that needs a guess.
pub proof fn same_mix_has_what_everyone_tried(split: Split, weights: [Int]) {
  require is_same_mix(weights, split)
  claim every at, weight in weights { (weight > 0) == everyone_tried(split, at) }
}

fn pooled_weight(cards: [Scorecard], at: Int) -> Int {
  if cards.any(card => card.lacks(at)) { 0 } else { cards.sum(card => card.parts[at].attempts) }
}

// The rate that someone would have on a mix with these weights. It's unknown if the mix is empty,
// or has a subgroup that they never tried.
pub fn rate_on(parts: [Tally], weights: [Int]) -> Rate? {
  require parts.size == weights.size
  claim is_rate_on(result, parts, weights)

  var top = Integer.from_int(0), bottom = Integer.from_int(1), total = 0
  for at, weight in weights {
    invariant top.value() == sum_top(parts, weights, at)
    invariant bottom.value() == sum_bottom(parts, weights, at) and bottom.value() > 0
    invariant total == total_weight(weights, at)

    if weight <= 0 { continue }
    part = parts[at]
    if part.is_empty() { return none }
    top = top.mul_int(part.attempts).add(bottom.mul_int(part.successes).mul_int(weight))
    bottom = bottom.mul_int(part.attempts)
    total += weight
  }

  if total == 0 { none } else { Rate(top, bottom.mul_int(total)) }
}

pub spec fn is_rate_on(found: Rate?, parts: [Tally], weights: [Int]) -> Bool {
  parts.size == weights.size
    and (found is not none)
      == (weights.any(weight => weight > 0)
        and every at, weight in weights { weight <= 0 or parts[at].attempts > 0 })
    and if found is some(rate) {
      rate.top.value() == sum_top(parts, weights, parts.size)
        and rate.bottom.value()
          == sum_bottom(parts, weights, parts.size) * total_weight(weights, parts.size)
    }
}

// The rate partway from `own` to `same`. Each subgroup's share moves in a straight line, so the
// rate does too.
pub fn blend(own: Rate, same: Rate, step: Step) -> Rate {
  claim is_blend(result, own, same, step)
  claim if step == 0 { not exceeds(result, own) and not exceeds(own, result) }
  claim if step == last_step { not exceeds(result, same) and not exceeds(same, result) }

  top = own.top.mul(same.bottom)
    .mul_int(last_step - step)
    .add(same.top.mul(own.bottom).mul_int(step))
  Rate(top, own.bottom.mul(same.bottom).mul_int(last_step))
}

// Says that rate = (own × (100 - step) + same × step) / 100.
pub spec fn is_blend(rate: Rate, own: Rate, same: Rate, step: Step) -> Bool {
  rate.top.value()
      == own.top.value() * same.bottom.value() * (100 - step)
        + same.top.value() * own.bottom.value() * step
    and rate.bottom.value() == own.bottom.value() * same.bottom.value() * 100
}

// Weight × successes / attempts, added up over the first `count` subgroups, is sum_top /
// sum_bottom.
spec fn sum_top(parts: [Tally], weights: [Int], count: Int) -> Int {
  require count <= parts.size and count <= weights.size

  if count <= 0 { return 0 }
  at = count - 1
  if weights[at] <= 0 { return sum_top(parts, weights, at) }
  sum_top(parts, weights, at) * parts[at].attempts
    + sum_bottom(parts, weights, at) * parts[at].successes * weights[at]
}

spec fn sum_bottom(parts: [Tally], weights: [Int], count: Int) -> Int {
  require count <= parts.size and count <= weights.size

  if count <= 0 { return 1 }
  at = count - 1
  if weights[at] <= 0 { return sum_bottom(parts, weights, at) }
  sum_bottom(parts, weights, at) * parts[at].attempts
}

spec fn total_weight(weights: [Int], count: Int) -> Int {
  require count <= weights.size
  claim result >= 0

  if count <= 0 {
    0
  } else {
    total_weight(weights, count - 1) + max(weights[count - 1], 0)
  }
}

// If there's a subgroup that everyone tried, nobody loses their rate by moving to the same mix.
pub proof fn same_mix_rates_everyone(split: Split, weights: [Int], who: Size, rate: Rate?) {
  require is_same_mix(weights, split) and who < split.cards.size
  require is_rate_on(rate, split.cards[who].parts, weights)
  claim (rate is not none)
    == (split.cards[who].overall.attempts > 0
      and any at in 0..weights.size { everyone_tried(split, at) })
}

// The page's promise: once a fully reversed pair have the same mix, the rival is ahead. They both
// have a rate on it by `same_mix_rates_everyone`.
pub proof fn same_mix_uncovers_reversal(
  leader: Scorecard,
  rival: Scorecard,
  weights: [Int],
  leaders: Rate,
  rivals: Rate,
) {
  require reverses(leader, rival, 1)
  require is_rate_on(leaders, leader.parts, weights) and is_rate_on(rivals, rival.parts, weights)
  claim exceeds(rivals, leaders)

  better_parts_average_higher(rival.parts, leader.parts, weights, rivals, leaders)
}

// With the same weights, rates that are each better have the better average.
pub proof fn better_parts_average_higher(
  better: [Tally],
  worse: [Tally],
  weights: [Int],
  high: Rate,
  low: Rate,
) {
  require is_rate_on(high, better, weights) and is_rate_on(low, worse, weights)
  require every at, weight in weights { weight <= 0 or beats(better[at], worse[at]) }
  claim exceeds(high, low)

  better_parts_sum_higher(better, worse, weights, weights.size)
}

proof fn better_parts_sum_higher(better: [Tally], worse: [Tally], weights: [Int], count: Int) {
  require better.size == worse.size == weights.size and 0 <= count <= weights.size
  require every at, weight in weights { weight <= 0 or beats(better[at], worse[at]) }

  spec gap = sum_top(better, weights, count) * sum_bottom(worse, weights, count)
    - sum_top(worse, weights, count) * sum_bottom(better, weights, count)
  claim sum_bottom(better, weights, count) > 0 and sum_bottom(worse, weights, count) > 0
  claim gap >= 0 and (gap > 0 or total_weight(weights, count) == 0)

  if count > 0 {
    at = count - 1
    better_parts_sum_higher(better, worse, weights, at)
    if weights[at] > 0 {
      adding_keeps_the_lead(
        (sum_top(better, weights, at), sum_bottom(better, weights, at)),
        (sum_top(worse, weights, at), sum_bottom(worse, weights, at)),
        better[at],
        worse[at],
        weights[at],
      )
    }
  }
}

// If one fraction is at least another, it's strictly more once each has had a rate added, and the
// first got the better one.
proof fn adding_keeps_the_lead(
  high: (Int, Int),
  low: (Int, Int),
  better: Tally,
  worse: Tally,
  weight: Int,
) {
  require high.1 > 0 and low.1 > 0 and high.0 * low.1 >= low.0 * high.1
  require weight > 0 and beats(better, worse)
  claim better.attempts > 0 and worse.attempts > 0
  claim (high.0 * better.attempts + high.1 * better.successes * weight) * (low.1 * worse.attempts)
    > (low.0 * worse.attempts + low.1 * worse.successes * weight) * (high.1 * better.attempts)
}
