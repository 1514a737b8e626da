// Searches for the pair and the column that get the headline, where the teacher hasn't chosen them.
// Each column puts forward its strongest pair, and the page shows the most telling column. The two
// comparisons below are the whole rule. Where they find no difference, the earlier one wins.
import ./duel { Duel, Verdict, count_enough, duel, is_judged, reverses }
import ./split { Scorecard, Split }
import ./tally { Fewest }

// What one column showed. `reversals` counts the pairs that reverse fully.
pub data Finding { key column: Text, split: Split, strongest: Duel?, reversals: Int }

pub fn Finding.verdict(self) -> Verdict { @strongest?.verdict else :unknown }

fn Finding.breadth(self) -> Int {
  if @strongest is some(pair) { breadth(pair) } else { 0 }
}

// Compares two pairs in one column. Between equal verdicts, the one in more subgroups is better
// evidence. After that, the one that overturns the wider overall lead is more of a surprise.
fn is_stronger(split: Split, next: Duel, best: Duel) -> Bool {
  if next.verdict != best.verdict { return next.verdict.strength > best.verdict.strength }
  if breadth(next) != breadth(best) { return breadth(next) > breadth(best) }
  if next.verdict == :partial and next.subgroups.opposed != best.subgroups.opposed {
    return next.subgroups.opposed > best.subgroups.opposed
  }

  lead(split, next) > lead(split, best)
}

// Compares two columns by their strongest pairs' verdicts, then by those pairs' breadth, and then
// by how many pairs reverse fully.
fn is_more_telling(next: Finding, best: Finding) -> Bool {
  (next.verdict().strength, next.breadth(), next.reversals)
    > (best.verdict().strength, best.breadth(), best.reversals)
}

// How many subgroups with enough attempts bear out a full reversal. It's 0 for any other verdict.
fn breadth(pair: Duel) -> Int {
  if pair.verdict == :full { pair.subgroups.compared() } else { 0 }
}

// This is a float, so rounding can decide between two leads that are equal or very nearly so.
fn lead(split: Split, pair: Duel) -> F64 {
  leader = split.cards[pair.leader].overall.rough_rate() else return 0.0
  rival = split.cards[pair.rival].overall.rough_rate() else return 0.0
  leader - rival
}

// Of all the pairs, the one that comes closest to a full reversal.
pub fn strongest_duel(split: Split, fewest: Fewest) -> Duel? {
  claim (result is none) == (split.cards.size < 2)
  claim if result is some(found) { is_judged(split, found, fewest) }
  claim is_broadest(result, split, fewest)

  var best: Duel? = none
  for second in 0..split.cards.size {
    for first in 0..second {
      invariant every later in 0..second {
        every earlier in 0..later { covers_both(best, split, earlier, later, fewest) }
      }

      invariant every earlier in 0..first { covers_both(best, split, earlier, second, fewest) }

      next = duel(split, first, second, fewest)
      prove covers_both(next, split, first, second, fewest)

      if best is some(so_far) and not is_stronger(split, next, so_far) { continue }
      best = next
    }
  }

  best
}

// The position of the most telling column.
pub fn most_telling(findings: [Finding]) -> Size {
  require findings.size > 0
  claim result < findings.size
  claim every finding in findings {
    if finding.verdict() == :full {
      findings[result].verdict() == :full and findings[result].breadth() >= finding.breadth()
    }
  }

  var best: Size = 0
  for at, finding in findings {
    if is_more_telling(finding, findings[best]) { best = at }
  }

  best
}

// Whether `found` is a full reversal if the split has any, and none has more subgroups with enough
// attempts.
pub spec fn is_broadest(found: Duel?, split: Split, fewest: Fewest) -> Bool {
  every leader in split.cards {
    every rival in split.cards { covers(found, leader, rival, fewest) }
  }
}

spec fn covers(found: Duel?, leader: Scorecard, rival: Scorecard, fewest: Fewest) -> Bool {
  if reverses(leader, rival, fewest) {
    found is some(pair)
      and pair.verdict == :full
      and pair.subgroups.shared - pair.subgroups.set_aside >= count_enough(leader, rival, fewest)
  }
}

spec fn covers_both(found: Duel?, split: Split, first: Int, second: Int, fewest: Fewest) -> Bool {
  covers(found, split.cards[first], split.cards[second], fewest)
    and covers(found, split.cards[second], split.cards[first], fewest)
}

// How many pairs of competitors reverse fully.
pub fn count_reversals(split: Split, fewest: Fewest) -> Int {
  claim result == reversals_among(split, split.cards.size, fewest)

  var count = 0
  for second in 0..split.cards.size {
    invariant count == reversals_among(split, second, fewest)

    for first in 0..second {
      invariant count
        == reversals_among(split, second, fewest)
          + range_list(0, first).count(earlier => either_reverses(split, earlier, second, fewest))

      if duel(split, first, second, fewest).verdict == :full { count += 1 }
    }
  }

  count
}

// The pairs that reverse among the first `count` cards.
pub spec fn reversals_among(split: Split, count: Int, fewest: Fewest) -> Int {
  require count <= split.cards.size

  range_list(0, count).sum(
    second => range_list(0, second).count(first => either_reverses(split, first, second, fewest))
  )
}

spec fn either_reverses(split: Split, first: Int, second: Int, fewest: Fewest) -> Bool {
  reverses(split.cards[first], split.cards[second], fewest)
    or reverses(split.cards[second], split.cards[first], fewest)
}
