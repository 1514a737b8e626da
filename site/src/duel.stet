// Judges two competitors against each other, and searches a split for the most reversed pair.
import ./split { Scorecard, Split }
import ./tally { beats }

// What the subgroups say about the overall order of two competitors.
pub table Verdict | strength: Int | label: Str {
  unknown         | 0             | "Unknown"         // One of them has made no attempts at all.
  nothing_shared  | 1             | "Nothing shared"  // There's no subgroup that both have tried.
  level           | 2             | "Level overall"
  holds           | 3             | "No reversal"  // No shared subgroup opposes the overall order.
  partial         | 4             | "Partly reversed"  // Some do, but not all.
  full            | 5             | "Full reversal"
}

// `leader` and `rival` are positions among a split's cards. The leader is never behind overall.
// Of the subgroups that both tried, the rival did better in `opposed` and just as well in `tied`.
pub data Duel { leader: Size, rival: Size, verdict: Verdict, shared: Int, opposed: Int, tied: Int }

pub spec fn is_shared(first: Scorecard, second: Scorecard, at: Int) -> Bool {
  first.parts[at].attempts > 0 and second.parts[at].attempts > 0
}

// The definition of a full reversal. A tie doesn't oppose, and an empty subgroup has no say.
pub spec fn reverses(leader: Scorecard, rival: Scorecard) -> Bool {
  leader.parts.size == rival.parts.size
    and beats(leader.overall, rival.overall)
    and (any at in 0..leader.parts.size { is_shared(leader, rival, at) })
    and every at in 0..leader.parts.size {
      if is_shared(leader, rival, at) { beats(rival.parts[at], leader.parts[at]) }
    }
}

// The two may be given in either order.
pub fn duel(split: Split, first: Size, second: Size) -> Duel {
  require first < split.cards.size and second < split.cards.size
  claim (result.leader, result.rival) == (first, second)
    or (result.leader, result.rival) == (second, first)
  claim not beats(split.cards[result.rival].overall, split.cards[result.leader].overall)
  claim (result.verdict == :full) == reverses(split.cards[result.leader], split.cards[result.rival])

  is_behind = split.cards[first].overall.against(split.cards[second].overall) == :behind
  (leader, rival) = if is_behind { (second, first) } else { (first, second) }
  (shared, opposed, tied) = count_subgroups(split.cards[leader], split.cards[rival])
  verdict: Verdict = match split.cards[leader].overall.against(split.cards[rival].overall) {
    :unknown => :unknown
    :tied => :level
    _ if shared == 0 => :nothing_shared
    _ if opposed == shared => :full
    _ if opposed > 0 => :partial
    else => :holds
  }

  Duel { leader, rival, verdict, shared, opposed, tied }
}

// Counts the subgroups that both tried, those of them that the rival won, and those that were tied.
fn count_subgroups(leader: Scorecard, rival: Scorecard) -> (Int, Int, Int) {
  proved require leader.parts.size == rival.parts.size
  claim (result.0 > 0) == any at in 0..leader.parts.size { is_shared(leader, rival, at) }
  claim 0 <= result.1 <= result.0
  claim (result.1 == result.0) == every at in 0..leader.parts.size {
    if is_shared(leader, rival, at) { beats(rival.parts[at], leader.parts[at]) }
  }

  var shared = 0, opposed = 0, tied = 0
  for at, part in leader.parts {
    order = part.against(rival.parts[at])
    if order != :unknown { shared += 1 }
    if order == :behind { opposed += 1 }
    if order == :tied { tied += 1 }
  }

  (shared, opposed, tied)
}

// Of all the pairs, the one that comes closest to a full reversal.
pub fn strongest_duel(split: Split) -> Duel? {
  claim (result is none) == (split.cards.size < 2)
  claim if result is some(found) {
    found.leader < split.cards.size
      and found.rival < split.cards.size
      and (found.verdict == :full) == reverses(split.cards[found.leader], split.cards[found.rival])
  }

  // If any pair reverses, the search finds one that does.
  claim every leader in split.cards {
    every rival in split.cards {
      if reverses(leader, rival) { result?.verdict == :full }
    }
  }

  var best: Duel? = none
  for second in 0..split.cards.size {
    for first in 0..second {
      invariant best?.verdict == :full or every later in 0..second {
        every earlier in 0..later { not either_reverses(split, earlier, later) }
      }

      invariant best?.verdict == :full
        or every earlier in 0..first { not either_reverses(split, earlier, second) }

      next = duel(split, first, second)
      if best is some(so_far) and not is_stronger(split, next, so_far) { continue }
      best = next
    }
  }

  best
}

spec fn either_reverses(split: Split, first: Int, second: Int) -> Bool {
  reverses(split.cards[first], split.cards[second])
    or reverses(split.cards[second], split.cards[first])
}

// Between equal verdicts, the one that overturns the wider overall lead is more of a surprise.
fn is_stronger(split: Split, next: Duel, best: Duel) -> Bool {
  if next.verdict != best.verdict { return next.verdict.strength > best.verdict.strength }
  if next.verdict == :partial and next.opposed != best.opposed {
    return next.opposed > best.opposed
  }

  lead(split, next) > lead(split, best)
}

fn lead(split: Split, pair: Duel) -> F64 {
  leader = split.cards[pair.leader].overall.rough_rate() else return 0.0
  rival = split.cards[pair.rival].overall.rough_rate() else return 0.0
  leader - rival
}

// How many pairs of competitors reverse fully.
pub fn count_reversals(split: Split) -> Int {
  var count = 0
  for second in 0..split.cards.size {
    for first in 0..second {
      if duel(split, first, second).verdict == :full { count += 1 }
    }
  }

  count
}
