// Judges two competitors against each other.
import ./split { Scorecard, Split }
import ./tally { Fewest, Tally, beats }

// What the subgroups say about the overall order of two competitors.
pub table Verdict | strength: Int | label: Str {
  unknown         | 0             | "Unknown"          // One of them has made no attempts at all.
  nothing_shared  | 1             | "Nothing shared"   // There's no subgroup that both have tried.
  too_few         | 2             | "Too few to tell"  // All that they share are set aside.
  level           | 3             | "Level overall"
  holds           | 4             | "No reversal"  // None with enough attempts opposes the order.
  partial         | 5             | "Partly reversed"  // Some do, but not all that they share.
  full            | 6             | "Full reversal"
}

// How a pair's subgroups came out. Of the `shared` ones, which both tried, one of the pair is thin
// in `set_aside`. Of the rest, the rival did better in `opposed` and just as well in `tied`.
pub data SubgroupCounts { shared: Size = 0, set_aside: Size = 0, opposed: Size = 0, tied: Size = 0 }

// The number of subgroups in which both have enough attempts.
pub fn SubgroupCounts.compared(self) -> Int { @shared - @set_aside }

// `leader` and `rival` are positions among a split's cards. The leader is never behind overall.
pub data Duel { leader: Size, rival: Size, verdict: Verdict, subgroups: SubgroupCounts }

pub spec fn is_shared(first: Scorecard, second: Scorecard, at: Int) -> Bool {
  first.parts[at].attempts > 0 and second.parts[at].attempts > 0
}

pub spec fn has_enough(first: Scorecard, second: Scorecard, at: Int, fewest: Fewest) -> Bool {
  first.parts[at].attempts >= fewest and second.parts[at].attempts >= fewest
}

// Whether the subgroup in which a pair have these results is set aside.
pub fn is_set_aside(first: Tally, second: Tally, fewest: Fewest) -> Bool {
  0 < min(first.attempts, second.attempts) < fewest
}

// The definition of a full reversal. A tie doesn't oppose, and an empty subgroup has no say. One
// that's set aside is no evidence of a reversal, but it's shared, so it still has to oppose.
pub spec fn reverses(leader: Scorecard, rival: Scorecard, fewest: Fewest) -> Bool {
  leader.parts.size == rival.parts.size
    and beats(leader.overall, rival.overall)
    and (any at in 0..leader.parts.size { has_enough(leader, rival, at, fewest) })
    and every at in 0..leader.parts.size {
      if is_shared(leader, rival, at) { beats(rival.parts[at], leader.parts[at]) }
    }
}

pub spec fn count_enough(first: Scorecard, second: Scorecard, fewest: Fewest) -> Int {
  range_list(0, first.parts.size).count(at => has_enough(first, second, at, fewest))
}

// Whether the pair's verdict, and the counts that are quoted with it, are true of their cards.
pub spec fn is_judged(split: Split, pair: Duel, fewest: Fewest) -> Bool {
  if pair.leader >= split.cards.size or pair.rival >= split.cards.size { return false }
  (leader, rival) = (split.cards[pair.leader], split.cards[pair.rival])
  pair.leader != pair.rival
    and not beats(rival.overall, leader.overall)
    and (pair.verdict == :full) == reverses(leader, rival, fewest)
    and are_counts_of(pair.subgroups, leader, rival, leader.parts.size, fewest)
    and fits_verdict(pair.verdict, pair.subgroups, leader.overall, rival.overall)
}

// Whether each count is right for the subgroups before `end`.
spec fn are_counts_of(
  counts: SubgroupCounts,
  leader: Scorecard,
  rival: Scorecard,
  end: Int,
  fewest: Fewest,
) -> Bool {
  require end <= leader.parts.size and end <= rival.parts.size

  counts.shared == range_list(0, end).count(at => is_shared(leader, rival, at))
    and counts.set_aside == range_list(0, end)
      .count(at => is_shared(leader, rival, at) and not has_enough(leader, rival, at, fewest))
    and counts.opposed == range_list(0, end).count(
      at => has_enough(leader, rival, at, fewest) and beats(rival.parts[at], leader.parts[at])
    )
    and counts.tied == range_list(0, end).count(
      at => has_enough(leader, rival, at, fewest) and is_level(leader.parts[at], rival.parts[at])
    )
}

spec fn is_level(first: Tally, second: Tally) -> Bool {
  first.attempts > 0
    and second.attempts > 0
    and not beats(first, second)
    and not beats(second, first)
}

// What each verdict tells the reader, given the overall counts.
spec fn fits_verdict(
  verdict: Verdict,
  counts: SubgroupCounts,
  leader: Tally,
  rival: Tally,
) -> Bool {
  match verdict {
    :unknown => leader.attempts == 0 or rival.attempts == 0
    :level => is_level(leader, rival)
    :nothing_shared => beats(leader, rival) and counts.shared == 0
    :too_few => beats(leader, rival) and 0 < counts.set_aside == counts.shared
    :holds => beats(leader, rival) and 0 == counts.opposed < counts.shared - counts.set_aside
    :partial => beats(leader, rival) and 0 < counts.opposed < counts.shared
    :full => beats(leader, rival) and 0 < counts.opposed == counts.shared - counts.set_aside
  }
}

// The two may be given in either order.
pub fn duel(split: Split, first: Size, second: Size, fewest: Fewest) -> Duel {
  require first < split.cards.size and second < split.cards.size and first != second
  claim (result.leader, result.rival) == (first, second)
    or (result.leader, result.rival) == (second, first)
  claim is_judged(split, result, fewest)
  claim result.subgroups.shared - result.subgroups.set_aside
    == count_enough(split.cards[result.leader], split.cards[result.rival], fewest)
  claim if fewest == 1 { result.subgroups.set_aside == 0 }

  is_behind = split.cards[first].overall.against(split.cards[second].overall) == :behind
  (leader, rival) = if is_behind { (second, first) } else { (first, second) }
  subgroups = count_subgroups(split.cards[leader], split.cards[rival], fewest)
  verdict: Verdict = match split.cards[leader].overall.against(split.cards[rival].overall) {
    :unknown => :unknown
    :tied => :level
    _ if subgroups.shared == 0 => :nothing_shared
    _ if subgroups.compared() == 0 => :too_few
    _ if all_shared_oppose(split.cards[leader], split.cards[rival]) => :full
    _ if subgroups.opposed > 0 => :partial
    else => :holds
  }

  Duel { leader, rival, verdict, subgroups }
}

fn count_subgroups(leader: Scorecard, rival: Scorecard, fewest: Fewest) -> SubgroupCounts {
  proved require leader.parts.size == rival.parts.size
  claim are_counts_of(result, leader, rival, leader.parts.size, fewest)
  claim result.shared - result.set_aside == count_enough(leader, rival, fewest)
  claim 0 <= result.set_aside and 0 <= result.opposed <= result.shared - result.set_aside

  // These say what the verdict needs to know of the counts.
  claim (result.shared > 0) == any at in 0..leader.parts.size { is_shared(leader, rival, at) }
  claim (result.shared > result.set_aside)
    == any at in 0..leader.parts.size { has_enough(leader, rival, at, fewest) }
  claim (result.opposed == result.shared - result.set_aside) == every at in 0..leader.parts.size {
    if has_enough(leader, rival, at, fewest) { beats(rival.parts[at], leader.parts[at]) }
  }

  var counts = SubgroupCounts {}
  for at, part in leader.parts {
    invariant are_counts_of(counts, leader, rival, at, fewest)
    invariant counts.shared - counts.set_aside
      == range_list(0, at).count(done => has_enough(leader, rival, done, fewest))
    invariant (counts.opposed == counts.shared - counts.set_aside) == every done in 0..at {
      if has_enough(leader, rival, done, fewest) { beats(rival.parts[done], leader.parts[done]) }
    }

    order = part.against(rival.parts[at])
    if order != :unknown { counts.shared += 1 }
    if is_set_aside(part, rival.parts[at], fewest) {
      counts.set_aside += 1
      continue
    }

    if order == :behind { counts.opposed += 1 }
    if order == :tied { counts.tied += 1 }
  }

  counts
}

// This takes in the subgroups that are set aside, so that hiding one can't make a full reversal.
fn all_shared_oppose(leader: Scorecard, rival: Scorecard) -> Bool {
  proved require leader.parts.size == rival.parts.size
  claim result == every at in 0..leader.parts.size {
    if is_shared(leader, rival, at) { beats(rival.parts[at], leader.parts[at]) }
  }

  for at, part in leader.parts {
    if part.against(rival.parts[at]) is :ahead | :tied { return false }
  }

  true
}
