import ./helpers/values { split_of }

fn judge(first: List<(Size, Size)>, second: List<(Size, Size)>, fewest: Fewest = 1) -> Duel {
  duel(split_of([first, second]), 0, 1, fewest)
}

test "the leader is found whichever way round the pair is given" {
  expect judge([(80, 100), (1, 10)], [(9, 10), (20, 100)]) == Duel {
    leader: 0,
    rival: 1,
    verdict: :full,
    subgroups: SubgroupCounts { shared: 2, opposed: 2, tied: 0 },
  }

  expect judge([(9, 10), (20, 100)], [(80, 100), (1, 10)]) == Duel {
    leader: 1,
    rival: 0,
    verdict: :full,
    subgroups: SubgroupCounts { shared: 2, opposed: 2, tied: 0 },
  }
}

test "one tied subgroup is enough to stop a full reversal" {
  expect judge([(80, 100), (2, 10)], [(9, 10), (20, 100)]) == Duel {
    leader: 0,
    rival: 1,
    verdict: :partial,
    subgroups: SubgroupCounts { shared: 2, opposed: 1, tied: 1 },
  }
}

test "an empty subgroup neither makes a reversal nor spoils one" {
  // If the leader's empty subgroup counted as a failure, the rival would seem to win it.
  expect judge([(8, 10), (0, 0)], [(7, 10), (1, 10)]) == Duel {
    leader: 0,
    rival: 1,
    verdict: :holds,
    subgroups: SubgroupCounts { shared: 1, opposed: 0, tied: 0 },
  }

  expect judge([(80, 100), (1, 10), (5, 5)], [(9, 10), (20, 100), (0, 0)]).verdict == :full
}

expect judge([(8, 10), (0, 0)], [(0, 0), (1, 10)]).verdict == :nothing_shared
expect judge([(0, 0)], [(1, 10)]).verdict == :unknown
expect judge([(6, 8), (0, 2)], [(2, 2), (4, 8)]).verdict == :level

test "a subgroup in which either is thin is set aside, and neither opposes nor ties" {
  expect judge([(45, 50), (6, 10), (1, 2)], [(30, 50), (1, 1), (5, 10)], fewest: 3) == Duel {
    leader: 0,
    rival: 1,
    verdict: :holds,
    subgroups: SubgroupCounts { shared: 3, set_aside: 2, opposed: 0, tied: 0 },
  }
}

test "setting aside a subgroup that doesn't oppose makes no full reversal" {
  (successes, verdict) = each((0, Verdict.full), (1, Verdict.partial), (2, Verdict.partial))
  expect judge([(80, 100), (1, 10), (successes, 2)], [(9, 10), (20, 100), (1, 2)], fewest: 3)
    == Duel {
      leader: 0,
      rival: 1,
      verdict,
      subgroups: SubgroupCounts { shared: 3, set_aside: 1, opposed: 2, tied: 0 },
    }
}

test "there are too few to tell only if one is ahead, and they share something" {
  expect judge([(8, 10)], [(1, 2)], fewest: 2).verdict == :holds
  expect judge([(8, 10)], [(1, 2)], fewest: 3).verdict == :too_few
  expect judge([(5, 10)], [(1, 2)], fewest: 3).verdict == :level
  expect judge([(8, 10), (0, 0)], [(0, 0), (1, 2)], fewest: 3).verdict == :nothing_shared
}
