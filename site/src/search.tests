import ./duel { SubgroupCounts }
import ./helpers/values { split_of }

test "the search prefers a full reversal to a wider lead that holds" {
  found = split_of([[(0, 10), (0, 10)], [(9, 10), (20, 100)], [(80, 100), (1, 10)]])
  expect strongest_duel(found, 1) == Duel {
    leader: 2,
    rival: 1,
    verdict: :full,
    subgroups: SubgroupCounts { shared: 2, opposed: 2, tied: 0 },
  }

  expect count_reversals(found, 1) == 1
}

expect strongest_duel(split_of([[(1, 2)]]), 1) is none

test "the search puts too few to tell above nothing shared, and below level" {
  expect strongest_duel(
    split_of([[(9, 9), (0, 0)], [(0, 0), (0, 2)], [(0, 0), (1, 2)]]),
    3,
  )?.verdict == :too_few
  expect strongest_duel(
    split_of([[(4, 8), (0, 0)], [(0, 0), (0, 2)], [(0, 0), (1, 2)]]),
    3,
  )?.verdict == :level
}
