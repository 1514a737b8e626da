// Says what a full reversal is in terms of the records alone, and proves that a split's cards tell
// the same story. None of this is built into the page.
import ./duel { has_enough, is_shared, reverses }
import ./sheet { Record }
import ./split { Scorecard, Split, is_split_of, is_true_to }
import ./tally { Fewest, beats }

// One competitor did better overall, yet the other did better in every subgroup that both tried. In
// at least one of those, each made `fewest` attempts or more.
pub spec fn is_full_reversal(
  records: [Record],
  column: Size,
  leader: Str,
  rival: Str,
  fewest: Fewest,
) -> Bool {
  did_better(records_of(records, leader), records_of(records, rival))
    and (any record in records {
      attempts_in(records_in(records, column, record.subgroup(column), leader)) >= fewest
        and attempts_in(records_in(records, column, record.subgroup(column), rival)) >= fewest
    })
    and every record in records {
      if both_tried(records, column, record.subgroup(column), leader, rival) {
        did_better_in(records, column, record.subgroup(column), rival, leader)
      }
    }
}

// Whether any two competitors reverse fully in this column.
pub spec fn has_full_reversal(records: [Record], column: Size, fewest: Fewest) -> Bool {
  any first in records {
    any second in records {
      is_full_reversal(records, column, first.competitor, second.competitor, fewest)
    }
  }
}

spec fn both_tried(
  records: [Record],
  column: Size,
  subgroup: Str,
  first: Str,
  second: Str,
) -> Bool {
  attempts_in(records_in(records, column, subgroup, first)) > 0
    and attempts_in(records_in(records, column, subgroup, second)) > 0
}

spec fn did_better_in(
  records: [Record],
  column: Size,
  subgroup: Str,
  first: Str,
  second: Str,
) -> Bool {
  did_better(
    records_in(records, column, subgroup, first),
    records_in(records, column, subgroup, second),
  )
}

// Compares the two success rates without dividing.
spec fn did_better(first: [Record], second: [Record]) -> Bool {
  successes_in(first) * attempts_in(second) > successes_in(second) * attempts_in(first)
}

spec fn records_of(records: [Record], name: Str) -> [Record] {
  records.filter(r => r.competitor == name)
}

spec fn records_in(records: [Record], column: Size, subgroup: Str, name: Str) -> [Record] {
  records.filter(r => r.competitor == name and r.subgroup(column) == subgroup)
}

spec fn successes_in(records: [Record]) -> Int { records.sum(record => record.tally.successes) }
spec fn attempts_in(records: [Record]) -> Int { records.sum(record => record.tally.attempts) }

// Two cards reverse just when their competitors' records do.
pub proof fn cards_reverse_with_records(
  leader: Scorecard,
  rival: Scorecard,
  records: [Record],
  column: Size,
  subgroups: [Text],
  fewest: Fewest,
) {
  require is_true_to(leader, records, column, subgroups)
  require is_true_to(rival, records, column, subgroups)
  claim reverses(leader, rival, fewest)
    == is_full_reversal(records, column, leader.name, rival.name, fewest)

  prove beats(leader.overall, rival.overall)
    == did_better(records_of(records, leader.name), records_of(records, rival.name))
  prove every at, subgroup in subgroups {
    is_shared(leader, rival, at) == both_tried(records, column, subgroup, leader.name, rival.name)
  }

  prove every at, subgroup in subgroups {
    beats(rival.parts[at], leader.parts[at])
      == did_better_in(records, column, subgroup, rival.name, leader.name)
  }

  // A subgroup that both tried is one that some record mentions, and the cards have.
  prove every at, subgroup in subgroups {
    if is_shared(leader, rival, at) {
      any record in records { record.subgroup(column) == subgroup }
    }
  } by {
    attempts_have_a_record(records, column, subgroup, leader.name)
  }

  prove every record in records {
    if both_tried(records, column, record.subgroup(column), leader.name, rival.name) {
      subgroups.has(record.subgroup(column))
    }
  }
}

proof fn attempts_have_a_record(records: [Record], column: Size, subgroup: Str, name: Str) {
  claim if attempts_in(records_in(records, column, subgroup, name)) > 0 {
    any record in records {
      record.competitor == name and record.subgroup(column) == subgroup
    }
  }
}

// So a search of the cards misses nothing that's in the records.
pub proof fn split_reverses_with_records(
  split: Split,
  records: [Record],
  column: Size,
  fewest: Fewest,
) {
  require is_split_of(split, records, column)
  claim has_full_reversal(records, column, fewest) == any leader in split.cards {
    any rival in split.cards { reverses(leader, rival, fewest) }
  }

  prove every leader in split.cards {
    every rival in split.cards {
      reverses(leader, rival, fewest)
        == is_full_reversal(records, column, leader.name, rival.name, fewest)
    }
  } by {
    cards_reverse_with_records(leader, rival, records, column, split.subgroups, fewest)
  }
}
