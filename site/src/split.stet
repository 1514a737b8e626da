// Splits each competitor's overall counts into subgroups, by one grouping column.
import ./sheet { Record }
import ./tally { Tally }

// One competitor's results. `parts` has a tally for each subgroup, even one they never tried.
pub type Scorecard {
  pub readonly name: Text,
  pub readonly overall: Tally,
  pub readonly parts: List<Tally>,
}
  claim @parts.sum(part => part.successes) == @overall.successes
  claim @parts.sum(part => part.attempts) == @overall.attempts

// Whether they never tried this subgroup, though they did try others.
pub fn Scorecard.lacks(self, at: Int) -> Bool { @parts[at].is_empty() and not @overall.is_empty() }

pub type Split { pub readonly subgroups: List<Text>, pub readonly cards: List<Scorecard> }
  claim every card in @cards { card.parts.size == @subgroups.size }

  // Nobody has two cards, and no subgroup is listed twice.
  claim @cards.all_distinct(card => card.name)
  claim are_distinct(@subgroups)

// Whether a tally is just the total of these records.
pub spec fn is_total(tally: Tally, records: [Record]) -> Bool {
  tally.successes == records.sum(record => record.tally.successes)
    and tally.attempts == records.sum(record => record.tally.attempts)
}

// Whether each count on a card is the total of the records that belong there.
spec fn is_faithful(card: Scorecard, records: [Record], column: Size, subgroups: [Text]) -> Bool {
  is_total(card.overall, records.filter(r => r.competitor == card.name))
    and card.parts.size == subgroups.size
    and every at, subgroup in subgroups {
      is_total(
        card.parts[at],
        records.filter(r => r.competitor == card.name and r.subgroup(column) == subgroup),
      )
    }
}

// Whether a card is faithful, and has a subgroup for each of its competitor's records.
pub spec fn is_true_to(
  card: Scorecard,
  records: [Record],
  column: Size,
  subgroups: [Text],
) -> Bool {
  is_faithful(card, records, column, subgroups) and every record in records {
    if record.competitor == card.name { subgroups.has(record.subgroup(column)) }
  }
}

spec fn are_distinct(names: [Text]) -> Bool {
  every later in 0..names.size {
    every earlier in 0..later { names[earlier] != names[later] }
  }
}

pub spec fn Split.has_card(self, name: Str) -> Bool {
  any card in @cards { card.name == name }
}

pub fn Split.find_card(self, name: Str) -> Size? { @cards.find_where(card => card.name == name) }

// Whether the cards and subgroups are just those that the records mention, with the right counts.
pub spec fn is_split_of(split: Split, records: [Record], column: Size) -> Bool {
  (every record in records { split.has_card(record.competitor) })
    and (every card in split.cards {
      any record in records { record.competitor == card.name }
    })
    and (every record in records { split.subgroups.has(record.subgroup(column)) })
    and (every name in split.subgroups {
      any record in records { record.subgroup(column) == name }
    })
    and every card in split.cards { is_faithful(card, records, column, split.subgroups) }
}

// Competitors and subgroups are in the order that the records first mention them.
pub fn split(records: [Record], column: Size) -> Split {
  claim is_split_of(result, records, column)

  subgroups = distinct(records.map(record => Text(record.subgroup(column))))
  competitors = distinct(records.map(record => record.competitor))
  cards = competitors.map(name => scorecard(name, records, column, subgroups))
  Split { subgroups, cards }
}

// Splits just two competitors' records. Leaving the others out changes none of their counts.
pub fn split_pair(records: [Record], column: Size, first: Str, second: Str) -> Split {
  claim every card in result.cards { card.name == first or card.name == second }
  claim every record in records {
    if record.competitor == first or record.competitor == second {
      result.has_card(record.competitor)
    }
  }

  claim every card in result.cards { is_true_to(card, records, column, result.subgroups) }

  theirs = records.filter(record => record.competitor == first or record.competitor == second)
  found = split(theirs, column)
  prove every card in found.cards { is_true_to(card, records, column, found.subgroups) } by {
    others_change_no_count(card, records, column, found.subgroups, first, second)
  }

  found
}

proof fn others_change_no_count(
  card: Scorecard,
  records: [Record],
  column: Size,
  subgroups: [Text],
  first: Str,
  second: Str,
) {
  spec theirs = records.filter(record => record.competitor == first or record.competitor == second)

  require card.name == first or card.name == second
  require is_faithful(card, theirs, column, subgroups)

  claim is_faithful(card, records, column, subgroups)

  prove every at, subgroup in subgroups {
    is_total(
      card.parts[at],
      records.filter(r => r.competitor == card.name and r.subgroup(column) == subgroup),
    )
  }
}

fn scorecard(name: Str, records: [Record], column: Size, subgroups: [Text]) -> Scorecard {
  proved require are_distinct(subgroups)
  proved require every record in records { subgroups.has(record.subgroup(column)) }
  claim result.name == name and is_faithful(result, records, column, subgroups)

  var overall = Tally {}, parts = List.filled(subgroups.size, Tally {})
  for done, record in records {
    invariant parts.size == subgroups.size
    invariant parts.sum(part => part.successes) == overall.successes
    invariant parts.sum(part => part.attempts) == overall.attempts
    invariant is_total(overall, records[..done].filter(r => r.competitor == name))
    invariant every at, subgroup in subgroups {
      is_total(
        parts[at],
        records[..done].filter(r => r.competitor == name and r.subgroup(column) == subgroup),
      )
    }

    if record.competitor != name { continue }
    at = subgroups.find(record.subgroup(column)) else panic("every subgroup is listed")
    parts[at] = parts[at].plus(record.tally)
    overall = overall.plus(record.tally)
  }

  Scorecard { name, overall, parts }
}

fn distinct(names: [Text]) -> List<Text> {
  claim are_distinct(result)
  claim every name in names { result.has(name) }
  claim every name in result { names.has(name) }

  var found = List<Text>()
  for name in names {
    if not found.has(name) { found.push(name) }
  }

  found
}
