// Makes the plain values that the rules' tests start from.
import ../rate { Rate, rate_of }
import ../sheet { Record, Sheet }
import ../split { Split, split }
import ../study { Choice, Study, study }
import ../survey { survey }
import ../tally { Fewest, Tally }

pub fn tally(successes: Size, attempts: Size) -> Tally { Tally { successes, attempts } }

pub fn fraction(successes: Size, attempts: Size) -> Rate {
  rate_of(tally(successes, attempts)) else panic("there are no attempts")
}

pub fn record(competitor: Str, groups: List<Text>, successes: Size, attempts: Size) -> Record {
  Record { id: 0, competitor, groups, tally: tally(successes, attempts) }
}

// Makes a split from a list of (successes, attempts) for each competitor.
pub fn split_of(counts: List<List<(Size, Size)>>) -> Split {
  var records = List<Record>()
  for who, row in counts {
    for at, (successes, attempts) in row {
      records.push(record("player {who}", ["group {at}"], successes, attempts))
    }
  }

  split(records, 0)
}

pub fn study_of(sheet: Sheet, choice: Choice = Choice {}, fewest: Fewest = 1) -> Study {
  study(survey(sheet, fewest), choice)
}
