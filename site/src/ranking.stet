// Puts competitors in order of their rates.
import ./rate { Rate, exceeds }

// `who` is a position among a split's cards. Someone whose rate is unknown has no place, and so
// isn't last.
pub data Standing { key who: Size, place: Int?, is_tied: Bool, percent: Text }

// The best comes first. Those whose rate is unknown are listed after the rest.
pub fn ranking(rates: [Rate?]) -> List<Standing> {
  places = places_of(rates)
  percents = distinct_percents(rates, places)
  var standings = List<Standing>()
  for who, place in places {
    is_tied = place is not none and places.count(other => other == place) > 1
    standings.push(Standing { who, place, is_tied, percent: percents[who] })
  }

  standings.sorted_by(standing => standing.place else Int.max_value())
}

// Such as "2", or "2=" if the place is shared.
pub fn Standing.place_text(self) -> Text {
  place = @place else return "?"
  if @is_tied { "{place}=" } else { "{place}" }
}

fn places_of(rates: [Rate?]) -> List<Int?> {
  claim result.size == rates.size
  claim every who, rate in rates { (result[who] is none) == (rate is none) }

  // A place is 1 more than the number of known rates that are higher.
  claim every who, rate in rates {
    if rate is some(own) {
      result[who] == 1 + rates.count(other => other is some(known) and exceeds(known, own))
    }
  }

  rates.map(rate => place_among(rate, rates))
}

fn place_among(rate: Rate?, rates: [Rate?]) -> Int? {
  own = try rate
  1 + rates.count(other => other is some(known) and known.is_above(own))
}

const most_decimals = 6

// Uses one decimal, or more if two different rates would otherwise look the same.
fn distinct_percents(rates: [Rate?], places: [Int?]) -> List<Text> {
  var decimals = 1
  loop {
    percents = rates.map(rate => rate?.percent(decimals: decimals) else "unknown")
    if Set.of(percents).size == Set.of(places).size or decimals == most_decimals { return percents }
    decimals += 1
  }
}
