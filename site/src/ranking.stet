// Puts competitors in order of their rates.
import ./rate { Rate, exceeds, is_bound, is_fair_to, is_rate_of, most_decimals, rate_of }
import ./tally { Fewest, Tally }

// `who` is a position among a split's cards. Someone whose rate is unknown has no place, and so
// isn't last.
pub data Standing { key who: Size, place: Int?, is_tied: Bool, percent: Text }

// The best comes first. Those whose rate is unknown are listed after the rest.
pub fn ranking(rates: [Rate?]) -> List<Standing> {
  claim is_ranking_of(result, rates)
  claim every standing in result {
    if rates[standing.who] is some(rate) { is_fair_to(standing.percent, rate) }
  }

  places = places_of(rates)
  percents = distinct_percents(rates, places)
  var standings = List<Standing>()
  for who, place in places {
    invariant standings.size == who
    invariant every at, standing in standings {
      standing.who == at and standing.place == places[at]
    }

    is_tied = place is not none and places.count(other => other == place) > 1
    standings.push(Standing { who, place, is_tied, percent: percents[who] })
  }

  sorted = standings.sorted_by(standing => standing.place else Int.max_value())
  prove sorted.all_distinct(standing => standing.who)

  sorted
}

// A small rainbow's ranking. A thin result's rate is never worked out, so it has no say in anyone's
// place or decimals, or even in the order of the thin ones.
pub fn ranking_of_results(tallies: [Tally], fewest: Fewest) -> List<Standing> {
  claim is_ranking_of(result, tallies.map(tally => rate_if_enough(tally, fewest)))
  claim every standing in result {
    tally = tallies[standing.who]
    (standing.place is none) == (tally.attempts < fewest)
      and (if 0 < tally.attempts < fewest { standing.percent == "too few" })
      and if rate_if_enough(tally, fewest) is some(rate) { is_fair_to(standing.percent, rate) }
  }

  // The unknown come last, even after the thin.
  claim every later in 0..result.size {
    every earlier in 0..later {
      if tallies[result[earlier].who].attempts == 0 { tallies[result[later].who].attempts == 0 }
    }
  }

  ranking(tallies.map(tally => rate_if_enough(tally, fewest)))
    .map(it => if tallies[it.who].is_thin(fewest) {
      Standing { ..it, percent: "too few" }
    } else {
      it
    })
    .sorted_by(it => tallies[it.who].is_empty())
}

fn rate_if_enough(tally: Tally, fewest: Fewest) -> Rate? {
  claim if tally.attempts < fewest { result is none } else { is_rate_of(result, tally) }

  if tally.is_thin(fewest) { none } else { rate_of(tally) }
}

// Everyone is listed once, with their place, and nobody is listed after someone that they beat.
pub spec fn is_ranking_of(standings: [Standing], rates: [Rate?]) -> Bool {
  standings.size == rates.size
    and standings.all_distinct(standing => standing.who)
    and (every standing in standings {
      standing.who < rates.size and is_place_of(standing.place, rates[standing.who], rates)
    })
    and every later in 0..standings.size {
      every earlier in 0..later {
        not goes_before(rates[standings[later].who], rates[standings[earlier].who])
      }
    }
}

// Sorts positions in `rates`, with the best first. Those that tie stay in the order that they had.
pub fn best_first(positions: [Size], rates: [Rate?]) -> List<Size> {
  proved require every who in positions { who < rates.size }
  claim is_permutation(result, positions) and is_best_first(result, rates)

  // This runs at each move of the slider, on an order that's often nearly right. So an insertion
  // sort compares far fewer rates than `places_of` would.
  var sorted = List<Size>()
  for done, who in positions {
    invariant is_permutation(sorted, positions[..done]) and is_best_first(sorted, rates)

    var at = sorted.size
    while at > 0 and is_before(rates[who], rates[sorted[at - 1]]) {
      invariant every passed in at..sorted.size { goes_before(rates[who], rates[sorted[passed]]) }

      at -= 1
    }

    sorted.insert(at, who)
  }

  sorted
}

pub fn is_before(first: Rate?, second: Rate?) -> Bool {
  claim result == goes_before(first, second)

  higher = first else return false
  higher.is_above(second else return true)
}

pub spec fn is_best_first(order: [Size], rates: [Rate?]) -> Bool {
  (every who in order { who < rates.size }) and every later in 0..order.size {
    every earlier in 0..later { not goes_before(rates[order[later]], rates[order[earlier]]) }
  }
}

// A higher rate goes before a lower one, and a known rate before an unknown one.
pub spec fn goes_before(first: Rate?, second: Rate?) -> Bool {
  first is some(higher) and if second is some(lower) { exceeds(higher, lower) }
}

// A place is 1 more than the number of known rates that are higher.
spec fn is_place_of(place: Int?, rate: Rate?, rates: [Rate?]) -> Bool {
  own = rate else return place is none
  place == 1 + count_above(own, rates)
}

spec fn count_above(own: Rate, rates: [Rate?]) -> Int {
  rates.count(other => other is some(known) and exceeds(known, own))
}

proof fn fewer_are_above_the_higher(rates: [Rate?], at: Int, higher: Rate, lower: Rate) {
  require 0 <= at < rates.size and identical(rates[at], some(higher))
  claim if exceeds(higher, lower) { count_above(higher, rates) < count_above(lower, rates) }

  if exceeds(higher, lower) {
    prove every other in rates {
      if other is some(known) and exceeds(known, higher) { exceeds(known, lower) }
    }
  }
}

// Such as "2", or "2=" if the place is shared.
pub fn Standing.place_text(self) -> Text {
  place = @place else return "?"
  if @is_tied { "{place}=" } else { "{place}" }
}

fn places_of(rates: [Rate?]) -> List<Int?> {
  claim result.size == rates.size
  claim every who, rate in rates { is_place_of(result[who], rate, rates) }
  claim every first, higher in rates {
    every second, lower in rates {
      if goes_before(higher, lower) {
        (result[first] else Int.max_value()) < (result[second] else Int.max_value())
      }
    }
  }

  places = rates.map(rate => place_among(rate, rates))
  prove every first, higher in rates {
    every second, lower in rates {
      if goes_before(higher, lower) {
        (places[first] else Int.max_value()) < (places[second] else Int.max_value())
      }
    }
  } by {
    if higher is some(a) and lower is some(b) { fewer_are_above_the_higher(rates, first, a, b) }
  }

  places
}

fn place_among(rate: Rate?, rates: [Rate?]) -> Int? {
  own = try rate
  1 + rates.count(other => other is some(known) and known.is_above(own))
}

// Uses one decimal, or more if two different rates would otherwise look the same, or one would
// round to all or nothing.
fn distinct_percents(rates: [Rate?], places: [Int?]) -> List<Text> {
  var decimals = 1
  loop {
    percents = rates.map(rate => rate?.percent(decimals: decimals) else "unknown")
    are_clear =
      Set.of(percents).size == Set.of(places).size and not percents.any(it => is_bound(it))
    if are_clear or decimals == most_decimals { return percents }
    decimals += 1
  }
}
