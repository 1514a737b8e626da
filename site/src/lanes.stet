// Turns a ranking that jumps from one order to the next into lanes that draw together as their
// stripes pass.

const quarter_turn = 1.5707963267948966

// Stripes that are passing come no closer than this many lanes, and then change sides. So a third
// of a stripe shows even between two others, and they cross well above the clouds.
const closest = 2.0 / 3.0

// One competitor's rate on their own mix, and on the same mix.
pub data Course { own: F64, same: F64 }

fn Course.rate(self, mix: F64) -> F64 { @own + (@same - @own) * mix }

// `own_gap` and `same_gap` are the smallest differences in rate at each end of the slider.
pub type Lanes { courses: List<Course>, own_gap: F64, same_gap: F64 }

pub fn Lanes.new(take courses: List<Course>) -> Lanes {
  separate_ties(edit courses)
  own_gap = smallest_gap(courses.map(course => course.own))
  same_gap = smallest_gap(courses.map(course => course.same))
  Lanes { courses, own_gap, same_gap }
}

// Stripes with equal rates would hide each other. A tiny nudge lays them side by side.
fn separate_ties(edit courses: List<Course>) {
  var best_first = List.filled_by(courses.size, at => at)
  best_first.sort_by(at => (-courses[at].own, -courses[at].same))
  for place, at in best_first {
    nudge = F64(place) * 1e-12
    courses[at] = Course { own: courses[at].own - nudge, same: courses[at].same - nudge }
  }
}

fn smallest_gap(rates: [F64]) -> F64 {
  sorted = rates.sorted()
  var smallest = 1.0
  for at in 1..sorted.size { smallest = min(smallest, sorted[at] - sorted[at - 1]) }
  smallest
}

// The lanes that are taken when `mix` is from 0 to 1. It doesn't say whose they are, since floats
// can't put close rates in order. Nobody is passing at the ends, so there they're whole numbers.
pub fn Lanes.outside_in(self, mix: F64) -> List<F64> {
  if mix == 0.0 or mix == 1.0 { return List.filled_by(@courses.size, at => F64(at)) }
  smooth = List.filled_by(@courses.size, at => @lane(at, mix)).sorted()
  List.filled_by(smooth.size, rank => closest * F64(rank) + (1.0 - closest) * smooth[rank])
}

// How many stripes lie outside this one, where one that's just passing counts in part.
fn Lanes.lane(self, at: Size, mix: F64) -> F64 {
  // Rates that differ by this much are clear of each other. It's the same for every pair, which is
  // why a better rate never ends up inside a worse one.
  clear_gap = 0.5 * (@own_gap * (1.0 - mix) + @same_gap * mix)

  var lane = 0.0
  for other, course in @courses {
    if other == at { continue }
    lead = ((course.rate(mix) - @courses[at].rate(mix)) / clear_gap).clamp(-1.0, 1.0)
    lane += (1.0 + (lead * quarter_turn).sin()) / 2.0
  }

  lane
}
