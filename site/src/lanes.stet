// Turns a ranking that jumps from one order to the next into lanes that change smoothly.

const quarter_turn = 1.5707963267948966

// One competitor's rate on their own mix, and on the same mix.
pub data Course { own: F64, same: F64 }

fn Course.rate(self, mix: F64) -> F64 { @own + (@same - @own) * mix }

// The mix, from 0 to 1, at which two courses change places.
fn Course.meeting(self, other: Course) -> F64? {
  (lead, final_lead) = (@own - other.own, @same - other.same)
  if lead * final_lead < 0.0 { lead / (lead - final_lead) } else { none }
}

// The smallest and the largest difference among some rates.
data Gaps { smallest: F64, largest: F64 }

// `twist` is the share of the pairs that change places, from 0 to 1.
pub type Lanes { courses: List<Course>, own: Gaps, same: Gaps, pub readonly twist: F64 }

pub fn Lanes.new(take courses: List<Course>) -> Lanes {
  separate_ties(edit courses)
  crossings = courses.sum(a => courses.count(b => a.meeting(b) is not none))
  Lanes {
    own: gaps(courses.map(course => course.own)),
    same: gaps(courses.map(course => course.same)),
    twist: F64(crossings) / F64(max(courses.size * (courses.size - 1), 1)),
    courses,
  }
}

// Stripes with equal rates would hide each other. A nudge that's too small to change any other
// order lays them side by side.
fn separate_ties(edit courses: List<Course>) {
  var best_first = List.filled_by(courses.size, at => at)
  best_first.sort_by(at => (-courses[at].own, -courses[at].same))
  for place, at in best_first {
    nudge = F64(place) * 1e-12
    courses[at] = Course { own: courses[at].own - nudge, same: courses[at].same - nudge }
  }
}

fn gaps(rates: [F64]) -> Gaps {
  sorted = rates.sorted()
  [lowest, _, ..] = sorted else return Gaps { smallest: 1.0, largest: 1.0 }
  var smallest = 1.0
  for at in 1..sorted.size { smallest = min(smallest, sorted[at] - sorted[at - 1]) }
  Gaps { smallest, largest: sorted[sorted.size - 1] - lowest }
}

pub fn Lanes.meeting(self, first: Size, second: Size) -> F64? {
  @courses[first].meeting(@courses[second])
}

// How many stripes lie outside this one, where one that's just passing counts in part. The more
// `looseness` there is, from 0 to 1, the longer a pass takes.
pub fn Lanes.lane(self, at: Size, mix: F64, looseness: F64 = 0.0) -> F64 {
  (rate, gap) = (@courses[at].rate(mix), @clear_gap(mix, looseness))
  var lane = 0.0
  for other, course in @courses {
    if other == at { continue }
    lead = ((course.rate(mix) - rate) / gap).clamp(-1.0, 1.0)
    lane += (1.0 + (lead * quarter_turn).sin()) / 2.0
  }

  lane
}

// Rates that differ by this much are clear of each other. It's the same for every pair, which is
// why a better rate never ends up inside a worse one.
fn Lanes.clear_gap(self, mix: F64, looseness: F64) -> F64 {
  firm = 0.4 * (@own.smallest * (1.0 - mix) + @same.smallest * mix)
  loose = 0.2 * @twist * (@own.largest + @same.largest)
  firm + loose * looseness
}

// Whether another stripe covers much of this one.
pub fn Lanes.is_crowded(self, at: Size, mix: F64) -> Bool {
  for other in 0..@courses.size {
    if other != at and (@lane(other, mix) - @lane(at, mix)).abs() < 0.6 { return true }
  }

  false
}
