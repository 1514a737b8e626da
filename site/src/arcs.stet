// Where the stripes of the big rainbow go.
//
// The left foot has the ranking as recorded, and the right foot has it at the slider's mix. Along
// the way the mix changes smoothly, so two stripes cross just where their rates meet.
import ./study { Runner }

pub const width = 800.0
pub const height = 404.0

const outer_radius = 396.0
const widest_stripe = 72.0
const widest_band = 200.0
const segments = 120
const half_turn = 3.141592653589793

// This much of the arc at each foot keeps one mix, which gives the names a steady place to sit.
const foot = 0.16

pub data Point { x: F64, y: F64 }

// One competitor's rate at each end of the slider.
data Course { own: F64, same: F64 }

fn Course.rate(self, mix: F64) -> F64 { @own + (@same - @own) * mix }

// `is_crowded` says that another stripe overlaps this one at the right foot.
pub data Stripe { key who: Size, path: Text, is_crowded: Bool }

// Only those with a known rate get a stripe, and `who` lists them. Rates that differ by `own_gap`
// at one end of the slider, or by `same_gap` at the other, are a whole lane apart.
pub type Rainbow { who: List<Size>, courses: List<Course>, own_gap: F64, same_gap: F64 }

pub fn Rainbow.new(runners: [Runner]) -> Rainbow {
  var who = List<Size>(), courses = List<Course>()
  for at, runner in runners {
    own = runner.own?.rough() else continue
    who.push(at)
    courses.push(Course { own, same: runner.same?.rough() else own })
  }

  separate_ties(edit courses)
  own_gap = smallest_gap(courses.map(course => course.own))
  same_gap = smallest_gap(courses.map(course => course.same))
  Rainbow { who, courses, own_gap, same_gap }
}

// Stripes with equal rates would hide each other. A nudge that's too small to change any other
// order lays them side by side.
fn separate_ties(edit courses: List<Course>) {
  var best_first = List.filled_by(courses.size, at => at)
  best_first.sort_by(at => (-courses[at].own, -courses[at].same))
  for place, at in best_first {
    nudge = F64(place) * 1e-12
    courses[at] = Course { own: courses[at].own - nudge, same: courses[at].same - nudge }
  }
}

fn smallest_gap(rates: [F64]) -> F64 {
  var smallest = 0.1
  for a in rates {
    for b in rates {
      if a > b { smallest = min(smallest, a - b) }
    }
  }

  smallest
}

pub fn Rainbow.stripe_width(self) -> F64 {
  min(widest_stripe, widest_band / F64(max(@who.size, 1)))
}

// `slider` is from 0 to 1.
pub fn Rainbow.stripes(self, slider: F64) -> List<Stripe> {
  var stripes = List<Stripe>()
  for at, who in @who {
    var path = ""
    for segment in 0..=segments {
      point = @point(at, F64(segment) / F64(segments), slider)
      path.add("{if segment == 0 { "M" } else { " L" }}{point.x.to_fixed(1)},{point.y.to_fixed(1)}")
    }

    stripes.push(Stripe { who, path, is_crowded: @is_crowded(at, slider) })
  }

  stripes
}

// Where two competitors' stripes cross, if the slider has gone that far.
pub fn Rainbow.crossing(self, first: Size, second: Size, slider: F64) -> Point? {
  (a, b) = (try @who.find(first), try @who.find(second))
  lead = @courses[a].own - @courses[b].own
  final_lead = @courses[a].same - @courses[b].same
  if lead * final_lead >= 0.0 { return none }
  mix = lead / (lead - final_lead)
  if mix > slider { none } else { @point(a, along_for(mix / slider), slider) }
}

// `along` is from 0 at the left foot to 1 at the right.
fn Rainbow.point(self, at: Size, along: F64, slider: F64) -> Point {
  radius = outer_radius - (@lane(at, slider * progress_at(along)) + 0.5) * @stripe_width()
  angle = along * half_turn
  Point { x: width / 2.0 - radius * angle.cos(), y: height - radius * angle.sin() }
}

fn progress_at(along: F64) -> F64 {
  between_feet = ((along - foot) / (1.0 - 2.0 * foot)).clamp(0.0, 1.0)
  (1.0 - (between_feet * half_turn).cos()) / 2.0
}

// The inverse of `progress_at`.
fn along_for(progress: F64) -> F64 {
  foot + (1.0 - 2.0 * progress).acos() / half_turn * (1.0 - 2.0 * foot)
}

// How many stripes lie outside this one. It's a whole number at each end of the slider, and in
// between, a stripe that's passing counts in part.
fn Rainbow.lane(self, at: Size, mix: F64) -> F64 {
  var lane = 0.0
  for other in 0..@courses.size {
    if other != at { lane += @outside(other, at, mix) }
  }

  lane
}

fn Rainbow.outside(self, other: Size, at: Size, mix: F64) -> F64 {
  (theirs, ours) = (@courses[other], @courses[at])
  gap = @own_gap + (@same_gap - @own_gap) * mix
  lead = ((theirs.rate(mix) - ours.rate(mix)) / gap).clamp(-1.0, 1.0)
  (1.0 + (lead * half_turn / 2.0).sin()) / 2.0
}

fn Rainbow.is_crowded(self, at: Size, mix: F64) -> Bool {
  for other in 0..@courses.size {
    if other != at and (@lane(other, mix) - @lane(at, mix)).abs() < 0.6 { return true }
  }

  false
}
