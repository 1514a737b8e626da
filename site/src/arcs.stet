// Where the stripes of the big rainbow go.
//
// The left foot has the ranking as recorded, and the right foot has it at the slider's mix. Each
// stripe glides from its lane at one foot to its lane at the other, so two stripes cross if they've
// changed places, and not otherwise.
import ./lanes { Course, Lanes }
import ./mix { Step, last_step }
import ./ranking { best_first, is_best_first }
import ./study { Runner }

pub const width = 800.0
pub const height = 404.0

const outer_radius = 396.0
const widest_stripe = 72.0
const widest_band = 190.0
const segments = 72
const half_turn = 3.141592653589793

pub data Point { x: F64, y: F64 }

// `outline` is the shape to fill, and `spine` runs along its middle to carry the name.
// `is_crowded` says that another stripe overlaps this one at the right foot.
pub data Stripe { key who: Size, outline: Text, spine: Text, is_crowded: Bool }

// `left` has the runners at the left foot, from the outside in. Exact rates decide the order at
// both feet, as they do in the lists. `lanes` uses floats, and only decides the spacing.
pub type Rainbow { runners: List<Runner>, left: List<Size>, lanes: Lanes }
  claim is_foot(@left, @runners) and is_best_first(@left, @runners.map(runner => runner.own))

// Each runner with a known rate has one stripe, and the others have none.
spec fn is_foot(order: [Size], runners: [Runner]) -> Bool {
  order.all_distinct(who => who)
    and (every who in order { who < runners.size })
    and every who, runner in runners { order.has(who) == (runner.own is not none) }
}

pub fn Rainbow.new(runners: [Runner]) -> Rainbow {
  claim identical(result.runners[..], runners)

  var known = List<Size>(), courses = List<Course>()
  for who, runner in runners {
    invariant is_foot(known, runners[..who])

    own = runner.own?.rough() else continue
    known.push(who)
    courses.push(Course { own, same: runner.same?.rough() else own })
  }

  // Those who start level lie in the order that they'll end in, so that they don't cross.
  by_end = best_first(known, runners.map(runner => runner.same))
  left = best_first(by_end, runners.map(runner => runner.own))
  Rainbow { runners, left, lanes: Lanes(courses) }
}

// The runners at the right foot, from the outside in. Any who are level there haven't crossed.
fn Rainbow.right(self, step: Step) -> List<Size> {
  claim is_foot(result, @runners)
    and is_best_first(result, @runners.map(runner => runner.rate_at(step)))

  best_first(@left, @runners.map(runner => runner.rate_at(step)))
}

pub fn Rainbow.stripe_width(self) -> F64 {
  min(widest_stripe, widest_band / F64(max(@left.size, 1)))
}

// One stripe's lane at each foot. `rank` counts the stripes that are outside it at the right foot.
pub data Sweep { who: Size, left: F64, right: F64, rank: Size }

pub fn Rainbow.sweeps(self, step: Step) -> List<Sweep> {
  order = @right(step)
  lanes = @lanes.outside_in(F64(step) / F64(last_step))
  List.filled_by(@left.size, at => {
    rank = order.find(@left[at]) else panic("a stripe has two feet")
    Sweep { who: @left[at], left: F64(at), right: lanes[rank], rank }
  })
}

pub fn Rainbow.stripes(self, sweeps: [Sweep]) -> List<Stripe> {
  twist = twist_of(sweeps)
  sweeps.sorted_by(sweep => sweep.who).map(sweep => {
    outer = @curve(sweep, 0.5, twist)
    inner = @curve(sweep, -0.5, twist)
    Stripe {
      who: sweep.who,
      outline: path_through(outer + inner.reversed()) + " Z",
      spine: path_through(@curve(sweep, 0.0, twist)),
      is_crowded: sweeps.count(other => (other.right - sweep.right).abs() < 0.75) > 1,
    }
  })
}

// This is 0 if every stripe keeps its lane, and 1 if the whole rainbow turns inside out.
fn twist_of(sweeps: [Sweep]) -> F64 {
  most_lanes_moved = max(sweeps.size * sweeps.size / 2, 1)
  sweeps.sum(sweep => (sweep.right - sweep.left).abs()) / F64(most_lanes_moved)
}

// A line along a stripe, `offset` of its width outside its middle. Stripes get slimmer where they
// twist, so that those behind can still be seen.
fn Rainbow.curve(self, sweep: Sweep, offset: F64, twist: F64) -> List<Point> {
  List.filled_by(segments + 1, segment => {
    along = F64(segment) / F64(segments)
    slimness = 1.0 - 0.45 * twist * (along * half_turn).sin().powi(2)
    point_at(along, @radius(sweep, along) + offset * slimness * @stripe_width())
  })
}

// Where two competitors' stripes cross, if the slider has gone that far.
pub fn Rainbow.crossing(self, sweeps: [Sweep], first: Size, second: Size) -> Point? {
  a = try sweeps.first_where(sweep => sweep.who == first)
  b = try sweeps.first_where(sweep => sweep.who == second)
  if (a.left < b.left) == (a.rank < b.rank) { return none }
  (left_gap, right_gap) = (a.left - b.left, a.right - b.right)
  along = along_for(left_gap / (left_gap - right_gap))
  point_at(along, @radius(a, along))
}

// `along` is from 0 at the left foot to 1 at the right.
fn Rainbow.radius(self, sweep: Sweep, along: F64) -> F64 {
  lane = sweep.left + (sweep.right - sweep.left) * progress_at(along)
  outer_radius - (lane + 0.5) * @stripe_width()
}

// A stripe changes lanes slowly near its feet, so that they stand upright.
fn progress_at(along: F64) -> F64 { (1.0 - (along * half_turn).cos()) / 2.0 }

// The inverse of `progress_at`.
fn along_for(progress: F64) -> F64 { (1.0 - 2.0 * progress).acos() / half_turn }

fn point_at(along: F64, radius: F64) -> Point {
  angle = along * half_turn
  Point { x: width / 2.0 - radius * angle.cos(), y: height - radius * angle.sin() }
}

fn path_through(points: [Point]) -> Text {
  "M" + points.map(point => "{point.x.to_fixed(1)},{point.y.to_fixed(1)}").join(" L")
}
