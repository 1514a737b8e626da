// Where the stripes of the big rainbow go.
//
// The left foot has the ranking as recorded, and the right foot has it at the slider's mix. Each
// stripe glides from its lane at one foot to its lane at the other, so two stripes cross if they've
// changed places, and not otherwise.
import ./lanes { Course, Lanes }
import ./study { Runner }

pub const width = 800.0
pub const height = 404.0

const outer_radius = 396.0
const widest_stripe = 72.0
const widest_band = 190.0
const segments = 72
const half_turn = 3.141592653589793

pub data Point { x: F64, y: F64 }

// `outline` is the shape to fill, and `spine` runs along its middle to carry the name.
// `is_crowded` says that another stripe overlaps this one at the right foot.
pub data Stripe { key who: Size, outline: Text, spine: Text, is_crowded: Bool }

// Only those with a known rate get a stripe, and `who` lists them.
pub type Rainbow { who: List<Size>, lanes: Lanes }

pub fn Rainbow.new(runners: [Runner]) -> Rainbow {
  var who = List<Size>(), courses = List<Course>()
  for at, runner in runners {
    own = runner.own?.rough() else continue
    who.push(at)
    courses.push(Course { own, same: runner.same?.rough() else own })
  }

  Rainbow { who, lanes: Lanes(courses) }
}

pub fn Rainbow.stripe_width(self) -> F64 {
  min(widest_stripe, widest_band / F64(max(@who.size, 1)))
}

// One stripe's lane at each foot.
data Sweep { left: F64, right: F64 }

// `slider` is from 0 to 1.
fn Rainbow.sweep(self, at: Size, slider: F64) -> Sweep {
  Sweep { left: @lanes.lane(at, 0.0), right: @lanes.lane(at, slider) }
}

pub fn Rainbow.stripes(self, slider: F64) -> List<Stripe> {
  sweeps = List.filled_by(@who.size, at => @sweep(at, slider))
  twist = twist_of(sweeps)
  List.filled_by(@who.size, at => {
    outer = @curve(sweeps[at], 0.5, twist)
    inner = @curve(sweeps[at], -0.5, twist)
    Stripe {
      who: @who[at],
      outline: path_through(outer + inner.reversed()) + " Z",
      spine: path_through(@curve(sweeps[at], 0.0, twist)),
      is_crowded: sweeps.count(other => (other.right - sweeps[at].right).abs() < 0.75) > 1,
    }
  })
}

// This is 0 if every stripe keeps its lane, and 1 if the whole rainbow turns inside out.
fn twist_of(sweeps: [Sweep]) -> F64 {
  most_lanes_moved = max(sweeps.size * sweeps.size / 2, 1)
  sweeps.sum(sweep => (sweep.right - sweep.left).abs()) / F64(most_lanes_moved)
}

// A line along a stripe, `offset` of its width outside its middle. Stripes get slimmer where they
// twist, so that those behind can still be seen.
fn Rainbow.curve(self, sweep: Sweep, offset: F64, twist: F64) -> List<Point> {
  List.filled_by(segments + 1, segment => {
    along = F64(segment) / F64(segments)
    slimness = 1.0 - 0.45 * twist * (along * half_turn).sin().powi(2)
    point_at(along, @radius(sweep, along) + offset * slimness * @stripe_width())
  })
}

// Where two competitors' stripes cross, if the slider has gone that far.
pub fn Rainbow.crossing(self, first: Size, second: Size, slider: F64) -> Point? {
  (a, b) = (@sweep(try @who.find(first), slider), @sweep(try @who.find(second), slider))
  (left_gap, right_gap) = (a.left - b.left, a.right - b.right)
  if left_gap * right_gap >= 0.0 { return none }
  along = along_for(left_gap / (left_gap - right_gap))
  point_at(along, @radius(a, along))
}

// `along` is from 0 at the left foot to 1 at the right.
fn Rainbow.radius(self, sweep: Sweep, along: F64) -> F64 {
  lane = sweep.left + (sweep.right - sweep.left) * progress_at(along)
  outer_radius - (lane + 0.5) * @stripe_width()
}

// A stripe changes lanes slowly near its feet, so that they stand upright.
fn progress_at(along: F64) -> F64 { (1.0 - (along * half_turn).cos()) / 2.0 }

// The inverse of `progress_at`.
fn along_for(progress: F64) -> F64 { (1.0 - 2.0 * progress).acos() / half_turn }

fn point_at(along: F64, radius: F64) -> Point {
  angle = along * half_turn
  Point { x: width / 2.0 - radius * angle.cos(), y: height - radius * angle.sin() }
}

fn path_through(points: [Point]) -> Text {
  "M" + points.map(point => "{point.x.to_fixed(1)},{point.y.to_fixed(1)}").join(" L")
}
