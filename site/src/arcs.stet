// Where the stripes of the big rainbow go.
//
// The left foot has the ranking as recorded, and the right foot has it at the slider's mix. Along
// the way the mix changes smoothly, so two stripes cross just where their rates meet.
import ./lanes { Course, Lanes }
import ./study { Runner }

pub const width = 800.0
pub const height = 404.0

const outer_radius = 396.0
const widest_stripe = 72.0
const widest_band = 190.0
const segments = 90
const half_turn = 3.141592653589793

pub data Point { x: F64, y: F64 }

// `outline` is the shape to fill, and `spine` runs along its middle to carry the name.
// `is_crowded` says that another stripe overlaps this one at the right foot.
pub data Stripe { key who: Size, outline: Text, spine: Text, is_crowded: Bool }

// Only those with a known rate get a stripe, and `who` lists them.
pub type Rainbow { who: List<Size>, lanes: Lanes }

pub fn Rainbow.new(runners: [Runner]) -> Rainbow {
  var who = List<Size>(), courses = List<Course>()
  for at, runner in runners {
    own = runner.own?.rough() else continue
    who.push(at)
    courses.push(Course { own, same: runner.same?.rough() else own })
  }

  Rainbow { who, lanes: Lanes(courses) }
}

pub fn Rainbow.stripe_width(self) -> F64 {
  min(widest_stripe, widest_band / F64(max(@who.size, 1)))
}

// `slider` is from 0 to 1.
pub fn Rainbow.stripes(self, slider: F64) -> List<Stripe> {
  List.filled_by(@who.size, at => @stripe(at, slider))
}

fn Rainbow.stripe(self, at: Size, slider: F64) -> Stripe {
  var outer = List<Point>(), middle = List<Point>(), inner = List<Point>()
  for segment in 0..=segments {
    along = F64(segment) / F64(segments)
    radius = @radius(at, along, slider)

    // Stripes get slimmer where they twist, so that those behind can still be seen.
    half_width = @stripe_width() / 2.0 * (1.0 - 0.5 * @lanes.twist * looseness(along, slider))
    outer.push(point_at(along, radius + half_width))
    middle.push(point_at(along, radius))
    inner.push(point_at(along, radius - half_width))
  }

  Stripe {
    who: @who[at],
    outline: path_through(outer + inner.reversed()) + " Z",
    spine: path_through(middle),
    is_crowded: @lanes.is_crowded(at, slider),
  }
}

// Where two competitors' stripes cross, if the slider has gone that far.
pub fn Rainbow.crossing(self, first: Size, second: Size, slider: F64) -> Point? {
  at = try @who.find(first)
  mix = try @lanes.meeting(at, try @who.find(second))
  if mix > slider { return none }
  along = along_for(mix / slider)
  point_at(along, @radius(at, along, slider))
}

// `along` is from 0 at the left foot to 1 at the right.
fn Rainbow.radius(self, at: Size, along: F64, slider: F64) -> F64 {
  lane = @lanes.lane(at, slider * progress_at(along), looseness(along, slider))
  outer_radius - (lane + 0.5) * @stripe_width()
}

// The mix changes slowly near the feet, so that they stand upright and the names sit still.
fn progress_at(along: F64) -> F64 { (1.0 - (along * half_turn).cos()) / 2.0 }

// The inverse of `progress_at`.
fn along_for(progress: F64) -> F64 { (1.0 - 2.0 * progress).acos() / half_turn }

// The stripes are firmly in their lanes at each foot, and loosest at the top.
fn looseness(along: F64, slider: F64) -> F64 { slider * (along * half_turn).sin().powi(3) }

fn point_at(along: F64, radius: F64) -> Point {
  angle = along * half_turn
  Point { x: width / 2.0 - radius * angle.cos(), y: height - radius * angle.sin() }
}

fn path_through(points: [Point]) -> Text {
  "M" + points.map(point => "{point.x.to_fixed(1)},{point.y.to_fixed(1)}").join(" L")
}
