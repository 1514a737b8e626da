import ./helpers/values { fraction, record, study_of }
import ./mix { Step }
import ./ranking { Standing }
import ./refusal { max_competitors }
import ./sheet { Sheet }
import ./study { Study }

fn runner(own: Size, same: Size) -> Runner {
  Runner { name: "", tone: 0, own: fraction(own, 100), same: fraction(same, 100) }
}

test "someone whose rate is unknown has no stripe" {
  nobody = Runner { name: "", tone: 0, own: none, same: none }
  rainbow = Rainbow([nobody, runner(0, 0)])
  expect rainbow.stripes(rainbow.sweeps(0)).map(stripe => stripe.who) == [1]
}

test "rates that meet halfway cross at the top of the arc, once the slider is at its end" {
  rainbow = Rainbow([runner(60, 40), runner(40, 60)])
  expect rainbow.crossing(rainbow.sweeps(49), 0, 1) is none
  point = rainbow.crossing(rainbow.sweeps(100), 0, 1) else panic("they cross")
  expect point.x.is_near(400.0, 0.01) and point.y.is_near(80.0, 0.01)
  apart = Rainbow([runner(60, 50), runner(40, 45)])
  expect apart.crossing(apart.sweeps(100), 0, 1) is none
}

// How far in from the rainbow's edge a stripe's middle is, at its left foot and at its right.
fn feet_of(stripe: Stripe) -> (F64, F64) {
  xs = stripe.spine.words()
    .list()
    .map(point => point[1..].cut(',').0.to_float() else panic("that's a point"))
  (xs[0], width - xs[xs.size - 1])
}

// Reads one foot from the outside in, and expects the places in the list beside it. A stripe that's
// just passing another may overlap it, but at an end of the slider each has a lane to itself.
fn check_foot(depths: List<(Size, F64)>, listed: [Standing], lane_width: F64?) {
  placed = listed.filter(standing => standing.place is not none)
  expect depths.map(it => it.0).sorted() == placed.map(standing => standing.who).sorted()
  depth_of = Map.of(depths, it => it)
  for better in placed {
    for worse in placed {
      if (better.place else 0) < (worse.place else 0) {
        expect depth_of[better.who] <= depth_of[worse.who]
      }
    }
  }

  if lane_width is some(each_lane) {
    for lane, depth in depths.map(it => it.1).sorted() {
      expect depth.is_near(4.0 + (F64(lane) + 0.5) * each_lane, 0.06)
    }
  }
}

fn check_feet(found: Study, slider: Step) {
  step: Step = if found.can_mix() { slider } else { 0 }
  rainbow = Rainbow(found.runners)
  sweeps = rainbow.sweeps(step)
  stripes = rainbow.stripes(sweeps)
  (left, right) = (found.ranking_at(0), found.ranking_at(step))
  check_foot(stripes.map(it => (it.who, feet_of(it).0)), left, rainbow.stripe_width())
  check_foot(
    stripes.map(it => (it.who, feet_of(it).1)),
    right,
    if step is 0 | 100 { rainbow.stripe_width() } else { none },
  )

  // A lead that a float can show keeps a stripe strictly outside.
  rough = found.runners.map(runner => runner.rate_at(step)?.rough() else 0.0)
  for a in sweeps {
    for b in sweeps {
      if rough[a.who] > rough[b.who] + 1e-9 { expect a.right < b.right }
    }
  }

  // Two stripes cross just when the lists have them in opposite orders.
  for a in stripes {
    for b in stripes {
      is_swapped = lead_in(left, a.who, b.who) * lead_in(right, a.who, b.who) < 0
      expect (rainbow.crossing(sweeps, a.who, b.who) is not none) == is_swapped
    }
  }
}

fn lead_in(listed: [Standing], first: Size, second: Size) -> Int {
  places = Map.of(listed, standing => (standing.who, standing.place else 0))
  places[second] - places[first]
}

// The larger counts give rates that differ by less than a float can show.
table Scale | attempts: Int {
  few       | 6
  million   | 1_000_000
  billion   | 1_000_000_000
}

type Few = Int where 0 <= it <= 3
data Entry { player: Few, is_hard: Bool, fewer: Few, misses: Few }

test "the feet agree with the two lists" (entries: List<Entry>, scale: Scale, step: Step) {
  var sheet = Sheet.blank()
  sheet.add(entries.map(entry => {
    attempts = scale.attempts - entry.fewer
    record("player {entry.player}", ["{entry.is_hard}"], attempts - entry.misses, attempts)
  }))

  found = study_of(sheet)
  for slider in [0, step, 100] { check_feet(found, slider) }
}

test "rates that are the same float are still drawn in order" {
  var sheet = Sheet.blank()
  sheet.add([
    record("Al", ["Bun"], 999_999_998, 999_999_999),
    record("Bo", ["Bun"], 999_999_999, 1_000_000_000),
  ])
  found = study_of(sheet)
  expect found.ranking_at(0).map(standing => standing.who) == [1, 0]
  check_feet(found, each(0, 50, 100))
}

test "a lead of a trillionth on the same mix is drawn as a reversal" {
  var sheet = Sheet.blank()
  sheet.add([
    record("Al", ["Bun"], 999_999, 1_000_000),
    record("Bo", ["Bun"], 1_000_000, 1_000_001),
    record("Bo", ["Rye"], 0, 1000),
  ])
  found = study_of(sheet)
  expect found.duel?.verdict == :full
  check_feet(found, 100)
}

// The highest puff of a cloud, and how far the sparkle reaches from its middle.
const cloud_height = 25.0
const sparkle_reach = 22.0

// The radii of a stripe's inner and outer edges, so many points up from its right foot.
fn edges_at(stripe: Stripe, from_foot: Size) -> (F64, F64) {
  points = stripe.outline.words().list()
  (radius_of(points[segments + 1 + from_foot]), radius_of(points[segments - from_foot]))
}

fn radius_of(point: Str) -> F64 {
  [x, y] = point[1..].split(',').list().filter_map(it => it.to_float()) else panic("that's a point")
  ((x - width / 2.0).powi(2) + (y - height).powi(2)).sqrt()
}

// The widest part of one stripe that would show if all the others were drawn over it.
fn clear_width(edges: [(F64, F64)], own: Size) -> F64 {
  var (inner, outer) = edges[own]
  for other, (low, high) in edges {
    if other == own { continue }
    if low < edges[own].0 { inner = max(inner, high) } else { outer = min(outer, low) }
  }

  outer - inner
}

fn check_visible(runners: [Runner], step: Step) {
  rainbow = Rainbow(runners)
  sweeps = rainbow.sweeps(step)
  stripes = rainbow.stripes(sweeps)

  // The fourth point from the ground is above the cloud, even on the innermost stripe.
  for from_foot in 0..4 {
    edges = stripes.map(stripe => edges_at(stripe, from_foot))
    for own in 0..edges.size {
      expect clear_width(edges, own) > 0.2 * rainbow.stripe_width()
    }
  }

  for first in 0..runners.size {
    for second in 0..first {
      point = rainbow.crossing(sweeps, first, second) else continue
      expect point.y + sparkle_reach < height - cloud_height
    }
  }
}

type Tenths = Int where 0 <= it <= 10
type Field = List<(Tenths, Tenths)> where it.size <= max_competitors

test "every stripe shows down to the cloud, and every crossing is above it" (
  field: Field,
  step: Step,
) {
  // Many of these rates meet halfway.
  for slider in [step, 49, 50, 51] {
    check_visible(field.map(((own, same)) => runner(own * 10, same * 10)), slider)
  }
}

test "twelve stripes that all pass each other at once each show down to the cloud" {
  check_visible(List.filled_by(max_competitors, at => runner(at * 9, 99 - at * 9)), each(0..=100))
}
