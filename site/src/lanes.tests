type Percent = Int where 0 <= it <= 100

fn lanes_of(percents: [(Percent, Percent)]) -> Lanes {
  Lanes(percents.map(((own, same)) => Course { own: F64(own) / 100.0, same: F64(same) / 100.0 }))
}

fn Lanes.all_at(self, mix: F64) -> List<Text> {
  List.filled_by(@courses.size, at => @lane(at, mix).to_fixed(2))
}

test "at each end of the slider, the stripes are in order with the best outside" {
  lanes = lanes_of([(50, 61), (80, 40), (51, 60)])
  expect lanes.all_at(0.0) == ["2.00", "0.00", "1.00"]
  expect lanes.all_at(1.0) == ["0.00", "2.00", "1.00"]
}

test "competitors who tie lie side by side" {
  expect lanes_of([(50, 50), (50, 50)]).all_at(0.5) == ["0.00", "1.00"]
}

test "a better rate is never drawn inside a worse one" (
  percents: [(Percent, Percent); 4],
  step: Percent,
) {
  lanes = lanes_of(percents)
  mix = F64(step) / 100.0
  for a, better in lanes.courses {
    for b, worse in lanes.courses {
      if better.rate(mix) > worse.rate(mix) + 1e-9 {
        expect lanes.lane(a, mix) < lanes.lane(b, mix)
      }
    }
  }
}

test "a stripe that passes two which started level stays in order with both" {
  lanes = lanes_of([(3, 0), (0, 0), (1, 78), (1, 89)])
  expect lanes.lane(0, 0.02) < lanes.lane(3, 0.02) < lanes.lane(2, 0.02)
}
