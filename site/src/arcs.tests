import ./rate { fraction }

fn runner(own: Size, same: Size) -> Runner {
  Runner { name: "", tone: 0, own: fraction(own, 100), same: fraction(same, 100) }
}

fn lanes(rainbow: Rainbow, mix: F64) -> List<Text> {
  List.filled_by(rainbow.who.size, at => rainbow.lane(at, mix).to_fixed(2))
}

test "at each end of the slider, the stripes are in order with the best outside" {
  rainbow = Rainbow([runner(50, 61), runner(80, 40), runner(51, 60)])
  expect lanes(rainbow, 0.0) == ["2.00", "0.00", "1.00"]
  expect lanes(rainbow, 1.0) == ["0.00", "2.00", "1.00"]
}

test "competitors who tie lie side by side" {
  expect lanes(Rainbow([runner(50, 50), runner(50, 50)]), 0.5) == ["0.00", "1.00"]
}

test "someone whose rate is unknown has no stripe" {
  nobody = Runner { name: "", tone: 0, own: none, same: none }
  expect Rainbow([nobody, runner(0, 0)]).stripes(0.0).map(stripe => stripe.who) == [1]
}

test "rates that meet halfway cross at the top of the arc, once the slider is at its end" {
  rainbow = Rainbow([runner(60, 40), runner(40, 60)])
  expect rainbow.crossing(0, 1, 0.49) is none
  point = rainbow.crossing(0, 1, 1.0) else panic("they cross")
  expect point.x.is_near(400.0, 0.01) and point.y.is_near(80.0, 0.01)
  expect Rainbow([runner(60, 50), runner(40, 45)]).crossing(0, 1, 1.0) is none
}

type Percent = Int where 0 <= it <= 100

test "a better rate is never drawn inside a worse one" (
  rates: [(Percent, Percent); 4],
  step: Percent,
) {
  rainbow = Rainbow(rates.map(((own, same)) => runner(own, same)))
  mix = F64(step) / 100.0
  for a, better in rainbow.courses {
    for b, worse in rainbow.courses {
      if better.rate(mix) > worse.rate(mix) + 1e-9 {
        expect rainbow.lane(a, mix) < rainbow.lane(b, mix)
      }
    }
  }
}

test "a stripe that passes two which started level stays in order with both" {
  rainbow = Rainbow([runner(3, 0), runner(0, 0), runner(1, 78), runner(1, 89)])
  expect rainbow.lane(0, 0.02) < rainbow.lane(3, 0.02) < rainbow.lane(2, 0.02)
}
