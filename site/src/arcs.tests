import ./rate { fraction }

fn runner(own: Size, same: Size) -> Runner {
  Runner { name: "", tone: 0, own: fraction(own, 100), same: fraction(same, 100) }
}

test "someone whose rate is unknown has no stripe" {
  nobody = Runner { name: "", tone: 0, own: none, same: none }
  expect Rainbow([nobody, runner(0, 0)]).stripes(0.0).map(stripe => stripe.who) == [1]
}

test "rates that meet halfway cross at the top of the arc, once the slider is at its end" {
  rainbow = Rainbow([runner(60, 40), runner(40, 60)])
  expect rainbow.crossing(0, 1, 0.49) is none
  point = rainbow.crossing(0, 1, 1.0) else panic("they cross")
  expect point.x.is_near(400.0, 0.01) and point.y.is_near(80.0, 0.01)
  expect Rainbow([runner(60, 50), runner(40, 45)]).crossing(0, 1, 1.0) is none
}
