const usual = Oven { start_heat: 260, hours: 8 }

test "the usual oven cools from bread heat to meringue heat" {
  on_the_hour = List.filled_by(9, hour => usual.heat_at(hour * 60))
  expect on_the_hour == [260, 225, 196, 171, 149, 131, 115, 101, 89]
  expect usual.heat_at(30) == 242
}

test "the table stays within two degrees of losing a seventh each hour" (
  start_heat: StartHeat,
  hours: Hours,
) {
  oven = Oven { start_heat, hours }
  for minute in 0..=oven.closing() {
    exact = 20.0 + F64(oven.start_heat - 20) * (6.0 / 7.0).pow(F64(minute) / 60.0)
    expect (F64(oven.heat_at(minute)) - exact).abs() < 2.0
  }
}

// The usual oven, after these readings. Each is a minute and a heat.
pub fn measured(readings: [(Int, Int)]) -> Oven {
  var oven = usual
  for (minute, heat) in readings { oven = oven.with_reading(Reading { minute, heat }) }
  oven
}

test "from a reading until the next, the oven cools as if it had opened then with that heat" {
  expect [60, 119, 120, 180, 480].map(it => measured([(120, 170)]).heat_at(it))
    == [225, 196, 170, 148, 79]
  expect [0, 120, 199, 200, 260].map(it => measured([(0, 30), (120, 170), (200, 350)]).heat_at(it))
    == [30, 170, 142, 350, 302]
}

test "a reading replaces another of its minute, and later ones if the clock was set back" {
  expect measured([(59, 200), (60, 155), (60, 255)]) == measured([(59, 200), (60, 255)])
  expect measured([(59, 200), (60, 255)]).readings.size == 2
  expect measured([(61, 155), (60, 255)]).readings == [Reading { minute: 60, heat: 255 }]
}
