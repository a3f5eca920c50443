const usual = Oven { start_heat: 260, hours: 8 }

test "the usual oven cools from bread heat to meringue heat" {
  on_the_hour = List.filled_by(9, hour => usual.heat_at(hour * 60))
  expect on_the_hour == [260, 225, 196, 171, 149, 131, 115, 101, 89]
  expect usual.heat_at(30) == 242
}

test "the table stays within two degrees of losing a seventh each hour" (oven: Oven) {
  for minute in 0..=oven.closing() {
    exact = 20.0 + F64(oven.start_heat - 20) * (6.0 / 7.0).pow(F64(minute) / 60.0)
    expect (F64(oven.heat_at(minute)) - exact).abs() < 2.0
  }
}
