test "a minute lasts until the next begins, before the oven opens as well as after" {
  opening = Opening { at: Moment.epoch() + 13h, zone: "UTC" }
  minutes = [-61s, -60s, -1us, 0s, 59s, 60s].map(offset => opening.minute_of(opening.at + offset))
  expect minutes == [-2, -1, -1, 0, 0, 1]
  expect opening.plus(-1440) == Moment.epoch() - 11h
}
