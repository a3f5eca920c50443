import ./plan { Tins, needs, stay, usual_oven }

test "bread lands early, and meringues late" {
  (bread, meringues) = (needs(2, 200, 250, 45), needs(2, 90, 120, 90))
  expect starts_when_empty(usual_oven, bread, well_ahead) == [30, 45, 60]
  expect starts_when_empty(usual_oven, meringues, well_ahead) == [345, 360, 375]
}

test "a first slot leaves time to rise, and to walk over" {
  expect starts_when_empty(usual_oven, needs(2, 200, 250, 45, rise: 90), -45) == [45, 60]
  expect starts_when_empty(usual_oven, needs(2, 200, 250, 45, rise: 90), -44) == [60]
  expect starts_when_empty(usual_oven, needs(2, 200, 250, 45), 35) == [45, 60]
  expect starts_when_empty(usual_oven, needs(2, 200, 250, 45), 36) == [60]
}

test "dough that's already rising can go in later, but no sooner" {
  loaf = Stay { id: "loaf", needs: needs(2, 150, 250, 45, rise: 120), start: 60 }
  plan = Plan { oven: usual_oven, stays: [loaf] }
  expect obstacle(plan, Stay { ..loaf, start: 45 }, none, 0) == :too_soon
  expect obstacle(plan, Stay { ..loaf, start: 75 }, none, each(0, 70, 75)) is none
  expect obstacle(plan, Stay { ..loaf, start: 75 }, none, 76) == :passed
  expect obstacle(plan, Stay { ..loaf, start: 80 }, none, 0) == :between_slots
}

test "a shaped dough can go in sooner, if it has its whole rise and there's time to arrive" {
  loaf = Stay { id: "loaf", needs: needs(2, 150, 260, 45, rise: 120), start: 90 }
  plan = Plan { oven: usual_oven, stays: [loaf] }
  expect obstacle(plan, Stay { ..loaf, start: 45 }, -75, each(-74, 35)) is none
  expect obstacle(plan, Stay { ..loaf, start: 45 }, -75, 36) == :too_soon
  expect obstacle(plan, Stay { ..loaf, start: 45 }, -74, 0) == :too_soon
}

test "a slot follows its day to an earlier time only if the dough can still rise" {
  loaf = Stay { id: "loaf", needs: needs(2, 150, 250, 45, rise: 120), start: 60 }
  (noon, one, two) = (opening_at(12h), opening_at(13h), opening_at(14h))
  expect can_follow(loaf, none, one, noon, noon.at - 1h)
  expect not can_follow(loaf, none, one, noon, noon.at - 59m)
  expect not can_follow(loaf, none, one, opening_at(13h - 1s), one.at)

  // It can follow to any later time that hasn't passed, and it can always stay.
  expect can_follow(loaf, none, one, two, two.at + 60m)
  expect not can_follow(loaf, none, one, two, two.at + 61m)
  expect can_follow(loaf, none, one, one, one.at + 5h)
}

fn opening_at(time_of_day: Duration) -> Opening {
  Opening { at: Moment.epoch() + time_of_day, zone: "UTC" }
}

test "a full hearth breaks the afternoon into stretches" {
  plan = Plan { oven: usual_oven, stays: [stay("a", 10, 90)] }
  starts = open_starts(plan, "pie", needs(3, 160, 230, 30), none, well_ahead)
  expect stretches(starts, 30) == [
    Stretch { from: 60, to: 90, starts: [60] },
    Stretch { from: 150, to: 210, starts: [150, 165, 180] },
  ]
  expect stretches([], 30).is_empty()
}

// Each step is a request, how many tins and minutes it needs, and which open start it's given.
test "a day that's filled from the open starts stays sound" (
  oven: Oven,
  steps: List<(u8, Tins, u8, u8)>,
) {
  var plan = Plan { oven }
  for (number, tins, minutes, choice) in steps {
    (id, wanted) = ("{number % 8}", needs(tins, 80, 240, 5 + Int(minutes)))
    starts = open_starts(plan, id, wanted, none, well_ahead)
    if starts.is_empty() { continue }
    plan = plan.placing(Stay { id, needs: wanted, start: starts[Int(choice) % starts.size] })
    expect plan.is_sound()
  }
}
