import ./oven { measured }

// On the hour, this oven is at 260, 225, 196, 171, 149, 131, 115, 101 and 89 °C.
pub const usual_oven = Oven { start_heat: 260, hours: 8 }

pub fn needs(tins: Int, coolest: Int, hottest: Int, minutes: Int, rise: Int = 0) -> Needs {
  Needs { tins, heat: Heat { coolest, hottest }, bake_minutes: minutes, rise_minutes: rise }
}

// An hour's bake that takes any heat.
pub fn stay(id: Str, tins: Int, start: Int) -> Stay {
  Stay { id, needs: needs(tins, 50, 350, 60), start }
}

test "the heat has to suit a bake both going in and coming out, to the degree" {
  empty = Plan { oven: usual_oven }
  expect empty.misfit(needs(1, 196, 225, 60), 60) is none
  expect empty.misfit(needs(1, 196, 224, 60), 60) == :too_hot(225)
  expect empty.misfit(needs(1, 197, 225, 60), 60) == :too_cool(196)
}

test "the heat has to suit a bake on both sides of a reading in the middle of its stay" {
  // From 1:00 to 2:00 this goes from 260 down to 243, up to 300, and down to 280.
  empty = Plan { oven: measured([(30, 300)]) }
  expect empty.misfit(needs(1, 243, 300, 60), 0) is none
  expect empty.misfit(needs(1, 243, 299, 60), 0) == :too_hot(300)
  expect empty.misfit(needs(1, 244, 300, 60), 0) == :too_cool(243)
}

test "a bake has to be out by closing" {
  empty = Plan { oven: usual_oven }
  expect empty.misfit(needs(1, 50, 350, 60), 420) is none
  expect empty.misfit(needs(1, 50, 350, 61), 420) == :past_closing
}

test "a full hearth in the middle of a stay refuses it" {
  plan = Plan { oven: usual_oven, stays: [stay("b", 4, 90), stay("a", 6, 60)] }
  expect plan.misfit(needs(3, 50, 350, 240), 0) == :crowded(90)
  expect plan.misfit(needs(2, 50, 350, 240), 0) is none
}

test "one bake can go in as another comes out, and not a minute sooner" {
  plan = Plan { oven: usual_oven, stays: [stay("a", 12, 60)] }
  expect plan.misfit(needs(12, 50, 350, 60), each(0, 120)) is none
  expect plan.misfit(needs(1, 50, 350, 61), 0) == :crowded(60)
  expect plan.misfit(needs(1, 50, 350, 60), 119) == :crowded(119)
}

test "a bake can move over its own old slot, but not over another's" {
  plan = Plan { oven: usual_oven, stays: [stay("a", 12, 60), stay("b", 1, 135)] }
  expect plan.without("a").misfit(needs(12, 50, 350, 60), 75) is none
  expect plan.without("a").misfit(needs(12, 50, 350, 60), 90) == :crowded(135)
}
