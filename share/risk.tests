import ./oven { measured }
import ./plan { needs }

const rye = Stay { id: "rye", needs: needs(8, 200, 250, 45), start: 30 }

test "a bake that's too hot in the oven is at risk until the oven has cooled" {
  oven = measured([(60, 255)])
  expect [60, 67, 68].map(now => risk_to(rye, oven, now))
    == [some(Risk.too_hot(255)), some(Risk.too_hot(251)), none]
}

test "a bake is at risk for the minute that it comes out, until it's out" {
  // This is down to 200 at 2:14, and 199 at 2:15.
  oven = measured([(74, 200)])
  expect [74, 75].map(now => risk_to(rye, oven, now)) == [some(Risk.too_cool(199)), none]
}

test "heat that has passed puts nothing at risk" {
  expect risk_to(rye, measured([(40, each(100, 300)), (50, 230)]), 50) is none
}
