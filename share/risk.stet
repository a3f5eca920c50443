// Whether a placed bake still has the heat that it needs. `now` is in the oven's minutes.
import ./oven { Oven }
import ./plan { Stay }

// Each has the worst heat that's still to come.
pub type Risk = too_hot(Int) | too_cool(Int)

pub fn risk_to(stay: Stay, oven: Oven, now: Int) -> Risk? {
  require stay.end() <= 600

  spec from = max(now, stay.start)
  spec to = stay.start + stay.needs.bake_minutes
  claim (result is not none) == is_at_risk(stay, oven, now)
  claim if result is some(:too_hot(worst)) {
    worst > stay.needs.heat.hottest
      and (any minute in from..=to { oven.heat_at(minute) == worst })
      and every minute in from..=to { oven.heat_at(minute) <= worst }
  }

  claim if result is some(:too_cool(worst)) {
    worst < stay.needs.heat.coolest
      and (any minute in from..=to { oven.heat_at(minute) == worst })
      and every minute in from..=to { oven.heat_at(minute) >= worst }
  }

  if stay.end() <= now { return none }
  (coolest, hottest) = oven.extremes(max(now, stay.start), stay.end())
  if hottest > stay.needs.heat.hottest { return :too_hot(hottest) }
  if coolest < stay.needs.heat.coolest { return :too_cool(coolest) }
  none
}

// It isn't out yet, and the heat is outside its range at some minute of its stay from now on.
pub spec fn is_at_risk(stay: Stay, oven: Oven, now: Int) -> Bool {
  end = stay.start + stay.needs.bake_minutes
  now < end <= 600 and any minute in stay.start..=end {
    minute >= now
      and not (stay.needs.heat.coolest <= oven.heat_at(minute) <= stay.needs.heat.hottest)
  }
}

// Time alone never puts a bake at risk.
pub proof fn only_fades(stay: Stay, oven: Oven, earlier: Int, later: Int) {
  require earlier <= later
  claim if is_at_risk(stay, oven, later) { is_at_risk(stay, oven, earlier) }
}
