// Which bakes are in the oven when, and whether another fits. The server decides with these
// functions, and the baker's screen lights up its stretches with the same ones.
import json { Json }
import ./oven { Oven, hearth_tins }

pub type Tins = Int where 1 <= it <= hearth_tins, "The hearth takes 1 to 12 tins."
pub type Degrees = Int where 50 <= it <= 350, "Enter a heat from 50 to 350 °C."
pub type BakeMinutes = Int where 5 <= it <= 480, "Enter a baking time from 5 to 480 minutes."
pub type RiseMinutes = Int where 0 <= it <= 1440, "Enter a rising time from 0 to 1,440 minutes."

// The heat that a bake tolerates. Both ends are included.
pub data Heat { coolest: Degrees, hottest: Degrees }
  where coolest <= hottest, "The coolest heat can't be above the hottest."

pub data Needs { tins: Tins, heat: Heat, bake_minutes: BakeMinutes, rise_minutes: RiseMinutes }

pub Heat is Json
pub Needs is Json

pub type Start = Int where 0 <= it <= 600, "That isn't during the oven day."

// One request's time on the hearth.
pub data Stay { key id: Text, needs: Needs, start: Start }

pub fn Stay.end(self) -> Int { @start + @needs.bake_minutes }

pub data Plan { oven: Oven, stays: List<Stay> = [] }

pub fn Plan.tins_at(self, minute: Int) -> Int {
  @stays.sum(stay => if stay.start <= minute < stay.end() { Int(stay.needs.tins) } else { 0 })
}

pub fn Plan.start_of(self, id: Str) -> Start? { @stays.first_where(stay => stay.id == id)?.start }

// A bake that's being moved doesn't compete with its own old slot.
pub fn Plan.without(self, id: Str) -> Plan {
  Plan { oven: @oven, stays: @stays.filter(stay => stay.id != id) }
}

// For asking whether a bake has heat and time, whatever else is on the hearth.
pub fn Plan.only(self, id: Str) -> Plan {
  Plan { oven: @oven, stays: @stays.filter(stay => stay.id == id) }
}

// The plan as it would be with this stay placed or moved, whether or not that fits.
pub fn Plan.placing(self, stay: Stay) -> Plan {
  // Placing or moving a bake where it fits never spoils anyone else's.
  claim if nothing_spoils(self) and @without(stay.id).misfit(stay.needs, stay.start) is none {
    nothing_spoils(result)
  }

  var changed = @without(stay.id)
  changed.stays.push(stay)
  changed
}

// `too_hot` and `too_cool` have the worst heat of the stay.
pub type Misfit = past_closing | too_hot(Int) | too_cool(Int) | crowded(minute: Int)

// Says why a bake can't join this plan, or gives none if it can.
pub fn Plan.misfit(self, needs: Needs, start: Start) -> Misfit? {
  // A bake is accepted exactly when it has suitable heat and space for its whole stay.
  claim (result is none) == (has_heat(@oven, needs, start) and has_space(self, needs, start))
  claim (result == :past_closing) == (start + needs.bake_minutes > @oven.hours * 60)

  if heat_misfit(@oven, needs, start) is some(reason) { return reason }
  for minute in start..start + needs.bake_minutes {
    if @tins_at(minute) + needs.tins > hearth_tins { return :crowded(minute) }
  }

  none
}

fn heat_misfit(oven: Oven, needs: Needs, start: Start) -> Misfit? {
  claim (result is none) == has_heat(oven, needs, start)

  end = start + needs.bake_minutes
  if end > oven.closing() { return :past_closing }
  (coolest, hottest) = oven.extremes(start, end)
  if hottest > needs.heat.hottest { return :too_hot(hottest) }
  if coolest < needs.heat.coolest { return :too_cool(coolest) }
  none
}

// Whether every bake in the plan has what it needs.
pub fn Plan.is_sound(self) -> Bool {
  claim result == nothing_spoils(self)

  @has_room() and @stays.all(stay => heat_misfit(@oven, stay.needs, stay.start) is none)
}

// The same, apart from heat, which a reading can take away.
pub fn Plan.has_room(self) -> Bool {
  claim result
    == ((every stay in @stays { stay.start + stay.needs.bake_minutes <= @oven.hours * 60 })
      and every minute in 0..@oven.hours * 60 { tins_on_hearth(@stays, minute) <= 12 })

  for minute in 0..@oven.closing() {
    if @tins_at(minute) > hearth_tins { return false }
  }

  @stays.all(stay => stay.end() <= @oven.closing())
}

// ## What's promised, minute by minute

pub spec fn has_heat(oven: Oven, needs: Needs, start: Start) -> Bool {
  start + needs.bake_minutes <= oven.hours * 60
    and every minute in start..=start + needs.bake_minutes {
      needs.heat.coolest <= oven.heat_at(minute) <= needs.heat.hottest
    }
}

pub spec fn tins_on_hearth(stays: [Stay], minute: Int) -> Int {
  stays.sum(it => if it.start <= minute < it.start + it.needs.bake_minutes {
    Int(it.needs.tins)
  } else {
    0
  })
}

spec fn has_space(plan: Plan, needs: Needs, start: Start) -> Bool {
  every minute in start..start + needs.bake_minutes {
    tins_on_hearth(plan.stays, minute) + needs.tins <= 12
  }
}

// Nothing burns or stays raw, and nobody comes to a hearth that's full.
spec fn nothing_spoils(plan: Plan) -> Bool {
  (every stay in plan.stays { has_heat(plan.oven, stay.needs, stay.start) })
    and every minute in 0..plan.oven.hours * 60 { tins_on_hearth(plan.stays, minute) <= 12 }
}
