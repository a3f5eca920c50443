// The slots that the baker can give: those that fit the plan, and that the neighbor can still make.
// `now` is in the oven's minutes, so it's negative before the oven opens.
import ./opening { Opening }
import ./oven { Oven }
import ./plan { Misfit, Needs, Plan, Start, Stay }

pub const slot_minutes = 15
pub const minutes_to_unpack = 10

pub fn shape_at(stay: Stay) -> Int {
  claim result + stay.needs.rise_minutes == stay.start

  stay.start - stay.needs.rise_minutes
}

pub fn arrive_at(stay: Stay) -> Int {
  claim result + 10 == stay.start

  stay.start - minutes_to_unpack
}

// Whether the neighbor can be ready for this stay. One who has a slot is already getting ready for
// that, so any later one will do.
fn is_in_time(stay: Stay, old_start: Int?, now: Int) -> Bool {
  ready_for_old = old_start is some(start) and start <= stay.start
  now <= stay.start and (ready_for_old or (now <= shape_at(stay) and now <= arrive_at(stay)))
}

// Whether the neighbor can still make their slot if the whole day is moved to a new opening time.
pub fn can_follow(stay: Stay, from: Opening, to: Opening, now: Moment) -> Bool {
  from.at == to.at or is_in_time(stay, to.minute_of(from.plus(stay.start)), to.minute_of(now))
}

pub type Obstacle = between_slots | passed | too_soon | misfit(Misfit)

// Says why a request can't be given this stay, or gives none if it can.
pub fn obstacle(plan: Plan, stay: Stay, now: Int) -> Obstacle? {
  claim if result is none { plan.without(stay.id).misfit(stay.needs, stay.start) is none }

  // Nobody is given a time that has passed, or a first slot that they had to shape for already.
  claim if result is none { now <= stay.start }
  claim if result is none and plan.start_of(stay.id) is none {
    now + stay.needs.rise_minutes <= stay.start and now + 10 <= stay.start
  }

  // A quarter hour that fits, and that leaves the neighbor time, is never refused.
  claim if stay.start % 15 == 0
      and now + max(stay.needs.rise_minutes, 10) <= stay.start
      and plan.without(stay.id).misfit(stay.needs, stay.start) is none {
    result is none
  }

  if stay.start % slot_minutes != 0 { return :between_slots }
  if stay.start < now { return :passed }
  if not is_in_time(stay, plan.start_of(stay.id), now) { return :too_soon }
  :misfit(try plan.without(stay.id).misfit(stay.needs, stay.start))
}

// Every start that the request could be given, in order.
pub fn open_starts(plan: Plan, id: Str, needs: Needs, now: Int) -> List<Start> {
  claim every start: Start {
    result.has(start) == (obstacle(plan, Stay { id, needs, start }, now) is none)
  }

  var starts = List<Start>()
  for start in 0..=600 {
    if obstacle(plan, Stay { id, needs, start }, now) is none { starts.push(start) }
  }

  starts
}

// The starts that a bake could have if it had the oven to itself. These give away nothing about
// anyone's requests, so a neighbor may be told them.
pub fn starts_when_empty(oven: Oven, needs: Needs, now: Int) -> List<Start> {
  open_starts(Plan { oven }, "", needs, now)
}

// A time that's long enough before any oven day for any dough to rise.
pub const well_ahead = -10_000

// An unbroken run of starts. It lasts from the first until a bake that took the last would end.
pub data Stretch { key from: Int, to: Int, starts: List<Start> }

pub fn stretches(starts: [Start], bake_minutes: Int) -> List<Stretch> {
  var found = List<Stretch>()
  for i, start in starts {
    if i == 0 or start > starts[i - 1] + slot_minutes {
      found.push(Stretch { from: start, to: start, starts: [] })
    }

    edit latest = found[found.size - 1]
    latest.starts.push(start)
    latest.to = start + bake_minutes
  }

  found
}
