// The slots that the baker can give: those that fit the plan, and that the neighbor can still make.
// `now` is in the oven's minutes, so it's negative before the oven opens. `shaped_at` is when the
// dough was shaped, or none if it hasn't been.
import ./opening { Opening }
import ./oven { Oven }
import ./plan { Misfit, Needs, Plan, Start, Stay }

pub const slot_minutes = 15
pub const minutes_to_unpack = 10

pub fn shape_at(stay: Stay) -> Int {
  claim result + stay.needs.rise_minutes == stay.start

  stay.start - stay.needs.rise_minutes
}

pub fn arrive_at(stay: Stay) -> Int {
  claim result + 10 == stay.start

  stay.start - minutes_to_unpack
}

// For how many minutes longer than was asked the dough will have risen when it goes in.
pub fn extra_rise(stay: Stay, shaped_at: Int?) -> Int {
  claim if shaped_at is some(shaped) {
    shaped + stay.needs.rise_minutes + result == stay.start
  } else {
    result == 0
  }

  shape_at(stay) - (shaped_at else return 0)
}

// Whether the neighbor can be ready for this stay. One who has a slot is already getting ready for
// that, so one that's no sooner will do.
fn is_in_time(stay: Stay, shaped_at: Int?, is_no_sooner: Bool, now: Int) -> Bool {
  can_rise = (shaped_at else now) <= shape_at(stay)
  now <= stay.start and (is_no_sooner or (can_rise and now <= arrive_at(stay)))
}

// Whether the neighbor can still make their slot if the whole day is moved to a new opening time.
pub fn can_follow(
  stay: Stay,
  shaped_moment: Moment?,
  from: Opening,
  to: Opening,
  now: Moment,
) -> Bool {
  // A slot that's moved either way mustn't have passed, and an earlier one has to be ready in time.
  spec minute = to.minute_of(now)
  claim if to.at == from.at { result }
  claim if to.at > from.at { result == (stay.start >= minute) }
  claim if to.at < from.at {
    result == (stay.start >= ready_at(stay.needs, to.minute_if(shaped_moment), minute))
  }

  from.at == to.at
    or is_in_time(stay, to.minute_if(shaped_moment), from.at < to.at, to.minute_of(now))
}

// The soonest that the dough can have had its whole rise, and its neighbor can be at the yard.
spec fn ready_at(needs: Needs, shaped_at: Int?, now: Int) -> Int {
  max((shaped_at else now) + needs.rise_minutes, now + 10)
}

pub type Obstacle = between_slots | passed | too_soon | misfit(Misfit)

// Says why a request can't be given this stay, or gives none if it can.
pub fn obstacle(plan: Plan, stay: Stay, shaped_at: Int?, now: Int) -> Obstacle? {
  // A first slot has to be ready in time, and so does a move to an earlier one.
  spec is_new_or_earlier = not (plan.start_of(stay.id) is some(was) and was <= stay.start)
  spec leaves_time = stay.start
    >= if is_new_or_earlier { ready_at(stay.needs, shaped_at, now) } else { now }
  spec fits = plan.without(stay.id).misfit(stay.needs, stay.start) is none

  // Every quarter hour that fits and leaves time is open, and nothing else is.
  claim (result is none) == (stay.start % 15 == 0 and fits and leaves_time)

  if stay.start % slot_minutes != 0 { return :between_slots }
  if stay.start < now { return :passed }
  is_no_sooner = plan.start_of(stay.id) is some(start) and start <= stay.start
  if not is_in_time(stay, shaped_at, is_no_sooner, now) { return :too_soon }
  :misfit(try plan.without(stay.id).misfit(stay.needs, stay.start))
}

// Every start that the request could be given, in order.
pub fn open_starts(plan: Plan, id: Str, needs: Needs, shaped_at: Int?, now: Int) -> List<Start> {
  claim every start: Start {
    result.has(start) == (obstacle(plan, Stay { id, needs, start }, shaped_at, now) is none)
  }

  var starts = List<Start>()
  for start in 0..=600 {
    if obstacle(plan, Stay { id, needs, start }, shaped_at, now) is none { starts.push(start) }
  }

  starts
}

// The starts that a bake could have if it had the oven to itself. These give away nothing about
// anyone's requests, so a neighbor may be told them.
pub fn starts_when_empty(oven: Oven, needs: Needs, now: Int) -> List<Start> {
  open_starts(Plan { oven }, "", needs, none, now)
}

// A time that's long enough before any oven day for any dough to rise.
pub const well_ahead = -10_000

// An unbroken run of starts. It lasts from the first until a bake that took the last would end.
pub data Stretch { key from: Int, to: Int, starts: List<Start> }

pub fn stretches(starts: [Start], bake_minutes: Int) -> List<Stretch> {
  // The baker picks from these, so they lose no start and add none.
  claim result.flat_map(stretch => stretch.starts) == starts

  var found = List<Stretch>()
  for i, start in starts {
    invariant found.flat_map(stretch => stretch.starts) == starts[..i]

    if i == 0 or start > starts[i - 1] + slot_minutes {
      found.push(Stretch { from: start, to: start, starts: [] })
    }

    edit latest = found[found.size - 1]
    latest.starts.push(start)
    latest.to = start + bake_minutes
  }

  found
}
