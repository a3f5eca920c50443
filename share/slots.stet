// The slots that the baker can give: those that fit the plan, and that the neighbor can still make.
// `now` is in the oven's minutes, so it's negative before the oven opens.
import ./opening { Opening }
import ./oven { Oven }
import ./plan { Misfit, Needs, Plan, Start, Stay }

pub const slot_minutes = 15
pub const minutes_to_unpack = 10

pub fn shape_at(stay: Stay) -> Int {
  claim result + stay.needs.rise_minutes == stay.start

  stay.start - stay.needs.rise_minutes
}

pub fn arrive_at(stay: Stay) -> Int {
  claim result + 10 == stay.start

  stay.start - minutes_to_unpack
}

// Whether the neighbor can be ready for this stay. One who has a slot is already getting ready for
// that, so one that's no sooner will do.
fn is_in_time(stay: Stay, is_no_sooner: Bool, now: Int) -> Bool {
  now <= stay.start and (is_no_sooner or (now <= shape_at(stay) and now <= arrive_at(stay)))
}

// Whether the neighbor can still make their slot if the whole day is moved to a new opening time.
pub fn can_follow(stay: Stay, from: Opening, to: Opening, now: Moment) -> Bool {
  // A slot that's moved either way mustn't have passed, and an earlier one takes the whole notice.
  spec minutes_left = stay.start - to.minute_of(now)
  claim if to.at == from.at { result }
  claim if to.at > from.at { result == (minutes_left >= 0) }
  claim if to.at < from.at { result == (minutes_left >= notice(stay.needs)) }

  from.at == to.at or is_in_time(stay, from.at < to.at, to.minute_of(now))
}

// The minutes that a neighbor needs for the dough to rise, and to be at the yard.
spec fn notice(needs: Needs) -> Int { max(needs.rise_minutes, 10) }

pub type Obstacle = between_slots | passed | too_soon | misfit(Misfit)

// Says why a request can't be given this stay, or gives none if it can.
pub fn obstacle(plan: Plan, stay: Stay, now: Int) -> Obstacle? {
  // A first slot takes the whole notice, and so does a move to an earlier one.
  spec is_new_or_earlier = not (plan.start_of(stay.id) is some(was) and was <= stay.start)
  spec leaves_time = stay.start - now >= if is_new_or_earlier { notice(stay.needs) } else { 0 }
  spec fits = plan.without(stay.id).misfit(stay.needs, stay.start) is none

  // Every quarter hour that fits and leaves time is open, and nothing else is.
  claim (result is none) == (stay.start % 15 == 0 and fits and leaves_time)

  if stay.start % slot_minutes != 0 { return :between_slots }
  if stay.start < now { return :passed }
  is_no_sooner = plan.start_of(stay.id) is some(start) and start <= stay.start
  if not is_in_time(stay, is_no_sooner, now) { return :too_soon }
  :misfit(try plan.without(stay.id).misfit(stay.needs, stay.start))
}

// Every start that the request could be given, in order.
pub fn open_starts(plan: Plan, id: Str, needs: Needs, now: Int) -> List<Start> {
  claim every start: Start {
    result.has(start) == (obstacle(plan, Stay { id, needs, start }, now) is none)
  }

  var starts = List<Start>()
  for start in 0..=600 {
    if obstacle(plan, Stay { id, needs, start }, now) is none { starts.push(start) }
  }

  starts
}

// The starts that a bake could have if it had the oven to itself. These give away nothing about
// anyone's requests, so a neighbor may be told them.
pub fn starts_when_empty(oven: Oven, needs: Needs, now: Int) -> List<Start> {
  open_starts(Plan { oven }, "", needs, now)
}

// A time that's long enough before any oven day for any dough to rise.
pub const well_ahead = -10_000

// An unbroken run of starts. It lasts from the first until a bake that took the last would end.
pub data Stretch { key from: Int, to: Int, starts: List<Start> }

pub fn stretches(starts: [Start], bake_minutes: Int) -> List<Stretch> {
  // The baker picks from these, so they lose no start and add none.
  claim result.flat_map(stretch => stretch.starts) == starts

  var found = List<Stretch>()
  for i, start in starts {
    invariant found.flat_map(stretch => stretch.starts) == starts[..i]

    if i == 0 or start > starts[i - 1] + slot_minutes {
      found.push(Stretch { from: start, to: start, starts: [] })
    }

    edit latest = found[found.size - 1]
    latest.starts.push(start)
    latest.to = start + bake_minutes
  }

  found
}
