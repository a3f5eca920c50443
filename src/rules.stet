// The rules that every change has to follow, whichever mutation makes it. `State.rules` and
// `State.invariants` run these, and state.tests breaks each on purpose.
import server/members { Members }
import server/private_rows { Private }
import ../share/bake { stay_of }
import ../share/plan { Needs, Plan, Stay, tins_on_hearth }
import ../share/slots
import ./counting
import ./promises { saved_stay, tins_from, tins_in }
import ./state { OvenDay, Request, State }

// This and `plan_on` read everyone's requests, so the claim in main.stet stops a query from calling
// them, except through access.stet.
pub fn opened(stored: Private<Request>) -> Request {
  claim never panics

  stored.read(private_rows.read_as(stored.owner)) else panic("it's read as its owner")
}

// A slot is saved only in its request, so a day's plan is always worked out from those.
pub fn plan_on(db: State, day_id: Str, day: OvenDay) -> Plan {
  claim result.oven == day.oven

  // The plan has each bake that's placed on the day, once, and no other.
  claim every stay in result.stays { saved_stay(db, day_id, stay.id) == stay }
  claim every id: Text {
    if saved_stay(db, day_id, id) is some(stay) { result.stays.has(stay) }
  }

  claim every i in 0..result.stays.size {
    every j in 0..i { result.stays[i].id != result.stays[j].id }
  }

  claim every minute: Int {
    tins_on_hearth(result.stays, minute) == tins_in(db, day_id, minute)
  }

  rows = db.placed_on(day_id)
  stays = rows.filter_map(((id, stored)) => {
    request = opened(stored)
    stay_of(id, request.bake, request.status)
  })

  prove every minute: Int { tins_on_hearth(stays, minute) == tins_in(db, day_id, minute) } by {
    counting.rows_add_up(db.requests.contents(), rows, day_id, minute)
    prove tins_on_hearth(stays, minute) == rows.sum(row => tins_from(row.1, day_id, minute))
  }

  Plan { oven: day.oven, stays }
}

// A request begins as waiting, in its neighbor's name, and is never erased. What it asks for
// changes only at their word, while it's waiting or by a correction.
pub fn asks_are_own(before: State, after: State, user_id: Str) -> Bool {
  after.requests.all_changes(before.requests, (_, old_row, new_row) => {
    row = new_row else return false
    request = opened(row)
    may_ask = row.owner == user_id and request.status is :waiting
    earlier_row = old_row else return may_ask
    earlier = opened(earlier_row)
    earlier_row.owner == row.owner
      and earlier.day_id == request.day_id
      and (earlier.bake == request.bake
        or may_ask
        or (row.owner == user_id and is_correction(earlier, request)))
  })
}

// It keeps its slot and its time for shaping, and needs nothing new of the oven.
fn is_correction(earlier: Request, request: Request) -> Bool {
  (was, needs) = (earlier.bake.needs, request.bake.needs)
  earlier.status is :placed(_)
    and request.status == earlier.status
    and request.fixed_shaping == earlier.fixed_shaping
    and needs.tins <= was.tins
    and needs == Needs { ..was, tins: needs.tins }
}

// A withdrawal is final.
pub fn decisions_are_hers(before: State, after: State, user_id: Str, is_baker: Bool) -> Bool {
  after.requests.all_changes(before.requests, (_, old_row, new_row) => {
    (some(earlier_row), some(row)) = (old_row, new_row) else return true
    (was, status) = (opened(earlier_row).status, opened(row).status)
    if status is :withdrawn { return row.owner == user_id }
    was is not :withdrawn and (is_baker or (row.owner == user_id and status == was))
  })
}

// A disabled neighbor would never hear of a slot, so no request of theirs is placed, moved or put
// back to waiting.
pub fn disabled_get_nothing(before: State, after: State, accounts: Members) -> Bool {
  after.requests.all_changes(before.requests, (_, old_row, new_row) => {
    (some(earlier_row), some(row)) = (old_row, new_row) else return true
    (was, status) = (opened(earlier_row).status, opened(row).status)
    status == was or not status.is_open() or accounts.get(row.owner)?.disabled != true
  })
}

// Each slot that's given has heat and time. Its space is left to `plans_have_room`, since it may be
// what another bake gives up in the same change.
pub fn slots_were_open(before: State, after: State, now: Moment) -> Bool {
  after.requests.all_changes(before.requests, (id, old_row, new_row) => {
    request = opened(new_row else return true)
    is_unmoved = old_row is some(row) and opened(row).status == request.status
    is_unmoved or slot_was_open(before, id, request, now)
  })
}

pub fn slot_was_open(before: State, id: Str, request: Request, now: Moment) -> Bool {
  stay = stay_of(id, request.bake, request.status) else return true
  day = before.days.get(request.day_id) else return false
  plan = Plan {
    oven: day.oven,
    stays: if held_stay(before, id) is some(held) { [held] } else { [] },
  }

  shaped_at = day.opening.minute_if(shaped_moment(before, id, day, now))
  not day.is_called_off
    and slots.obstacle(plan, stay, shaped_at, day.opening.minute_of(now)) is none
}

fn held_stay(db: State, id: Str) -> Stay? {
  request = opened(try db.requests.get(id))
  stay_of(id, request.bake, request.status)
}

pub fn shaped_moment(db: State, id: Str, day: OvenDay, now: Moment) -> Moment? {
  opened(try db.requests.get(id)).shaped_moment(day, now)
}

// Giving a reading, or taking one back, is a change of its own.
pub fn readings_stand_alone(before: State, after: State) -> Bool {
  after.days.all_changes(before.days, (_, old_day, new_day) => {
    (some(earlier), some(day)) = (old_day, new_day) else return true
    earlier.oven.readings == day.oven.readings
  }) or after.requests.all_changes(before.requests, (_, _, _) => false)
}

// A day with a new time or heat has no readings, and everyone has their heat and can still make
// their slot. When it's called off, nobody is left holding one.
pub fn day_changes_are_fair(before: State, after: State, now: Moment) -> Bool {
  after.days.all_changes(before.days, (id, old_day, new_day) => {
    (some(earlier), some(day)) = (old_day, new_day) else return true
    plan = plan_on(after, id, day)
    is_measured = not (earlier.oven.readings.is_empty() and day.oven.readings.is_empty())
    if day.is_fired_unlike(earlier) and (is_measured or not plan.is_sound()) { return false }
    plan.stays.all(stay => {
      slots.can_follow(
        stay,
        shaped_moment(before, stay.id, earlier, now),
        earlier.opening,
        day.opening,
        now,
      ) and (not day.is_called_off or day.opening.plus(stay.end()) <= now)
    })
  })
}

// This looks at the whole of each plan that has changed. So it also covers a change of the hours,
// and two slots that are given at once.
pub fn plans_have_room(before: State, after: State) -> Bool {
  // A start goes from no rows to the stored ones.
  claim if result and before.days.contents().size() == 0 { promises.all_bakes_fit(after) }

  if before.days.size() == 0 { return all_plans_have_room(after) }
  changed_days(before, after).all(day_id => has_room_on(after, day_id))
}

// Each comes once, since calling a day off changes all of its requests together.
fn changed_days(before: State, after: State) -> Set<Text> {
  var day_ids = Set<Text>()
  _ = after.days.all_changes(before.days, (id, _, _) => {
    day_ids.add(id)
    true
  })

  _ = after.requests.all_changes(before.requests, (_, _, new_row) => {
    if new_row is some(row) { day_ids.add(opened(row).day_id) }
    true
  })

  day_ids
}

// For the rows that a server starts on.
fn all_plans_have_room(db: State) -> Bool {
  claim if result { promises.all_bakes_fit(db) }

  for day_id in db.days.all().keys() {
    if not has_room_on(db, day_id) { return false }
  }

  for stored in db.requests.all().values() {
    if not db.days.has(opened(stored).day_id) { return false }
  }

  proof counting.fits_day_by_day(db)
  true
}

fn has_room_on(db: State, day_id: Str) -> Bool {
  claim if result { counting.day_fits(db, day_id) }

  day = db.days.get(day_id) else return false
  plan_on(db, day_id, day).has_room()
}

pub fn days_are_apart(before: State, after: State) -> Bool {
  claim if result and before.days.contents().size() == 0 { promises.days_take_turns(after) }

  if before.days.size() == 0 { return all_days_are_apart(after) }
  after.days.all_changes(before.days, (id, _, new_day) => {
    day = new_day else return true
    not after.has_clash(id, day)
  })
}

// For the rows that a server starts on.
fn all_days_are_apart(db: State) -> Bool {
  claim if result { promises.days_take_turns(db) }

  for (id, day) in db.days.all().to_list() {
    if db.has_clash(id, day) { return false }
  }

  true
}
