// What the baker decides about one request, out in the yard.
import calls { Seen }
import server/backend { Now, Staff, Tx }
import ../share/bake { Bake, Reason, Status, stay_of }
import ../share/cautions { Caution }
import ../share/opening { is_in_history, micros_a_minute }
import ../share/plan { Start, Stay, has_heat }
import ../share/slots
import ./access
import ./account
import ./counting
import ./days { Day, Setup }
import ./decisions
import ./promises
import ./requests { Version }
import ./rules { opened }
import ./state { OvenDay, Request, State, database }

part yard_proofs, yard_queries

// Gives a request its slot, or moves it to another. `warned` is what her screen has told her.
export mutation place(
  baker: Staff,
  edit db: State,
  edit tx: Tx,
  seen: Seen<Version>,
  start: Start,
  warned: List<Caution> = [],
) {
  // A refused move leaves the old slot standing.
  claim if fails { identical(db, old db) }

  // The same bake gets the very slot that she chose, and no other request or day changes.
  claim if succeeds { is_same_but_placed(old db, db, seen.value.id, start) }
  claim identical(db.days, (old db).days)
  claim every id: Text {
    id == seen.value.id or identical(db.requests.row(id), (old db).requests.row(id))
  }

  // Refusing everything would keep all the other promises.
  claim if deserves_slot(old db, seen.value, start, tx.now)
      and not is_held_back(old db, old tx, seen.value.id, start, warned) {
    succeeds
  }

  // The proofs of `State.rules` need these.
  claim if promises.all_bakes_fit(old db) { promises.all_bakes_fit(db) }
  claim promises.slots_come_with_heat(old db, db)
  claim promises.nobody_is_rushed(old db, db, tx.now)
  claim promises.nobody_shapes_twice(old db, db, tx.now)
  claim if succeeds and db.requests.row(seen.value.id) is some(stored) {
    rules.slot_was_open(old db, seen.value.id, opened(stored), tx.now)
      and tx.members.get(stored.owner)?.disabled != true
  }

  id = seen.value.id
  (request, day) = to_decide(db, baker, tx.now, seen)
  check_enabled(tx, access.owner_of(db, baker, id))
  if not request.status.is_open() {
    fail calls.invalid("You've declined that request. Reopen it first.")
  }

  // The space that the plan shows is the space that the saved rows leave.
  proof counting.others_add_up(db, request.day_id, day, id)
  plan = access.plan_on(db, baker, request.day_id, day)
  stay = Stay { id, needs: request.bake.needs, start }
  (shaped_at, minute_now) = (request.shaped_at(day, tx.now), day.opening.minute_of(tx.now))
  if slots.obstacle(plan, stay, shaped_at, minute_now) is some(obstacle) {
    outcome = if request.status is :placed(_) { "keeps its old slot" } else { "is still waiting" }
    fail calls.invalid("{decisions.explain(obstacle)} {request.bake.dish} {outcome}.")
  }

  if stay_of(id, request.bake, request.status) is some(held) {
    decisions.check_warned(warned, cautions.for_moving(held, shaped_at, start, minute_now))
  }

  fixed = request.with_shaping_fixed(day, tx.now)
  decisions.save(edit db, edit tx, baker, id, fixed, :placed(start))

  // The bake has its heat and its time, and everyone still has space.
  proof placing_keeps_promises(old db, db, id, request, day, start, tx.now)
  proof counting.replacing_leaves_room(old db, db, id)
}

// The request was open, on a day that's going ahead, and only its status has changed.
pub spec fn is_same_but_placed(before: State, after: State, id: Str, start: Start) -> Bool {
  (some(old_row), some(row)) = (before.requests.row(id), after.requests.row(id)) else return false
  (earlier, request) = (opened(old_row), opened(row))
  earlier.status.is_open()
    and before.days.row(earlier.day_id)?.is_called_off == false
    and row.owner == old_row.owner
    and request.day_id == earlier.day_id
    and request.bake == earlier.bake
    and request.status == :placed(start)
}

// The request is open and as the baker saw it, and the quarter hour has heat, space and time.
spec fn deserves_slot(db: State, seen: Version, start: Start, now: Moment) -> Bool {
  stored = db.requests.row(seen.id) else return false
  (request, needs) = (opened(stored), opened(stored).bake.needs)
  day = db.days.row(request.day_id) else return false
  goes_in = day.opening.at.micros() + start * micros_a_minute
  rises_from = promises.shaped_by(db, seen.id, now) else now.micros()
  seen == requests.version_of(seen.id, request, day)
    and request.status is :waiting | :placed(_)
    and not day.is_called_off
    and start % 15 == 0
    and now.micros() + 10 * micros_a_minute <= goes_in
    and rises_from + needs.rise_minutes * micros_a_minute <= goes_in
    and has_heat(day.oven, needs, start)
    and every minute in start..start + needs.bake_minutes {
      counting.tins_of_others(db, request.day_id, seen.id, minute) + needs.tins <= 12
    }
}

// Its neighbor is disabled, or it's a move that's due a warning which she hasn't had.
spec fn is_held_back(db: State, tx: Tx, id: Str, start: Start, warned: [Caution]) -> Bool {
  stored = db.requests.row(id) else return false
  request = opened(stored)
  day = db.days.row(request.day_id) else return false
  if tx.members.get(stored.owner)?.disabled == true { return true }
  held = promises.saved_stay(db, request.day_id, id) else return false
  any caution in cautions.for_moving(
    held,
    request.shaped_at(day, tx.now),
    start,
    day.opening.minute_of(tx.now),
  ) {
    not warned.has(caution)
  }
}

export mutation decline(
  baker: Staff,
  edit db: State,
  edit tx: Tx,
  seen: Seen<Version>,
  reason: Reason,
  warned: List<Caution> = [],
) {
  id = seen.value.id
  (request, day) = to_decide(db, baker, tx.now, seen)
  if stay_of(id, request.bake, request.status) is some(held) {
    decisions.check_warned(warned, cautions.for_declining(held, day.opening.minute_of(tx.now)))
  }

  decisions.save(edit db, edit tx, baker, id, request, :declined(reason))
}

// Makes a request wait again. For a declined one that's called reopening it, and for a placed one
// putting it back. The call's address has only the first of those names.
export mutation reopen(
  baker: Staff,
  edit db: State,
  edit tx: Tx,
  seen: Seen<Version>,
  warned: List<Caution> = [],
) {
  claim if succeeds { is_warned_if_shaped(old db, seen.value.id, tx.now, warned) }

  id = seen.value.id
  (request, day) = to_decide(db, baker, tx.now, seen)
  check_enabled(tx, access.owner_of(db, baker, id))
  if stay_of(id, request.bake, request.status) is some(held) {
    (shaped_at, minute_now) = (request.shaped_at(day, tx.now), day.opening.minute_of(tx.now))
    decisions.check_warned(warned, cautions.for_putting_back(held, shaped_at, minute_now))
  }

  decisions.save(edit db, edit tx, baker, id, request, :waiting)
}

// The warning has to name this dough, and give its whole rise.
spec fn is_warned_if_shaped(db: State, id: Str, now: Moment, warned: [Caution]) -> Bool {
  stored = db.requests.row(id) else return true
  promises.shaped_by(db, id, now) is none or any caution in warned {
    caution.id == id and caution.concern == :rises_again(opened(stored).bake.needs.rise_minutes)
  }
}

// Returns the request and its day, if they're still as the baker saw them.
fn to_decide(db: State, baker: Staff, now: Moment, seen: Seen<Version>) -> (Request, OvenDay) {
  claim if succeeds {
    db.requests.row(seen.value.id) is some(stored)
      and identical(opened(stored), result.0)
      and identical(db.days.row(result.0.day_id), some(result.1))
  }

  request = access.any_request(db, baker, seen.value.id)
  day = days.still_open(db, request.day_id, now)
  if request.status is :withdrawn { fail calls.invalid("They've withdrawn that request.") }
  seen.check_unchanged(requests.version_of(seen.value.id, request, day))
  (request, day)
}

fn check_enabled(tx: Tx, neighbor_id: Str) {
  if account.is_disabled(tx.members, neighbor_id) {
    fail calls.invalid("Their account is disabled.")
  }
}
