// Changing an oven day or calling it off, after neighbors may have come to rely on it.
//
// This has nothing to do with the Replan button, which is in proposals.stet. The file keeps its
// name because that's part of its calls' addresses.
import calls { Edit, Seen }
import time
import server/backend { Now, Staff, Tx }
import server/private_rows { Private }
import ../share/bake { Reason, stay_of }
import ../share/cautions { Caution }
import ../share/plan { Misfit, Plan, Stay, has_heat }
import ../share/slots
import ./access
import ./account
import ./answers
import ./days { Day, Setup }
import ./decisions
import ./promises { is_same_or_declined }
import ./rules { opened }
import ./state { OvenDay, Request, State }

// What the baker has to be told before she shifts a day to open at this time.
export query shift_cautions(
  baker: Staff,
  db: State,
  now: Now,
  day_id: Text,
  opens: time.TimeOfDay,
) -> List<Caution> {
  day = days.find(db, day_id)
  shifted = days.with_setup(day, Setup { ..days.setup_of(day), opens })
  access.requests_on(db, baker, day_id).flat_map(((id, request)) => {
    held = stay_of(id, request.bake, request.status) else return []
    cautions.for_shifting(held, request.shaped_moment(day, now), day.opening, shifted.opening, now)
  })
}

// Slots count from the opening, so a new opening time takes every bake along with its heat.
export mutation change_day(
  baker: Staff,
  edit db: State,
  edit tx: Tx,
  day_id: Text,
  change: Edit<Setup>,
  warned: List<Caution> = [],
) -> Setup {
  // The proofs of `State.rules` need these.
  claim if promises.all_bakes_fit(old db) { promises.all_bakes_fit(db) }
  claim promises.slots_come_with_heat(old db, db)
  claim promises.nobody_is_rushed(old db, db, tx.now)
  claim promises.nobody_shapes_twice(old db, db, tx.now)

  day = days.still_open(db, day_id, tx.now)
  setup = change.over(days.setup_of(day))
  changed = days.with_setup(day, setup)
  if changed.is_fired_unlike(day) and not day.oven.readings.is_empty() {
    fail calls.invalid("This day has readings, so its time and starting heat can't change.")
  }

  days.check_timing(db, day_id, changed, tx.now)
  plan = access.plan_on(db, baker, day_id, changed)
  check_bakes(db, tx, baker, plan, day, changed)
  decisions.check_warned(warned, shift_cautions(baker, db, tx.now, day_id, setup.opens))
  if changed.opening != day.opening {
    fix_shaping(edit db, baker, day_id, day, tx.now)
    mail_new_times(db, edit tx, baker, plan)
  }

  db.days.put(day_id, changed)
  days.setup_of(changed)
}

// The bake can keep its slot on the changed day.
spec fn can_stand(
  stay: Stay,
  shaped_moment: Moment?,
  day: OvenDay,
  changed: OvenDay,
  now: Moment,
) -> Bool {
  stay.end() <= changed.oven.closing()
    and (not changed.is_fired_unlike(day) or has_heat(changed.oven, stay.needs, stay.start))
    and slots.can_follow(stay, shaped_moment, day.opening, changed.opening, now)
}

type Hitch = misfit(Misfit) | too_late

// Refuses the change for the earliest bake that couldn't keep its slot. `plan` is the changed
// day's.
fn check_bakes(db: State, tx: Tx, baker: Staff, plan: Plan, day: OvenDay, changed: OvenDay) {
  proved require plan.oven == changed.oven
  claim if succeeds {
    every stay in plan.stays {
      can_stand(stay, rules.shaped_moment(db, stay.id, day, tx.now), day, changed, tx.now)
    }
  }

  for stay in plan.stays.sorted_by(it => it.start) {
    request = access.any_request(db, baker, stay.id)
    hitch =
      hitch_for(plan, stay, request.shaped_moment(day, tx.now), day, changed, tx.now) else continue
    is_disabled = account.is_disabled(tx.members, access.owner_of(db, baker, stay.id))
    fail calls.invalid(refusal_for(hitch, request.bake.dish, is_disabled))
  }
}

fn hitch_for(
  plan: Plan,
  stay: Stay,
  shaped_moment: Moment?,
  day: OvenDay,
  changed: OvenDay,
  now: Moment,
) -> Hitch? {
  proved require plan.oven == changed.oven
  claim if result is none { can_stand(stay, shaped_moment, day, changed, now) }

  // New hours or a new note take away nobody's heat, though a reading may have.
  if plan.without(stay.id).misfit(stay.needs, stay.start) is some(misfit)
      and (changed.is_fired_unlike(day) or misfit is :past_closing) {
    return :misfit(misfit)
  }

  can_follow = slots.can_follow(stay, shaped_moment, day.opening, changed.opening, now)
  if can_follow { none } else { :too_late }
}

// A disabled neighbor's bake can only be declined.
fn refusal_for(hitch: Hitch, dish: Str, is_disabled: Bool) -> Text {
  match hitch {
    :misfit(misfit) => {
      remedy = if is_disabled { "Decline it" } else { "Move it or put it back to waiting" }
      "{dish} would no longer fit. {decisions.explain(:misfit(misfit))} {remedy} first."
    }
    :too_late => {
      remedy = if is_disabled { "Decline it" } else { "Put it back to waiting" }
      "It's too late to shift {dish} to that time. {remedy} first."
    }
  }
}

fn mail_new_times(db: State, edit tx: Tx, baker: Staff, plan: Plan) {
  for stay in plan.stays {
    answers.tell(edit tx, access.owner_of(db, baker, stay.id), stay.id)
  }
}

// Saves when each of the day's shaped doughs was shaped, so that a new opening doesn't move that.
fn fix_shaping(edit db: State, baker: Staff, day_id: Str, day: OvenDay, now: Moment) {
  claim every key: Text {
    is_same_or_fixed((old db).requests.row(key), db.requests.row(key), day_id, day, now)
  }

  claim if promises.hearth_has_room(old db) { promises.hearth_has_room(db) }
  claim if succeeds {
    every key: Text {
      if db.requests.row(key) is some(stored) and opened(stored).day_id == day_id {
        is_fixed_if_shaped(opened(stored), day, now)
      }
    }
  }

  ids = db.requests.all_with_key(it => it.day, day_id).keys()
  for done, id in ids {
    invariant every key: Text {
      is_same_or_fixed((old db).requests.row(key), db.requests.row(key), day_id, day, now)
    }

    invariant if promises.hearth_has_room(old db) { promises.hearth_has_room(db) }
    invariant every i in 0..done {
      db.requests.row(ids[i]) is some(stored) and is_fixed_if_shaped(opened(stored), day, now)
    }

    request = access.any_request(db, baker, id)
    if not is_fixed_if_shaped(request, day, now) {
      db.requests.put(
        id,
        Private(access.owner_of(db, baker, id), request.with_shaping_fixed(day, now)),
      )
    }
  }
}

fn is_fixed_if_shaped(request: Request, day: OvenDay, now: Moment) -> Bool {
  request.fixed_shaping is not none or request.shaped_moment(day, now) is none
}

// All that a shift does to a request.
spec fn is_same_or_fixed(
  was: Private<Request>?,
  is_now: Private<Request>?,
  day_id: Str,
  day: OvenDay,
  now: Moment,
) -> Bool {
  (some(old_row), some(new_row)) = (was, is_now) else return identical(was, is_now)
  (earlier, request) = (opened(old_row), opened(new_row))
  identical(old_row, new_row)
    or (old_row.owner == new_row.owner
      and earlier.day_id == day_id
      and request.day_id == day_id
      and earlier.bake == request.bake
      and earlier.status == request.status
      and request.fixed_shaping is not none
      and request.fixed_shaping == earlier.shaped_moment(day, now))
}

// Declines every request that's still open, apart from the bakes that have come out. That doesn't
// depend on the readings, so `seen` is the day without them.
export mutation call_off(
  baker: Staff,
  edit db: State,
  edit tx: Tx,
  seen: Seen<Day>,
  reason: Reason,
  warned: List<Caution> = [],
) {
  day_id = seen.value.id
  day = days.still_open(db, day_id, tx.now)
  seen.check_unchanged(days.shown(day_id, OvenDay { ..day, oven: day.oven.uncorrected() }))
  (placed, minute) = (access.plan_on(db, baker, day_id, day).stays, day.opening.minute_of(tx.now))
  decisions.check_warned(warned, placed.flat_map(held => cautions.for_calling_off(held, minute)))
  decline_the_rest(edit db, edit tx, baker, day_id, day, reason)
  db.days.put(day_id, OvenDay { ..day, is_called_off: true })
}

fn decline_the_rest(
  edit db: State,
  edit tx: Tx,
  baker: Staff,
  day_id: Str,
  day: OvenDay,
  reason: Reason,
) {
  claim every key: Text {
    is_same_or_declined((old db).requests.row(key), db.requests.row(key))
  }

  claim if promises.hearth_has_room(old db) { promises.hearth_has_room(db) }
  claim if succeeds {
    every key: Text {
      if db.requests.row(key) is some(stored) and opened(stored).day_id == day_id {
        promises.is_settled(opened(stored), day, tx.now)
      }
    }
  }

  ids = db.requests.all_with_key(it => it.day, day_id).keys()
  for done, id in ids {
    invariant every key: Text {
      is_same_or_declined((old db).requests.row(key), db.requests.row(key))
    }

    invariant if promises.hearth_has_room(old db) { promises.hearth_has_room(db) }
    invariant every i in 0..done {
      db.requests.row(ids[i]) is some(stored) and promises.is_settled(opened(stored), day, tx.now)
    }

    request = access.any_request(db, baker, id)
    is_out = stay_of(id, request.bake, request.status) is some(stay)
      and day.opening.plus(stay.end()) <= tx.now
    if request.status.is_open() and not is_out {
      decisions.save(edit db, edit tx, baker, id, request, :declined(reason))
      prove is_same_or_declined((old db).requests.row(id), db.requests.row(id))
    }
  }
}
