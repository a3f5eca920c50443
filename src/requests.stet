// A neighbor's own requests. No answer or refusal here depends on what anyone else has asked for.
import calls { Edit, Seen }
import server/backend { Now, User }
import server/private_rows { Private }
import ../share/bake { Bake, Status }
import ../share/plan { Needs }
import ../share/slots
import ./access
import ./days { Day }
import ./promises
import ./rules { opened }
import ./state { OvenDay, Request, State, most_requests_a_day }

// What a decision was made about. A slot counts from the oven's opening, so that's part of it.
pub data Version { id: Text, revision: Int, opens_at: Moment }

pub fn version_of(id: Str, request: Request, day: OvenDay) -> Version {
  Version { id, revision: request.revision, opens_at: day.opening.at }
}

// `shaped_at` and `now` are in the oven's minutes.
pub data MyRequest {
  key id: Text,
  version: Version,
  day: Day,
  bake: Bake,
  status: Status,
  shaped_at: Int?,
  now: Int,
  may_withdraw: Bool,
  change_refusal: Text?,
}

fn shown(db: State, id: Str, request: Request, now: Moment) -> MyRequest {
  day = db.day_of(request)
  MyRequest {
    id,
    version: version_of(id, request, day),
    day: days.shown(request.day_id, day),
    bake: request.bake,
    status: request.status,
    shaped_at: request.shaped_at(day, now),
    now: day.opening.minute_of(now),
    may_withdraw: why_closed(request, day, now) is none,
    change_refusal: why_closed(request, day, now),
  }
}

// These are in the order of their days, and then of asking.
export query mine(user: User, db: State, now: Now) -> List<MyRequest> {
  // It has all of the user's requests, just as `one` shows them, and nothing else.
  claim succeeds and every item in result { one(user, db, now, item.id) == item }
  claim succeeds and every id: Text {
    result.any(item => item.id == id) == (db.requests.row(id)?.owner == user.id)
  }

  own = access.own_requests(db, user).sorted_by(((_, request)) => request.asked_at)
  own.map(((id, request)) => shown(db, id, request, now)).sorted_by(it => it.day.opening.at)
}

export query one(user: User, db: State, now: Now, id: Text) -> MyRequest {
  shown(db, id, access.own_request(db, user, id), now)
}

// Returns the new request's id.
export mutation ask(user: User, edit db: State, now: Now, day_id: Text, bake: Bake) -> Text {
  check_could_fit(days.still_open(db, day_id, now), bake.needs, now)
  if db.requests.count_by(it => it.owner_and_day, (user.id, day_id)) >= most_requests_a_day {
    fail calls.invalid("You've asked {most_requests_a_day} times for that day, which is the limit.")
  }

  // Each neighbor's are numbered apart, since gaps in a shared count would show others' requests.
  id: Text = "{user.id}-{db.requests.count_by(it => it.owner, user.id) + 1}"
  db.requests.insert(id, Private(user.id, Request { day_id, bake, asked_at: now }))
  id
}

// For a request that's placed by the time this arrives, it's a correction, and the slot stays.
export mutation change(user: User, edit db: State, now: Now, id: Text, change: Edit<Bake>) -> Bake {
  // A refusal changes nothing. Otherwise the request has just what was sent, and no other changes.
  claim if fails { identical(db, old db) } else { is_changed_as_sent(old db, db, id, change) }
  claim every other: Text {
    other == id or identical(db.requests.row(other), (old db).requests.row(other))
  }

  claim if succeeds { db.requests.row(id)?.owner == user.id }
  claim if (old db).requests.row(id) is some(stored) and opened(stored).status is not :waiting {
    succeeds == deserves_correcting(old db, user, now, id, change)
  }

  // The proofs of `State.rules` need these.
  claim identical(db.days, (old db).days)
  claim if promises.all_bakes_fit(old db) { promises.all_bakes_fit(db) }
  claim promises.slots_come_with_heat(old db, db)
  claim promises.nobody_shapes_twice(old db, db, now)
  claim promises.corrections_keep_times(old db, db, now)

  request = access.own_request(db, user, id)
  if why_closed(request, db.day_of(request), now) is some(reason) { fail calls.invalid(reason) }
  bake = change.over(request.bake)
  if request.status is :placed(_) {
    check_correction(request.bake.needs, bake.needs)
  } else {
    check_could_fit(days.still_open(db, request.day_id, now), bake.needs, now)
  }

  if bake != request.bake {
    db.requests.put(id, Private(user.id, Request {
      ..request,
      bake,
      revision: request.revision + 1,
    }))
  }

  bake
}

// If that's different, it has a new revision, which puts a decision that was begun out of date.
spec fn is_changed_as_sent(before: State, after: State, id: Str, change: Edit<Bake>) -> Bool {
  (some(old_row), some(row)) = (before.requests.row(id), after.requests.row(id)) else return false
  (earlier, request) = (opened(old_row), opened(row))
  change.over(earlier.bake) returns sent
    and row.owner == old_row.owner
    and identical(request, Request { ..earlier, bake: request.bake, revision: request.revision })
    and request.bake == sent
    and (request.revision > earlier.revision) == (sent != earlier.bake)
}

// It's the user's own, its time to go in hasn't come, and it asks nothing more of the oven.
spec fn deserves_correcting(
  db: State,
  user: User,
  now: Moment,
  id: Str,
  change: Edit<Bake>,
) -> Bool {
  stored = db.requests.row(id) else return false
  (request, needs) = (opened(stored), opened(stored).bake.needs)
  (:placed(start), some(day)) = (request.status, db.days.row(request.day_id)) else return false
  stored.owner == user.id
    and now < day.opening.at + 1m * start
    and change.over(request.bake) returns sent
    and sent.needs.tins <= needs.tins
    and sent.needs.heat == needs.heat
    and sent.needs.bake_minutes == needs.bake_minutes
    and sent.needs.rise_minutes == needs.rise_minutes
}

export mutation withdraw(user: User, edit db: State, now: Now, seen: Seen<Version>) {
  id = seen.value.id
  request = access.own_request(db, user, id)
  day = db.day_of(request)
  if why_closed(request, day, now) is some(reason) { fail calls.invalid(reason) }
  seen.check_unchanged(version_of(id, request, day))
  db.requests.put(id, Private(user.id, request.with_status(:withdrawn)))
}

// Says why its neighbor can no longer change or withdraw a request, or gives none if they can.
fn why_closed(request: Request, day: OvenDay, now: Moment) -> Str? {
  match request.status {
    :withdrawn => "You've already withdrawn that request."
    :declined(_) => "The baker has already declined that request."
    :placed(start) if day.opening.plus(start) <= now =>
      "Its time in the oven has come. Speak to the baker."
    :waiting if day.closes_at() <= now => "That oven day is over."
    else => none
  }
}

// More tins are refused even if they would fit, or the answer would tell how full the hearth is.
fn check_correction(placed: Needs, wanted: Needs) {
  if Needs { ..wanted, tins: placed.tins } != placed {
    fail calls.invalid("Once a bake has a place, its heat, baking time and rise can't change.")
  }

  if wanted.tins > placed.tins {
    fail calls.invalid(
      "Once a bake has a place, you can't add tins to it. Make a new request for the extra ones.",
      field: "needs.tins",
    )
  }
}

// Nobody should wait for an answer that could only be no.
fn check_could_fit(day: OvenDay, needs: Needs, now: Moment) {
  if slots.starts_when_empty(day.oven, needs, slots.well_ahead).is_empty() {
    fail calls.invalid(
      "The oven won't stay in that heat for so long. Try a wider range or a shorter bake."
    )
  }

  if slots.starts_when_empty(day.oven, needs, day.opening.minute_of(now)).is_empty() {
    fail calls.invalid("That day's heat will be gone before this could be ready. Try another day.")
  }
}
