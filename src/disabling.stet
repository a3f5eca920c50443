// What disabling an account does to its requests. That neighbor can't sign in and gets no mail, so
// they would never hear of a slot.
import server/backend { Staff }
import server/private_rows { Private }
import ./access
import ./promises { is_same_or_declined }
import ./rules { opened }
import ./state { Request, State }

const note = "Your account was disabled."

// The ids of the requests that disabling this neighbor would decline.
pub fn to_decline(db: State, baker: Staff, neighbor_id: Str, now: Moment) -> List<Text> {
  claim if succeeds {
    every id: Text {
      result.has(id) == is_theirs_to_come(db, id, neighbor_id, now)
    }
  }

  ids = db.requests.all_with_key(it => it.owner, neighbor_id).keys()
  var found = List<Text>()
  for done, id in ids {
    invariant every key in found { is_theirs_to_come(db, key, neighbor_id, now) }
    invariant every i in 0..done {
      found.has(ids[i]) or not is_theirs_to_come(db, ids[i], neighbor_id, now)
    }

    if is_to_come(db, access.any_request(db, baker, id), now) { found.push(id) }
  }

  found
}

fn is_to_come(db: State, request: Request, now: Moment) -> Bool {
  day = db.day_of(request)
  match request.status {
    :waiting => now < day.closes_at()
    :placed(start) => now < day.opening.plus(start)
    :declined(_) | :withdrawn => false
  }
}

// This queues no mail, which would go out if they were enabled in the meantime.
pub fn decline_requests(edit db: State, baker: Staff, neighbor_id: Str, now: Moment) {
  // It declines all of theirs that are still to come, and touches no other.
  claim if succeeds {
    every key: Text {
      if is_theirs_to_come(old db, key, neighbor_id, now) {
        has_note(db, key)
      } else {
        identical(db.requests.row(key), (old db).requests.row(key))
      }
    }
  }

  // The proofs of `State.rules` need these.
  claim every key: Text {
    is_same_or_declined((old db).requests.row(key), db.requests.row(key))
  }

  claim if promises.hearth_has_room(old db) { promises.hearth_has_room(db) }

  ids = to_decline(db, baker, neighbor_id, now)
  for done, id in ids {
    invariant every key: Text {
      is_same_or_declined((old db).requests.row(key), db.requests.row(key))
    }

    invariant every key: Text {
      ids.has(key) or identical(db.requests.row(key), (old db).requests.row(key))
    }

    invariant every i in 0..done { has_note(db, ids[i]) }
    invariant if promises.hearth_has_room(old db) { promises.hearth_has_room(db) }

    request = access.any_request(db, baker, id)
    prove is_theirs_to_come(old db, id, neighbor_id, now)
    db.requests.put(id, Private(neighbor_id, request.with_status(:declined(note))))
    prove is_same_or_declined((old db).requests.row(id), db.requests.row(id))
  }
}

// It's waiting on a day that isn't over, or it's placed and its time to go in hasn't come.
spec fn is_theirs_to_come(db: State, id: Str, neighbor_id: Str, now: Moment) -> Bool {
  stored = db.requests.row(id) else return false
  day = db.days.row(opened(stored).day_id) else return false
  stored.owner == neighbor_id and match opened(stored).status {
    :waiting => now < day.opening.at + 1h * day.oven.hours
    :placed(start) => now < day.opening.at + 1m * start
    :declined(_) | :withdrawn => false
  }
}

spec fn has_note(db: State, id: Str) -> Bool {
  db.requests.row(id) is some(stored) and opened(stored).status == :declined(note)
}
