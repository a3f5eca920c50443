// What disabling an account does to its requests. That neighbor can't sign in and gets no mail, so
// they would never hear of a slot.
import server/backend { Staff }
import server/private_rows { Private }
import ./access
import ./state { Request, State }

// The ids of the requests that disabling this neighbor would decline.
pub fn to_decline(db: State, baker: Staff, neighbor_id: Str, now: Moment) -> List<Text> {
  ids = db.requests.all_with_key(it => it.owner, neighbor_id).keys()
  ids.filter(id => is_to_come(db, access.any_request(db, baker, id), now))
}

fn is_to_come(db: State, request: Request, now: Moment) -> Bool {
  day = db.day_of(request)
  match request.status {
    :waiting => now < day.closes_at()
    :placed(start) => now < day.opening.plus(start)
    :declined(_) | :withdrawn => false
  }
}

// This queues no mail, which would go out if they were enabled in the meantime.
pub fn decline_requests(edit db: State, baker: Staff, neighbor_id: Str, now: Moment) {
  for id in to_decline(db, baker, neighbor_id, now) {
    declined =
      access.any_request(db, baker, id).with_status(:declined("Your account was disabled."))
    db.requests.put(id, Private(neighbor_id, declined))
  }
}
