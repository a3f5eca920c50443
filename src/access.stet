// Who may see a request. The rows are private, so queries and mutations get them from here.
import calls
import server/backend { Staff, User }
import server/private_rows { Private }
import ../share/plan { Plan }
import ./rules
import ./state { OvenDay, Request, State }

// Returns none if the request is someone else's.
pub fn read_own(user: User, stored: Private<Request>) -> read Request? {
  from stored

  claim (result is not none) == (stored.owner == user.id)

  stored.read(private_rows.read_as(user.id))
}

// Someone else's request gets the same answer as one that doesn't exist.
pub fn own_request(db: State, user: User, id: Str) -> Request {
  stored = db.requests.get(id) else fail calls.not_found(no_such_request)
  read_own(user, stored) else fail calls.not_found(no_such_request)
}

pub fn own_requests(db: State, user: User) -> List<(Text, Request)> {
  claim succeeds and every (id, request) in result {
    db.requests.row(id) is some(stored)
      and stored.owner == user.id
      and identical(rules.opened(stored), request)
  }

  claim succeeds and every id: Text {
    if db.requests.row(id)?.owner == user.id { result.any(row => row.0 == id) }
  }

  ids = db.requests.all_with_key(it => it.owner, user.id).keys()
  ids.map(id => (copy id, own_request(db, user, id)))
}

// Only a baker's call can supply a `Staff`.
pub fn read_as_baker(_baker: Staff, stored: Private<Request>) -> read Request {
  from stored

  stored.read(private_rows.read_as(stored.owner)) else panic("it's read as its owner")
}

pub fn any_request(db: State, baker: Staff, id: Str) -> Request {
  read_as_baker(baker, db.requests.get(id) else fail calls.not_found(no_such_request))
}

pub fn owner_of(db: State, _baker: Staff, id: Str) -> Text {
  db.requests.get(id)?.owner else panic("the request has been found already")
}

pub fn requests_on(db: State, baker: Staff, day_id: Str) -> List<(Text, Request)> {
  db.rows_on(day_id).map(((id, stored)) => (copy id, copy read_as_baker(baker, stored)))
}

pub fn plan_on(db: State, _baker: Staff, day_id: Str, day: OvenDay) -> Plan {
  rules.plan_on(db, day_id, day)
}

// For mail to a request's own neighbor, whose id comes with it. Only the mail job may call this.
pub fn addressed_request(db: State, id: Str) -> (Text, Request) {
  stored = db.requests.get(id) else panic("a request is never erased")
  (copy stored.owner, rules.opened(stored))
}

// What a mail to this neighbor may mention. Only the mail job may call this.
pub fn addressed_on(db: State, neighbor_id: Str, day_id: Str) -> List<(Text, Request)> {
  claim every (id, _) in result { db.requests.row(id)?.owner == neighbor_id }

  rows = db.requests.all_with_key(it => it.owner_and_day, (neighbor_id, day_id)).to_list()
  rows.map(((id, stored)) => (copy id, copy rules.opened(stored)))
}

const no_such_request = "There's no such request."
