// Who may see a request. The rows are private, so queries and mutations get them from here.
import calls
import server/backend { User }
import server/private_rows { Private }
import ./state { Request, State }

// Returns none if the request is someone else's.
pub fn read_own(user: User, stored: Private<Request>) -> read Request? {
  from stored

  claim (result is not none) == (stored.owner == user.id)

  stored.read(private_rows.read_as(user.id))
}

// Someone else's request gets the same answer as one that doesn't exist.
pub fn own_request(db: State, user: User, id: Str) -> Request {
  stored = db.requests.get(id) else fail calls.not_found(no_such_request)
  read_own(user, stored) else fail calls.not_found(no_such_request)
}

pub fn own_requests(db: State, user: User) -> List<(Text, Request)> {
  ids = db.requests.all_with_key(it => it.owner, user.id).keys()
  ids.map(id => (copy id, own_request(db, user, id)))
}

const no_such_request = "There's no such request."
