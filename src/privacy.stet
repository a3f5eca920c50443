// Proves that a neighbor's calls about requests give away nothing of anyone else's. Each function
// makes a call, changes another's request in any way at all, and makes the same call again. Nothing
// runs this code. `requests.mine` has claims of its own, which tie it to `requests.one`.
import calls { Edit, Seen }
import server/backend { Now, User }
import server/private_rows { Private }
import ../share/bake { Bake }
import ./requests { Version }
import ./state { Request, State }

// Someone else makes a request, or one of theirs is changed, decided or withdrawn.
pub data Secret { id: Text, row: Private<Request> }

// Returns none if that would touch one of the user's own.
fn with_secret(db: State, user: User, secret: Secret) -> State? {
  if secret.row.owner == user.id { return none }
  if db.requests.get(secret.id) is some(stored) and stored.owner == user.id { return none }
  var other_world = copy db
  other_world.requests.put(secret.id, secret.row)
  other_world
}

type Outcome<T, E> = replied(T) | refused(E)

fn outcome<T, E>(call: fn() -> T fails E) -> Outcome<T, E> {
  :replied(call() catch refusal { return :refused(refusal) })
}

pub fn reading_tells_nothing(
  db: State,
  secret: Secret,
  user: User,
  now: Now,
  id: Text,
) -> ProofOnly<Bool> fails nothing {
  claim result

  other_world = with_secret(db, user, secret) else return proof_only(true)
  here = outcome(() => requests.one(user, db, now, id))
  there = outcome(() => requests.one(user, other_world, now, id))
  proof_only(identical(here, there))
}

pub fn asking_tells_nothing(
  edit db: State,
  secret: Secret,
  user: User,
  now: Now,
  day_id: Text,
  bake: Bake,
) -> ProofOnly<Bool> fails nothing {
  claim result

  var other_world = with_secret(db, user, secret) else return proof_only(true)
  here = outcome(() => requests.ask(user, edit db, now, day_id, bake))

  // allow(lost-edit): the other world is only for comparing.
  there = outcome(() => requests.ask(user, edit other_world, now, day_id, bake))
  proof_only(identical(here, there) and have_same_own(db, other_world, user))
}

pub fn changing_tells_nothing(
  edit db: State,
  secret: Secret,
  user: User,
  now: Now,
  id: Text,
  change: Edit<Bake>,
) -> ProofOnly<Bool> fails nothing {
  claim result

  var other_world = with_secret(db, user, secret) else return proof_only(true)
  here = outcome(() => requests.change(user, edit db, now, id, change))

  // allow(lost-edit): the other world is only for comparing.
  there = outcome(() => requests.change(user, edit other_world, now, id, change))
  proof_only(identical(here, there) and have_same_own(db, other_world, user))
}

pub fn withdrawing_tells_nothing(
  edit db: State,
  secret: Secret,
  user: User,
  now: Now,
  seen: Seen<Version>,
) -> ProofOnly<Bool> fails nothing {
  claim result

  var other_world = with_secret(db, user, secret) else return proof_only(true)
  here = outcome(() => requests.withdraw(user, edit db, now, seen))

  // allow(lost-edit): the other world is only for comparing.
  there = outcome(() => requests.withdraw(user, edit other_world, now, seen))
  proof_only(identical(here, there) and have_same_own(db, other_world, user))
}

// A write mustn't copy a secret into one of the user's own requests, for them to read later.
spec fn have_same_own(here: State, there: State, user: User) -> Bool {
  every id: Text {
    if here.requests.row(id)?.owner == user.id or there.requests.row(id)?.owner == user.id {
      identical(here.requests.row(id), there.requests.row(id))
    }
  }
}
