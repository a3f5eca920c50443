// Replan: moves for the bakes that are at risk, which the baker sees and then confirms together.
import calls { Seen }
import server/backend { Now, Staff, Tx }
import server/members { Members }
import ../share/cautions { Caution }
import ../share/plan { Plan, Start, Stay }
import ../share/risk { is_at_risk, risk_to }
import ./access
import ./account
import ./days
import ./promises
import ./requests { Version }
import ./rescue { Movable }
import ./rules { opened }
import ./state { OvenDay, State, database }
import ./yard

pub data Move { version: Version, from: Start, to: Start, cautions: List<Caution> }

// Each move may need the space that an earlier one frees. `staying` has the bakes that would still
// be at risk, and not their heat, which changes by the minute. Correcting any of these bakes, moved
// or not, changes its version and so the proposal.
pub data Proposal { moves: List<Move>, staying: List<Version> }

export query propose(baker: Staff, now: Now, day_id: Text) -> Proposal {
  // A query that reads the accounts can't take `db`. They're read second, so none is missing.
  (db, accounts) = (database.state(), database.members())
  proposal_for(db, accounts, baker, day_id, now)
}

// A move that's refused fails the whole call, so that none is saved or mailed.
export mutation confirm(
  baker: Staff,
  edit db: State,
  edit tx: Tx,
  day_id: Text,
  seen: Seen<Proposal>,
) {
  // It makes each move that she saw, and changes no other request.
  claim if succeeds {
    every move in seen.value.moves { is_made(old db, db, old tx, move) }
  }

  claim every id: Text {
    seen.value.moves.any(move => move.version.id == id)
      or identical(db.requests.row(id), (old db).requests.row(id))
  }

  // The proofs of `State.rules` need these.
  claim identical(db.days, (old db).days)
  claim if promises.all_bakes_fit(old db) { promises.all_bakes_fit(db) }

  proposal = proposal_for(db, tx.members, baker, day_id, tx.now)
  seen.check_unchanged(proposal, message: "The proposal has changed, so nothing was saved.")
  make_moves(edit db, edit tx, baker, proposal.moves)
}

fn make_moves(edit db: State, edit tx: Tx, baker: Staff, moves: [Move]) {
  proved require each_once(moves)
  claim if succeeds {
    every move in moves { is_made(old db, db, old tx, move) }
  }

  claim every id: Text {
    moves.any(move => move.version.id == id)
      or identical(db.requests.row(id), (old db).requests.row(id))
  }

  claim identical(db.days, (old db).days)
  claim if promises.all_bakes_fit(old db) { promises.all_bakes_fit(db) }

  for done, move in moves {
    invariant every i in 0..done { is_made(old db, db, old tx, moves[i]) }
    invariant every id: Text {
      moves[..done].any(it => it.version.id == id)
        or identical(db.requests.row(id), (old db).requests.row(id))
    }

    invariant identical(db.days, (old db).days)
    invariant tx.now == (old tx).now and identical(tx.members, (old tx).members)
    invariant if promises.all_bakes_fit(old db) { promises.all_bakes_fit(db) }

    id = move.version.id
    spec so_far = db
    prove identical(db.requests.row(id), (old db).requests.row(id))
    yard.place(baker, edit db, edit tx, Seen.of(move.version), move.to, warned: move.cautions)
    prove is_made(so_far, db, old tx, move)
    prove is_made(old db, db, old tx, move)
  }
}

spec fn each_once(moves: [Move]) -> Bool {
  every i in 0..moves.size {
    every j in 0..i { moves[i].version.id != moves[j].version.id }
  }
}

// The bake has its new slot, and all that `State.rules` asks of a move holds.
spec fn is_made(before: State, after: State, tx: Tx, move: Move) -> Bool {
  id = move.version.id
  stored = after.requests.row(id) else return false
  yard.is_same_but_placed(before, after, id, move.to)
    and tx.members.get(stored.owner)?.disabled != true
    and rules.slot_was_open(before, id, opened(stored), tx.now)
    and promises.has_heat_if_given(before, after, id)
    and promises.can_be_ready(before, after, id, tx.now)
    and promises.is_shaped_once(before, after, id, tx.now)
}

fn proposal_for(db: State, accounts: Members, baker: Staff, day_id: Str, now: Moment) -> Proposal {
  claim if succeeds { each_once(result.moves) }

  // Only a bake that's at risk is moved, and not once its time to go in has come.
  claim if succeeds {
    every move in result.moves { needs_moving(db, day_id, move.version.id, now) }
  }

  day = days.still_open(db, day_id, now)
  (plan, minute) = (access.plan_on(db, baker, day_id, day), day.opening.minute_of(now))
  at_risk = in_turn(db, baker, plan, minute)
  var movable = List<Movable>()
  for done, held in at_risk {
    invariant every bake in movable { at_risk[..done].has(bake.held) and minute < bake.held.start }
    invariant every i in 0..movable.size {
      every j in 0..i { movable[i].held.id != movable[j].held.id }
    }

    is_disabled = account.is_disabled(accounts, access.owner_of(db, baker, held.id))
    shaped_at = access.any_request(db, baker, held.id).shaped_at(day, now)
    if minute < held.start and not is_disabled { movable.push(Movable { held, shaped_at }) }
  }

  moved = rescue.moves(plan, movable, minute)
  prove every bake in movable { needs_moving(db, day_id, bake.held.id, now) }
  prove every stay in moved { needs_moving(db, day_id, stay.id, now) }
  staying = at_risk.filter(held => not moved.any(it => it.id == held.id))
  Proposal {
    moves: moved.map(stay => move_to(db, baker, stay, day, now)),
    staying: staying.map(
      it => requests.version_of(it.id, access.any_request(db, baker, it.id), day)
    ),
  }
}

// The bakes at risk, with the earliest slot first, or the first asked on a tie.
fn in_turn(db: State, baker: Staff, plan: Plan, now: Int) -> List<Stay> {
  proved require every i in 0..plan.stays.size {
    every j in 0..i { plan.stays[i].id != plan.stays[j].id }
  }

  claim if succeeds {
    every stay in result { plan.stays.has(stay) and is_at_risk(stay, plan.oven, now) }
  }

  claim if succeeds {
    every i in 0..result.size {
      every j in 0..i { result[i].id != result[j].id }
    }
  }

  at_risk = plan.stays.filter(stay => risk_to(stay, plan.oven, now) is not none)
  at_risk.sorted_by(stay => (stay.start, access.any_request(db, baker, stay.id).asked_at))
}

spec fn needs_moving(db: State, day_id: Str, id: Str, now: Moment) -> Bool {
  (some(day), some(stay)) =
    (db.days.row(day_id), promises.saved_stay(db, day_id, id)) else return false
  minute = day.opening.minute_of(now)
  is_at_risk(stay, day.oven, minute) and minute < stay.start
}

fn move_to(db: State, baker: Staff, stay: Stay, day: OvenDay, now: Moment) -> Move {
  claim if succeeds { result.version.id == stay.id }

  request = access.any_request(db, baker, stay.id)
  :placed(from) = request.status else panic("only a placed bake is at risk")
  (held, shaped_at) = (Stay { ..stay, start: from }, request.shaped_at(day, now))
  Move {
    version: requests.version_of(stay.id, request, day),
    from,
    to: stay.start,
    cautions: cautions.for_moving(held, shaped_at, stay.start, day.opening.minute_of(now)),
  }
}
