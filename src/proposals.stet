// Replan: moves for the bakes that are at risk, which the baker sees and then confirms together.
import calls { Seen }
import server/backend { Now, Staff, Tx }
import server/members { Members }
import ../share/cautions { Caution }
import ../share/plan { Start, Stay }
import ../share/risk { risk_to }
import ./access
import ./days
import ./requests { Version }
import ./rescue { Movable }
import ./state { OvenDay, State, database }
import ./yard

pub data Move { version: Version, from: Start, to: Start, cautions: List<Caution> }

// Each move may need the space that an earlier one frees. `staying` has the ids of the bakes that
// would still be at risk, and not their heat, which changes by the minute.
pub data Proposal { moves: List<Move>, staying: List<Text> }

export query propose(baker: Staff, now: Now, day_id: Text) -> Proposal {
  // A query that reads the accounts can't take `db`. They're read second, so none is missing.
  (db, accounts) = (database.state(), database.members())
  proposal_for(db, accounts, baker, day_id, now)
}

// A move that's refused fails the whole call, so that none is saved or mailed.
export mutation confirm(
  baker: Staff,
  edit db: State,
  edit tx: Tx,
  day_id: Text,
  seen: Seen<Proposal>,
) {
  proposal = proposal_for(db, tx.members, baker, day_id, tx.now)
  seen.check_unchanged(proposal, message: "The proposal has changed, so nothing was saved.")
  for move in proposal.moves {
    yard.place(baker, edit db, edit tx, Seen.of(move.version), move.to, warned: move.cautions)
  }
}

fn proposal_for(db: State, accounts: Members, baker: Staff, day_id: Str, now: Moment) -> Proposal {
  day = days.still_open(db, day_id, now)
  (plan, minute) = (access.plan_on(db, baker, day_id, day), day.opening.minute_of(now))
  at_risk = plan.stays
    .filter(stay => risk_to(stay, day.oven, minute) is not none)
    .sorted_by(stay => (stay.start, access.any_request(db, baker, stay.id).asked_at))

  var movable = List<Movable>()
  for held in at_risk {
    is_disabled = accounts.get(access.owner_of(db, baker, held.id))?.disabled == true
    shaped_at = access.any_request(db, baker, held.id).shaped_minute(day, now)
    if minute < held.start and not is_disabled { movable.push(Movable { held, shaped_at }) }
  }

  moved = rescue.moves(plan, movable, minute)
  Proposal {
    moves: moved.map(stay => move_to(db, baker, stay, day, now)),
    staying: at_risk.filter(held => not moved.any(it => it.id == held.id)).map(it => copy it.id),
  }
}

fn move_to(db: State, baker: Staff, stay: Stay, day: OvenDay, now: Moment) -> Move {
  request = access.any_request(db, baker, stay.id)
  :placed(from) = request.status else panic("only a placed bake is at risk")
  (held, shaped_at) = (Stay { ..stay, start: from }, request.shaped_minute(day, now))
  Move {
    version: requests.version_of(stay.id, request, day),
    from,
    to: stay.start,
    cautions: cautions.for_moving(held, shaped_at, stay.start, day.opening.minute_of(now)),
  }
}
