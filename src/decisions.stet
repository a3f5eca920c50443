// The steps that the baker's decisions share, whether they're about one request or a whole day.
import calls
import server/backend { Staff, Tx }
import server/private_rows { Private }
import ../share/bake { Status }
import ../share/cautions { Caution }
import ../share/slots { Obstacle }
import ./access
import ./answers
import ./rules { opened }
import ./state { Request, State }

// The clock may have moved on since her screen was drawn.
pub fn check_warned(warned: [Caution], due: [Caution]) {
  if not due.all(caution => warned.has(caution)) {
    fail calls.invalid("There's a new warning, so nothing was saved. Read it, and press again.")
      .with_code(cautions.new_warning)
  }
}

// Gives the request that status and mails its neighbor, unless it has that already.
pub fn save(edit db: State, edit tx: Tx, baker: Staff, id: Str, request: Request, status: Status) {
  claim identical(db.days, (old db).days)
  claim db.requests.differs_only_at((old db).requests, id)
  claim if status == request.status {
    identical(db, old db)
  } else {
    (old db).requests.row(id) is some(old_row)
      and db.requests.row(id) is some(row)
      and row.owner == old_row.owner
      and identical(opened(row), request.with_status(status))
  }

  if status == request.status { return }
  neighbor_id = access.owner_of(db, baker, id)
  db.requests.put(id, Private(neighbor_id, request.with_status(status)))
  answers.tell(edit tx, neighbor_id, id)
}

pub fn explain(obstacle: Obstacle) -> Text {
  match obstacle {
    :between_slots => "Bakes go in every quarter of an hour."
    :passed => "That time has passed."
    :too_soon => "That's too soon for them to have it ready."
    :misfit(:past_closing) => "It wouldn't be out by closing."
    :misfit(:too_hot(heat)) => "The oven would still be at {heat} °C, which is too hot."
    :misfit(:too_cool(heat)) => "The oven would fall to {heat} °C, which is too cool."
    :misfit(:crowded(_)) => "The hearth is too full for part of that time."
  }
}
