// What's promised about the saved rows, for the proofs. These read the rows themselves, and call
// nothing that a mutation decides with, so that one slip can't change both a check and its promise.
import server/private_rows { Private }
import ../share/plan { Stay }
import ./rules { opened }
import ./state { Request, State }

// The request's time on the hearth, if it has one on that day.
pub spec fn saved_stay(db: State, day_id: Str, id: Str) -> Stay? {
  request = opened(try db.requests.row(id))
  :placed(start) = request.status else return none
  if request.day_id == day_id { Stay { id, needs: request.bake.needs, start } } else { none }
}

// How many tins are in the oven at one minute of a day, counting every saved request.
pub spec fn tins_in(db: State, day_id: Str, minute: Int) -> Int {
  db.requests.sum(stored => tins_from(stored, day_id, minute))
}

pub spec fn tins_from(stored: Private<Request>, day_id: Str, minute: Int) -> Int {
  request = opened(stored)
  :placed(start) = request.status else return 0
  is_in = request.day_id == day_id and start <= minute < start + request.bake.needs.bake_minutes
  if is_in { Int(request.bake.needs.tins) } else { 0 }
}

// ## Lemmas

// A list that has each of a day's rows once has as many tins as the whole table has on that day.
pub proof fn rows_add_up(
  saved: SpecMap<Text, Private<Request>>,
  rows: [(Text, Private<Request>)],
  day_id: Str,
  minute: Int,
) {
  require every (id, stored) in rows { identical(saved.get(id), some(stored)) }
  require every i in 0..rows.size {
    every j in 0..i { rows[i].0 != rows[j].0 }
  }

  require every id: Text {
    if saved.get(id) is some(stored) and opened(stored).day_id == day_id {
      rows.any(row => row.0 == id)
    }
  }

  claim rows.sum(row => tins_from(row.1, day_id, minute))
    == saved.entry_list().sum(entry => tins_from(entry.value, day_id, minute))

  if rows.last() is some(last) {
    rows_add_up(saved.without(last.0), rows[..rows.size - 1], day_id, minute)
  }
}
