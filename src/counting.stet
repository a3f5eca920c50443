// Lemmas that tie the tins in a day's plan to those in the whole table of requests.
import server/private_rows { Private }
import ../share/plan { Stay, tins_on_hearth }
import ./promises {
  all_bakes_fit, hearth_has_room, saved_stay, is_out_by_closing, tins_from, tins_in,
}
import ./rules { opened, plan_on }
import ./state { OvenDay, Request, State }

pub spec fn tins_of_others(db: State, day_id: Str, id: Str, minute: Int) -> Int {
  tins_in(db, day_id, minute) - own_tins(db, day_id, id, minute)
}

spec fn own_tins(db: State, day_id: Str, id: Str, minute: Int) -> Int {
  stored = db.requests.row(id) else return 0
  tins_from(stored, day_id, minute)
}

// `all_bakes_fit`, for one day.
pub spec fn day_fits(db: State, day_id: Str) -> Bool {
  db.days.row(day_id) is not none
    and (every minute: Int { tins_in(db, day_id, minute) <= 12 })
    and every id: Text {
      if db.requests.row(id) is some(stored) and opened(stored).day_id == day_id {
        is_out_by_closing(db, opened(stored))
      }
    }
}

// A list that has each of a day's placed rows once has as many tins as the whole table has on that
// day.
pub proof fn rows_add_up(
  saved: SpecMap<Text, Private<Request>>,
  rows: [(Text, Private<Request>)],
  day_id: Str,
  minute: Int,
) {
  require every (id, stored) in rows { identical(saved.get(id), some(stored)) }
  require every i in 0..rows.size {
    every j in 0..i { rows[i].0 != rows[j].0 }
  }

  require every id: Text {
    if saved.get(id) is some(stored) and promises.is_placed_on(stored, day_id) {
      rows.any(row => row.0 == id)
    }
  }

  claim rows.sum(row => tins_from(row.1, day_id, minute))
    == saved.entry_list().sum(entry => tins_from(entry.value, day_id, minute))

  if rows.last() is some(last) {
    rows_add_up(saved.without(last.0), rows[..rows.size - 1], day_id, minute)
  }
}

// Leaving a request out of its day's plan frees just the tins that its own row has there.
pub proof fn others_add_up(db: State, day_id: Str, day: OvenDay, id: Str) {
  claim every minute: Int {
    if plan_on(db, day_id, day) returns plan {
      tins_on_hearth(plan.without(id).stays, minute) == tins_of_others(db, day_id, id, minute)
    }
  } by {
    if plan_on(db, day_id, day) returns plan {
      if saved_stay(db, day_id, id) is some(stay) { leaves_out_one(plan.stays, stay, minute) }
    }
  }
}

proof fn leaves_out_one(stays: [Stay], stay: Stay, minute: Int) {
  require every i in 0..stays.size {
    every j in 0..i { stays[i].id != stays[j].id }
  }

  require stays.has(stay)
  claim tins_on_hearth(stays.filter(it => it.id != stay.id), minute)
    == tins_on_hearth(stays, minute) - tins_on_hearth([stay], minute)
}

// Checking each request's day is enough, since any other day has no tins at all.
pub proof fn fits_day_by_day(db: State) {
  require every id: Text {
    if db.requests.row(id) is some(stored) { day_fits(db, opened(stored).day_id) }
  }

  claim all_bakes_fit(db)

  prove every day_id: Text {
    every minute: Int { tins_in(db, day_id, minute) <= 12 }
  } by {
    if not day_fits(db, day_id) { rows_add_up(db.requests.contents(), [], day_id, minute) }
  }
}

// A request's row can be replaced by any that has room beside all the others.
pub proof fn replacing_leaves_room(before: State, after: State, id: Text) {
  require after.requests.differs_only_at(before.requests, id)
  require every day_id: Text {
    every minute: Int {
      own_tins(after, day_id, id, minute) == 0
        or tins_of_others(before, day_id, id, minute) + own_tins(after, day_id, id, minute) <= 12
    }
  }

  claim if hearth_has_room(before) { hearth_has_room(after) }
}
