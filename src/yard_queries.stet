// What the baker sees: her list of days, and one day's board. This is a part of yard.stet so that
// the queries' addresses begin with yard/.
part of yard

pub data DaySummary { day: Day, waiting: Int, placed: Int }

// Each list begins with the day that's nearest to now.
pub data Calendar { coming: List<DaySummary>, recent: List<DaySummary> }

export query calendar(baker: Staff, db: State, now: Now) -> Calendar {
  coming = db.days.all_by(it => it.closes_at).after(now).keys()
  recent = db.days.all_by(it => it.closes_at).through(now).reversed().limit(8).keys()
  Calendar {
    coming: coming.map(id => summary(db, baker, id)),
    recent: recent.map(id => summary(db, baker, id)),
  }
}

fn summary(db: State, baker: Staff, day_id: Str) -> DaySummary {
  asked = access.requests_on(db, baker, day_id)
  DaySummary {
    day: days.shown(day_id, days.find(db, day_id)),
    waiting: asked.count(((_, request)) => request.status is :waiting),
    placed: asked.count(((_, request)) => request.status is :placed(_)),
  }
}

// `shaped_at` is in the oven's minutes.
pub data Entry {
  key id: Text,
  version: Version,
  neighbor: Text,
  email: Text,
  is_disabled: Bool,
  bake: Bake,
  status: Status,
  shaped_at: Int?,
}

// `now` is in the oven's minutes. Those who asked first come first.
pub data Board { day: Day, setup: Setup, now: Int, entries: List<Entry> }

export query board(baker: Staff, now: Now, day_id: Text) -> Board {
  // A query that reads the accounts can't take `db`. They're read second, so none is missing.
  (db, accounts) = (database.state(), database.members())
  day = days.find(db, day_id)
  asked = access.requests_on(db, baker, day_id).sorted_by(((_, request)) => request.asked_at)
  entries = asked.map(((id, request)) => {
    neighbor =
      accounts.get(access.owner_of(db, baker, id)) else panic("whoever has asked keeps an account")
    Entry {
      id,
      version: requests.version_of(id, request, day),
      neighbor: account.name_of(db, neighbor.id),
      email: neighbor.name,
      is_disabled: neighbor.disabled,
      bake: request.bake,
      status: request.status,
      shaped_at: request.shaped_at(day, now),
    }
  })

  Board {
    day: days.shown(day_id, day),
    setup: days.setup_of(day),
    now: day.opening.minute_of(now),
    entries,
  }
}
