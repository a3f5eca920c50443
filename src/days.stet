// Oven days: the afternoons on which the baker lends her oven.
import calls
import time
import tzdata
import zone { LocalTime, Zone }
import server/backend { Now, Staff, Tx }
import ../share/bake { Note }
import ../share/opening { Opening }
import ../share/oven { Hours, Oven, StartHeat }
import ./state { OvenDay, State }

// An oven day as the page gets it.
pub data Day { key id: Text, opening: Opening, oven: Oven, note: Text, is_called_off: Bool }

// What the baker says about a day, apart from its date and its readings.
pub data Setup { opens: time.TimeOfDay, oven: Firing, note: Note }
pub data Firing { start_heat: StartHeat, hours: Hours }

pub fn shown(id: Str, day: OvenDay) -> Day {
  Day { id, opening: day.opening, oven: day.oven, note: day.note, is_called_off: day.is_called_off }
}

pub fn find(db: State, id: Str) -> OvenDay {
  db.days.get(id) else fail calls.not_found("There's no such oven day.")
}

// Finds a day that can still be asked for and planned.
pub fn still_open(db: State, id: Str, now: Moment) -> OvenDay {
  day = find(db, id)
  if day.is_called_off { fail calls.invalid("That oven day has been called off.") }
  if day.closes_at() <= now { fail calls.invalid("That oven day is over.") }
  day
}

// The days that a neighbor can still ask for, soonest first.
export query upcoming(db: State, now: Now) -> List<Day> by anyone {
  not_over = db.days.all_by(it => it.closes_at).after(now).map(row => shown(row.key(), row.value()))
  not_over.filter(day => not day.is_called_off)
}

// `zone_name` is the time zone of the baker's device. Returns the new day's id.
export mutation add(
  _: Staff,
  edit db: State,
  edit tx: Tx,
  zone_name: Text,
  date: time.Date,
  setup: Setup,
) -> Text {
  id = tx.new_id()
  day = OvenDay {
    opening: opening_on(date, setup.opens, zone_name),
    oven: Oven { start_heat: setup.oven.start_heat, hours: setup.oven.hours },
    note: setup.note,
  }

  if day.opening.at > tx.now + 24h * 366 {
    fail calls.invalid("Choose a date within the next year.", field: "date")
  }

  check_timing(db, id, day, tx.now)
  db.days.insert(id, day)
  id
}

pub fn check_timing(db: State, id: Str, day: OvenDay, now: Moment) {
  if day.closes_at() <= now { fail calls.invalid("The oven would have closed already.") }
  if db.has_clash(id, day) {
    fail calls.invalid("You're already lending the oven at that time.")
  }
}

pub fn setup_of(day: OvenDay) -> Setup {
  oven = Firing { start_heat: day.oven.start_heat, hours: day.oven.hours }
  Setup { opens: local_opening(day).time, oven, note: day.note }
}

// The date stays, since that's what the neighbors asked for.
pub fn with_setup(day: OvenDay, setup: Setup) -> OvenDay {
  opening = opening_on(local_opening(day).date, setup.opens, day.opening.zone)
  oven = Oven { ..day.oven, start_heat: setup.oven.start_heat, hours: setup.oven.hours }
  OvenDay { ..day, opening, oven, note: setup.note }
}

pub fn zone_of(day: OvenDay) -> Zone {
  tzdata.load(day.opening.zone) else panic("a saved zone is known")
}

fn local_opening(day: OvenDay) -> LocalTime { zone_of(day).to_local(day.opening.at) }

fn opening_on(date: time.Date, opens: time.TimeOfDay, zone_name: Str) -> Opening {
  bakery =
    tzdata.load(zone_name) else fail calls.invalid("Your device's time zone isn't known here.")
  match bakery.to_moment(LocalTime { date, time: opens }) {
    :unique(at) | :ambiguous(at, _) | :skipped(_, at) => Opening {
      at: at.round_down(1m),
      zone: zone_name,
    }
  }
}
