// The baker's thermometer readings, which correct a day's curve. Nothing here looks at a request.
import calls { Seen }
import server/backend { Now, Staff }
import ../share/oven { MeasuredHeat, Oven, Reading }
import ./days
import ./promises { is_lent }
import ./state { OvenDay, State }

export mutation give(_: Staff, edit db: State, now: Now, day_id: Text, heat: MeasuredHeat) {
  // No bake can stop it, it's saved for the present minute, and earlier minutes keep their heat.
  spec was = (old db).days.row(day_id)
  claim succeeds == is_lent(was, now)
  claim if succeeds and was is some(earlier) {
    db.days.row(day_id) is some(day)
      and day.oven.readings.last() is some(latest)
      and latest.heat == heat
      and latest.minute == day.opening.minute_of(now)
      and every minute in 0..latest.minute {
        day.oven.heat_at(minute) == earlier.oven.heat_at(minute)
      }
  }

  day = under_way(db, day_id, now)
  reading = Reading { minute: day.opening.minute_of(now), heat }
  db.days.put(day_id, OvenDay { ..day, oven: day.oven.with_reading(reading) })
}

// `seen` is the latest reading on her screen.
export mutation take_back(_: Staff, edit db: State, now: Now, day_id: Text, seen: Seen<Reading>) {
  // No bake can stop this either, and it takes just the reading that she saw.
  spec was = (old db).days.row(day_id)
  claim succeeds
    == (is_lent(was, now) and was is some(day) and day.oven.readings.last() == seen.value)
  claim if succeeds and was is some(earlier) {
    db.days.row(day_id) is some(day) and day.oven.readings + [seen.value] == earlier.oven.readings
  }

  var day = under_way(db, day_id, now)
  latest = day.oven.readings.pop() else fail calls.invalid("There's no reading to take back.")
  seen.check_unchanged(latest)
  db.days.put(day_id, day)
}

fn under_way(db: State, day_id: Str, now: Moment) -> OvenDay {
  day = days.still_open(db, day_id, now)
  if now < day.opening.at { fail calls.invalid("The oven hasn't opened yet.") }
  day
}
