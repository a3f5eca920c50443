// What's promised about the saved rows, for the proofs. These read the rows themselves, and call
// nothing that a mutation decides with, so that one slip can't change both a check and its promise.
import server/private_rows { Private }
import ../share/opening { micros_a_minute }
import ../share/plan { Stay, has_heat }
import ../share/risk { is_at_risk }
import ./rules { opened }
import ./state { OvenDay, Request, State }

// ## Space

// Every placed bake is out by closing, and the hearth is never too full.
pub spec fn all_bakes_fit(db: State) -> Bool {
  opaque
  all_are_out_by_closing(db) and hearth_has_room(db)
}

pub spec fn all_are_out_by_closing(db: State) -> Bool {
  every id: Text {
    if db.requests.row(id) is some(stored) { is_out_by_closing(db, opened(stored)) }
  }
}

// Its day has to exist, even if it isn't placed.
pub spec fn is_out_by_closing(db: State, request: Request) -> Bool {
  day = db.days.row(request.day_id) else return false
  :placed(start) = request.status else return true
  start + request.bake.needs.bake_minutes <= day.oven.hours * 60
}

pub spec fn hearth_has_room(db: State) -> Bool {
  every day_id: Text {
    every minute: Int { tins_in(db, day_id, minute) <= 12 }
  }
}

pub proof fn new_server_keeps_promises() { claim all_bakes_fit(State {}) }

// The request's time on the hearth, if it has one on that day.
pub spec fn saved_stay(db: State, day_id: Str, id: Str) -> Stay? {
  request = opened(try db.requests.row(id))
  :placed(start) = request.status else return none
  if request.day_id == day_id { Stay { id, needs: request.bake.needs, start } } else { none }
}

pub spec fn is_placed_on(stored: Private<Request>, day_id: Str) -> Bool {
  opened(stored).day_id == day_id and opened(stored).status is :placed(_)
}

// How many tins are in the oven at one minute of a day, counting every saved request.
pub spec fn tins_in(db: State, day_id: Str, minute: Int) -> Int {
  db.requests.sum(stored => tins_from(stored, day_id, minute))
}

pub spec fn tins_from(stored: Private<Request>, day_id: Str, minute: Int) -> Int {
  request = opened(stored)
  :placed(start) = request.status else return 0
  is_in = request.day_id == day_id and start <= minute < start + request.bake.needs.bake_minutes
  if is_in { Int(request.bake.needs.tins) } else { 0 }
}

// ## Heat

// Whenever a bake is placed or moved, or its day gets a new time or starting heat, the corrected
// curve suits it for its whole stay.
pub spec fn slots_come_with_heat(before: State, after: State) -> Bool {
  every id: Text { has_heat_if_given(before, after, id) }
}

pub spec fn has_heat_if_given(before: State, after: State, id: Str) -> Bool {
  (stay, day) = slot_of(after, id) else return true
  if has_heat(day.oven, stay.needs, stay.start) { return true }
  (old_stay, old_day) = slot_of(before, id) else return false
  stay.start == old_stay.start
    and stay.needs.heat == old_stay.needs.heat
    and stay.needs.bake_minutes == old_stay.needs.bake_minutes
    and is_fired_the_same(old_day, day)
}

// Nothing but a reading, or taking one back, ever puts a bake at risk.
pub spec fn only_readings_bring_risk(before: State, after: State, now: Moment) -> Bool {
  every id: Text { brings_no_risk(before, after, id, now) }
}

pub spec fn brings_no_risk(before: State, after: State, id: Str, now: Moment) -> Bool {
  (stay, day) = slot_of(after, id) else return true
  if not is_at_risk(stay, day.oven, day.opening.minute_of(now)) { return true }
  (old_stay, old_day) = slot_of(before, id) else return false
  old_day.oven.readings != day.oven.readings
    or is_at_risk(old_stay, old_day.oven, old_day.opening.minute_of(now))
}

// A day's time and starting heat don't change while it has readings, or along with them.
pub spec fn measured_days_stand(before: State, after: State) -> Bool {
  every id: Text {
    if before.days.row(id) is some(was) and after.days.row(id) is some(day) {
      is_fired_the_same(was, day) or (was.oven.readings.is_empty() and day.oven.readings.is_empty())
    }
  }
}

spec fn is_fired_the_same(was: OvenDay, day: OvenDay) -> Bool {
  was.opening == day.opening and was.oven.start_heat == day.oven.start_heat
}

spec fn slot_of(db: State, id: Str) -> (Stay, OvenDay)? {
  day_id = opened(try db.requests.row(id)).day_id
  (try saved_stay(db, day_id, id), try db.days.row(day_id))
}

// ## Time to rise

// Whenever a bake's time on the clock is set or changed, its neighbor can still make it. That's so
// whether the bake was placed or moved, or its whole day was.
pub spec fn nobody_is_rushed(before: State, after: State, now: Moment) -> Bool {
  every id: Text { can_be_ready(before, after, id, now) }
}

pub spec fn can_be_ready(before: State, after: State, id: Str, now: Moment) -> Bool {
  time = goes_in_at(after, id) else return true
  stored = after.requests.row(id) else return true
  rise_minutes = opened(stored).bake.needs.rise_minutes
  rises_from = shaped_by(before, id, now) else now.micros()
  could_start_now = rises_from < time - rise_minutes * micros_a_minute + micros_a_minute
    and is_ahead(time - 10 * micros_a_minute, now)
  old_time = goes_in_at(before, id) else return could_start_now

  // Their dough may be rising for the old time already.
  could_start_now or time == old_time or (time > old_time and is_ahead(time, now))
}

// Once a dough is shaped, that time stands for as long as it keeps a slot, and it keeps its whole
// rise. Any other dough is to be shaped just one rising time before it goes in.
pub spec fn nobody_shapes_twice(before: State, after: State, now: Moment) -> Bool {
  every id: Text { is_shaped_once(before, after, id, now) }
}

pub spec fn is_shaped_once(before: State, after: State, id: Str, now: Moment) -> Bool {
  time = shaping_time(after, id) else return true
  if shaped_by(before, id, now) is some(was) {
    time == was and (has_whole_rise(after, id) or not has_whole_rise(before, id))
  } else {
    time == one_rise_early(after, id)
  }
}

// That's to the minute.
spec fn has_whole_rise(db: State, id: Str) -> Bool {
  (some(time), some(latest)) = (shaping_time(db, id), one_rise_early(db, id)) else return true
  time < latest + micros_a_minute
}

// When the dough was shaped, if it has been by now.
pub spec fn shaped_by(db: State, id: Str, now: Moment) -> Int? {
  time = try shaping_time(db, id)
  is_fixed = opened(try db.requests.row(id)).fixed_shaping is not none
  if is_fixed or not is_ahead(time, now) { time } else { none }
}

// The time that its neighbor is given for shaping, if it has a slot and a rise.
spec fn shaping_time(db: State, id: Str) -> Int? {
  usual = try one_rise_early(db, id)
  if opened(try db.requests.row(id)).fixed_shaping is some(time) { time.micros() } else { usual }
}

spec fn one_rise_early(db: State, id: Str) -> Int? {
  rise_minutes = opened(try db.requests.row(id)).bake.needs.rise_minutes
  if rise_minutes == 0 { return none }
  (try goes_in_at(db, id)) - rise_minutes * micros_a_minute
}

// This is in microseconds, as `Moment.micros` is.
spec fn goes_in_at(db: State, id: Str) -> Int? {
  request = opened(try db.requests.row(id))
  :placed(start) = request.status else return none
  (try db.days.row(request.day_id)).opening.at.micros() + start * micros_a_minute
}

// A time hasn't passed until its minute is over.
spec fn is_ahead(time: Int, now: Moment) -> Bool { now.micros() < time + micros_a_minute }

// ## Corrections

// Whenever what a placed request asks for is changed, its dough is still shaped at the same time,
// and it still goes in and comes out at the same times. Its time to go in hadn't come.
pub spec fn corrections_keep_times(before: State, after: State, now: Moment) -> Bool {
  every id: Text { keeps_times_if_corrected(before, after, id, now) }
}

spec fn keeps_times_if_corrected(before: State, after: State, id: Str, now: Moment) -> Bool {
  (some(old_row), some(row)) = (before.requests.row(id), after.requests.row(id)) else return true
  time = goes_in_at(before, id) else return true
  (was, bake) = (opened(old_row).bake, opened(row).bake)
  was == bake
    or (now.micros() < time
      and goes_in_at(after, id) == time
      and bake.needs.bake_minutes == was.needs.bake_minutes
      and shaping_time(after, id) == shaping_time(before, id))
}

// ## One oven

// There's no moment at which the oven is lent for two days.
pub spec fn days_take_turns(db: State) -> Bool {
  opaque
  every id: Text { has_oven_to_itself(db, id) }
}

pub spec fn has_oven_to_itself(db: State, id: Str) -> Bool {
  every other_id: Text {
    every moment: Moment {
      other_id == id
        or not (is_lent(db.days.row(id), moment) and is_lent(db.days.row(other_id), moment))
    }
  }
}

pub spec fn is_lent(row: OvenDay?, moment: Moment) -> Bool {
  day = row else return false
  not day.is_called_off and day.opening.at <= moment < day.opening.at + 1h * day.oven.hours
}

// ## Calling off

// On a day that's called off, nobody is left waiting, or holding a slot that's still to come.
pub spec fn nobody_is_stranded(before: State, after: State, now: Moment) -> Bool {
  every id: Text {
    is_settled_if_off(after, id, now) or not is_settled_if_off(before, id, now)
  }
}

spec fn is_settled_if_off(db: State, id: Str, now: Moment) -> Bool {
  stored = db.requests.row(id) else return true
  day = db.days.row(opened(stored).day_id) else return true
  not day.is_called_off or is_settled(opened(stored), day, now)
}

pub spec fn is_settled(request: Request, day: OvenDay, now: Moment) -> Bool {
  match request.status {
    :waiting => false
    :placed(start) => day.opening.at + 1m * (start + request.bake.needs.bake_minutes) <= now
    :declined(_) | :withdrawn => true
  }
}

// All that calling off a day, or disabling an account, does to a request.
pub spec fn is_same_or_declined(was: Private<Request>?, is_now: Private<Request>?) -> Bool {
  (some(old_row), some(new_row)) = (was, is_now) else return identical(was, is_now)
  (earlier, request) = (opened(old_row), opened(new_row))
  identical(old_row, new_row)
    or (old_row.owner == new_row.owner
      and earlier.day_id == request.day_id
      and earlier.bake == request.bake
      and earlier.status.is_open()
      and request.status is :declined(_))
}
