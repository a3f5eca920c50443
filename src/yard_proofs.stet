// Why placing a bake keeps the promises about heat and time. Its space is left to counting.stet.
part of yard

// `before` and `after` are the rows around one placing, and `earlier` is the request as it was.
proof fn placing_keeps_promises(
  before: State,
  after: State,
  id: Text,
  earlier: Request,
  day: OvenDay,
  start: Start,
  now: Moment,
) {
  // It's a saved request, on a day that isn't over.
  require before.requests.row(id) is some(stored) and identical(opened(stored), earlier)
  require identical(before.days.row(earlier.day_id), some(day))
  require is_in_history(now) and now < day.closes_at()

  // Nothing else changed.
  require identical(after.days, before.days)
  require after.requests.differs_only_at(before.requests, id)
  require is_same_but_placed(before, after, id, start)

  // The slot was open, and any move saved the time for shaping.
  require after.requests.row(id) is some(row) and rules.slot_was_open(before, id, opened(row), now)
  require after.requests.row(id) is some(row)
    and opened(row).fixed_shaping
      == if earlier.status == :placed(start) {
        earlier.fixed_shaping
      } else {
        earlier.shaped_moment(day, now)
      }

  claim if promises.all_are_out_by_closing(before) { promises.all_are_out_by_closing(after) }
  claim promises.slots_come_with_heat(before, after)
  claim promises.nobody_is_rushed(before, after, now)
  claim promises.nobody_shapes_twice(before, after, now)

  // The code and the promises agree on when the dough was shaped.
  prove if earlier.shaped_moment(day, now) is some(time) {
    promises.shaped_by(before, id, now) == time.micros()
  } else {
    promises.shaped_by(before, id, now) is none
  }

  // This is the only request for which those two could have changed.
  prove promises.can_be_ready(before, after, id, now)
  prove promises.is_shaped_once(before, after, id, now)
}
