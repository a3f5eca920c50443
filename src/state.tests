// These tests break each rule on purpose. The mutations never do, so nothing else would notice if a
// rule were weakened or removed.

fn day_at(hour: Int) -> OvenDay {
  opening = Opening { at: Moment.epoch() + 1h * hour, zone: "UTC" }
  OvenDay { opening, oven: Oven { start_heat: 260, hours: 8 }, note: "" }
}

// It's midnight, and the oven opens at 13:00.
fn sample_state() -> State {
  var sample = State {}
  sample.days.insert("monday", day_at(13))
  sample
}

fn is_allowed(user_id: Str, make_edit: fn(edit State)) -> Bool {
  (before, role) = (sample_state(), if user_id == "baker" { Role.baker } else { Role.neighbor })
  var after = copy before, tx = saved_state.fake_tx(user_id, Moment.epoch(), role.rank())
  make_edit(edit after)
  saved_state.run_rules(before, after, edit tx)
  tx.broken_rule is none
}

test "only the baker can set someone else's name" {
  expect is_allowed(each("ann", "baker"), current => current.names.put("ann", "Ann"))
  expect not is_allowed("bo", current => current.names.put("ann", "Ann"))
}

test "only the baker sets an oven day, and none is erased" {
  id = each("monday", "tuesday")
  expect is_allowed("baker", current => current.days.put(id, day_at(37)))
  expect not is_allowed("ann", current => current.days.put(id, day_at(37)))
  expect not is_allowed("baker", current => current.days.remove("monday"))
}

test "two oven days never overlap" {
  expect is_allowed("baker", current => current.days.put("more", day_at(each(5, 21))))
  expect not is_allowed("baker", current => current.days.put("more", day_at(each(6, 13, 20))))
}
