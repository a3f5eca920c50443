// These tests break each rule on purpose. The mutations never do, so nothing else would notice if a
// rule were weakened or removed.
import tasks
import ../share/oven { measured }
import ../share/plan { needs }

fn day_at(hour: Int) -> OvenDay {
  opening = Opening { at: Moment.epoch() + 1h * hour, zone: "UTC" }
  OvenDay { opening, oven: Oven { start_heat: 260, hours: 8 }, note: "" }
}

// The oven opens at 13:00, and Bo has seven tins in from 14:00 to 15:00.
fn sample_state() -> State {
  var sample = State {}
  sample.days.insert("monday", day_at(13))
  sample.days.insert("friday", OvenDay { ..day_at(109), is_called_off: true })
  sample.requests.insert("rye", request_by("ann"))
  sample.requests.insert("buns", request_by("bo", :placed(60)))
  sample.requests.insert("pie", request_by("bo", :withdrawn))
  sample
}

// An hour's bake, which the heat suits from 14:00 to 17:00.
fn request_by(
  owner: Str,
  status: Status = :waiting,
  tins: Int = 7,
  day_id: Str = "monday",
) -> Private<Request> {
  bake = Bake { dish: "Bread", needs: needs(tins, 149, 225, 60, rise: 120), note: "" }
  Private(owner, Request { day_id, bake, asked_at: Moment.epoch(), status })
}

fn may_put(user_id: Str, id: Str, row: Private<Request>) -> Bool {
  is_allowed(user_id, current => current.requests.put(id, row))
}

fn is_allowed(user_id: Str, hour: Int = 0, make_edit: fn(edit State)) -> Bool {
  (before, role) = (sample_state(), if user_id == "baker" { Role.baker } else { Role.neighbor })
  var after = copy before
  var tx = saved_state.fake_tx(user_id, Moment.epoch() + 1h * hour, role.rank())
  make_edit(edit after)
  saved_state.run_rules(before, after, edit tx)
  tx.broken_rule is none
}

test "only the baker can set someone else's name" {
  expect is_allowed(each("ann", "baker"), current => current.names.put("ann", "Ann"))
  expect not is_allowed("bo", current => current.names.put("ann", "Ann"))
}

test "only the baker sets an oven day, and none is erased" {
  id = each("monday", "tuesday")
  expect is_allowed("baker", current => current.days.put(id, day_at(37)))
  expect not is_allowed("ann", current => current.days.put(id, day_at(37)))
  expect not is_allowed("baker", current => current.days.remove("monday"))
}

test "a day that's called off never changes again" {
  changed = each(day_at(109), OvenDay { ..day_at(110), is_called_off: true })
  expect not is_allowed("baker", current => current.days.put("friday", changed))
}

test "two oven days never overlap" {
  expect is_allowed("baker", current => current.days.put("more", day_at(each(5, 21))))
  expect not is_allowed("baker", current => current.days.put("more", day_at(each(6, 13, 20))))
}

test "only its neighbor says what a request asks for" {
  expect may_put("ann", each("new", "rye"), request_by("ann", tins: 2))
  expect not may_put(each("bo", "baker"), each("new", "rye"), request_by("ann", tins: 2))
  expect not may_put("bo", "rye", request_by("bo"))
  expect not may_put("bo", "buns", request_by("bo", :placed(60), tins: 8))
  expect not may_put("ann", "rye", request_by("ann", day_id: "tuesday"))
  expect not is_allowed(each("ann", "baker"), current => current.requests.remove("rye"))
}

test "only its neighbor corrects a placed request, and that changes none of its times" {
  fewer = request_by("bo", :placed(60), tins: 6)
  expect may_put("bo", "buns", fewer)
  expect not may_put(each("ann", "baker"), "buns", fewer)

  var request = rules.opened(fewer)
  match each(0..5) {
    0 => request.bake.needs.rise_minutes = 90
    1 => request.bake.needs.bake_minutes = 50
    2 => request.bake.needs.heat.coolest = 100
    3 => request.fixed_shaping = Moment.epoch()
    else => request.status = :placed(75)
  }

  expect not may_put("bo", "buns", Private("bo", request))
}

test "only the baker decides, and only its neighbor withdraws" {
  decision = each(Status.placed(120), Status.declined("Sorry"))
  expect may_put("baker", "rye", request_by("ann", decision))
  expect not may_put(each("ann", "bo"), each("new", "rye"), request_by("ann", decision))
  expect not may_put("bo", "buns", request_by("bo", decision))
  expect not may_put("baker", "pie", request_by("bo", decision))

  expect may_put("ann", "rye", request_by("ann", :withdrawn))
  expect not may_put(each("bo", "baker"), "rye", request_by("ann", :withdrawn))
}

test "a disabled neighbor's request isn't placed, moved or reopened" {
  var tx = saved_state.fake_tx("baker", Moment.epoch(), Role.baker.rank())
  cy = members.add_account(edit tx, "cy@example.com", members.no_password(), database)
    .to_member().id
  is_disabled = each(false, true)
  if is_disabled {
    members.disable(edit tx, cy, members.allowed_by_app(), database)
  }

  was = each(Status.waiting, Status.placed(120), Status.declined("No"))
  status = each(Status.waiting, Status.placed(180), Status.declined("Sorry"))

  var before = sample_state()
  before.requests.put("rye", request_by(cy, was))
  var after = copy before
  after.requests.put("rye", request_by(cy, status))
  saved_state.run_rules(before, after, edit tx)
  expect (tx.broken_rule is none) == (not is_disabled or status is :declined(_) or status == was)
}

test "a slot that's given has heat, space and time" {
  expect may_put("baker", "rye", request_by("ann", :placed(each(120, 180))))
  expect not may_put("baker", "rye", request_by("ann", :placed(each(0, 105, 125, 195))))

  at_three = request_by("ann", :placed(120))
  expect is_allowed("baker", hour: 13, current => current.requests.put("rye", at_three))
  expect not is_allowed("baker", hour: 14, current => current.requests.put("rye", at_three))
}

test "a bake can be given the space that another gives up in the same change" {
  expect is_allowed("baker", current => {
    current.requests.put("rye", request_by("ann", :placed(60)))
    current.requests.put("buns", request_by("bo", :placed(120)))
  })
}

// This leaves Bo's buns too cool.
fn cooled_monday() -> OvenDay { OvenDay { ..day_at(13), oven: measured([(30, 150)]) } }

test "only the baker gives a reading, and it changes no request" {
  expect is_allowed("baker", current => current.days.put("monday", cooled_monday()))
  expect not is_allowed("bo", current => current.days.put("monday", cooled_monday()))
  expect not is_allowed("baker", current => {
    current.days.put("monday", cooled_monday())
    current.requests.put("buns", request_by("bo", each(Status.waiting, Status.placed(120))))
  })
}

test "after a reading, a slot goes by it, and the day keeps its time and starting heat" {
  day = OvenDay { ..day_at(13), oven: measured([(0, 245)]) }
  var before = sample_state()
  before.days.put("monday", day)
  (changed, start, is_fine) = each<(OvenDay, Int?, Bool)>(
    (day, 150, true),
    (day, 180, false),
    (OvenDay { ..day, oven: Oven { ..day.oven, hours: 9 }, note: "Rain" }, none, true),
    (OvenDay { ..day, oven: Oven { ..day.oven, start_heat: 250 } }, none, false),
    (OvenDay { ..day, opening: day_at(14).opening }, none, false),
    (day_at(14), none, false),
  )

  var after = copy before
  after.days.put("monday", changed)
  if start is some(minute) {
    after.requests.put("rye", request_by("ann", :placed(minute)))
  }

  var tx = saved_state.fake_tx("baker", Moment.epoch(), Role.baker.rank())
  saved_state.run_rules(before, after, edit tx)
  expect (tx.broken_rule is none) == is_fine
}

test "no change but a reading leaves a placed bake without heat or space" {
  // Either of these would fit by itself.
  expect not is_allowed("baker", current => {
    current.requests.put("rye", request_by("ann", :placed(180)))
    current.requests.put("buns", request_by("bo", :placed(180)))
  })

  changed = each(
    OvenDay { ..day_at(13), oven: Oven { start_heat: 270, hours: 8 } },
    OvenDay { ..day_at(13), oven: Oven { start_heat: 190, hours: 8 } },
  )

  expect not is_allowed("baker", current => current.days.put("monday", changed))
  expect not may_put("ann", "new", request_by("ann", day_id: "tuesday"))
}

test "a server doesn't start on rows in which a bake lacks space or a day, or is in at closing" {
  var rows = sample_state()
  rows.days.put("monday", each(day_at(13), cooled_monday()))
  expect rules.plans_have_room(State {}, rows)
  rows.requests.put(
    "rye",
    each(
      request_by("ann", :placed(435)),
      request_by("ann", :placed(105)),
      request_by("ann", day_id: "tuesday"),
    ),
  )
  expect not rules.plans_have_room(State {}, rows)
}

test "a server doesn't start on days that overlap" {
  var rows = sample_state()
  rows.days.put("evening", day_at(21))
  expect rules.days_are_apart(State {}, rows)
  rows.days.put("evening", day_at(20))
  expect not rules.days_are_apart(State {}, rows)
}

test "a changed day leaves nobody with a slot that they can't use" {
  expect is_allowed("baker", hour: 10, current => current.days.put("monday", day_at(each(11, 14))))
  expect not is_allowed("baker", hour: 10, current => current.days.put("monday", day_at(10)))

  called_off = OvenDay { ..day_at(13), is_called_off: true }
  expect is_allowed("baker", hour: 15, current => current.days.put("monday", called_off))
  expect not is_allowed("baker", hour: 14, current => current.days.put("monday", called_off))
}

// In a test, CPU time is counted in steps, so this doesn't depend on the machine.
test "calling off a crowded day doesn't go through the whole day for each request" {
  var before = State {}
  before.days.insert("monday", day_at(13))
  for i in 0..2000 {
    before.requests.insert("{i}", request_by("neighbor {i / 10}"))
  }

  var after = copy before
  for i in 0..2000 {
    after.requests.put("{i}", request_by("neighbor {i / 10}", :declined("No wood.")))
  }

  after.days.put("monday", OvenDay { ..day_at(13), is_called_off: true })

  is_kept = tasks.isolated(limits: tasks.Limits { cpu: :total(100ms) }, () => {
    var tx = saved_state.fake_tx("baker", Moment.epoch(), Role.baker.rank())
    saved_state.run_rules(before, after, edit tx)
    tx.broken_rule is none
  })

  expect is_kept
}
