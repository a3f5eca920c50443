// The server's calls, as a page would make them. A helper whose name ends in "ing" only returns its
// call, as `Server.FILE.NAME(…)` does. Pass that to `refusal`, to a client's `send` for the result,
// or to its `post_call` for the whole reply.
import calls { Edit, ExportCall, Seen }
import time
import server/scenarios { TestClient }
import ../../share/bake { Bake, stay_of }
import ../../share/cautions
import ../../share/oven { Reading }
import ../days { Day, Firing, Setup }
import ../readings
import ../replanning
import ../requests { MyRequest, Version }
import ../yard
import ./dates { march }

// Returns the words in which the call is refused, or "" if it works.
pub fn refusal<T: Owned>(client: TestClient, call: ExportCall<T>) -> Text {
  _ = client.send(call) catch error { return copy error.message }
  ""
}

// ## A neighbor's

// Returns the request's id.
pub fn ask_for(neighbor: TestClient, day_id: Str, bake: Bake) -> Text {
  neighbor.send(Server.requests.ask(day_id, bake))
}

pub fn my(neighbor: TestClient, id: Str) -> MyRequest { neighbor.send(Server.requests.one(id)) }

pub fn withdraw_now(neighbor: TestClient, id: Str) {
  neighbor.send(Server.requests.withdraw(Seen.of(my(neighbor, id).version)))
}

// ## The baker's

pub fn setup(opens: Str = "13:00", start_heat: Int = 260, hours: Int = 8) -> Setup {
  Setup {
    opens: time.TimeOfDay.parse(opens) else panic("no such time"),
    oven: Firing { start_heat, hours },
    note: "",
  }
}

// Adds a day in March that runs from 13:00 to 21:00, and returns its id.
pub fn add_day(baker: TestClient, day: Int = 1) -> Text {
  baker.send(Server.days.add("UTC", march(day), setup()))
}

// The request as the baker's screen would show it now.
pub fn seen(baker: TestClient, day_id: Str, id: Str) -> Seen<Version> {
  entries = baker.send(Server.yard.board(day_id)).entries
  Seen.of((entries.first_where(entry => entry.id == id) else panic("it isn't listed")).version)
}

// She goes ahead, whatever her screen warns her of.
pub fn placing(baker: TestClient, day_id: Str, id: Str, minute: Int) -> ExportCall<()> {
  board = baker.send(Server.yard.board(day_id))
  entry = board.entries.first_where(it => it.id == id) else panic("it isn't listed")
  held = stay_of(id, entry.bake, entry.status)
    else return Server.yard.place(Seen.of(entry.version), minute)
  warned = cautions.for_moving(held, entry.shaped_at, minute, board.now)
  Server.yard.place(Seen.of(entry.version), minute, warned: warned)
}

// She goes ahead, whatever her screen warns her of.
pub fn changing(baker: TestClient, day_id: Str, to: Setup) -> ExportCall<Setup> {
  change = Edit.of(baker.send(Server.yard.board(day_id)).setup, to)
  warned = baker.send(Server.replanning.shift_cautions(day_id, to.opens))
  Server.replanning.change_day(day_id, change, warned: warned)
}

pub fn calling_off(baker: TestClient, day_id: Str) -> ExportCall<()> {
  Server.replanning.call_off(seen_day(baker, day_id), "No wood.")
}

pub fn seen_day(baker: TestClient, day_id: Str) -> Seen<Day> {
  day = baker.send(Server.yard.board(day_id)).day
  Seen.of(Day { ..day, oven: day.oven.uncorrected() })
}

pub fn taking_back(baker: TestClient, day_id: Str) -> ExportCall<()> {
  latest = baker.send(Server.yard.board(day_id)).day.oven.readings.last()
  Server.readings.take_back(day_id, Seen.of(latest else Reading { minute: 0, heat: 100 }))
}
