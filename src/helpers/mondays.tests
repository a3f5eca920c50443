// The scenes that tests begin with. Start from `empty_monday` or `usual_monday`, and add what your
// test needs. A slot is in minutes after 1 PM.
import calls { Edit, ExportCall }
import test_tabs { BrowserTab }
import server/scenarios { TestClient }
import ../../share/bake { Bake }
import ../../share/plan { needs }
import ../days
import ../readings
import ../requests
import ../yard { Board, Entry }
import ./accounts { joined, signed_in }
import ./bakes { bake_of, bread }
import ./dates { march, wait_until }
import ./server_calls { ask_for, placing, setup, withdraw_now }
import ./wording { time_of_day }

// The baker, two neighbors, and the id of an oven day.
pub data Bakery { baker: TestClient, ann: TestClient, bo: TestClient, day: Text }

// The oven opens today at 1 PM and 260 °C, and nobody has asked for room.
pub fn empty_monday(hours: Int = 8) -> Bakery {
  (baker, ann, bo) = (signed_in("baker"), joined("ann"), joined("bo"))
  Bakery { baker, ann, bo, day: baker.send(Server.days.add("UTC", march(1), setup(hours: hours))) }
}

const rye = bread("Rye", tins: 8)
const buns = bake_of("Buns", needs(3, 180, 220, 20, rise: 60))
const stew = bake_of("Stew", needs(2, 100, 165, 150))
const meringues = bake_of("Meringues", needs(4, 90, 120, 90))

// Ann's Rye goes in at 1:30, Bo's Buns at 2:15, Ann's Stew at 5:00 and Bo's Meringues at 7:00.
pub fn usual_monday() -> Bakery {
  monday = empty_monday()
  monday.place(monday.ann, rye, 30)
  monday.place(monday.bo, buns, 75)
  monday.place(monday.ann, stew, 240)
  monday.place(monday.bo, meringues, 360)
  monday
}

// For the baker's lists. Rye, Buns and Stew have their usual slots, but weren't asked for in that
// order. Spelt, Pie and Meringues are waiting, and a Cake has been withdrawn.
pub fn busy_monday() -> Bakery {
  monday = empty_monday()
  Bakery { ann, bo, day, .. } = monday
  monday.place(ann, stew, 240)
  _ = ask_for(bo, day, bread("Spelt", tins: 5))
  monday.place(ann, rye, 30)
  monday.place(bo, buns, 75)
  _ = ask_for(ann, day, bake_of("Pie", needs(11, 165, 260, 25)))
  _ = ask_for(bo, day, meringues)
  withdraw_now(bo, ask_for(bo, day, bread("Cake")))
  monday
}

// For shaping. Ann's Buns go in at 1:00 after an hour's rise, and could move as late as 4:30.
pub fn buns_at_one() -> Bakery {
  monday = empty_monday(hours: 6)
  monday.place(monday.ann, bake_of("Buns", needs(3, 150, 260, 20, rise: 60)), 0)
  monday
}

// For replans. Each takes the whole hearth, and a reading of 178 at 3 PM leaves all three too cool.
pub fn three_in_a_row() -> Bakery {
  monday = empty_monday()
  for (dish, coolest, minute) in [("Pie", 160, 165), ("Tart", 150, 195), ("Flan", 140, 225)] {
    monday.place(monday.ann, bake_of(dish, needs(12, coolest, 200, 30)), minute)
  }

  monday.read_at(15h, 178)
  monday
}

// ## Adding to a scene

// The neighbor asks, and the baker places it.
pub fn Bakery.place(self, neighbor: TestClient, bake: Bake, minute: Int) {
  @baker.send(placing(@baker, @day, ask_for(neighbor, @day, bake), minute))
}

// Waits until then, and gives a reading.
pub fn Bakery.read_at(self, time: Duration, heat: Int) {
  wait_until(time)
  @baker.send(Server.readings.give(@day, heat))
}

// The call from a form that's opened now.
pub fn Bakery.correcting(self, dish: Str, correct: fn(edit Bake)) -> ExportCall<Bake> {
  entry = @entry(dish)
  var wanted = copy entry.bake
  correct(edit wanted)
  Server.requests.change(entry.id, Edit.of(entry.bake, wanted))
}

pub fn Bakery.correcting_tins(self, dish: Str, tins: Int) -> ExportCall<Bake> {
  @correcting(dish, bake => { bake.needs.tins = tins })
}

pub fn Bakery.correcting_note(self, dish: Str, note: Str) -> ExportCall<Bake> {
  @correcting(dish, bake => { bake.note = note })
}

// ## Looking at it

pub fn Bakery.open_board(self) -> BrowserTab { @baker.open_tab("/oven/{@day}") }

pub fn Bakery.board(self) -> Board { @baker.send(Server.yard.board(@day)) }

pub fn Bakery.entry(self, dish: Str) -> Entry {
  @board().entries.first_where(it => it.bake.dish == dish) else panic("it isn't listed")
}

// The placed bakes' times, in the order that they were asked for.
pub fn Bakery.slots(self) -> List<Text> {
  @board().entries.filter_map(it => if it.status is :placed(start) { @clock(start) } else { none })
}

pub fn Bakery.clock(self, minute: Int) -> Text {
  time_of_day(@board().day.opening.plus(minute).seconds() % 86_400 / 60)
}
