// Plays generated afternoons against the real server, and checks the board after every step.
import calls { ExportCall }
import server/scenarios { TestClient, wait }
import ../share/bake { Bake }
import ../share/plan { Tins, needs }
import ./account { joined, signed_in }
import ./days { add_day, setup }
import ./main { play }
import ./replanning { calling_off, changing }
import ./requests { ask_for }
import ./yard { Board, placing, seen }

type Which = Int where 0 <= it <= 5
type Quarter = Int where 0 <= it <= 12

type Step =
  | place(Which, Quarter)
  | place_two(Which, Quarter)
  | decline(Which)
  | reopen(Which)
  | withdraw(Which)
  | shift(Quarter)
  | reheat(Quarter)
  | pass_time(Quarter)

test "whatever happens, the plan stays sound, and a refusal changes nothing" (
  tins: [Tins; 6],
  steps: [Step; 24],
) with scenarios {
  set_time_limit(5m)
  play(() => {
    (ann, baker) = (joined("ann"), signed_in("baker"))
    monday = add_day(baker)
    ids = List.filled_by(6, i => {
      wanted = needs(tins[i], 140 + 5 * i, 260 - 5 * i, 25 + 13 * i, rise: 30 * i)
      ask_for(ann, monday, Bake { dish: "Bake {i}", needs: wanted, note: "" })
    })

    for step in steps { take_step(ann, baker, monday, ids, step) }

    baker.send(calling_off(baker, monday)) catch e { expect e.message == "That oven day is over." }
    check_plan(baker.send(Server.yard.board(monday)))
  })
}

fn take_step(ann: TestClient, baker: TestClient, day: Str, ids: [Text], step: Step) {
  match step {
    :place(i, quarter) => attempt(baker, baker, day, placing(baker, day, ids[i], quarter * 15))
    :place_two(i, quarter) => for id in [ids[i], ids[(i + 1) % 6]] {
      attempt(baker, baker, day, placing(baker, day, id, quarter * 15))
    }
    :decline(i) => attempt(baker, baker, day, Server.yard.decline(seen(baker, day, ids[i]), "No"))
    :reopen(i) => attempt(baker, baker, day, Server.yard.reopen(seen(baker, day, ids[i])))
    :withdraw(i) => attempt(ann, baker, day, Server.requests.withdraw(seen(baker, day, ids[i])))
    :shift(n) =>
      attempt(baker, baker, day, changing(baker, day, setup("{10 + n / 2}:{n % 2 * 3}0")))
    :reheat(n) => attempt(baker, baker, day, changing(baker, day, setup(start_heat: 200 + 10 * n)))
    :pass_time(n) => wait(10m * n)
  }
}

// A mutation that left it to `State.rules` to stop it would fail in another way than :invalid.
fn attempt<T: Owned>(caller: TestClient, baker: TestClient, day: Str, call: ExportCall<T>) {
  before = baker.send(Server.yard.board(day))
  _ = caller.send(call) catch refusal {
    after = baker.send(Server.yard.board(day))
    expect refusal.kind is :invalid
    expect after.entries == before.entries and after.day == before.day
    return
  }

  check_plan(baker.send(Server.yard.board(day)))
}

// This goes minute by minute, and uses none of the code in plan.stet.
fn check_plan(board: Board) {
  var tins_in = List.filled(board.day.oven.hours * 60, 0)
  for entry in board.entries {
    :placed(start) = entry.status else continue
    wanted = entry.bake.needs
    for minute in start..start + wanted.bake_minutes {
      tins_in[minute] += wanted.tins
      expect tins_in[minute] <= 12
      expect wanted.heat.coolest <= board.day.oven.heat_at(minute) <= wanted.heat.hottest
    }
  }
}
