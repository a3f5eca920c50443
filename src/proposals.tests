// Proposing moves for the bakes that are at risk, and confirming them.
import calls { ExportCall }
import tasks
import server/scenarios { anonymous, checkpoint }
import ../share/plan { needs }
import ./helpers/accounts { id_of, invited }
import ./helpers/bakes { bake_of }
import ./helpers/dates { wait_until }
import ./helpers/inboxes { mail_counts, newest_mail }
import ./helpers/mondays { Bakery, empty_monday, three_in_a_row, usual_monday }
import ./helpers/server_calls { ask_for, changing, placing, refusal, setup, taking_back }
import ./main { play }
import ./people

with scenarios

fn proposed(monday: Bakery) -> Proposal { monday.baker.send(Server.proposals.propose(monday.day)) }

fn confirming(monday: Bakery) -> ExportCall<()> {
  Server.proposals.confirm(monday.day, Seen.of(proposed(monday)))
}

// The moves that are proposed, and then the bakes that would stay at risk.
fn summary(monday: Bakery) -> List<Text> {
  dishes = Map.of(monday.board().entries, it => (copy it.id, Text(it.bake.dish)))
  proposal = proposed(monday)
  moves: List<Text> = proposal.moves.map(it => "{dishes[it.version.id]} {monday.clock(it.to)}")
  moves + proposal.staying.map(it => copy dishes[it.id])
}

const as_placed: List<Text> = ["3:45 PM", "4:15 PM", "4:45 PM"]
const as_replanned: List<Text> = ["3:15 PM", "3:45 PM", "4:15 PM"]

test "a replan moves the stew and the meringues, which stay there when the reading is taken back" {
  play(() => {
    monday = usual_monday()
    monday.read_at(15h, 170)
    since = checkpoint()
    expect summary(monday) == ["Stew 4:30 PM", "Meringues 6:15 PM"]
    expect monday.slots() == ["1:30 PM", "2:15 PM", "5:00 PM", "7:00 PM"]
    monday.baker.send(confirming(monday))
    expect summary(monday) == []
    for (name, own, other) in [("ann", "4:30", "6:15"), ("bo", "6:15", "4:30")] {
      mail = newest_mail(name, since)
      expect mail.contains("Into the oven: Monday {own} PM") and not mail.contains(other)
    }

    expect mail_counts(since) == [1, 1]

    wait_until(15h + 5m)
    monday.baker.send(taking_back(monday.baker, monday.day))
    expect monday.slots() == ["1:30 PM", "2:15 PM", "4:30 PM", "6:15 PM"]
    board = monday.board()
    expect board.day.oven.heat_at(120) == 196
    meringues = Stay { id: "", needs: board.entries[3].bake.needs, start: 315 }
    expect risk_to(meringues, board.day.oven, board.now) == :too_hot(127)
    expect summary(monday) == ["Meringues 6:45 PM"]
  })
}

test "a proposal saves all of its moves while it still holds, and otherwise none" {
  play(() => {
    monday = three_in_a_row()
    expect summary(monday) == ["Pie 3:15 PM", "Tart 3:45 PM", "Flan 4:15 PM"]
    (call, since, is_late) = (confirming(monday), checkpoint(), each(false, true))
    wait_until(if is_late { 15h + 6m } else { 15h + 5m + 50s })
    expect refusal(monday.baker, call)
      == if is_late { "The proposal has changed, so nothing was saved." } else { "" }
    expect monday.slots() == if is_late { as_placed } else { as_replanned }
    expect summary(monday) == if is_late { ["Pie", "Tart", "Flan"] } else { [] }
    expect mail_counts(since) == if is_late { [0, 0] } else { [3, 0] }
  })
}

test "a correction makes a proposal out of date if it names that bake, as moving or as staying" {
  play(() => {
    monday = usual_monday()
    monday.place(monday.bo, bake_of("Beans", needs(1, 50, 350, 30)), 180)
    monday.read_at(14h, 255)
    expected: List<Text> = ["Buns 3:15 PM", "Stew 5:15 PM", "Rye", "Meringues"]
    expect summary(monday) == expected

    (call, dish) = (confirming(monday), each("Buns", "Meringues", "Beans"))
    _ = monday.bo.send(monday.correcting_note(dish, "I can't come before five."))
    expect summary(monday) == expected
    expect refusal(monday.baker, call)
      == if dish == "Beans" { "" } else { "The proposal has changed, so nothing was saved." }
    expect monday.slots()[1] == if dish == "Beans" { "3:15 PM" } else { "2:15 PM" }
  })
}

test "a bake that has no lit start moves once another has made room" {
  play(() => {
    monday = empty_monday()
    monday.place(monday.ann, bake_of("Pie", needs(12, 180, 200, 30)), 120)
    monday.place(monday.bo, bake_of("Tart", needs(12, 150, 185, 60)), 150)
    monday.read_at(14h, 245)
    expect summary(monday) == ["Tart 4:00 PM", "Pie 3:30 PM"]
    monday.baker.send(confirming(monday))
    expect monday.slots() == ["3:30 PM", "4:00 PM"]
  })
}

test "of two with the same slot, the first asked moves first, and a safe bake isn't moved for it" {
  play(() => {
    monday = empty_monday()
    (first, second) = each((copy monday.ann, copy monday.bo), (copy monday.bo, copy monday.ann))
    monday.place(first, bake_of("First", needs(6, 180, 200, 15)), 120)
    monday.place(second, bake_of("Second", needs(6, 180, 200, 15)), 120)
    monday.place(first, bake_of("Safe", needs(6, 50, 350, 15)), 150)
    monday.read_at(14h, 245)
    expect summary(monday) == ["First 3:30 PM", "Second 3:45 PM"]
  })
}

test "a bake whose time has come stays at risk, and so does a disabled neighbor's" {
  play(() => {
    monday = empty_monday()
    monday.place(monday.bo, bake_of("Pie", needs(2, 150, 200, 30)), 120)
    monday.read_at(14h + 59m, 230)
    expect summary(monday) == ["Pie 4:00 PM"]
    wait_until(15h)
    expect summary(monday) == ["Pie"]

    // Disabling leaves a bake that has gone in, and a shift then takes it along.
    monday.baker.send(taking_back(monday.baker, monday.day))
    monday.baker.send(Server.people.set_disabled(id_of(monday.baker, "bo"), true))
    _ = monday.baker.send(changing(monday.baker, monday.day, setup("14:00")))
    monday.read_at(15h + 1m, 260)
    expect summary(monday) == ["Pie"]
    monday.baker.send(Server.people.set_disabled(id_of(monday.baker, "bo"), false))
    expect summary(monday) == ["Pie 5:00 PM"]
  })
}

test "a proposal that's been tampered with saves nothing, and only a baker gets or confirms one" {
  play(() => {
    monday = three_in_a_row()
    shorter = Proposal { moves: proposed(monday).moves[..1], staying: [] }
    expect monday.baker.send(Server.proposals.confirm(monday.day, Seen.of(shorter))) fails e
      and e.code == "changed_elsewhere"

    asking = Server.proposals.propose(monday.day)
    expect refusal(monday.ann, asking) == "You don't have permission to do that."
    expect refusal(monday.ann, confirming(monday)) == "You don't have permission to do that."
    expect anonymous().send(asking) fails e and e.kind is :signed_out
    expect anonymous().send(confirming(monday)) fails e and e.kind is :signed_out
    expect monday.slots() == as_placed
  })
}

test "if one baker confirms just as another takes a slot that it needs, only one of them succeeds" {
  play(() => {
    monday = three_in_a_row()
    partner = invited("partner", :baker).0
    scones = bake_of("Scones", needs(1, 50, 350, 10))
    (confirm, place) = (
      confirming(monday),
      placing(partner, monday.day, ask_for(monday.bo, monday.day, scones), 135),
    )

    simulate(only: [], () => {
      statuses = tasks.map_index(2, i => {
        if i == 0 {
          monday.baker.post_call(confirm).status()
        } else {
          partner.post_call(place).status()
        }
      })

      expect statuses.all(status => status < 500) and (statuses[0] < 300) != (statuses[1] < 300)
      expect monday.slots()
        == if statuses[0] < 300 { as_replanned } else { as_placed + ["3:15 PM"] }
    })
  })
}

test "a replan is all or nothing if the server crashes or its disk fails" {
  set_time_limit(3m)
  play(() => {
    monday = three_in_a_row()
    (same_call, confirm) = (monday.baker.with_header("idempotency-key", "k1"), confirming(monday))
    _ = simulate(() => same_call.post_call(confirm))
    expect monday.slots() == as_placed or monday.slots() == as_replanned
  })
}
