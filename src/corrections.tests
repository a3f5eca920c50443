// Correcting a request that has been placed.
import calls { Edit, ExportCall }
import json
import tasks
import server/scenarios { anonymous, checkpoint, kill, start }
import ../share/bake { Status }
import ./helpers/bakes { bread }
import ./helpers/dates { wait_until }
import ./helpers/inboxes { mail_counts }
import ./helpers/mondays { usual_monday }
import ./helpers/server_calls { ask_for, my, placing, refusal, seen }
import ./helpers/wording { no_more_tins }
import ./main { play }
import ./requests
import ./yard

with scenarios

test "a correction keeps the slot, sends no mail, frees its tins and outlasts a restart" {
  play(() => {
    monday = usual_monday()
    wait_until(10h)
    (rye, spelt) = (monday.entry("Rye"), ask_for(monday.bo, monday.day, bread("Spelt", 6)))
    expect refusal(monday.baker, placing(monday.baker, monday.day, spelt, 30))
      .starts_with("The hearth is too full")

    since = checkpoint()
    _ = monday.ann.send(Server.requests.change(rye.id, Edit.of(rye.bake, bread("Seeded rye", 6))))
    expect mail_counts(since) == [0, 0]
    kill()
    start([])
    expect my(monday.ann, rye.id).bake == bread("Seeded rye", 6)
    expect my(monday.ann, rye.id).status == :placed(30)
    monday.baker.send(placing(monday.baker, monday.day, spelt, 30))
  })
}

test "tins can't be added, whether or not they would fit, and nor can they be taken back" {
  play(() => {
    monday = usual_monday()
    if each(false, true) { monday.place(monday.bo, bread("Spelt"), 30) }
    board = monday.board()
    expect refusal(monday.ann, monday.correcting_tins("Rye", 9)) == no_more_tins
    expect monday.board() == board
    _ = monday.ann.send(monday.correcting_tins("Rye", 7))
    expect refusal(monday.ann, monday.correcting_tins("Rye", 8)) == no_more_tins
  })
}

test "a correction applies to the request as it is on arriving" {
  play(() => {
    monday = usual_monday()
    wait_until(10h)
    (baker, stew, call) =
      (copy monday.baker, monday.entry("Stew").id, monday.correcting_tins("Stew", 1))
    shown = seen(baker, monday.day, stew)
    (decision, status, answer) = each<(ExportCall<()>, Status, Text)>(
      (Server.yard.place(shown, 270), :placed(270), ""),
      (Server.yard.reopen(shown), :waiting, ""),
      (
        Server.yard.decline(shown, "No"),
        :declined("No"),
        "The baker has already declined that request.",
      ),
    )

    baker.send(decision)
    expect refusal(monday.ann, call) == answer
    expect my(monday.ann, stew).status == status
    expect my(monday.ann, stew).bake.needs.tins == if answer == "" { 1 } else { 2 }
  })
}

test "a correction makes the baker's decision out of date, unless it changes nothing" {
  play(() => {
    monday = usual_monday()
    shown = seen(monday.baker, monday.day, monday.entry("Stew").id)
    _ = monday.ann.send(monday.correcting_note("Stew", ""))
    expect monday.entry("Stew").version == shown.value

    _ = monday.ann.send(monday.correcting_note("Stew", "It drips."))
    for decision in [
      Server.yard.place(shown, 270),
      Server.yard.reopen(shown),
      Server.yard.decline(shown, "No"),
    ] {
      expect monday.baker.send(decision) fails e and e.code == "changed_elsewhere"
    }

    expect monday.entry("Stew").status == :placed(240)
  })
}

test "a bake can be corrected until its time to go in, though it couldn't be asked for by then" {
  play(() => {
    monday = usual_monday()
    wait_until(13h + 29m + 50s)
    expect refusal(monday.ann, Server.requests.ask(monday.day, bread(tins: 7)))
      .starts_with("That day's heat will be gone")
    _ = monday.ann.send(monday.correcting_tins("Rye", 7))
    wait_until(13h + 30m)
    expect refusal(monday.ann, monday.correcting_tins("Rye", 6))
      == "Its time in the oven has come. Speak to the baker."
    expect monday.entry("Rye").bake.needs.tins == 7
  })
}

test "corrections don't count toward the ten requests, and aren't stopped by them" {
  play(() => {
    monday = usual_monday()
    for number in 3..=10 {
      _ = monday.ann.send(monday.correcting_note("Stew", "Note {number}"))
      _ = ask_for(monday.ann, monday.day, bread("Loaf {number}"))
    }

    expect refusal(monday.ann, Server.requests.ask(monday.day, bread())).contains("the limit")
    _ = monday.ann.send(monday.correcting_note("Stew", "It drips."))
    expect monday.entry("Stew").bake.note == "It drips."
  })
}

test "a bake's heat, baking time and rise can't be corrected, and nor can someone else's" {
  play(() => {
    monday = usual_monday()
    wait_until(10h)
    board = monday.board()
    for call in [
      monday.correcting("Rye", bake => { bake.needs.heat.coolest = 190 }),
      monday.correcting("Rye", bake => { bake.needs.bake_minutes = 40 }),
      monday.correcting("Rye", bake => { bake.needs.rise_minutes = 60 }),
    ] {
      expect refusal(monday.ann, call)
        == "Once a bake has a place, its heat, baking time and rise can't change."
    }

    call = monday.correcting_note("Rye", "Burn it.")
    for other in [monday.bo, monday.baker] {
      expect refusal(other, call) == "There's no such request."
    }

    expect anonymous().send(call) fails e and e.kind is :signed_out
    expect monday.board() == board
  })
}

test "a correction that gets past the form is still held to its limits" {
  play(() => {
    monday = usual_monday()
    (board, rye) = (monday.board(), monday.entry("Rye"))
    was = json.encode(rye.bake)
    for (part, wrong, answer) in [
      (`"tins":8`, `"tins":0`, "The hearth takes 1 to 12 tins."),
      (`"Rye"`, `" "`, "Say what you're bringing, in up to 60 characters."),
      (`"note":""`, "\"note\":\"{"n".repeat(301)}\"", "Keep the note to 300 characters."),
    ] {
      change = "\{\"was\":{was},\"now\":{was.replace(part, wrong)}}"
      reply =
        monday.ann.post("/_calls/requests/change", "\{\"id\":\"{rye.id}\",\"change\":{change}}")
      expect reply.status() == 400 and reply.body.contains(answer)
    }

    expect monday.board() == board
  })
}

test "if a correction and a move come at once, the move is refused or both are saved" {
  play(() => {
    monday = usual_monday()
    correct = monday.correcting_tins("Stew", 1)
    move = placing(monday.baker, monday.day, monday.entry("Stew").id, 270)
    simulate(only: [], () => {
      statuses = tasks.map_index(2, i => {
        if i == 0 {
          monday.ann.post_call(correct).status()
        } else {
          monday.baker.post_call(move).status()
        }
      })

      stew = monday.entry("Stew")
      expect statuses[0] == 200 and stew.bake.needs.tins == 1
      expect stew.status == :placed(if statuses[1] == 400 { 240 } else { 270 })
    })
  })
}
