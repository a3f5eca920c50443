// Giving readings and taking them back.
import tasks
import server/scenarios { anonymous, checkpoint, kill, start }
import ../share/plan { needs }
import ./days { Setup }
import ./helpers/accounts { invited }
import ./helpers/bakes { bake_of }
import ./helpers/dates { wait_until }
import ./helpers/inboxes { mail_counts }
import ./helpers/mondays { Bakery, empty_monday, usual_monday }
import ./helpers/server_calls { calling_off, changing, refusal, setup, taking_back }
import ./main { play }
import ./requests

with scenarios

fn Bakery.readings(self) -> List<(Int, Int)> {
  @board().day.oven.readings.map(it => (Int(it.minute), Int(it.heat)))
}

test "a reading corrects the curve for everyone, changes no request and sends no mail" {
  play(() => {
    monday = usual_monday()
    wait_until(15h)
    (entries, since) = (monday.board().entries, checkpoint())
    monday.read_at(15h, 170)
    if each(false, true) {
      kill()
      start([])
    }

    oven = anonymous().send(Server.days.upcoming())[0].oven
    expect [60, 120, 180, 480].map(it => oven.heat_at(it)) == [225, 170, 148, 79]
    expect monday.board().entries == entries
    asking = Server.requests.ask(monday.day, bake_of("Scones", needs(1, 175, 200, 20)))

    expect refusal(monday.ann, asking).starts_with("The oven won't stay in that heat")

    monday.baker.send(taking_back(monday.baker, monday.day))
    expect monday.board().day.oven.heat_at(120) == 196 and monday.board().entries == entries
    expect refusal(monday.ann, asking) == ""
    expect mail_counts(since) == [0, 0]
  })
}

test "a reading replaces another of its minute, and the latest can be taken back repeatedly" {
  play(() => {
    monday = empty_monday()
    for (time, heat) in [(13h, 30), (14h, 155), (14h + 59s, 255), (20h + 59m, 350)] {
      monday.read_at(time, heat)
    }

    expect monday.readings() == [(0, 30), (60, 255), (479, 350)]
    behind = taking_back(monday.baker, monday.day)
    monday.baker.send(behind)
    expect monday.baker.send(behind) fails e and e.code == "changed_elsewhere"
    expect monday.readings() == [(0, 30), (60, 255)]
    for _ in 0..2 { monday.baker.send(taking_back(monday.baker, monday.day)) }
    expect refusal(monday.baker, behind) == "There's no reading to take back."
  })
}

test "readings are only given and taken back while the oven is open" {
  play(() => {
    monday = empty_monday()
    (time, is_called_off, why) = each(
      (12h + 59m + 50s, false, "The oven hasn't opened yet."),
      (21h, false, "That oven day is over."),
      (15h, true, "That oven day has been called off."),
    )

    calling = calling_off(monday.baker, monday.day)
    if time > 14h { monday.read_at(14h, 200) }
    if is_called_off { monday.baker.send(calling) }
    wait_until(time)
    before = monday.board()
    for call in [Server.readings.give(monday.day, 170), taking_back(monday.baker, monday.day)] {
      expect refusal(monday.baker, call) == why
    }

    expect monday.board() == before
  })
}

test "a reading has to be whole degrees from 30 to 350, and has to come from a baker" {
  play(() => {
    monday = empty_monday()
    monday.read_at(14h, 200)
    for (heat, why) in [("29", "from 30 to 350"), ("351", "from 30 to 350"), ("170.5", "whole")] {
      body = "\{\"day_id\":\"{monday.day}\",\"heat\":{heat}}"
      reply = monday.baker.post("/_calls/readings/give", body)
      expect reply.status() == 400 and reply.body.contains(why)
    }

    for call in [Server.readings.give(monday.day, 170), taking_back(monday.baker, monday.day)] {
      expect refusal(monday.ann, call) == "You don't have permission to do that."
      expect anonymous().send(call) fails e and e.kind is :signed_out
    }

    expect monday.readings() == [(60, 200)]
  })
}

test "while a day has readings, only its hours and its note can change" {
  play(() => {
    monday = usual_monday()
    monday.read_at(15h, 170)
    fixed = "This day has readings, so its time and starting heat can't change."
    for (change, why) in [
      (setup("13:15"), fixed),
      (setup(start_heat: 250), fixed),
      (Setup { ..setup(), note: "It's cooling fast." }, ""),
      (setup(hours: 9), ""),
      (
        setup(hours: 7),
        "Meringues would no longer fit. It wouldn't be out by closing. Move it or put it back to waiting first.",
      ),
    ] {
      expect refusal(monday.baker, changing(monday.baker, monday.day, change)) == why
    }

    expect monday.board().setup == setup(hours: 9) and monday.readings() == [(120, 170)]
  })
}

test "a bake that lost its heat when a reading was taken back stops a shift, but not new hours" {
  play(() => {
    monday = empty_monday()
    monday.read_at(15h, 170)
    monday.place(monday.bo, bake_of("Meringues", needs(4, 90, 120, 90)), 315)
    monday.baker.send(taking_back(monday.baker, monday.day))
    expect refusal(monday.baker, changing(monday.baker, monday.day, setup(hours: 9))) == ""
    expect refusal(monday.baker, changing(monday.baker, monday.day, setup("13:15")))
      .starts_with("Meringues would no longer fit. The oven would still be at 127 °C")
    expect refusal(monday.baker, changing(monday.baker, monday.day, setup(start_heat: 240))) == ""
  })
}

test "if two bakers take back the latest reading at once, only that one goes" {
  play(() => {
    monday = empty_monday()
    bakers = [copy monday.baker, invited("partner", :baker).0]
    for (time, heat) in [(14h, 200), (15h, 170)] { monday.read_at(time, heat) }
    call = taking_back(monday.baker, monday.day)
    simulate(only: [], () => {
      statuses = tasks.map_index(2, i => bakers[i].post_call(call).status())
      expect statuses.count(status => status < 300) == 1 and statuses.all(status => status < 500)
      expect monday.readings() == [(60, 200)]
    })
  })
}
