// A neighbor's screens, with the real server behind them.
import test_tabs { css, open_tab }
import server/scenarios { becomes_true, checkpoint, wait }
import ../share/bake { Bake }
import ../share/plan { needs }
import ./days
import ./helpers/accounts { join_by_form, joined, signed_in }
import ./helpers/bakes { bake_of, bread }
import ./helpers/dates { march }
import ./helpers/inboxes { newest_mail }
import ./helpers/screens { baking_field, dish_field, note_field, rise_field, tins_field }
import ./helpers/server_calls { add_day, ask_for, calling_off, my, placing, seen, setup }
import ./main { play }
import ./requests
import ./yard

with scenarios, test_tabs

test "a visitor fills in the form, joins, and finds it as they left it" {
  play(() => {
    baker = signed_in("baker")
    (_, saturday, tab) = (add_day(baker), add_day(baker, 6), open_tab("/"))
    tab.click(css(".days strong", text: "Saturday, Mar 6"))
    tab.type(dish_field, "Gran's plum pie")
    tab.click("Pie")
    tab.click("One tin more")
    tab.type("Hottest", "210")
    tab.type(note_field, "It drips.")
    tab.click("Sign in to ask")
    join_by_form(tab, "ann")
    expect tab.has_text(css(".alert"), "Gran's plum pie is filled in below, but isn't sent yet.")
    tab.click("Ask for room on Saturday, Mar 6")

    [asked] = signed_in("ann").send(Server.requests.mine()) else panic("there's one request")
    expect asked.day.id == saturday
    expect asked.bake
      == Bake { dish: "Gran's plum pie", needs: needs(3, 165, 210, 50), note: "It drips." }
  })
}

test "the form shows where the heat suits a bake" {
  play(() => {
    (_, tab) = (add_day(signed_in("baker")), open_tab("/"))
    expect tab.texts(css(".verdict")) == ["The heat suits it from 1:30 PM to 2:45 PM."]
    tab.click("Meringues")
    expect tab.texts(css(".verdict")) == ["The heat suits it from 6:45 PM to 8:45 PM."]
    expect tab.value("Coolest") == "90" and tab.value(dish_field) == "Meringues"
    tab.type(baking_field, "200")
    expect tab.texts(css(".verdict")) == ["The oven won't stay in that heat for so long."]
    expect tab.count(css(".lit")) == 0

    // It's 09:00, and 14:00 is the last time that bread can go in.
    tab.click("Bread")
    tab.type(rise_field, "300")
    expect tab.texts(css(".verdict")) == ["The heat suits it from 2:00 PM to 2:45 PM."]
    wait(2m)
    expect tab.texts(css(".verdict")) == ["The heat will be gone before this is ready."]
  })
}

test "the form keeps its day if another is added, and says so if its own is called off" {
  play(() => {
    baker = signed_in("baker")
    (saturday, tab) = (add_day(baker, 6), joined("ann").open_tab("/"))
    _ = add_day(baker, 2)
    expect becomes_true(5s, () => tab.count(css(".days .tile")) == 2)
    expect tab.is_visible("Ask for room on Saturday, Mar 6")
    baker.send(calling_off(baker, saturday))
    expect becomes_true(
      5s,
      () => tab.has_text(css("main"), "The day that this was for is no longer open"),
    )
  })
}

test "a mistake in the form is explained, and what was typed stays" {
  play(() => {
    (_, tab) = (add_day(signed_in("baker")), joined("ann").open_tab("/"))
    tab.type(tins_field, "13")
    tab.click("Ask for room on Monday, Mar 1")
    expect tab.is_visible("The hearth takes 1 to 12 tins.")
    tab.type(tins_field, "12")
    tab.type(rise_field, "600")
    tab.click("Ask for room on Monday, Mar 1")
    expect tab.has_text(css("form"), "That day's heat will be gone before this could be ready.")
    expect tab.value(rise_field) == "600"
  })
}

test "a request is made once, whatever the network does" {
  play(() => {
    (_, ann) = (add_day(signed_in("baker")), joined("ann"))
    tab = ann.open_tab("/")
    tab.set_network(each(:lost_request(1), :lost_reply(1), :repeat(5s)))
    tab.click("Ask for room on Monday, Mar 1")
    wait(45s)
    expect ann.send(Server.requests.mine()).size == 1 and tab.address() == "/bakes"
  })
}

test "a neighbor sees when to shape and when to arrive, as soon as the baker places or moves it" {
  play(() => {
    (ann, baker) = (joined("ann"), signed_in("baker"))
    (monday, tab) = (add_day(baker), ann.open_tab("/bakes"))
    expect tab.has_text(css("main"), "You have nothing coming up.")
    (rye, _) = (ask_for(ann, monday, bread()), ask_for(joined("bo"), monday, bread("Spelt")))
    expect becomes_true(5s, () => tab.texts(css(".request .badge")) == ["Waiting for the baker"])
    expect tab.texts(css(".needs")) == ["4 tins · 200–250 °C · bakes 45 min · rises 2 h"]

    baker.send(placing(baker, monday, rye, 30))
    expect becomes_true(5s, () => tab.is_visible("Has a place"))
    expect tab.texts(css(".steps strong")) == ["11:30 AM", "1:20 PM", "1:30 PM", "2:15 PM"]
    expect tab.texts(css(".steps .task")) == [
      "Shape the dough",
      "Arrive at the yard",
      "Into the oven, at 242 °C",
      "Out of the oven, at 218 °C",
    ]
    expect tab.texts(css(".countdown")) == ["Shape the dough in 2 h 30 min."]

    baker.send(placing(baker, monday, rye, 60))
    expect becomes_true(5s, () => tab.is_visible("12:00 PM"))
    tab.hide()
    wait(5h + 5m)
    tab.show()
    expect becomes_true(5s, () => tab.is_visible("It comes out in 40 min."))
    expect not tab.is_visible("Withdraw Rye")
  })
}

test "a slot that's given in the last minute for shaping tells the neighbor to shape now" {
  play(() => {
    (ann, baker) = (joined("ann"), signed_in("baker"))
    monday = add_day(baker)
    rye = ask_for(ann, monday, bread())
    wait(2h + 30m + 40s)
    baker.send(placing(baker, monday, rye, 30))
    tab = ann.open_tab("/bakes")
    expect tab.texts(css(".countdown")) == ["Shape the dough now."]
    expect tab.count(css(".steps .done")) == 0
  })
}

test "each step is counted down to, is due for its whole minute, and only then is done" {
  set_time_limit(2m)
  play(() => {
    (ann, baker, began) = (joined("ann"), signed_in("baker"), Clock.now().round_down(1m))
    (monday, rise) = (add_day(baker), each(0, 1, 9, 10, 11, 120))
    loaf = bake_of("Loaf", needs(1, 200, 250, 45, rise: rise))
    baker.send(placing(baker, monday, ask_for(ann, monday, loaf), 30))

    // These are minutes after 09:00, and it goes in at 13:30.
    var steps: List<(Int, Text)> = [
      (260, "Be at the yard"),
      (270, "It goes in the oven"),
      (315, "It comes out"),
    ]
    if rise > 0 { steps.push((270 - rise, "Shape the dough")) }
    tab = ann.open_tab("/bakes")
    for minute in Set.of(steps.flat_map(step => [step.0 - 1, step.0, step.0 + 1]).sorted()) {
      tab.hide()
      wait(began + 1m * minute + 50s - Clock.now())
      tab.show()
      wait(3s)
      ahead = steps.filter(step => step.0 >= minute)
      next = ahead.filter(step => ahead.all(other => step.0 <= other.0))
      expect tab.count(css(".steps .done")) == steps.size - ahead.size
      expect tab.count(css(".countdown")) == next.size
      for (due, words) in next {
        said: Text = if due == minute { "{words} now." } else { "{words} in " }
        expect tab.texts(css(".countdown")).any(text => text.starts_with(said))
      }
    }
  })
}

test "an overnight rise names its day, even as the clocks change, and a pie has no shaping" {
  play(() => {
    (ann, baker) = (joined("ann"), signed_in("baker"))
    sunday = baker.send(Server.days.add("Europe/Paris", march(28), setup()))
    for rise in [16 * 60, 0] {
      id = ask_for(ann, sunday, bake_of("Loaf", needs(1, 200, 250, 45, rise: rise)))

      baker.send(placing(baker, sunday, id, 30))
    }

    expect ann.open_tab("/bakes").texts(css(".steps strong"))
      == ["Saturday 8:30 PM", "1:20 PM", "1:30 PM", "2:15 PM", "1:20 PM", "1:30 PM", "2:15 PM"]
  })
}

test "on a day that runs past midnight, the page and the mail name the next day" {
  play(() => {
    (ann, baker, since) = (joined("ann"), signed_in("baker"), checkpoint())
    saturday = baker.send(Server.days.add("UTC", march(6), setup("23:00")))
    baker.send(placing(baker, saturday, ask_for(ann, saturday, bread()), 60))
    expect ann.open_tab("/bakes").texts(css(".steps strong"))
      == ["10:00 PM", "11:50 PM", "Sunday 12:00 AM", "Sunday 12:45 AM"]
    expect newest_mail("ann", since).lines()[3..5]
      == ["Arrive at the yard: Saturday 11:50 PM", "Into the oven: Sunday 12:00 AM"]
  })
}

test "a neighbor changes a request, reads why it's declined, asks again and withdraws" {
  play(() => {
    (ann, baker) = (joined("ann"), signed_in("baker"))
    monday = add_day(baker)
    (rye, tab) = (ask_for(ann, monday, bread()), ann.open_tab("/bakes"))
    tab.click("Change Rye")
    tab.click("One tin fewer")
    tab.click("Save changes")
    expect tab.address() == "/bakes" and my(ann, rye).bake == bread(tins: 3)

    baker.send(Server.yard.decline(seen(baker, monday, rye), "Try two tins."))
    expect becomes_true(5s, () => tab.is_visible("The baker says: “Try two tins.”"))
    wait(1s)
    tab.click("Ask again for Rye")
    tab.click("One tin fewer")
    tab.click("Ask for room on Monday, Mar 1")
    expect tab.texts(css(".request .badge")) == ["Declined", "Waiting for the baker"]
    expect ann.send(Server.requests.mine())[1].bake == bread(tins: 2)

    tab.click("Withdraw Rye")
    tab.click(css("dialog button", text: "Withdraw"))
    expect tab.texts(css(".earlier small")) == ["Monday, Mar 1 · You withdrew it"]
  })
}

test "once a day is over, its requests are listed as earlier ones" {
  play(() => {
    (ann, baker) = (joined("ann"), signed_in("baker"))
    monday = add_day(baker)
    baker.send(placing(baker, monday, ask_for(ann, monday, bread()), 45))
    _ = ask_for(ann, monday, bread("Spelt"))
    wait(12h)
    tab = ann.open_tab("/bakes")
    expect tab.count(css(".request")) == 0
    expect tab.texts(css(".earlier small")) == [
      "Monday, Mar 1 · The day passed without an answer",
      "Monday, Mar 1 · Its slot was 1:45 PM",
    ]
  })
}
