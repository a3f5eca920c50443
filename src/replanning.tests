import tasks
import test_tabs { css }
import time
import server/scenarios { anonymous, wait }
import ../share/bake { Status }
import ./days
import ./helpers/accounts { invited, joined, signed_in }
import ./helpers/bakes { bread }
import ./helpers/dates { march }
import ./helpers/mondays { Bakery, busy_monday }
import ./helpers/server_calls {
  add_day, ask_for, calling_off, changing, my, placing, refusal, setup,
}
import ./main { play }
import ./requests
import ./yard

with scenarios

test "when the baker runs late, every bake moves with the heat" with test_tabs {
  play(() => {
    monday = busy_monday()
    tab = monday.open_board()
    tab.click("Change the day")
    tab.type("Your loaves are out at", "13:20")
    tab.type("A note for everyone", "The fire was slow.")
    tab.click("Save")
    expect tab.texts(css(".placed .when"))
      == ["1:50 PM to 2:35 PM", "2:35 PM to 2:55 PM", "5:20 PM to 7:50 PM"]

    bo = monday.bo.open_tab("/bakes")
    expect bo.texts(css(".steps strong")) == ["1:35 PM", "2:25 PM", "2:35 PM", "2:55 PM"]
    expect bo.has_text(css("main"), "The fire was slow.")
  })
}

test "a change that would spoil a placed bake is refused, and names it" {
  play(() => {
    Bakery { baker, day: monday, .. } = busy_monday()
    _ = baker.send(Server.days.add("UTC", march(1), setup("21:30", hours: 2)))
    for (change, why) in [
      (setup(start_heat: 230), "Rye would no longer fit. The oven would fall to 193 °C"),
      (setup(hours: 6), "Stew would no longer fit. It wouldn't be out by closing."),
      (setup("10:29"), "It's too late to shift Rye to that time."),
      (setup("13:31"), "You're already lending the oven at that time."),
    ] {
      expect refusal(baker, changing(baker, monday, change)).starts_with(why)
    }

    expect baker.send(Server.yard.board(monday)).setup == setup()
    expect refusal(baker, changing(baker, monday, setup("10:30", start_heat: 250, hours: 7))) == ""
  })
}

test "a change keeps the bakery's date and clock, and stops a placing from before it" {
  play(() => {
    baker = signed_in("baker")
    tuesday = baker.send(Server.days.add("America/Los_Angeles", march(2), setup("17:00")))
    early = placing(baker, tuesday, ask_for(joined("ann"), tuesday, bread()), 30)
    _ = baker.send(changing(baker, tuesday, setup("15:00")))
    expect baker.send(Server.yard.board(tuesday)).day.opening.at
      == time.parse("2027-03-02T23:00:00Z")
    expect baker.send(early) fails e and e.code == "changed_elsewhere"
  })
}

test "calling a day off declines all but the bakes that are out, and closes it" with test_tabs {
  play(() => {
    Bakery { baker, ann, day: monday, .. } = busy_monday()
    wait(5h + 20m)
    tab = baker.open_tab("/oven/{monday}")
    tab.click("Call off…")
    tab.click("The oven needs mending. Sorry!")
    tab.click("Call it off")
    expect tab.is_visible("This day is called off.") and not tab.is_visible("Change the day")
    expect tab.texts(css(".placed strong")) == ["Rye"]
    expect tab.texts(css(".closed small"))
      == ["6", "Declined", "Declined", "Declined", "Declined", "Declined", "Withdrawn"]

    expect anonymous().send(Server.days.upcoming()).is_empty()
    expect refusal(ann, Server.requests.ask(monday, bread()))
      == "That oven day has been called off."
    stew = ann.send(Server.requests.mine())[0]
    expect stew.status == :declined("The oven needs mending. Sorry!")
    expect refusal(baker, Server.yard.reopen(Seen.of(stew.version)))
      == "That oven day has been called off."

    // Its hours are free for another.
    _ = add_day(baker)
  })
}

test "a day isn't called off from a screen that hasn't seen its new time" {
  play(() => {
    baker = signed_in("baker")
    monday = add_day(baker)
    behind = calling_off(baker, monday)
    _ = baker.send(changing(baker, monday, setup("15:00")))
    expect baker.send(behind) fails e and e.code == "changed_elsewhere"
    expect anonymous().send(Server.days.upcoming()).size == 1
  })
}

test "if one baker cools the day just as another places a bake, only one of the two happens" {
  play(() => {
    (ann, baker, partner) = (joined("ann"), signed_in("baker"), invited("partner", :baker).0)
    monday = add_day(baker)
    rye = ask_for(ann, monday, bread())
    (place, cool) =
      (placing(baker, monday, rye, 30), changing(baker, monday, setup(start_heat: 230)))
    simulate(only: [], () => {
      statuses = tasks.map_index(2, i => {
        if i == 0 { baker.post_call(place).status() } else { partner.post_call(cool).status() }
      })

      after = my(ann, rye)
      expect statuses.all(status => status < 500)
      expect (statuses[0] < 300) == (after.status == :placed(30))
      expect (statuses[1] < 300) == (after.day.oven.start_heat == 230)
      expect (statuses[0] < 300) != (statuses[1] < 300)
    })
  })
}

test "a request that's sent just as its day is called off is refused or declined" {
  play(() => {
    (ann, baker) = (joined("ann"), signed_in("baker"))
    monday = add_day(baker)
    (ask, call_off) = (Server.requests.ask(monday, bread()), calling_off(baker, monday))
    simulate(only: [], () => {
      statuses = tasks.map_index(2, i => {
        if i == 0 { ann.post_call(ask).status() } else { baker.post_call(call_off).status() }
      })

      answers = ann.send(Server.requests.mine()).map(it => it.status)
      expect statuses[0] < 500 and statuses[1] < 300
      expect answers == if statuses[0] < 300 { [Status.declined("No wood.")] } else { [] }
    })
  })
}

test "a neighbor can't change a day or call it off" {
  play(() => {
    (ann, baker) = (joined("ann"), signed_in("baker"))
    monday = add_day(baker)
    expect ann.send(changing(baker, monday, setup("14:00"))) fails e and e.kind is :forbidden
    expect ann.send(calling_off(baker, monday)) fails e and e.kind is :forbidden
  })
}
