import calls { Edit, ExportCall }
import tasks
import test_tabs { BrowserTab, css }
import server/scenarios { TestClient, anonymous, becomes_true, kill, start, wait }
import ../share/plan { Needs, needs }
import ./account { joined, signed_in }
import ./days { add_day, refusal }
import ./main { play }
import ./people { invited }
import ./requests { ask_for, bread, my, withdraw_now }

with scenarios

// The request as the baker's screen would show it now.
pub fn seen(baker: TestClient, day_id: Str, id: Str) -> Seen<Version> {
  entries = baker.send(Server.yard.board(day_id)).entries
  Seen.of((entries.first_where(entry => entry.id == id) else panic("it isn't listed")).version)
}

pub fn placing(baker: TestClient, day_id: Str, id: Str, minute: Int) -> ExportCall<()> {
  Server.yard.place(seen(baker, day_id, id), minute)
}

test "the baker places, moves, declines and reopens a request" {
  play(() => {
    (ann, baker) = (joined("ann"), signed_in("baker"))
    monday = add_day(baker)
    rye = ask_for(ann, monday, bread(tins: 12))
    for minute in [30, 45] {
      baker.send(placing(baker, monday, rye, minute))
      expect my(ann, rye).status == :placed(minute)
    }

    baker.send(Server.yard.decline(seen(baker, monday, rye), "Too many tins."))
    expect my(ann, rye).status == :declined("Too many tins.")
    expect refusal(baker, placing(baker, monday, rye, 30)).ends_with("Reopen it first.")
    baker.send(Server.yard.reopen(seen(baker, monday, rye)))
    expect my(ann, rye).status is :waiting
  })
}

test "a refused move says why, and leaves the old slot standing" {
  play(() => {
    (ann, baker) = (joined("ann"), signed_in("baker"))
    monday = add_day(baker)
    (rye, spelt) = (ask_for(ann, monday, bread()), ask_for(ann, monday, bread("Spelt", tins: 9)))
    baker.send(placing(baker, monday, rye, 30))
    expect refusal(baker, placing(baker, monday, spelt, 60))
      == "The hearth is too full for part of that time. Spelt is still waiting."

    for (minute, why) in [
      (15, "The oven would still be at 251 °C, which is too hot."),
      (75, "The oven would fall to 196 °C, which is too cool."),
      (450, "It wouldn't be out by closing."),
      (50, "Bakes go in every quarter of an hour."),
    ] {
      expect refusal(baker, placing(baker, monday, rye, minute)) == "{why} Rye keeps its old slot."
      expect my(ann, rye).status == :placed(30)
    }
  })
}

test "withdrawing or declining a bake frees its space, and days don't share any" {
  play(() => {
    (ann, baker) = (joined("ann"), signed_in("baker"))
    (monday, tuesday) = (add_day(baker), add_day(baker, 2))
    baker.send(placing(baker, tuesday, ask_for(ann, tuesday, bread(tins: 12)), 30))
    ids = ["A", "B", "C"].map(dish => ask_for(ann, monday, bread(dish, tins: 12)))
    baker.send(placing(baker, monday, ids[0], 30))
    withdraw_now(ann, ids[0])
    baker.send(placing(baker, monday, ids[1], 30))
    baker.send(Server.yard.decline(seen(baker, monday, ids[1]), "Sorry"))
    baker.send(placing(baker, monday, ids[2], 30))
  })
}

test "time closes off slots, then withdrawals, and then the day" {
  play(() => {
    (ann, baker) = (joined("ann"), signed_in("baker"))
    monday = add_day(baker)
    rye = ask_for(ann, monday, bread())
    wait(2h + 31m)
    expect refusal(baker, placing(baker, monday, rye, 30)).starts_with("That's too soon")
    baker.send(placing(baker, monday, rye, 45))
    wait(2h + 15m)
    expect withdraw_now(ann, rye) fails e
      and e.message.starts_with("Its time in the oven has come.")
    expect refusal(baker, placing(baker, monday, rye, 30)).starts_with("That time has passed.")

    // Ann is a few minutes late with her risen dough.
    baker.send(placing(baker, monday, rye, 60))
    wait(8h)
    expect refusal(baker, Server.yard.reopen(seen(baker, monday, rye))) == "That oven day is over."
  })
}

test "nothing is decided from a screen that's behind" {
  play(() => {
    (ann, baker) = (joined("ann"), signed_in("baker"))
    monday = add_day(baker)
    rye = ask_for(ann, monday, bread())
    behind = seen(baker, monday, rye)
    _ = ann.send(Server.requests.change(rye, Edit.of(bread(), bread(tins: 12))))
    for call in [
      Server.yard.place(behind, 30),
      Server.yard.decline(behind, "No"),
      Server.yard.reopen(behind),
    ] {
      expect baker.send(call) fails e and e.code == "changed_elsewhere"
    }

    late = placing(baker, monday, rye, 30)
    withdraw_now(ann, rye)
    expect refusal(baker, late) == "They've withdrawn that request."
  })
}

test "a neighbor can't see the board, or decide even their own request" {
  play(() => {
    (ann, monday) = (joined("ann"), add_day(signed_in("baker")))
    own = Seen.of(my(ann, ask_for(ann, monday, bread())).version)
    expect ann.send(Server.yard.calendar()) fails e and e.kind is :forbidden
    expect ann.send(Server.yard.board(monday)) fails e and e.kind is :forbidden
    for call in [
      Server.yard.place(own, 30),
      Server.yard.decline(own, "No"),
      Server.yard.reopen(own),
    ] {
      expect ann.send(call) fails e and e.kind is :forbidden
      expect anonymous().send(call) fails e and e.kind is :signed_out
    }
  })
}

test "two bakers place five bakes of four tins at once, and just three get in" {
  play(() => {
    (ann, bakers) = (joined("ann"), [signed_in("baker"), invited("partner", :baker).0])
    monday = add_day(bakers[0])
    ids = List.filled_by(5, _ => ask_for(ann, monday, bread()))
    moves = ids.map(id => placing(bakers[0], monday, id, 30))
    simulate(only: [], () => {
      statuses = tasks.map_index(5, i => bakers[i % 2].post_call(moves[i]).status())
      expect statuses.count(status => status < 300) == 3 and statuses.all(status => status < 500)
      expect ann.send(Server.requests.mine()).count(it => it.status == :placed(30)) == 3
    })
  })
}

test "if a neighbor adds tins just as the baker places them, only one of the two happens" {
  play(() => {
    (ann, baker) = (joined("ann"), signed_in("baker"))
    monday = add_day(baker)
    rye = ask_for(ann, monday, bread())
    (place, grow) = (
      placing(baker, monday, rye, 30),
      Server.requests.change(rye, Edit.of(bread(), bread(tins: 12))),
    )
    simulate(only: [], () => {
      _ = tasks.map_index(2, i => if i == 0 { baker.post_call(place) } else { ann.post_call(grow) })
      after = my(ann, rye)
      expect (after.status == :placed(30)) != (after.bake.needs.tins == 12)
    })
  })
}

test "a move is all or nothing if the server crashes or its disk fails, and it outlasts a restart" {
  play(() => {
    (ann, baker) = (joined("ann"), signed_in("baker"))
    monday = add_day(baker)
    rye = ask_for(ann, monday, bread())
    baker.send(placing(baker, monday, rye, 30))
    (same_call, move) =
      (baker.with_header("idempotency-key", "k1"), placing(baker, monday, rye, 60))
    _ = simulate(() => same_call.post_call(move))
    expect my(ann, rye).status is :placed(30 | 60)
    same_call.send(move)
    kill()
    start([])
    expect my(ann, rye).status == :placed(60)
  })
}

// ## Through the page

test "the baker adds a day, after a mistake" with test_tabs {
  play(() => {
    tab = signed_in("baker").open_tab("/oven")
    expect tab.has_text(css("main"), "No day is set.")
    tab.click("Add a day")
    tab.type("Date", "2027-02-27")
    tab.type("Your loaves are out at", "14:30")
    tab.type("Heat then, in °C", "220")
    tab.type("Hours to lend it", "2")
    expect tab.is_visible("By closing it should be down to 167 °C.")
    tab.click("Open it to the neighbors")
    expect tab.is_visible("The oven would have closed already.")
    tab.type("Date", "2027-03-06")
    tab.click("Open it to the neighbors")
    tab.visit("/oven")
    expect tab.texts(css(".day-link strong")) == ["Saturday, Mar 6"]
    expect tab.texts(css(".day-link .muted")) == ["2:30 PM to 4:30 PM, from 220 °C"]
  })
}

test "each day counts its own waiting and placed requests" with test_tabs {
  play(() => {
    (ann, baker) = (joined("ann"), signed_in("baker"))
    (tuesday, monday) = (add_day(baker, 2), add_day(baker))
    ids = List.filled_by(5, _ => ask_for(ann, monday, bread()))
    baker.send(placing(baker, monday, ids[0], 30))
    baker.send(Server.yard.decline(seen(baker, monday, ids[1]), "Sorry"))
    withdraw_now(ann, ids[2])
    _ = ask_for(ann, tuesday, bread())
    tab = baker.open_tab("/oven")
    expect tab.texts(css(".counts span")) == ["2 waiting", "1 placed", "1 waiting", "0 placed"]
    tab.close()

    wait(12h)
    expect baker.open_tab("/oven").texts(css(".counts span"))
      == ["1 waiting", "0 placed", "1 placed"]
  })
}

fn bake(dish: Str, wanted: Needs) -> Bake { Bake { dish, needs: wanted, note: "" } }

// Monday's hearth has Rye from 13:30 to 14:15, Buns from 14:15 to 14:35, and Stew from 17:00 to
// 19:30. Spelt, Pie and Meringues are waiting, and a cake has been withdrawn.
pub fn busy_monday(baker: TestClient) -> Text {
  (monday, ann, bo) = (add_day(baker), joined("Ann"), joined("Bo"))
  stew = ask_for(ann, monday, bake("Stew", needs(2, 100, 165, 150)))
  _ = ask_for(bo, monday, bread("Spelt", tins: 5))
  rye = ask_for(ann, monday, bread("Rye", tins: 8))
  buns = ask_for(bo, monday, bake("Buns", needs(3, 180, 220, 20, rise: 60)))
  _ = ask_for(ann, monday, bake("Pie", needs(11, 165, 260, 25)))
  _ = ask_for(bo, monday, bake("Meringues", needs(4, 90, 120, 90)))
  for (id, minute) in [(stew, 240), (rye, 30), (buns, 75)] {
    baker.send(placing(baker, monday, id, minute))
  }

  withdraw_now(bo, ask_for(bo, monday, bread("Cake")))
  monday
}

fn open_busy_monday() -> BrowserTab {
  baker = signed_in("baker")
  baker.open_tab("/oven/{busy_monday(baker)}")
}

fn style_of(tab: BrowserTab, dish: Str) -> Text {
  tab.attribute(css(".block", text: dish), "style") else ""
}

test "the board lists who is waiting in the order they asked, and draws what's placed"
    with test_tabs {
  play(() => {
    tab = open_busy_monday()
    expect tab.texts(css(".lists h2")) == ["Waiting 3", "Placed 3", "Declined or withdrawn 1"]
    expect tab.texts(css(".waiting strong")) == ["Spelt", "Pie", "Meringues"]
    expect tab.texts(css(".waiting .who")) == ["5 tins for Bo", "11 tins for Ann", "4 tins for Bo"]
    expect tab.texts(css(".placed strong")) == ["Rye", "Buns", "Stew"]
    expect tab.texts(css(".placed .when"))
      == ["1:30 PM to 2:15 PM", "2:15 PM to 2:35 PM", "5:00 PM to 7:30 PM"]
    expect tab.count(css(".block")) == 3
    expect style_of(tab, "Rye") == "left: 6.25%; width: 9.375%; top: 0lh; height: 8lh;"
    expect style_of(tab, "Stew") == "left: 50%; width: 31.25%; top: 0lh; height: 2lh;"
  })
}

test "the board follows the afternoon, and says what comes out and goes in next" with test_tabs {
  play(() => {
    tab = open_busy_monday()
    expect tab.texts(css(".next-up h2")) == ["Next, at 1:30 PM, in 4 h 30 min"]
    tab.hide()
    wait(5h)
    tab.show()
    expect becomes_true(5s, () => tab.is_visible("Next, at 2:15 PM, in 15 min"))
    expect tab.texts(css(".chore"))
      == ["Take out Rye for Ann, 8 tins", "Put in Buns for Bo, 3 tins"]
    expect tab.texts(css(".heading p")) == ["1:00 PM to 9:00 PM · now about 225 °C, with 8 tins in"]
    expect tab.texts(css(".placed .badge")) == ["In the oven"]
    expect tab.attribute(css(".past"), "style") == "width: 12.5%;"

    // She may not look until a little after a bake is due out.
    tab.hide()
    wait(18m)
    tab.show()
    expect becomes_true(
      5s,
      () => tab.texts(css(".next-up h2")) == ["Due now", "Next, at 2:35 PM, in 17 min"],
    )
    expect tab.texts(css(".chore strong")) == ["Take out", "Put in", "Take out"]
    tab.hide()
    wait(7h)
    tab.show()
    expect becomes_true(5s, () => tab.is_visible("This day is over."))
    expect tab.texts(css(".placed .tile small")) == ["Done", "Done", "Done"]
  })
}

fn pick(tab: BrowserTab, dish: Str) { tab.click(css(".lists strong", text: dish)) }

test "picking a request lights up where both heat and space suit it, and she places it there"
    with test_tabs {
  play(() => {
    tab = open_busy_monday()
    expect tab.count(css(".lit")) == 0
    pick(tab, "Pie")
    expect tab.texts(css(".fits"))
      == ["It fits from 1:00 PM to 1:25 PM and from 2:45 PM to 4:10 PM."]
    expect tab.texts(css(".times strong"))
      == ["1:00 PM", "2:45 PM", "3:00 PM", "3:15 PM", "3:30 PM", "3:45 PM"]
    expect tab.texts(css(".times small"))[0] == "260° → 245°"
    expect tab.count(css(".lit")) == 2 and tab.is_disabled("Tap a time")

    tab.click("3:00 PM")
    expect style_of(tab, "Pie").starts_with("left: 25%;")
    tab.click("Place at 3:00 PM")
    expect tab.texts(css(".placed strong")) == ["Rye", "Buns", "Pie", "Stew"]
    expect tab.is_visible("Pie goes in at 3:00 PM.") and tab.count(css(".lit")) == 0
  })
}

test "the lit stretch is drawn where the meringues fit, and tapping it chooses a time"
    with test_tabs {
  play(() => {
    tab = open_busy_monday()
    pick(tab, "Meringues")

    // That's from 18:45 to 20:45, of the eight hours from 13:00.
    expect tab.attribute(css(".lit"), "style") == "left: 71.875%; width: 25%;"
    width = tab.bounding_box(css(".chart")).width
    for (share, button) in [
      (0.5, "Tap a time"), (0.73, "Place at 6:45 PM"), (0.95, "Place at 7:15 PM"),
    ] {
      tab.point_at(css(".chart"), width * share, 100.0)
      tab.pointer_down()
      tab.pointer_up()
      expect tab.texts(css(".actions .primary")) == [button]
    }
  })
}

test "a request that doesn't fit says why, until she makes room" with test_tabs {
  play(() => {
    tab = open_busy_monday()
    expect tab.count(css(".waiting .badge")) == 1
    pick(tab, "Spelt")
    expect tab.texts(css(".decision .alert"))
      == ["There's only room for 4 tins while the heat suits it."]

    pick(tab, "Rye")
    tab.click("Back to waiting")
    tab.click("Put it back")
    pick(tab, "Spelt")
    expect tab.texts(css(".times strong")) == ["1:30 PM", "1:45 PM", "2:00 PM"]
    tab.hide()
    wait(3h + 1m)
    tab.show()
    expect becomes_true(
      5s,
      () => tab.is_visible("It's too late for this to be ready while the heat suits it."),
    )
  })
}

test "the baker declines only with a note, which she can tap, and can think again" with test_tabs {
  play(() => {
    tab = open_busy_monday()
    pick(tab, "Spelt")
    tab.click("Decline…")
    tab.click("Decline it")
    expect tab.is_visible("Write them a note of up to 300 characters.")
    tab.click("I could fit fewer tins. Please ask again.")
    tab.click("Decline it")
    expect signed_in("Bo")
      .open_tab("/bakes")
      .has_text(css("main"), "“I could fit fewer tins. Please ask again.”")

    expect signed_in("Ann").open_tab("/bakes").texts(css(".request h2")) == ["Rye", "Stew", "Pie"]

    pick(tab, "Spelt")
    tab.click("Reopen it")
    expect tab.texts(css(".waiting strong")) == ["Spelt", "Pie", "Meringues"]
    pick(tab, "Cake")
    expect tab.is_visible("Bo has withdrawn it.") and tab.count(css(".actions")) == 0
  })
}

test "a move that's overtaken on a slow connection is refused, and the old slot stands"
    with test_tabs {
  play(() => {
    (ann, baker) = (joined("ann"), signed_in("baker"))
    monday = add_day(baker)
    (pie, tart) = (needs(12, 150, 260, 30), needs(1, 150, 260, 30))
    (pie_id, tart_id) =
      (ask_for(ann, monday, bake("Pie", pie)), ask_for(ann, monday, bake("Tart", tart)))
    baker.send(placing(baker, monday, pie_id, 0))
    tab = baker.open_tab("/oven/{monday}")
    pick(tab, "Pie")
    tab.click("3:00 PM")
    tab.set_network(:late_request(2s))
    tab.click("Move to 3:00 PM")
    baker.send(placing(baker, monday, tart_id, 135))

    why = "The hearth is too full for part of that time. Pie keeps its old slot."
    expect becomes_true(10s, () => tab.has_text(css("body"), why))
    expect tab.texts(css(".placed .when")) == ["1:00 PM to 1:30 PM", "3:15 PM to 3:45 PM"]
    expect tab.is_disabled("Tap a time") and my(ann, pie_id).status == :placed(0)
  })
}

test "the baker is stopped once if a request changes while she's looking at it" with test_tabs {
  play(() => {
    (ann, baker) = (joined("ann"), signed_in("baker"))
    monday = add_day(baker)
    (rye, tab) = (ask_for(ann, monday, bread()), baker.open_tab("/oven/{monday}"))
    pick(tab, "Rye")
    tab.click("1:45 PM")
    _ = ann.send(Server.requests.change(rye, Edit.of(bread(), bread(tins: 12))))
    wait(5s)
    tab.click("Place at 1:45 PM")
    expect tab.has_text(css("body"), "has changed since") and my(ann, rye).status is :waiting

    tab.set_network(:lost_reply(1))
    tab.click("Place at 1:45 PM")
    expect becomes_true(45s, () => tab.is_visible("Rye goes in at 1:45 PM."))
    expect my(ann, rye).status == :placed(45)
  })
}
