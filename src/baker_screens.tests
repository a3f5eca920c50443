// The baker's screens, with the real server behind them.
import calls { Edit, Seen }
import test_tabs { BrowserTab, css }
import server/scenarios { anonymous, becomes_true, wait }
import ../share/bake { Bake }
import ../share/plan { needs }
import ./account
import ./days { Setup }
import ./helpers/accounts { joined, signed_in }
import ./helpers/bakes { bake_of, bread }
import ./helpers/dates { march }
import ./helpers/mondays { busy_monday, empty_monday }
import ./helpers/screens { pick }
import ./helpers/server_calls {
  add_day, ask_for, changing, my, placing, refusal, seen, setup, withdraw_now,
}
import ./main { play }
import ./people
import ./requests
import ./yard

with scenarios, test_tabs

test "the baker adds a day, after a mistake" {
  play(() => {
    tab = signed_in("baker").open_tab("/oven")
    expect tab.has_text(css("main"), "No day is set.")
    tab.click("Add a day")
    tab.type("Date", "2027-02-27")
    tab.type("Your loaves are out at", "14:30")
    tab.type("Heat then, in °C", "220")
    tab.type("Hours to lend it", "2")
    expect tab.is_visible("By closing it should be down to 167 °C.")
    tab.click("Open it to the neighbors")
    expect tab.is_visible("The oven would have closed already.")
    tab.type("Date", "2027-03-06")
    tab.click("Open it to the neighbors")
    tab.visit("/oven")
    expect tab.texts(css(".day-link strong")) == ["Saturday, Mar 6"]
    expect tab.texts(css(".day-link .muted")) == ["2:30 PM to 4:30 PM, from 220 °C"]
  })
}

test "each day counts its own waiting and placed requests" {
  play(() => {
    (ann, baker) = (joined("ann"), signed_in("baker"))
    (tuesday, monday) = (add_day(baker, 2), add_day(baker))
    ids = List.filled_by(5, _ => ask_for(ann, monday, bread()))
    baker.send(placing(baker, monday, ids[0], 30))
    baker.send(Server.yard.decline(seen(baker, monday, ids[1]), "Sorry"))
    withdraw_now(ann, ids[2])
    _ = ask_for(ann, tuesday, bread())
    tab = baker.open_tab("/oven")
    expect tab.texts(css(".counts span")) == ["2 waiting", "1 placed", "1 waiting", "0 placed"]
    tab.close()

    wait(12h)
    expect baker.open_tab("/oven").texts(css(".counts span"))
      == ["1 waiting", "0 placed", "1 placed"]
  })
}

test "her list has the coming days, and then the last eight that are over" {
  play(() => {
    baker = signed_in("baker")
    for day in 1..=10 { _ = add_day(baker, day) }
    wait(24h * 9)
    expect signed_in("baker").open_tab("/oven").texts(css(".yard h2, .day-link strong")) == [
      "Wednesday, Mar 10", "Recent days", "Tuesday, Mar 9", "Monday, Mar 8", "Sunday, Mar 7",
      "Saturday, Mar 6", "Friday, Mar 5", "Thursday, Mar 4", "Wednesday, Mar 3", "Tuesday, Mar 2",
    ]
  })
}

fn style_of(tab: BrowserTab, dish: Str) -> Text {
  tab.attribute(css(".block[title^={dish}]"), "style") else ""
}

test "the board lists who is waiting in the order they asked, and draws what's placed" {
  set_time_limit(2m)
  play(() => {
    tab = busy_monday().open_board()
    expect tab.texts(css(".lists h2")) == ["Waiting 3", "Placed 3", "Declined or withdrawn 1"]
    expect tab.texts(css(".waiting strong")) == ["Spelt", "Pie", "Meringues"]
    expect tab.texts(css(".waiting .who")) == ["5 tins for bo", "11 tins for ann", "4 tins for bo"]
    expect tab.texts(css(".placed strong")) == ["Rye", "Buns", "Stew"]
    expect tab.texts(css(".placed .when"))
      == ["1:30 PM to 2:15 PM", "2:15 PM to 2:35 PM", "5:00 PM to 7:30 PM"]
    expect tab.count(css(".block")) == 3
    expect style_of(tab, "Rye") == "left: 6.25%; width: 9.375%; top: 0lh; height: 8lh;"
    expect style_of(tab, "Stew") == "left: 50%; width: 31.25%; top: 0lh; height: 2lh;"
  })
}

test "the board follows the afternoon, and says what comes out and goes in next" {
  play(() => {
    tab = busy_monday().open_board()
    expect tab.texts(css(".next-up h2")) == ["Next, at 1:30 PM, in 4 h 30 min"]
    tab.hide()
    wait(5h)
    tab.show()
    expect becomes_true(5s, () => tab.is_visible("Next, at 2:15 PM, in 15 min"))
    expect tab.texts(css(".chore"))
      == ["Take out Rye for ann, 8 tins", "Put in Buns for bo, 3 tins"]
    expect tab.texts(css(".heading p")) == ["1:00 PM to 9:00 PM · now about 225 °C, with 8 tins in"]
    expect tab.texts(css(".placed .badge")) == ["In the oven"]
    expect tab.attribute(css(".past"), "style") == "width: 12.5%;"

    // She may not look until a little after a bake is due out.
    tab.hide()
    wait(18m)
    tab.show()
    expect becomes_true(
      5s,
      () => tab.texts(css(".next-up h2")) == ["Due now", "Next, at 2:35 PM, in 17 min"],
    )
    expect tab.texts(css(".chore strong")) == ["Take out", "Put in", "Take out"]
    tab.hide()
    wait(7h)
    tab.show()
    expect becomes_true(5s, () => tab.is_visible("This day is over."))
    expect tab.texts(css(".placed .tile small")) == ["Done", "Done", "Done"]
  })
}

test "picking a request lights up where both heat and space suit it, and she places it there" {
  play(() => {
    tab = busy_monday().open_board()
    expect tab.count(css(".lit")) == 0
    pick(tab, "Pie")
    expect tab.texts(css(".fits"))
      == ["It fits from 1:00 PM to 1:25 PM and from 2:45 PM to 4:10 PM."]
    expect tab.texts(css(".times strong"))
      == ["1:00 PM", "2:45 PM", "3:00 PM", "3:15 PM", "3:30 PM", "3:45 PM"]
    expect tab.texts(css(".times small"))[0] == "260° → 245°"
    expect tab.count(css(".lit")) == 2 and tab.is_disabled("Tap a time")

    tab.click("3:00 PM")
    expect style_of(tab, "Pie").starts_with("left: 25%;")
    tab.click("Place at 3:00 PM")
    expect tab.texts(css(".placed strong")) == ["Rye", "Buns", "Pie", "Stew"]
    expect tab.is_visible("Pie goes in at 3:00 PM.") and tab.count(css(".lit")) == 0
  })
}

test "the lit stretch is drawn where the meringues fit, and tapping it chooses a time" {
  set_time_limit(2m)
  play(() => {
    tab = busy_monday().open_board()
    pick(tab, "Meringues")

    // That's from 18:45 to 20:45, of the eight hours from 13:00.
    expect tab.attribute(css(".lit"), "style") == "left: 71.875%; width: 25%;"
    expect tab.attribute(css(".glow"), "points")
      == "71.88,100 71.88,68.21 75.00,69.64 87.50,74.64 96.88,77.86 96.88,100"

    // The dashed lines are at 120 and 90 °C, on a plot that runs from 310 down to 30.
    band = tab.attribute(css(".band"), "style") else ""
    expect band.contains("top: 67.85") and band.contains("bottom: 21.42")

    width = tab.bounding_box(css(".chart")).width
    for (share, button) in [
      (0.5, "Tap a time"), (0.73, "Place at 6:45 PM"), (0.95, "Place at 7:15 PM"),
    ] {
      tab.point_at(css(".chart"), width * share, 100.0)
      tab.pointer_down()
      tab.pointer_up()
      expect tab.texts(css(".actions .primary")) == [button]
    }
  })
}

test "a request that doesn't fit says why, until she makes room" {
  play(() => {
    tab = busy_monday().open_board()
    expect tab.count(css(".waiting .badge")) == 1
    pick(tab, "Spelt")
    expect tab.texts(css(".decision .alert"))
      == ["There's only room for 4 tins while the heat suits it."]

    pick(tab, "Rye")
    tab.click("Back to waiting")
    tab.click("Put it back")
    pick(tab, "Spelt")
    expect tab.texts(css(".times strong")) == ["1:30 PM", "1:45 PM", "2:00 PM"]
    tab.hide()
    wait(3h + 1m)
    tab.show()
    expect becomes_true(
      5s,
      () => tab.is_visible("It's too late for this to be ready while the heat suits it."),
    )
  })
}

test "a full hearth and a cooler oven are each given as the reason that nothing lights up" {
  play(() => {
    (ann, baker) = (joined("ann"), signed_in("baker"))
    monday = add_day(baker)
    baker.send(
      placing(baker, monday, ask_for(ann, monday, bake_of("Hams", needs(12, 50, 350, 180))), 0)
    )
    _ = ask_for(ann, monday, bread())
    tab = baker.open_tab("/oven/{monday}")
    pick(tab, "Rye")
    expect tab.is_visible("The hearth is full while the heat suits it.")
    _ = baker.send(changing(baker, monday, setup(start_heat: 210)))
    expect becomes_true(
      5s,
      () => tab.is_visible("The oven won't stay in its heat for long enough."),
    )
  })
}

test "a waiting request doesn't stop her from shortening the day, and then doesn't fit" {
  play(() => {
    monday = empty_monday()
    _ = ask_for(monday.bo, monday.day, bake_of("Meringues", needs(4, 90, 120, 90)))
    expect refusal(monday.baker, changing(monday.baker, monday.day, setup(hours: 7))) == ""
    tab = monday.open_board()
    expect tab.texts(css(".waiting .badge")) == ["Doesn't fit"]
    pick(tab, "Meringues")
    expect tab.texts(css(".decision .alert"))
      == ["The oven won't stay in its heat for long enough."]
    expect monday.bo.open_tab("/bakes").texts(css(".request .badge")) == ["Waiting for the baker"]
  })
}

test "the baker declines only with a note, which she can tap, and can think again" {
  play(() => {
    tab = busy_monday().open_board()
    pick(tab, "Spelt")
    tab.click("Decline…")
    tab.click("Decline it")
    expect tab.is_visible("Write them a note of up to 300 characters.")
    tab.click("I could fit fewer tins. Please ask again.")
    tab.click("Decline it")
    expect signed_in("bo")
      .open_tab("/bakes")
      .has_text(css("main"), "“I could fit fewer tins. Please ask again.”")

    expect signed_in("ann").open_tab("/bakes").texts(css(".request h2")) == ["Rye", "Stew", "Pie"]

    pick(tab, "Spelt")
    tab.click("Reopen it")
    expect tab.texts(css(".waiting strong")) == ["Spelt", "Pie", "Meringues"]
    pick(tab, "Cake")
    expect tab.is_visible("bo has withdrawn it.") and tab.count(css(".actions")) == 0
  })
}

test "a move that's overtaken on a slow connection is refused, and the old slot stands" {
  play(() => {
    (ann, baker) = (joined("ann"), signed_in("baker"))
    monday = add_day(baker)
    (pie, tart) = (needs(12, 150, 260, 30), needs(1, 150, 260, 30))
    (pie_id, tart_id) =
      (ask_for(ann, monday, bake_of("Pie", pie)), ask_for(ann, monday, bake_of("Tart", tart)))
    baker.send(placing(baker, monday, pie_id, 0))
    tab = baker.open_tab("/oven/{monday}")
    pick(tab, "Pie")
    tab.click("3:00 PM")
    tab.set_network(:late_request(2s))
    tab.click("Move to 3:00 PM")
    baker.send(placing(baker, monday, tart_id, 135))

    why = "The hearth is too full for part of that time. Pie keeps its old slot."
    expect becomes_true(10s, () => tab.has_text(css("body"), why))
    expect tab.texts(css(".placed .when")) == ["1:00 PM to 1:30 PM", "3:15 PM to 3:45 PM"]
    expect tab.is_disabled("Tap a time") and my(ann, pie_id).status == :placed(0)
  })
}

test "the baker is stopped once if a request changes while she's looking at it" {
  play(() => {
    (ann, baker) = (joined("ann"), signed_in("baker"))
    monday = add_day(baker)
    (rye, tab) = (ask_for(ann, monday, bread()), baker.open_tab("/oven/{monday}"))
    pick(tab, "Rye")
    tab.click("1:45 PM")
    _ = ann.send(Server.requests.change(rye, Edit.of(bread(), bread(tins: 12))))
    wait(5s)
    tab.click("Place at 1:45 PM")
    expect tab.has_text(css("body"), "has changed since") and my(ann, rye).status is :waiting

    tab.set_network(:lost_reply(1))
    tab.click("Place at 1:45 PM")
    expect becomes_true(45s, () => tab.is_visible("Rye goes in at 1:45 PM."))
    expect my(ann, rye).status == :placed(45)
  })
}

test "two people called Ann are told apart by their addresses, which only the baker is sent" {
  play(() => {
    (baker, ann, stranger) = (signed_in("baker"), joined("ann"), joined("stranger"))
    monday = add_day(baker)
    for (neighbor, name) in [(ann, "ann"), (stranger, "stranger")] {
      _ = neighbor.send(Server.account.rename(Edit.of(name, "Ann")))
    }

    ids = [ann, stranger].map(neighbor => ask_for(neighbor, monday, bread("Bread")))
    for (id, minute) in [(ids[0], 30), (ids[1], 45)] {
      baker.send(placing(baker, monday, id, minute))
    }

    tab = baker.open_tab("/oven/{monday}")
    for (when, address) in [
      ("1:30 PM to 2:15 PM", "ann@example.com"),
      ("1:45 PM to 2:30 PM", "stranger@example.com"),
    ] {
      tab.click(css(".placed .when", text: when))
      expect tab.texts(css(".decision h2")) == ["Bread for Ann"]
      expect tab.texts(css(".decision .email")) == [address]
    }

    for outsider in [ann, stranger, anonymous()] {
      for reply in [
        outsider.post_call(Server.yard.board(monday)),
        outsider.post_call(Server.people.list()),
        outsider.post_call(Server.requests.mine()),
        outsider.post_call(Server.requests.one(ids[0])),
        outsider.post_call(Server.days.upcoming()),
        outsider.post_call(Server.account.me()),
      ] {
        expect not reply.body.contains("@example.com")
      }
    }
  })
}

test "every request that she picks shows its own neighbor's address, whatever has become of it" {
  play(() => {
    monday = busy_monday()
    monday.baker.send(Server.yard.decline(Seen.of(monday.entry("Spelt").version), "Full."))
    tab = monday.open_board()
    for (neighbor, address) in [(monday.ann, "ann@example.com"), (monday.bo, "bo@example.com")] {
      for request in neighbor.send(Server.requests.mine()) {
        pick(tab, request.bake.dish)
        expect tab.texts(css(".decision .email")) == [address]
      }
    }
  })
}

test "a slow save doesn't close the next request that she has picked" {
  play(() => {
    tab = busy_monday().open_board()
    pick(tab, "Pie")
    tab.click("3:00 PM")
    tab.set_network(:late_request(3s))
    tab.click("Place at 3:00 PM")
    pick(tab, "Meringues")
    wait(10s)
    expect tab.texts(css(".placed strong")).has("Pie")
    expect tab.texts(css(".decision h2")) == ["Meringues for bo"]
  })
}

test "on a phone nothing runs off the side, and the buttons suit a thumb" {
  set_time_limit(2m)
  play(() => {
    tab = busy_monday().open_board()
    tab.resize(360, 740)
    pick(tab, "Pie")
    tab.click("3:45 PM")
    expect not tab.overflows_horizontally(css("html"))
    for button in ["1:00 PM", "Place at 3:45 PM", "Decline…", "Close"] {
      box = tab.bounding_box(button)
      expect box.width >= 56.0 and box.height >= 56.0
    }

    for address in ["/", "/oven", "/bakes"] {
      tab.visit(address)
      expect not tab.overflows_horizontally(css("html"))
    }
  })
}

test "the hearth's labels are large and upright, and a narrow block has the list's number" {
  set_time_limit(2m)
  play(() => {
    tab = busy_monday().open_board()
    expect tab.texts(css(".placed .ticket")) == ["1", "2", "3"]
    for (width, names) in [(1280, "Rye Stew"), (800, "Rye Stew"), (360, "Stew")] {
      tab.resize(width, 800)
      expect tab.texts(css(".block .ticket")) == ["1", "2", "3"]
      expect tab.texts(css(".block .name")).join(" ") == names
      expect tab.bounding_boxes(css(".block .name")).all(box => box.width > box.height >= 18.0)
      expect tab.bounding_boxes(css(".block .ticket")).all(box => box.height >= 18.0)

      hours = tab.bounding_boxes(css(".hours span"))
      expect hours.size >= 5 and hours.all(box => box.width >= 30.0 and 18.0 <= box.height < 40.0)
      for i in 1..hours.size { expect not hours[i - 1].overlaps(hours[i]) }
    }
  })
}

test "at 1280 by 800, the curve and the hearth stay in view whichever lit time she taps" {
  set_time_limit(2m)
  play(() => {
    monday = if each(false, true) { busy_monday() } else { empty_monday() }
    (coolest, count) = each((149, 15), (50, 31))
    _ = ask_for(joined("cy"), monday.day, bake_of("Flan", needs(1, coolest, 260, 30)))
    tab = monday.open_board()
    tab.resize(1280, 800)
    pick(tab, "Flan")
    times = tab.texts(css(".times strong"))
    expect times.size == count
    for time in [times[0], times[count - 1], times[7]] {
      tab.click(time)
      wait(1s)
      (bar, chart) = (tab.bounding_box(css(".shell > header")), tab.bounding_box(css(".chart")))
      (panel, button) = (tab.bounding_box(css(".decision")), tab.bounding_box("Place at {time}"))
      expect bar.y + bar.height <= chart.y and chart.y + chart.height <= panel.y
      expect panel.y <= button.y and button.y + button.height <= min(panel.y + panel.height, 800.0)
    }
  })
}

test "with every text at its longest, no screen runs off the side at any width" {
  set_time_limit(3m)
  play(() => {
    (baker, note) = (signed_in("baker"), "W".repeat(300))
    _ = baker.send(Server.account.rename(Edit.of("The baker", "W".repeat(100))))
    monday = baker.send(Server.days.add("UTC", march(1), Setup { ..setup(), note }))
    ids = List.filled_by(4, _ => ask_for(baker, monday, Bake { ..bread("W".repeat(60)), note }))
    baker.send(placing(baker, monday, ids[0], 30))
    baker.send(Server.yard.decline(seen(baker, monday, ids[1]), note))
    withdraw_now(baker, ids[2])
    tab = baker.open_tab("/")
    var too_wide = List<Text>()
    for address in [
      "/",
      "/bakes",
      "/bakes/{ids[3]}",
      "/oven",
      "/oven/{monday}",
      "/people",
      "/account",
    ] {
      tab.visit(address)
      for width in [360, 800, 1280] {
        tab.resize(width, 740)
        if tab.overflows_horizontally(css("html")) { too_wide.push("{address} at {width}") }
      }
    }

    expect too_wide == []
  })
}

test "a long address, a warning about a long name and the question on disabling all fit a phone" {
  set_time_limit(2m)
  play(() => {
    (baker, mailbox) = (signed_in("baker"), "w".repeat(64))
    (neighbor, monday) = (joined(mailbox), add_day(baker))
    baker.send(placing(baker, monday, ask_for(neighbor, monday, bread("W".repeat(60))), 30))
    wait(3h)
    tab = baker.open_tab("/oven/{monday}")
    tab.resize(360, 740)
    pick(tab, "W".repeat(60))
    tab.click("2:00 PM")
    expect tab.count(css(".caution")) == 1
    expect not tab.overflows_horizontally(css("html"))
      and not tab.overflows_horizontally(css(".decision"))
    tab.visit("/people")
    tab.click("Disable {mailbox}@example.com")
    expect not tab.overflows_horizontally(css("dialog"))
  })
}

test "a neighbor who opens the board's address is shown nothing of it" {
  play(() => {
    monday = busy_monday()
    tab = monday.bo.open_tab("/oven/{monday.day}")
    expect tab.texts(css("main h1")) == ["You don't have permission to do that."]
    expect not tab.has_text(css("body"), "Rye") and not tab.is_visible("Oven days")
  })
}
