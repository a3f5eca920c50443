import test_tabs { css, open_blank_tab, open_tab }
import server/scenarios { anonymous, wait }
import ./helpers/accounts { joined, signed_in }
import ./helpers/dates { march }
import ./helpers/server_calls { add_day, refusal, setup }
import ./main { play }

with scenarios

test "a visitor sees the coming days, soonest first, until each has closed" with test_tabs {
  play(() => {
    (baker, tab) = (signed_in("baker"), open_tab("/"))
    expect tab.has_text(css("main"), "hasn't set her next oven day")
    _ = (add_day(baker, 6), add_day(baker, 1))
    tab.reload()
    expect tab.texts(css(".days strong")) == ["Monday, Mar 1", "Saturday, Mar 6"]
    expect tab.texts(css(".days small")) == ["1:00 PM to 9:00 PM", "1:00 PM to 9:00 PM"]
    tab.close()
    wait(11h + 58m)
    expect anonymous().send(Server.days.upcoming()).size == 2
    wait(2m)
    expect anonymous().send(Server.days.upcoming()).size == 1
  })
}

test "the curve shows the chosen day's heat by the bakery's clock, wherever the visitor is"
    with test_tabs {
  play(() => {
    (baker, tab) = (signed_in("baker"), open_blank_tab())
    _ = (
      add_day(baker),
      baker.send(Server.days.add("Europe/Paris", march(2), setup("15:30", 220, 2))),
    )
    tab.set_time_zone("Asia/Tokyo")
    tab.visit("/")
    tab.click(css(".days strong", text: "Tuesday, Mar 2"))
    expect tab.texts(css(".degrees")) == ["220°", "191°", "167°"]
    expect tab.texts(css(".hours span")) == ["3:30 PM", "4:30 PM", "5:30 PM"]

    // The plot runs from 270 °C down to 30.
    expect tab.attribute(css(".plot polyline"), "points") == "0.00,20.83 50.00,32.92 100.00,42.92"
  })
}

test "a day opens by the bakery's clock" {
  play(() => {
    _ = signed_in("baker").send(Server.days.add("Europe/Paris", march(28), setup()))
    expect anonymous().send(Server.days.upcoming())[0].opening.at
      == time.parse("2027-03-28T11:00:00Z")
  })
}

test "a day is refused if it's over, far off, or overlaps another" {
  play(() => {
    baker = signed_in("baker")
    _ = add_day(baker)
    expect refusal(baker, Server.days.add("UTC", march(1), setup("06:00", hours: 3)))
      == "The oven would have closed already."
    expect refusal(
      baker,
      Server.days.add("UTC", time.Date { year: 2072, month: 3, day: 1 }, setup()),
    ) == "Choose a date within the next year."
    expect refusal(baker, Server.days.add("Mars/Olympus", march(2), setup()))
      == "Your device's time zone isn't known here."
    for opens in ["11:01", "15:00", "20:59"] {
      expect refusal(baker, Server.days.add("UTC", march(1), setup(opens, hours: 2)))
        == "You're already lending the oven at that time."
    }

    for opens in ["11:00", "21:00"] {
      expect refusal(baker, Server.days.add("UTC", march(1), setup(opens, hours: 2))) == ""
    }
  })
}

test "only the baker adds a day" {
  play(() => {
    adding = Server.days.add("UTC", march(2), setup())
    expect refusal(joined("ann"), adding) == "You don't have permission to do that."
    expect anonymous().send(adding) fails e and e.kind is :signed_out
  })
}

test "a day can be added up to a year ahead, and no further" {
  play(() => {
    baker = signed_in("baker")
    (leap_day, next) =
      (time.Date { year: 2028, month: 2, day: 29 }, time.Date { year: 2028, month: 3, day: 1 })
    expect refusal(baker, Server.days.add("UTC", leap_day, setup())) == ""
    expect refusal(baker, Server.days.add("UTC", next, setup()))
      == "Choose a date within the next year."
  })
}

test "an opening that the clocks skip is put forward, and one that comes twice is the first"
    with test_tabs {
  play(() => {
    baker = signed_in("baker")
    for date in [march(28), time.Date { year: 2027, month: 10, day: 31 }] {
      _ = baker.send(Server.days.add("Europe/Paris", date, setup("02:30")))
    }

    expect open_tab("/").texts(css(".days small")) == ["3:30 AM to 11:30 AM", "2:30 AM to 9:30 AM"]
  })
}
