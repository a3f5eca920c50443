import calls { ExportCall }
import test_tabs { css, open_blank_tab, open_tab }
import server/scenarios { TestClient, anonymous, wait }
import ./account { joined, signed_in }
import ./main { play }

with scenarios

// A scene starts on Monday, March 1, 2027, just after 09:00 UTC.
pub fn march(day: Int) -> time.Date { time.Date.of(2027, 3, day) else panic("no such date") }

pub fn setup(opens: Str = "13:00", start_heat: Int = 260, hours: Int = 8) -> Setup {
  Setup {
    opens: time.TimeOfDay.parse(opens) else panic("no such time"),
    oven: Firing { start_heat, hours },
    note: "",
  }
}

// Adds a day in March that runs from 13:00 to 21:00, and returns its id.
pub fn add_day(baker: TestClient, day: Int = 1) -> Text {
  baker.send(Server.days.add("UTC", march(day), setup()))
}

// Returns the words in which the call is refused, or "" if it works.
pub fn refusal<T: Owned>(client: TestClient, call: ExportCall<T>) -> Text {
  _ = client.send(call) catch error { return copy error.message }
  ""
}

test "a visitor sees the coming days, soonest first, until each has closed" with test_tabs {
  play(() => {
    (baker, tab) = (signed_in("baker"), open_tab("/"))
    expect tab.has_text(css("main"), "hasn't set her next oven day")
    _ = (add_day(baker, 6), add_day(baker, 1))
    tab.reload()
    expect tab.texts(css(".days strong")) == ["Monday, Mar 1", "Saturday, Mar 6"]
    expect tab.texts(css(".days small")) == ["1:00 PM to 9:00 PM", "1:00 PM to 9:00 PM"]
    tab.close()
    wait(11h + 58m)
    expect anonymous().send(Server.days.upcoming()).size == 2
    wait(2m)
    expect anonymous().send(Server.days.upcoming()).size == 1
  })
}

test "the curve shows the chosen day's heat by the bakery's clock, wherever the visitor is"
    with test_tabs {
  play(() => {
    (baker, tab) = (signed_in("baker"), open_blank_tab())
    _ = (
      add_day(baker),
      baker.send(Server.days.add("Europe/Paris", march(2), setup("15:30", 220, 2))),
    )
    tab.set_time_zone("Asia/Tokyo")
    tab.visit("/")
    tab.click(css(".days strong", text: "Tuesday, Mar 2"))
    expect tab.texts(css(".degrees")) == ["220°", "191°", "167°"]
    expect tab.texts(css(".hours span")) == ["3:30 PM", "4:30 PM", "5:30 PM"]

    // The plot runs from 270 °C down to 30.
    expect tab.attribute(css(".plot polyline"), "points") == "0.00,20.83 50.00,32.92 100.00,42.92"
  })
}

test "a day opens by the bakery's clock" {
  play(() => {
    _ = signed_in("baker").send(Server.days.add("Europe/Paris", march(28), setup()))
    expect anonymous().send(Server.days.upcoming())[0].opening.at
      == time.parse("2027-03-28T11:00:00Z")
  })
}

test "a day is refused if it's over, far off, or overlaps another" {
  play(() => {
    baker = signed_in("baker")
    _ = add_day(baker)
    expect refusal(baker, Server.days.add("UTC", march(1), setup("06:00", hours: 3)))
      == "The oven would have closed already."
    expect refusal(
      baker,
      Server.days.add("UTC", time.Date { year: 2072, month: 3, day: 1 }, setup()),
    ) == "Choose a date within the next year."
    expect refusal(baker, Server.days.add("Mars/Olympus", march(2), setup()))
      == "Your device's time zone isn't known here."
    for opens in ["11:01", "15:00", "20:59"] {
      expect refusal(baker, Server.days.add("UTC", march(1), setup(opens, hours: 2)))
        == "You're already lending the oven at that time."
    }

    for opens in ["11:00", "21:00"] {
      expect refusal(baker, Server.days.add("UTC", march(1), setup(opens, hours: 2))) == ""
    }
  })
}

test "only the baker adds a day" {
  play(() => {
    adding = Server.days.add("UTC", march(2), setup())
    expect refusal(joined("ann"), adding) == "You don't have permission to do that."
    expect anonymous().send(adding) fails e and e.kind is :signed_out
  })
}
