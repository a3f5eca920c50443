// A dough that has been shaped, and is then moved.
import test_tabs { css }
import server/scenarios { Checkpoint, checkpoint, kill, start }
import ../share/cautions { Caution }
import ./helpers/dates { wait_until }
import ./helpers/inboxes { newest_mail }
import ./helpers/mondays { Bakery, buns_at_one }
import ./helpers/screens { pick }
import ./helpers/server_calls { changing, placing, refusal, seen, setup }
import ./main { play }
import ./yard

with scenarios, test_tabs

fn Bakery.move_to(self, time_of_day: Duration) -> Text {
  opening = @board().day.opening
  minute = opening.minute_of(opening.at.round_down(24h) + time_of_day)
  refusal(@baker, placing(@baker, @day, @entry("Buns").id, minute))
}

// The times on Ann's page, how many of them are done, and what it says about the rise.
fn Bakery.page(self) -> (List<Text>, Int, List<Text>) {
  tab = @ann.open_tab("/bakes")
  shown =
    (tab.texts(css(".steps strong")), tab.count(css(".steps .done")), tab.texts(css(".longer")))
  tab.close()
  shown
}

fn mail_lines(since: Checkpoint) -> List<Text> {
  newest_mail("ann", since).lines().filter(line => not line.is_blank()).map(line => Text(line))
}

const three_hours = "It will rise 3 hours longer than you asked, so keep it cool."

test "a shaped dough that's moved later stays shaped, and its neighbor is told to keep it cool" {
  play(() => {
    monday = buns_at_one()
    wait_until(12h + 30m)
    since = checkpoint()
    expect monday.move_to(16h) == ""
    if each(false, true) {
      kill()
      start([])
    }

    expect monday.page() == (["12:00 PM", "3:50 PM", "4:00 PM", "4:20 PM"], 1, [three_hours])
    expect mail_lines(since)[1..6] == [
      "Dough shaped (done): Monday 12:00 PM",
      "Arrive at the yard: Monday 3:50 PM",
      "Into the oven: Monday 4:00 PM",
      "Out of the oven: Monday 4:20 PM",
      three_hours,
    ]
    expect not newest_mail("ann", since).contains("3:00 PM")
  })
}

// Returns the first time that's lit for the buns on the baker's screen.
fn Bakery.first_lit(self) -> Text {
  tab = @open_board()
  pick(tab, "Buns")
  first = copy tab.texts(css(".times strong"))[0]
  tab.close()
  first
}

test "a shaped dough can move earlier again, while there are 10 minutes in which to arrive" {
  play(() => {
    monday = buns_at_one()
    wait_until(12h + 30m)
    expect monday.move_to(16h) == ""
    wait_until(12h + 50m)
    expect monday.first_lit() == "1:00 PM" and monday.move_to(13h) == ""
    expect monday.page() == (["12:00 PM", "12:50 PM", "1:00 PM", "1:20 PM"], 1, [])
  })
}

test "a minute later that slot is dark, and the next one leaves the dough rising for longer" {
  play(() => {
    monday = buns_at_one()
    wait_until(12h + 30m)
    expect monday.move_to(16h) == ""
    wait_until(12h + 51m)
    expect monday.first_lit() == "1:15 PM"
    expect monday.move_to(13h)
      == "That's too soon for them to have it ready. Buns keeps its old slot."
    expect monday.entry("Buns").status == :placed(180)
    expect monday.move_to(13h + 15m) == ""
    expect monday.page().2 == ["It will rise 15 minutes longer than you asked, so keep it cool."]
  })
}

test "a dough isn't shaped until its minute for that is over" {
  play(() => {
    monday = buns_at_one()
    wait_until(12h + 30s)
    since = checkpoint()
    expect monday.move_to(16h) == ""
    expect mail_lines(since)[1] == "Shape the dough: Monday 3:00 PM"
    wait_until(12h + 30m)
    expect monday.page() == (["3:00 PM", "3:50 PM", "4:00 PM", "4:20 PM"], 0, [])
  })
}

test "a dough stays shaped through a shift of the day, and is forgotten with its slot" {
  play(() => {
    monday = buns_at_one()
    Bakery { baker, day, .. } = monday
    buns = monday.entry("Buns").id
    wait_until(12h + 30m)
    _ = baker.send(changing(baker, day, setup("14:00", hours: 6)))
    expect monday.page()
      == (
        ["12:00 PM", "1:50 PM", "2:00 PM", "2:20 PM"],
        1,
        ["It will rise an hour longer than you asked, so keep it cool."],
      )

    wait_until(12h + 40m)
    if each(false, true) {
      baker.send(Server.yard.decline(seen(baker, day, buns), "No"))
    }

    warned = Caution { id: buns, concern: :rises_again(60) }
    baker.send(Server.yard.reopen(seen(baker, day, buns), warned: [warned]))
    since = checkpoint()
    expect monday.move_to(15h) == ""
    expect mail_lines(since)[1] == "Shape the dough: Monday 2:00 PM"
    expect monday.page() == (["2:00 PM", "2:50 PM", "3:00 PM", "3:20 PM"], 0, [])
  })
}

test "the day can shift earlier again, but only if a shaped dough keeps its whole rise" {
  play(() => {
    Bakery { baker, day, .. } = buns_at_one()
    wait_until(12h + 30m)
    expect refusal(baker, changing(baker, day, setup("14:00"))) == ""
    expect refusal(baker, changing(baker, day, setup("12:59")))
      .starts_with("It's too late to shift Buns")
    expect refusal(baker, changing(baker, day, setup("13:00"))) == ""
  })
}
