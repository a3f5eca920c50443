// What becomes of a disabled neighbor's requests.
import tasks
import test_tabs { css }
import server/scenarios { checkpoint, set_peer, wait }
import ../share/bake { Status }
import ../share/plan { needs }
import ./days
import ./helpers/accounts { id_of, invited, signed_in }
import ./helpers/bakes { bake_of, bread }
import ./helpers/dates { wait_until }
import ./helpers/inboxes { newest_mail }
import ./helpers/mondays { Bakery, empty_monday }
import ./helpers/screens { pick }
import ./helpers/server_calls { add_day, ask_for, changing, my, placing, refusal, seen, setup }
import ./main { play }
import ./people
import ./requests
import ./yard

with scenarios, test_tabs

// Bo has Rye placed at 1 PM, a Pie at 3 PM, and a Stew waiting for next Monday.
fn bos_week() -> Bakery {
  monday = empty_monday(hours: 6)
  monday.place(monday.bo, bake_of("Rye", needs(8, 180, 260, 45)), 0)
  monday.place(monday.bo, bake_of("Pie", needs(2, 150, 220, 30)), 120)
  _ = ask_for(monday.bo, add_day(monday.baker, 8), bake_of("Stew", needs(2, 100, 165, 150)))
  monday
}

fn Bakery.next_monday(self) -> Text {
  copy (@baker.send(Server.days.upcoming()).last() else panic("it's still to come")).id
}

// This Monday's, and then the next one's.
fn Bakery.statuses(self) -> List<Status> {
  entries = @board().entries + @baker.send(Server.yard.board(@next_monday())).entries
  entries.map(it => it.status)
}

fn Bakery.set_bo_disabled(self, is_disabled: Bool) {
  @baker.send(Server.people.set_disabled(id_of(@baker, "bo"), is_disabled))
}

const shut_out = Status.declined("Your account was disabled.")

test "disabling asks first, and declines all but the bake that's in the oven, with no mail" {
  play(() => {
    week = bos_week()
    Bakery { baker, day, .. } = week
    (rye, pie) = (week.entry("Rye").id, week.entry("Pie").id)
    wait_until(13h + 10m)
    (tab, since) = (baker.open_tab("/people"), checkpoint())
    tab.click("Disable bo@example.com")
    expect tab.has_text(css("dialog"), "This declines 2 requests")
    tab.click("Cancel")
    expect week.statuses() == [Status.placed(0), :placed(120), :waiting]
    tab.click("Disable bo@example.com")
    tab.click("Disable them")
    expect week.statuses() == [Status.placed(0), shut_out, shut_out]
    expect newest_mail("bo", since) == ""

    for call in [placing(baker, day, rye, 15), Server.yard.reopen(seen(baker, day, pie))] {
      expect refusal(baker, call) == "Their account is disabled."
    }

    tab.click("Enable bo@example.com")
    expect week.statuses() == [Status.placed(0), shut_out, shut_out]
    baker.send(Server.yard.reopen(seen(baker, day, pie)))
    expect my(signed_in("bo"), pie).status is :waiting
  })
}

test "the board marks a disabled neighbor's requests, and offers only to decline them" {
  play(() => {
    week = bos_week()
    _ = ask_for(week.ann, week.day, bread("Spelt"))
    wait_until(13h + 10m)
    tab = week.open_board()
    expect tab.count(css(".shut-out")) == 0
    week.set_bo_disabled(true)
    wait(3s)
    expect tab.texts(css(".placed .shut-out")) == ["Account disabled"]
    expect tab.count(css(".closed .shut-out")) == 1 and tab.count(css(".waiting .shut-out")) == 0

    pick(tab, "Pie")
    expect tab.texts(css(".actions button")) == []
    pick(tab, "Rye")
    expect tab.has_text(css(".decision"), "Their account is disabled")
    expect tab.count(css(".lit")) == 0 and tab.texts(css(".actions button")) == ["Decline…"]
    tab.click("Decline…")
    tab.click("There isn't time today. Try my next oven day.")
    tab.click("Decline it")
    expect week.statuses()[0] is :declined(_)
  })
}

test "a bake is left from the moment that it's due in, and a shift still takes it along" {
  play(() => {
    (week, is_due) = (bos_week(), each(false, true))
    wait_until(if is_due { 13h } else { 13h - 1s })
    week.set_bo_disabled(true)
    expect week.statuses()[0] == if is_due { :placed(0) } else { shut_out }
    _ = week.baker.send(changing(week.baker, week.day, setup("14:00")))
    expect week.statuses()[0] == if is_due { :placed(0) } else { shut_out }
  })
}

test "if their bake stops a change of the day, she's told to do what she still can" {
  play(() => {
    week = bos_week()
    wait_until(13h + 10m)
    week.set_bo_disabled(true)
    for change in [setup("13:05"), setup(start_heat: 270)] {
      expect refusal(week.baker, changing(week.baker, week.day, change))
        .ends_with(". Decline it first.")
    }
  })
}

test "disabling leaves the days that are over, and everyone else's requests" {
  play(() => {
    week = bos_week()
    _ = (ask_for(week.bo, week.day, bread()), ask_for(week.ann, week.next_monday(), bread()))
    wait_until(19h)
    week.set_bo_disabled(true)
    expect week.statuses() == [Status.placed(0), :placed(120), :waiting, shut_out, :waiting]
  })
}

test "no mail of it comes later, even if they're enabled before the relay is back" {
  play(() => {
    week = bos_week()
    wait(20s)
    since = checkpoint()
    set_peer("smtp", :down, optional: true)
    for is_disabled in [true, false] { week.set_bo_disabled(is_disabled) }
    set_peer("smtp", :ok, optional: true)
    wait(10m)
    expect newest_mail("bo", since) == "" and week.statuses() == [shut_out, shut_out, shut_out]
  })
}

test "nothing stays open if they ask, and a baker places, just as another disables them" {
  play(() => {
    (week, partner) = (bos_week(), invited("partner", :baker).0)
    disable = Server.people.set_disabled(id_of(partner, "bo"), true)
    move = placing(week.baker, week.day, week.entry("Pie").id, 135)
    simulate(only: [], () => {
      statuses = tasks.map_index(3, i => match i {
        0 => partner.post_call(disable).status()
        1 => week.baker.post_call(move).status()
        else => week.bo.post_call(Server.requests.ask(week.day, bread())).status()
      })

      expect statuses[0] < 300 and statuses.all(status => status < 500)
      expect week.statuses().all(status => status == shut_out)
    })
  })
}
