// What becomes of a disabled neighbor's requests.
import tasks
import test_tabs { css }
import server/scenarios { TestClient, checkpoint, set_peer, wait }
import ../share/bake { Bake, Status }
import ../share/plan { needs }
import ./days
import ./helpers/accounts { invited, joined, signed_in }
import ./helpers/bakes { bread }
import ./helpers/dates { march, wait_until }
import ./helpers/inboxes { newest_mail }
import ./helpers/server_calls { add_day, ask_for, changing, my, placing, refusal, seen, setup }
import ./main { play }
import ./people
import ./requests
import ./yard

with scenarios, test_tabs

pub const rye = Bake { dish: "Rye", needs: needs(8, 180, 260, 45), note: "" }

type Week {
  baker: TestClient,
  bo_id: Text,
  monday: Text,
  next_monday: Text,
  rye_id: Text,
  pie_id: Text,
}

// Bo has Rye placed at 1 PM, a Pie at 3 PM, and a Stew waiting for next Monday.
fn Week.new() -> Week {
  (baker, (bo, bo_id)) = (signed_in("baker"), invited("bo"))
  monday = baker.send(Server.days.add("UTC", march(1), setup(hours: 6)))
  next_monday = add_day(baker, 8)
  rye_id = ask_for(bo, monday, rye)
  pie_id = ask_for(bo, monday, Bake { dish: "Pie", needs: needs(2, 150, 220, 30), note: "" })
  _ = ask_for(bo, next_monday, Bake { dish: "Stew", needs: needs(2, 100, 165, 150), note: "" })
  baker.send(placing(baker, monday, rye_id, 0))
  baker.send(placing(baker, monday, pie_id, 120))
  Week { baker, bo_id, monday, next_monday, rye_id, pie_id }
}

fn Week.statuses(self) -> List<Status> {
  [@monday, @next_monday].flat_map(
    day => @baker.send(Server.yard.board(day)).entries.map(it => it.status)
  )
}

fn Week.set_disabled(self, is_disabled: Bool) {
  @baker.send(Server.people.set_disabled(@bo_id, is_disabled))
}

const shut_out = Status.declined("Your account was disabled.")

test "disabling asks first, and declines all but the bake that's in the oven, with no mail" {
  play(() => {
    week = Week()
    Week { baker, monday, rye_id, pie_id, .. } = week
    wait_until(13h + 10m)
    (tab, since) = (baker.open_tab("/people"), checkpoint())
    tab.click("Disable bo@example.com")
    expect tab.has_text(css("dialog"), "This declines 2 requests")
    tab.click("Cancel")
    expect week.statuses() == [Status.placed(0), :placed(120), :waiting]
    tab.click("Disable bo@example.com")
    tab.click("Disable them")
    expect week.statuses() == [Status.placed(0), shut_out, shut_out]
    expect newest_mail("bo", since) == ""

    for call in [
      placing(baker, monday, rye_id, 15),
      Server.yard.reopen(seen(baker, monday, pie_id)),
    ] {
      expect refusal(baker, call) == "Their account is disabled."
    }

    tab.click("Enable bo@example.com")
    expect week.statuses() == [Status.placed(0), shut_out, shut_out]
    baker.send(Server.yard.reopen(seen(baker, monday, pie_id)))
    expect my(signed_in("bo"), pie_id).status is :waiting
  })
}

test "the board marks a disabled neighbor's requests, and offers only to decline them" {
  play(() => {
    week = Week()
    _ = ask_for(joined("ann"), week.monday, bread("Spelt"))
    wait_until(13h + 10m)
    tab = week.baker.open_tab("/oven/{week.monday}")
    expect tab.count(css(".shut-out")) == 0
    week.set_disabled(true)
    wait(3s)
    expect tab.texts(css(".placed .shut-out")) == ["Account disabled"]
    expect tab.count(css(".closed .shut-out")) == 1 and tab.count(css(".waiting .shut-out")) == 0

    tab.click(css(".lists strong", text: "Pie"))
    expect tab.texts(css(".actions button")) == []
    tab.click(css(".lists strong", text: "Rye"))
    expect tab.has_text(css(".decision"), "Their account is disabled")
    expect tab.count(css(".lit")) == 0 and tab.texts(css(".actions button")) == ["Decline…"]
    tab.click("Decline…")
    tab.click("There isn't time today. Try my next oven day.")
    tab.click("Decline it")
    expect week.statuses()[0] is :declined(_)
  })
}

test "a bake is left from the moment that it's due in, and a shift still takes it along" {
  play(() => {
    (week, is_due) = (Week(), each(false, true))
    wait_until(if is_due { 13h } else { 13h - 1s })
    week.set_disabled(true)
    expect week.statuses()[0] == if is_due { :placed(0) } else { shut_out }
    _ = week.baker.send(changing(week.baker, week.monday, setup("14:00")))
    expect week.statuses()[0] == if is_due { :placed(0) } else { shut_out }
  })
}

test "if their bake stops a change of the day, she's told to do what she still can" {
  play(() => {
    week = Week()
    wait_until(13h + 10m)
    week.set_disabled(true)
    for change in [setup("13:05"), setup(start_heat: 270)] {
      expect refusal(week.baker, changing(week.baker, week.monday, change))
        .ends_with(". Decline it first.")
    }
  })
}

test "disabling leaves the days that are over, and everyone else's requests" {
  play(() => {
    (week, ann) = (Week(), joined("ann"))
    _ = (ask_for(signed_in("bo"), week.monday, bread()), ask_for(ann, week.next_monday, bread()))
    wait_until(19h)
    week.set_disabled(true)
    expect week.statuses() == [Status.placed(0), :placed(120), :waiting, shut_out, :waiting]
  })
}

test "no mail of it comes later, even if they're enabled before the relay is back" {
  play(() => {
    week = Week()
    wait(20s)
    since = checkpoint()
    set_peer("smtp", :down, optional: true)
    for is_disabled in [true, false] { week.set_disabled(is_disabled) }
    set_peer("smtp", :ok, optional: true)
    wait(10m)
    expect newest_mail("bo", since) == "" and week.statuses() == [shut_out, shut_out, shut_out]
  })
}

test "nothing stays open if they ask, and a baker places, just as another disables them" {
  play(() => {
    (week, partner, bo) = (Week(), invited("partner", :baker).0, signed_in("bo"))
    move = placing(week.baker, week.monday, week.pie_id, 135)
    simulate(only: [], () => {
      statuses = tasks.map_index(3, i => match i {
        0 => partner.post_call(Server.people.set_disabled(week.bo_id, true)).status()
        1 => week.baker.post_call(move).status()
        else => bo.post_call(Server.requests.ask(week.monday, bread())).status()
      })

      expect statuses[0] < 300 and statuses.all(status => status < 500)
      expect week.statuses().all(status => status == shut_out)
    })
  })
}
