import test_tabs { css }
import server/scenarios { checkpoint, kill, set_peer, start, wait }
import ../share/plan { needs }
import ./days
import ./helpers/accounts { joined, signed_in }
import ./helpers/bakes { bake_of, bread }
import ./helpers/dates { march }
import ./helpers/inboxes { newest_mail }
import ./helpers/mondays { usual_monday }
import ./helpers/server_calls { add_day, ask_for, calling_off, changing, placing, seen, setup }
import ./main { play }
import ./yard

with scenarios

test "a neighbor is mailed each answer by the bakery's clock, and nobody else is" {
  play(() => {
    (ann, bo, baker) = (joined("ann"), joined("bo"), signed_in("baker"))
    tuesday = baker.send(Server.days.add("Europe/Paris", march(2), setup()))
    (rye, _, since) =
      (ask_for(ann, tuesday, bread()), ask_for(bo, tuesday, bread("Spelt")), checkpoint())
    baker.send(placing(baker, tuesday, rye, 30))
    expect newest_mail("ann", since).lines()[2..6] == [
      "Shape the dough: Tuesday 11:30 AM",
      "Arrive at the yard: Tuesday 1:20 PM",
      "Into the oven: Tuesday 1:30 PM",
      "Out of the oven: Tuesday 2:15 PM",
    ]

    _ = baker.send(changing(baker, tuesday, setup("13:20")))
    expect newest_mail("ann", since).contains("Into the oven: Tuesday 1:50 PM")
    baker.send(Server.yard.reopen(seen(baker, tuesday, rye)))
    expect newest_mail("ann", since).starts_with("Rye is waiting again")
    expect newest_mail("bo", since) == ""

    baker.send(calling_off(baker, tuesday))
    expect newest_mail("bo", since).starts_with("The baker can't take Spelt. She says:\n\nNo wood.")
  })
}

test "news of one bake doesn't hide the slot of another with the same name" {
  play(() => {
    (ann, baker) = (joined("ann"), signed_in("baker"))
    monday = add_day(baker)
    (first, second) = (ask_for(ann, monday, bread()), ask_for(ann, monday, bread()))
    baker.send(placing(baker, monday, first, 30))
    wait(20s)
    since = checkpoint()
    baker.send(
      each(
        placing(baker, monday, second, 60),
        Server.yard.decline(seen(baker, monday, second), "Full."),
      )
    )

    expect newest_mail("ann", since).contains("Into the oven: Monday 1:30 PM")
  })
}

test "the mail lists its steps in order of time, and has no shaping for what doesn't rise" {
  play(() => {
    (ann, baker) = (joined("ann"), signed_in("baker"))
    monday = add_day(baker)
    for (rise, first_steps) in [
      (5, ["Arrive at the yard: Monday 1:20 PM", "Shape the dough: Monday 1:25 PM"]),
      (0, ["Arrive at the yard: Monday 1:20 PM", "Into the oven: Monday 1:30 PM"]),
    ] {
      scones = bake_of("Scones", needs(1, 200, 250, 15, rise: rise))
      since = checkpoint()
      baker.send(placing(baker, monday, ask_for(ann, monday, scones), 30))
      expect newest_mail("ann", since).lines()[2..4] == first_steps
    }
  })
}

test "a refused move, or a change that leaves the times alone, sends no mail" {
  play(() => {
    (ann, baker) = (joined("ann"), signed_in("baker"))
    monday = add_day(baker)
    rye = ask_for(ann, monday, bread())
    baker.send(placing(baker, monday, rye, 30))
    wait(20s)
    since = checkpoint()
    expect baker.send(placing(baker, monday, rye, 0)) fails e and e.kind is :invalid
    _ = baker.send(changing(baker, monday, setup(hours: 6)))
    expect newest_mail("ann", since) == ""
  })
}

test "mail that's held up through a restart gives the latest slot" {
  play(() => {
    (ann, baker) = (joined("ann"), signed_in("baker"))
    monday = add_day(baker)
    (rye, since) = (ask_for(ann, monday, bread()), checkpoint())
    set_peer("smtp", :down)
    for minute in [30, 60] { baker.send(placing(baker, monday, rye, minute)) }
    wait(5s)
    kill()
    start([])
    set_peer("smtp", :ok)
    wait(10m)
    expect newest_mail("ann", since).contains("Into the oven: Monday 2:00 PM")
  })
}

test "mail that's held up until its day is over isn't sent" {
  play(() => {
    (ann, baker) = (joined("ann"), signed_in("baker"))
    monday = add_day(baker)
    rye = ask_for(ann, monday, bread())
    set_peer("smtp", :down)
    baker.send(placing(baker, monday, rye, 30))
    wait(12h)
    since = checkpoint()
    set_peer("smtp", :ok)
    wait(30m)
    expect newest_mail("ann", since) == ""
  })
}

test "the baker is mailed about her own bake as any neighbor is, and about no other"
    with test_tabs {
  play(() => {
    (since, monday) = (checkpoint(), usual_monday())
    expect newest_mail("baker", since) == ""
    monday.place(monday.baker, bread("Spelt", tins: 2), 30)
    expect newest_mail("baker", since).contains("Shape the dough: Monday 11:30 AM")
    expect monday.baker.open_tab("/bakes").texts(css("main h2")) == ["Spelt"]
  })
}
