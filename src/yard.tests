import calls { Edit }
import tasks
import server/scenarios { anonymous, kill, start, wait }
import ./helpers/accounts { invited, joined, signed_in }
import ./helpers/bakes { bread }
import ./helpers/server_calls { add_day, ask_for, my, placing, refusal, seen, withdraw_now }
import ./main { play }
import ./requests

with scenarios

test "the baker places, moves, declines and reopens a request" {
  play(() => {
    (ann, baker) = (joined("ann"), signed_in("baker"))
    monday = add_day(baker)
    rye = ask_for(ann, monday, bread(tins: 12))
    for minute in [30, 45] {
      baker.send(placing(baker, monday, rye, minute))
      expect my(ann, rye).status == :placed(minute)
    }

    baker.send(Server.yard.decline(seen(baker, monday, rye), "Too many tins."))
    expect my(ann, rye).status == :declined("Too many tins.")
    expect refusal(baker, placing(baker, monday, rye, 30)).ends_with("Reopen it first.")
    baker.send(Server.yard.reopen(seen(baker, monday, rye)))
    expect my(ann, rye).status is :waiting
  })
}

test "a refused move says why, and leaves the old slot standing" {
  play(() => {
    (ann, baker) = (joined("ann"), signed_in("baker"))
    monday = add_day(baker)
    (rye, spelt) = (ask_for(ann, monday, bread()), ask_for(ann, monday, bread("Spelt", tins: 9)))
    baker.send(placing(baker, monday, rye, 30))
    expect refusal(baker, placing(baker, monday, spelt, 60))
      == "The hearth is too full for part of that time. Spelt is still waiting."

    for (minute, why) in [
      (15, "The oven would still be at 251 °C, which is too hot."),
      (75, "The oven would fall to 196 °C, which is too cool."),
      (450, "It wouldn't be out by closing."),
      (50, "Bakes go in every quarter of an hour."),
    ] {
      expect refusal(baker, placing(baker, monday, rye, minute)) == "{why} Rye keeps its old slot."
      expect my(ann, rye).status == :placed(30)
    }
  })
}

test "withdrawing or declining a bake frees its space, and days don't share any" {
  play(() => {
    (ann, baker) = (joined("ann"), signed_in("baker"))
    (monday, tuesday) = (add_day(baker), add_day(baker, 2))
    baker.send(placing(baker, tuesday, ask_for(ann, tuesday, bread(tins: 12)), 30))
    ids = ["A", "B", "C"].map(dish => ask_for(ann, monday, bread(dish, tins: 12)))
    baker.send(placing(baker, monday, ids[0], 30))
    withdraw_now(ann, ids[0])
    baker.send(placing(baker, monday, ids[1], 30))
    baker.send(Server.yard.decline(seen(baker, monday, ids[1]), "Sorry"))
    baker.send(placing(baker, monday, ids[2], 30))
  })
}

test "time closes off slots, then withdrawals, and then the day" {
  play(() => {
    (ann, baker) = (joined("ann"), signed_in("baker"))
    monday = add_day(baker)
    rye = ask_for(ann, monday, bread())
    wait(2h + 31m)
    expect refusal(baker, placing(baker, monday, rye, 30)).starts_with("That's too soon")
    baker.send(placing(baker, monday, rye, 45))
    wait(2h + 15m)
    expect withdraw_now(ann, rye) fails e
      and e.message.starts_with("Its time in the oven has come.")
    expect refusal(baker, placing(baker, monday, rye, 30)).starts_with("That time has passed.")

    // Ann is a few minutes late with her risen dough.
    baker.send(placing(baker, monday, rye, 60))
    wait(8h)
    expect refusal(baker, Server.yard.reopen(seen(baker, monday, rye))) == "That oven day is over."
  })
}

test "nothing is decided from a screen that's behind" {
  play(() => {
    (ann, baker) = (joined("ann"), signed_in("baker"))
    monday = add_day(baker)
    rye = ask_for(ann, monday, bread())
    behind = seen(baker, monday, rye)
    _ = ann.send(Server.requests.change(rye, Edit.of(bread(), bread(tins: 12))))
    for call in [
      Server.yard.place(behind, 30),
      Server.yard.decline(behind, "No"),
      Server.yard.reopen(behind),
    ] {
      expect baker.send(call) fails e and e.code == "changed_elsewhere"
    }

    late = placing(baker, monday, rye, 30)
    withdraw_now(ann, rye)
    expect refusal(baker, late) == "They've withdrawn that request."
  })
}

test "a screen that's behind can't undo a newer decision, even one that has been undone since" {
  play(() => {
    (ann, baker) = (joined("ann"), signed_in("baker"))
    monday = add_day(baker)
    rye = ask_for(ann, monday, bread())
    behind = seen(baker, monday, rye)
    baker.send(each(placing(baker, monday, rye, 30), Server.yard.decline(behind, "No")))
    if each(false, true) { baker.send(Server.yard.reopen(seen(baker, monday, rye))) }
    status = my(ann, rye).status
    for call in [Server.yard.decline(behind, "Full"), Server.yard.reopen(behind)] {
      expect baker.send(call) fails e and e.code == "changed_elsewhere"
    }

    expect my(ann, rye).status == status
  })
}

test "a neighbor can't see the board, or decide even their own request" {
  play(() => {
    (ann, monday) = (joined("ann"), add_day(signed_in("baker")))
    own = Seen.of(my(ann, ask_for(ann, monday, bread())).version)
    expect ann.send(Server.yard.calendar()) fails e and e.kind is :forbidden
    expect ann.send(Server.yard.board(monday)) fails e and e.kind is :forbidden
    for call in [
      Server.yard.place(own, 30),
      Server.yard.decline(own, "No"),
      Server.yard.reopen(own),
    ] {
      expect ann.send(call) fails e and e.kind is :forbidden
      expect anonymous().send(call) fails e and e.kind is :signed_out
    }
  })
}

test "two bakers place five bakes of four tins at once, and just three get in" {
  play(() => {
    (ann, bakers) = (joined("ann"), [signed_in("baker"), invited("partner", :baker).0])
    monday = add_day(bakers[0])
    ids = List.filled_by(5, _ => ask_for(ann, monday, bread()))
    moves = ids.map(id => placing(bakers[0], monday, id, 30))
    simulate(only: [], () => {
      statuses = tasks.map_index(5, i => bakers[i % 2].post_call(moves[i]).status())
      expect statuses.count(status => status < 300) == 3 and statuses.all(status => status < 500)
      expect ann.send(Server.requests.mine()).count(it => it.status == :placed(30)) == 3
    })
  })
}

test "if a neighbor adds tins just as the baker places them, only one of the two happens" {
  play(() => {
    (ann, baker) = (joined("ann"), signed_in("baker"))
    monday = add_day(baker)
    rye = ask_for(ann, monday, bread())
    (place, grow) = (
      placing(baker, monday, rye, 30),
      Server.requests.change(rye, Edit.of(bread(), bread(tins: 12))),
    )
    simulate(only: [], () => {
      _ = tasks.map_index(2, i => if i == 0 { baker.post_call(place) } else { ann.post_call(grow) })
      after = my(ann, rye)
      expect (after.status == :placed(30)) != (after.bake.needs.tins == 12)
    })
  })
}

test "a move is all or nothing if the server crashes or its disk fails, and it outlasts a restart" {
  set_time_limit(3m)
  play(() => {
    (ann, baker) = (joined("ann"), signed_in("baker"))
    monday = add_day(baker)
    rye = ask_for(ann, monday, bread())
    baker.send(placing(baker, monday, rye, 30))
    (same_call, move) =
      (baker.with_header("idempotency-key", "k1"), placing(baker, monday, rye, 60))
    _ = simulate(() => same_call.post_call(move))
    expect my(ann, rye).status is :placed(30 | 60)
    same_call.send(move)
    kill()
    start([])
    expect my(ann, rye).status == :placed(60)
  })
}
