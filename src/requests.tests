import server/scenarios { anonymous, wait }
import ../share/plan { needs }
import ./helpers/accounts { joined, signed_in }
import ./helpers/bakes { bake_of, bread }
import ./helpers/server_calls { add_day, ask_for, my, refusal, withdraw_now }
import ./main { play }

with scenarios

test "a neighbor asks, changes their mind, and withdraws" {
  play(() => {
    ann = joined("ann")
    rye = ask_for(ann, add_day(signed_in("baker")), bread())
    first_seen = Seen.of(my(ann, rye).version)
    _ = ann.send(Server.requests.change(rye, Edit.of(bread(), bread(tins: 6))))
    expect my(ann, rye).bake.needs.tins == 6 and my(ann, rye).status is :waiting
    expect ann.send(Server.requests.withdraw(first_seen)) fails e and e.code == "changed_elsewhere"

    withdraw_now(ann, rye)
    expect my(ann, rye).status is :withdrawn and not my(ann, rye).may_withdraw
    expect withdraw_now(ann, rye) fails e and e.message == "You've already withdrawn that request."
    expect refusal(ann, Server.requests.change(rye, Edit.of(bread(tins: 6), bread())))
      == "You've already withdrawn that request."
  })
}

test "a request that the heat could never suit is refused, whether it's new or changed" {
  play(() => {
    (ann, monday) = (joined("ann"), add_day(signed_in("baker")))
    pizza = bake_of("Pizza", needs(1, 300, 350, 5))
    expect refusal(ann, Server.requests.ask(monday, pizza))
      .starts_with("The oven won't stay in that heat")
    changing = Server.requests.change(ask_for(ann, monday, bread()), Edit.of(bread(), pizza))
    expect refusal(ann, changing).starts_with("The oven won't stay in that heat")
  })
}

test "a request is refused once there's no time to rise, or the day is over" {
  play(() => {
    (ann, monday) = (joined("ann"), add_day(signed_in("baker")))
    wait(3h)
    rye = ask_for(ann, monday, bread())
    wait(1m)
    expect refusal(ann, Server.requests.ask(monday, bread()))
      .starts_with("That day's heat will be gone")
    wait(9h)
    expect refusal(ann, Server.requests.ask(monday, bread())) == "That oven day is over."
    expect withdraw_now(ann, rye) fails e and e.message == "That oven day is over."
    expect refusal(ann, Server.requests.ask("tuesday", bread())) == "There's no such oven day."
  })
}

test "a neighbor can ask ten times for each day" {
  play(() => {
    (ann, baker) = (joined("ann"), signed_in("baker"))
    (saturday, monday) = (add_day(baker, 6), add_day(baker, 1))
    for number in 1..=10 { _ = ask_for(ann, saturday, bread("{number}")) }
    expect refusal(ann, Server.requests.ask(saturday, bread())).contains("which is the limit")
    _ = (ask_for(joined("bo"), saturday, bread()), ask_for(ann, monday, bread("0")))
    expect ann.send(Server.requests.mine()).map(it => it.bake.dish).join(" ")
      == "0 1 2 3 4 5 6 7 8 9 10"
  })
}

test "nobody else reads, changes or withdraws a request as their own" {
  play(() => {
    (ann, bo, baker) = (joined("ann"), joined("bo"), signed_in("baker"))
    monday = add_day(baker)
    rye = ask_for(ann, monday, bread())
    for other in [bo, baker] {
      expect other.send(Server.requests.mine()).is_empty()
      expect refusal(other, Server.requests.one(rye)) == "There's no such request."
      expect refusal(other, Server.requests.change(rye, Edit.of(bread(), bread(tins: 1))))
        == "There's no such request."
      expect refusal(other, Server.requests.withdraw(Seen.of(my(ann, rye).version)))
        == "There's no such request."
    }

    expect anonymous().send(Server.requests.ask(monday, bread())) fails e and e.kind is :signed_out
  })
}
