import calls { Edit, Seen }
import server/access_test { Customer }
import server/scenarios { Reply, TestClient, anonymous, checkpoint, wait }
import server/two_worlds
import ../share/plan { needs }
import ./account
import ./days
import ./helpers/accounts { invited, joined, signed_in }
import ./helpers/bakes { bake_of, bread }
import ./helpers/dates { march }
import ./helpers/inboxes { newest_mail }
import ./helpers/server_calls {
  add_day, ask_for, calling_off, changing, my, placing, refusal, seen, setup, withdraw_now,
}
import ./main { play }
import ./people
import ./requests { Version }
import ./yard

// This fails if a user can see or change what's another's, or use what's only for the baker. It
// finds each export by itself, and those that are meant for everyone are listed here.
test "each route keeps users apart" with scenarios {
  set_time_limit(5m)
  access_test.run(play, set_up_users, [
    :shared("/_calls/account/join"),
    :shared("/_calls/reset/*"),
    :shared("/_calls/days/upcoming"),
    :shared_input("/_calls/requests/ask", "day_id"),
  ])
}

// The test above lets a `:shared` route send anything. This one plays a scene twice, changing only
// a secret, and fails if any route then sends an outsider something different.
test "only the baker can tell what a neighbor's email address is" with scenarios {
  set_time_limit(5m)
  two_worlds.run(play, worlds => {
    (baker, (bo, _)) = (signed_in("baker"), invited("bo"))
    _ = worlds.secretly_either(
      owner: baker,
      outsiders: [bo, anonymous()],
      () => baker.post_call(Server.people.invite("Ann", "ann@example.com", :neighbor)),
      () => baker.post_call(Server.people.invite("Ann", "amy@example.com", :neighbor)),
    )

    // two_worlds can't make up these calls by itself.
    monday = add_day(baker)
    rye = ask_for(bo, monday, bread())
    for outsider in [bo, anonymous()] {
      _ = outsider.post_call(Server.days.add("UTC", march(2), setup()))
      _ = outsider.post_call(changing(baker, monday, setup("14:00")))
      _ = outsider.post_call(placing(baker, monday, rye, 30))
      _ = outsider.post_call(calling_off(baker, monday))
      _ = outsider.post_call(Server.requests.change(rye, Edit.of(bread(), bread(tins: 5))))
    }
  })
}

test "a neighbor's address stays private when it's on the board" with scenarios {
  set_time_limit(5m)
  two_worlds.run(play, worlds => {
    (baker, (bo, _)) = (signed_in("baker"), invited("bo"))
    monday = add_day(baker)
    baker.send(placing(baker, monday, ask_for(bo, monday, bread()), 30))
    _ = worlds.secretly_either(
      owner: baker,
      outsiders: [bo, anonymous()],
      () => place_for_ann(baker, monday, "ann"),
      () => place_for_ann(baker, monday, "amy"),
    )

    spelt = ask_for(bo, monday, bread("Spelt"))
    _ = bo.send(Server.requests.change(spelt, Edit.of(bread("Spelt"), bread("Spelt", tins: 5))))
    withdraw_now(bo, spelt)
  })
}

// She changes her password, since an outsider who tried his own would be signed in as her.
fn place_for_ann(baker: TestClient, day_id: Str, mailbox: Str) -> Reply {
  first = invited(mailbox).0
  _ = first.send(Server.account.rename(Edit.of(mailbox, "Ann")))
  ann = first.with_login(
    first.post_call(Server.account.change_password("a-password", "hers-alone"))
  )
  baker.post_call(placing(baker, day_id, ask_for(ann, day_id, bread()), 30))
}

test "a neighbor can't tell that someone else has asked, or has filled the hearth" with scenarios {
  set_time_limit(5m)
  two_worlds.run(play, worlds => {
    (ann, bo, baker) = (joined("ann"), invited("bo").0, signed_in("baker"))
    monday = add_day(baker)
    _ = worlds.secretly(owner: baker, outsiders: [bo, anonymous()], () => {
      baker.post_call(placing(baker, monday, ask_for(ann, monday, bread(tins: 12)), 45))
    })

    spelt = ask_for(bo, monday, bread("Spelt"))
    _ = bo.send(Server.requests.change(spelt, Edit.of(bread("Spelt"), bread("Spelt", tins: 5))))
    withdraw_now(bo, spelt)
  })
}

test "correcting a bake doesn't tell its neighbor whether the hearth is full" with scenarios {
  set_time_limit(5m)
  two_worlds.run(play, worlds => {
    (ann, bo, baker) = (joined("ann"), invited("bo").0, signed_in("baker"))
    monday = add_day(baker)
    rye = ask_for(bo, monday, bread())
    baker.send(placing(baker, monday, rye, 45))
    _ = worlds.secretly(owner: baker, outsiders: [bo, anonymous()], () => {
      baker.post_call(placing(baker, monday, ask_for(ann, monday, bread("Spelt", tins: 8)), 45))
    })

    for tins in [5, 12, 3, 4] {
      _ = bo.post_call(Server.requests.change(rye, Edit.of(my(bo, rye).bake, bread(tins: tins))))
    }
  })
}

test "a neighbor can't tell that someone else was declined, or read the note" with scenarios {
  set_time_limit(5m)
  hide_from_bo((ann, baker, monday, rye) => {
    baker.send(Server.yard.decline(seen(baker, monday, rye), "Your tins leak."))
    expect my(ann, rye).status == :declined("Your tins leak.")
  })
}

test "a neighbor can't tell that someone else had a slot, and withdrew" with scenarios {
  set_time_limit(5m)
  hide_from_bo((ann, baker, monday, rye) => {
    baker.send(placing(baker, monday, rye, 30))
    withdraw_now(ann, rye)
  })
}

test "a neighbor can't tell that someone else's bake stopped a change of the day, or a move"
    with scenarios {
  set_time_limit(5m)
  hide_from_bo((_, baker, monday, rye) => {
    baker.send(placing(baker, monday, rye, 30))
    expect refusal(baker, changing(baker, monday, setup(start_heat: 230)))
      .starts_with("Rye would no longer fit.")
    expect refusal(baker, changing(baker, monday, setup("10:00")))
      .starts_with("It's too late to shift Rye")

    stew = baker.send(Server.yard.board(monday)).entries[0].id
    expect refusal(baker, placing(baker, monday, stew, 30)).starts_with("The hearth is too full")
  })
}

// Bo has a stew placed. In one world, Ann then asks for the whole hearth, and `make_secret` is
// given her, the baker, the day and her request.
fn hide_from_bo(make_secret: concurrent fn(TestClient, TestClient, Str, Str)) {
  two_worlds.run(play, worlds => {
    (ann, bo, baker) = (joined("ann"), invited("bo").0, signed_in("baker"))
    monday = add_day(baker)
    stew = ask_for(bo, monday, bake_of("Stew", needs(2, 100, 250, 60)))
    baker.send(placing(baker, monday, stew, 180))
    wait(20s)

    since = checkpoint()
    asked = worlds.secretly(owner: ann, outsiders: [bo, anonymous()], () => {
      reply = ann.post_call(Server.requests.ask(monday, bread(tins: 12)))
      make_secret(ann, baker, monday, reply.text_at(""))
      reply
    })

    // The two worlds' mail isn't compared for us.
    wait(20s)
    expect since.outgoing_calls("MAIL bo@example.com").is_empty()

    // Bo guesses all that Ann asked for, and each revision that her request has had.
    (rye, opens_at) = (asked.text_at(""), my(bo, stew).version.opens_at)
    _ = bo.post_call(Server.requests.change(rye, Edit.of(bread(tins: 12), bread())))
    for revision in 1..=3 {
      _ = bo.post_call(Server.requests.withdraw(Seen.of(Version { id: rye, revision, opens_at })))
    }

    _ = ask_for(bo, monday, bread("Spelt", tins: 12))
    _ = baker.send(changing(baker, monday, setup("13:20")))
    expect newest_mail("bo", since).starts_with("Stew has a place.")
    expect since.outgoing_calls("MAIL bo@example.com").size == 1
    expect not newest_mail("bo", since).contains("Rye")
  })
}

// This is called for each of two users, on one server. If the test can't make an export work, it
// prints a line to add here, and a release waits for that.
fn set_up_users(name: Str) -> Customer {
  (user, signed_out, baker) = (joined(name), joined("old-{name}"), signed_in("baker"))
  expect signed_out.post("/_calls/sign_out", "").status() == 204
  (leaver, leaver_id) = invited("left-{name}", :baker)
  day_id = add_day(baker, if name == access_test.names[0] { 2 } else { 3 })
  _ = ask_for(user, day_id, bread("{name}'s bread", tins: 7))
  baker.send(placing(baker, day_id, ask_for(user, day_id, bread("{name}'s buns", tins: 7)), 45))
  Customer {
    people: [user],
    staff: [copy baker],  // She may see every neighbor's data.
    staff_only: [
      "/_calls/people/*", "/_calls/days/add", "/_calls/yard/*", "/_calls/readings/*",
      "/_calls/proposals/*", "/_calls/replanning/*",
    ],
    refused: [(signed_out, "/_calls/account/my_name")],
    leavers: [(leaver, baker.new_call(Server.people.set_disabled(leaver_id, true)))],
  }
}
