import calls { Edit }
import server/access_test { Customer }
import server/scenarios { anonymous }
import server/two_worlds
import ./account { joined, signed_in }
import ./days { add_day }
import ./main { play }
import ./people { invited }
import ./requests { ask_for, bread, withdraw_now }
import ./yard { placing }

// This fails if a user can see or change what's another's, or use what's only for the baker. It
// finds each export by itself, and those that are meant for everyone are listed here.
test "each route keeps users apart" with scenarios {
  set_time_limit(5m)
  access_test.run(play, set_up_users, [
    :shared("/_calls/account/join"),
    :shared("/_calls/reset/*"),
    :shared("/_calls/days/upcoming"),
    :shared_input("/_calls/requests/ask", "day_id"),
  ])
}

// The test above lets a `:shared` route send anything. This one plays a scene twice, changing only
// a secret, and fails if any route then sends an outsider something different.
test "only the baker can tell what a neighbor's email address is" with scenarios {
  set_time_limit(5m)
  two_worlds.run(play, worlds => {
    (baker, (bo, _)) = (signed_in("baker"), invited("bo"))
    _ = worlds.secretly_either(
      owner: baker,
      outsiders: [bo, anonymous()],
      () => baker.post_call(Server.people.invite("Ann", "ann@example.com", :neighbor)),
      () => baker.post_call(Server.people.invite("Ann", "amy@example.com", :neighbor)),
    )
  })
}

test "a neighbor can't tell that someone else has asked, or has filled the hearth" with scenarios {
  set_time_limit(5m)
  two_worlds.run(play, worlds => {
    (ann, bo, baker) = (joined("ann"), joined("bo"), signed_in("baker"))
    monday = add_day(baker)
    _ = worlds.secretly(owner: baker, outsiders: [bo, anonymous()], () => {
      baker.post_call(placing(baker, monday, ask_for(ann, monday, bread(tins: 12)), 45))
    })

    spelt = ask_for(bo, monday, bread("Spelt"))
    _ = bo.send(Server.requests.change(spelt, Edit.of(bread("Spelt"), bread("Spelt", tins: 5))))
    withdraw_now(bo, spelt)
  })
}

// This is called for each of two users, on one server. If the test can't make an export work, it
// prints a line to add here, and a release waits for that.
fn set_up_users(name: Str) -> Customer {
  (user, signed_out, baker) = (joined(name), joined("old-{name}"), signed_in("baker"))
  expect signed_out.post("/_calls/sign_out", "").status() == 204
  (leaver, leaver_id) = invited("left-{name}", :baker)
  day_id = add_day(baker, if name == access_test.names[0] { 2 } else { 3 })
  _ = ask_for(user, day_id, bread("{name}'s bread", tins: 7))
  baker.send(placing(baker, day_id, ask_for(user, day_id, bread("{name}'s buns", tins: 7)), 45))
  Customer {
    people: [user],
    staff: [copy baker],  // She may see every neighbor's data.
    staff_only: ["/_calls/people/*", "/_calls/days/add", "/_calls/yard/*", "/_calls/replanning/*"],
    refused: [(signed_out, "/_calls/account/my_name")],
    leavers: [(leaver, baker.new_call(Server.people.set_disabled(leaver_id, true)))],
  }
}
