import test_tabs { css, open_tab }
import server/scenarios { anonymous, checkpoint }
import ./helpers/accounts {
  join_by_form, joined, mailed_code, post_join, sign_in_by_form, signed_in,
}
import ./main { play }

test "signing in takes the right password, which its owner can change" with scenarios, test_tabs {
  play(() => {
    (_, tab) = (joined("ann"), open_tab("/account"))
    sign_in_by_form(tab, "ann", "a-wrong-one")
    expect tab.is_visible("Those details don't match an account.")
    sign_in_by_form(tab, "ann", "a-password")
    tab.type("Current password", "a-password")
    tab.type("New password", "another-password")
    tab.click("Change password")
    expect tab.is_visible("Your password has been changed.")
  })
}

test "an address that someone joined with is theirs, whatever its capitals" with scenarios {
  play(() => {
    _ = joined("Ann")
    expect signed_in(each("Ann", "ann")).send(Server.account.my_name()) == "Ann"
  })
}

test "nobody joins without the code that was mailed to their address" with scenarios {
  play(() => {
    since = checkpoint()
    _ = post_join("ann", none)
    code = if anyone_may_join { mailed_code("ann", since) } else { "" }
    refusal = if anyone_may_join { "That code is wrong" } else { "You need an invitation" }
    expect post_join("bo", code).contains(refusal)
    expect anonymous().send(Server.account.sign_in("bo@example.com", "a-password")) fails _
  })
}

test "someone joins by the form, changes their name, and signs out of every tab"
    with scenarios, test_tabs {
  play(() => {
    tab = open_tab("/account")
    join_by_form(tab, "ann")
    tab.type("Your name", "Ann Okafor")
    tab.click("Save name")
    expect tab.texts(css(".account-link .name")) == ["Ann Okafor"]
    open_tab("/account").click("Sign out")
    expect tab.is_visible("Sign in") and not tab.has_text(css("body"), "Ann Okafor")
  })
}

test "a long name doesn't cover the link to someone's bakes" with scenarios, test_tabs {
  play(() => {
    tab = joined("ann").open_tab("/account")
    tab.type("Your name", "W".repeat(100))
    tab.click("Save name")
    expect not tab.bounding_box(css(".account-link")).overlaps(tab.bounding_box("My bakes"))
  })
}

test "signing in takes the baker to her oven days" with scenarios, test_tabs {
  play(() => {
    tab = open_tab("/")
    tab.click("Sign in or join")
    sign_in_by_form(tab, "baker", "a-password")
    expect tab.address() == "/oven"
  })
}
