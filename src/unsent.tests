// What a neighbor has put in the form, and hasn't sent yet, stays as they left it.
import test_tabs { BrowserTab, css, open_tab }
import server/scenarios { becomes_true }
import ./account { joined, sign_in_by_form, signed_in }
import ./days { add_day }
import ./main { play }
import ./requests { ask_for, bread }

with scenarios, test_tabs

const dish = "What are you bringing?"

fn sign_in_from_top_bar(tab: BrowserTab) {
  tab.click("Sign in or join")
  sign_in_by_form(tab, "ann", "a-password")
  tab.click("Ask for room")
}

test "a visitor who signs in from the top bar finds the form as they last left it" {
  play(() => {
    (_, _, tab) = (add_day(signed_in("baker")), joined("ann"), open_tab("/"))
    tab.click("Pie")
    if each(false, true) {
      tab.click("Sign in to ask")
      tab.click("Back to the form")
    }

    tab.type(dish, "Plum pie")
    sign_in_from_top_bar(tab)
    expect tab.value(dish) == "Plum pie" and tab.value("Coolest") == "165"
  })
}

test "a reload keeps what was tapped, in a new request or a changed one" {
  play(() => {
    (monday, ann) = (add_day(signed_in("baker")), joined("ann"))
    tab = ann.open_tab(
      if each(false, true) { "/bakes/{ask_for(ann, monday, bread())}" } else { "/" }
    )
    tab.click("Meringues")
    tab.reload()
    expect tab.value("Hottest") == "120" and tab.value("Minutes to bake") == "90"
  })
}

test "a form that was opened before there were any days keeps the first that it showed" {
  play(() => {
    (baker, tab) = (signed_in("baker"), joined("ann").open_tab("/"))
    _ = add_day(baker, 6)
    expect becomes_true(5s, () => tab.is_visible("Ask for room on Saturday, Mar 6"))
    _ = add_day(baker, 2)
    expect becomes_true(5s, () => tab.count(css(".days .tile")) == 2)
    expect tab.is_visible("Ask for room on Saturday, Mar 6")
  })
}
