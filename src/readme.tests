import test_tabs { css, open_tab }
import server/scenarios { becomes_true, checkpoint }
import ./helpers/accounts { join_by_form, sign_in_by_form }
import ./helpers/inboxes { newest_mail }
import ./helpers/screens { pick }
import ./main { play }

test "README.md's first bake goes just as it's shown" with scenarios, test_tabs {
  play(() => {
    baker = open_tab("/")
    baker.click("Sign in or join")
    sign_in_by_form(baker, "baker", "a-password")
    baker.click("Add a day")
    baker.type("Date", "2027-03-02")
    baker.click("Open it to the neighbors")

    ann = open_tab("/", browser: "private window")
    ann.click("Sign in to ask")
    join_by_form(ann, "ann")
    ann.click("Ask for room on Tuesday, Mar 2")
    expect ann.is_visible("Waiting for the baker")
    expect ann.is_visible("2 tins · 200–250 °C · bakes 45 min · rises 2 h")

    expect becomes_true(5s, () => baker.texts(css(".waiting strong")) == ["Bread"])
    pick(baker, "Bread")
    expect baker.is_visible("It fits from 1:30 PM to 2:45 PM.")
    baker.click("1:30 PM")
    since = checkpoint()
    baker.click("Place at 1:30 PM")

    expect newest_mail("ann", since).contains("Shape the dough: Tuesday 11:30 AM")
    expect ann.texts(css(".steps strong, .steps .task")) == [
      "11:30 AM",
      "Shape the dough",
      "1:20 PM",
      "Arrive at the yard",
      "1:30 PM",
      "Into the oven, at 242 °C",
      "2:15 PM",
      "Out of the oven, at 218 °C",
    ]
  })
}
