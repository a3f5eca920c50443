// What the baker's screen tells her before she confirms a decision.
import test_tabs { BrowserTab, css }
import server/scenarios { becomes_true, wait }
import ./main { play }
import ./requests { my }
import ./shaping { Monday, buns_at_one, wait_until }

with scenarios, test_tabs

// The baker's screen, with that bake picked.
fn picking(monday: Monday, dish: Str) -> BrowserTab {
  tab = monday.baker.open_tab("/oven/{monday.day}")
  tab.click(css(".lists strong", text: dish))
  tab
}

fn on_panel(tab: BrowserTab) -> List<Text> { tab.texts(css("#confirm-time .caution strong")) }

fn in_dialog(tab: BrowserTab) -> List<Text> { tab.texts(css("dialog .caution strong")) }

test "before she moves a shaped dough later, she's told how much longer it would rise" {
  play(() => {
    monday = buns_at_one()
    wait_until(12h + 30m)
    tab = picking(monday, "Buns")
    expect on_panel(tab) == []
    tab.click("4:00 PM")
    expect on_panel(tab) == ["Buns would rise 3 hours longer than was asked."]
    expect my(monday.ann, monday.buns).status == :placed(0)
    tab.click("Move to 4:00 PM")
    expect my(monday.ann, monday.buns).status == :placed(180)
  })
}

test "there's no warning in the minute for shaping" {
  play(() => {
    monday = buns_at_one()
    wait_until(12h + 30s)
    tab = picking(monday, "Buns")
    tab.click("4:00 PM")
    expect on_panel(tab) == []
    tab.click("Move to 4:00 PM")
    expect my(monday.ann, monday.buns).status == :placed(180)
  })
}

test "before she shifts the day, she's told which dough would rise for longer" {
  play(() => {
    monday = buns_at_one()
    wait_until(12h + 30m)
    tab = monday.baker.open_tab("/oven/{monday.day}")
    tab.click("Change the day")
    expect in_dialog(tab) == []
    tab.type("Your loaves are out at", "14:00")
    expect in_dialog(tab) == ["Buns would rise an hour longer than was asked."]
    tab.click("Save")
    expect tab.texts(css(".placed .when")) == ["2:00 PM to 2:20 PM"]
  })
}

test "a move that set out with no warning isn't saved if the dough is shaped before it arrives" {
  play(() => {
    monday = buns_at_one()
    wait_until(12h + 50s)
    tab = picking(monday, "Buns")
    tab.click("4:00 PM")
    tab.set_network(:late_request(12s))
    tab.click("Move to 4:00 PM")
    tab.set_network(:ok)
    wait(20s)
    expect my(monday.ann, monday.buns).status == :placed(0)
    expect on_panel(tab) == ["Buns would rise 3 hours longer than was asked."]
    tab.click("Move to 4:00 PM")
    expect my(monday.ann, monday.buns).status == :placed(180)
  })
}
