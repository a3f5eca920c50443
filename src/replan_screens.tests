// The Replan dialog, with the real server behind it.
import test_tabs { BrowserTab, css }
import server/scenarios { becomes_true, checkpoint, wait }
import ../share/plan { needs }
import ./helpers/bakes { bake_of }
import ./helpers/dates { wait_until }
import ./helpers/inboxes { mail_counts, newest_mail }
import ./helpers/mondays { empty_monday, three_in_a_row, usual_monday }
import ./helpers/screens { at_risk, enter_reading, take_back_reading }
import ./helpers/server_calls { taking_back }
import ./main { play }

with scenarios, test_tabs

fn moves(tab: BrowserTab) -> List<Text> { tab.texts(css(".move > p, .move > .neighbor-note")) }

fn staying(tab: BrowserTab) -> List<Text> { tab.texts(css(".staying .whose strong")) }

test "she reads the oven, sees the moves, and nothing is saved until she confirms them" {
  play(() => {
    monday = usual_monday()
    wait_until(15h)
    tab = monday.open_board()
    expect not tab.is_visible("Replan")
    enter_reading(tab, "170")
    tab.click("Replan")
    expect moves(tab) == [
      "Stew for ann",
      "Moves from 5:00 PM to 4:30 PM",
      "Meringues for bo",
      "Moves from 7:00 PM to 6:15 PM",
    ]
    expect staying(tab) == [] and tab.count(css("dialog .caution")) == 0
    tab.click("Not now")
    expect at_risk(tab).size == 2 and monday.slots()[2..] == ["5:00 PM", "7:00 PM"]

    tab.click("Replan")
    tab.set_network(:lost_reply(1))
    tab.click("Confirm 2 moves")
    expect becomes_true(45s, () => tab.is_visible("Moved 2 bakes."))
    expect at_risk(tab) == [] and monday.slots()[2..] == ["4:30 PM", "6:15 PM"]

    wait_until(15h + 5m)
    take_back_reading(tab)
    expect at_risk(tab) == ["Meringues: Too hot, at 127 °C"]
    tab.click("Replan")
    expect moves(tab) == ["Meringues for bo", "Moves from 6:15 PM to 6:45 PM"]
  })
}

test "each move has its neighbor's note, and a correction stops an open proposal once" {
  play(() => {
    monday = usual_monday()
    monday.read_at(15h, 170)
    tab = monday.open_board()
    _ = monday.ann.send(monday.correcting_note("Stew", "I can't come before five."))
    wait(5s)
    expect monday.slots()[2] == "5:00 PM" and at_risk(tab)[0] == "Stew: Too cool, at 95 °C"
    tab.click("Replan")
    proposed: List<Text> = [
      "Stew for ann",
      "Moves from 5:00 PM to 4:30 PM",
      "“I can't come before five.”",
      "Meringues for bo",
      "Moves from 7:00 PM to 6:15 PM",
    ]
    expect moves(tab) == proposed

    _ = monday.bo.send(monday.correcting_tins("Meringues", 3))
    wait(5s)
    tab.click("Confirm 2 moves")
    expect tab.is_visible("Things have changed, so nothing was saved. This is the new proposal.")
    expect moves(tab) == proposed and monday.slots()[2..] == ["5:00 PM", "7:00 PM"]
    tab.click("Confirm 2 moves")
    expect monday.slots()[2..] == ["4:30 PM", "6:15 PM"]
    expect monday.entry("Meringues").bake.needs.tins == 3
  })
}

test "she's warned of a longer rise, and told which bakes would stay at risk" {
  play(() => {
    monday = usual_monday()
    monday.read_at(14h, 255)
    (tab, since) = (monday.open_board(), checkpoint())
    tab.click("Replan")
    expect moves(tab) == [
      "Buns for bo",
      "Moves from 2:15 PM to 3:15 PM",
      "Stew for ann",
      "Moves from 5:00 PM to 5:15 PM",
    ]
    expect tab.texts(css("dialog .caution strong"))
      == ["Buns would rise an hour longer than was asked."]
    expect staying(tab) == ["Rye", "Meringues"]
    expect tab.texts(css(".staying .why"))
      == ["Its time to go in has come.", "No start has the heat, space and time for it."]

    // By now the rye's worst heat is lower, but it's the same proposal.
    wait_until(14h + 2m)
    tab.click("Confirm 2 moves")
    keep_cool = "It will rise an hour longer than you asked, so keep it cool."
    mail = newest_mail("bo", since)
    expect mail.contains("Dough shaped (done): Monday 1:15 PM") and mail.contains(keep_cool)
    bo = monday.bo.open_tab("/bakes")
    expect bo.texts(css("[aria-label=Buns] .steps strong"))
      == ["1:15 PM", "3:05 PM", "3:15 PM", "3:35 PM"]
    expect bo.texts(css(".longer")) == [keep_cool]
  })
}

test "if she confirms too late, nothing is saved and she sees that none can be moved" {
  play(() => {
    monday = three_in_a_row()
    (tab, since) = (monday.open_board(), checkpoint())
    tab.click("Replan")
    wait_until(15h + 6m + 5s)
    tab.click("Confirm 3 moves")
    expect tab.is_visible("Things have changed, so nothing was saved. This is the new proposal.")
    expect tab.is_visible("No bake that's at risk can be moved now.")
    expect moves(tab) == [] and staying(tab) == ["Pie", "Tart", "Flan"]
    expect monday.slots() == ["3:45 PM", "4:15 PM", "4:45 PM"] and mail_counts(since) == [0, 0]
    tab.click("Close")
    tab.click("Replan")
    expect tab.count(css(".replaced")) == 0
  })
}

test "a warning that falls due while she reads a proposal stops it once" {
  play(() => {
    monday = usual_monday()
    monday.read_at(13h + 15m, 280)
    tab = monday.open_board()
    tab.click("Replan")
    first = moves(tab)
    expect first.has("Buns for bo") and not tab.has_text(css("dialog"), "Buns would rise")
    wait_until(13h + 16m)
    tab.click(css("dialog .primary"))
    expect monday.slots()[1] == "2:15 PM"
    expect moves(tab) == first and tab.has_text(css("dialog"), "Buns would rise")
    tab.click(css("dialog .primary"))
    expect monday.slots()[1] == "3:00 PM"
  })
}

test "if the reading is taken back while she reads a proposal, she's told that all is well" {
  play(() => {
    monday = three_in_a_row()
    tab = monday.open_board()
    tab.click("Replan")
    monday.baker.send(taking_back(monday.baker, monday.day))
    wait(5s)
    tab.click("Confirm 3 moves")
    expect tab.is_visible("Nothing is at risk now.")
    expect monday.slots() == ["3:45 PM", "4:15 PM", "4:45 PM"]
  })
}

test "on a phone, the thermometer and a proposal fit, and their buttons suit a thumb" {
  set_time_limit(2m)
  play(() => {
    monday = empty_monday()
    monday.place(monday.bo, bake_of("W".repeat(60), needs(3, 180, 220, 20, rise: 60)), 75)
    monday.place(monday.bo, bake_of("M".repeat(60), needs(4, 90, 120, 90)), 360)
    _ = monday.bo.send(monday.correcting_note("W".repeat(60), "W".repeat(300)))
    monday.read_at(14h, 255)
    tab = monday.open_board()
    tab.resize(360, 740)
    expect not tab.overflows_horizontally(css("html"))
    expect_thumb_sized(tab, ["Thermometer, in °C", "Save reading", "Take back…", "Replan"])
    tab.click("Replan")
    expect not tab.overflows_horizontally(css("dialog"))
    expect_thumb_sized(tab, ["Not now", "Confirm 1 move"])
  })
}

test "the heading's heat stays on one line, and the bakes that stay are set apart from the moves" {
  set_time_limit(2m)
  play(() => {
    monday = usual_monday()
    monday.read_at(14h, 255)
    tab = monday.open_board()
    for width in 320..=430 by 10 {
      tab.resize(width, 740)
      expect tab.bounding_box(css(".heat-now")).height < 30.0
    }

    tab.click("Replan")
    last_move = tab.bounding_boxes(css(".move"))[1]
    expect tab.bounding_box(css("dialog h3")).y - (last_move.y + last_move.height) >= 32.0
  })
}

fn expect_thumb_sized(tab: BrowserTab, targets: [Str]) {
  for target in targets {
    box = tab.bounding_box(target)
    expect box.width >= 56.0 and box.height >= 56.0
  }
}
