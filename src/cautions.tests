// What the baker's screen tells her before she confirms a decision.
import test_tabs { BrowserTab, css }
import server/scenarios { checkpoint, wait }
import ../share/bake { Status }
import ../share/oven { Oven }
import ../share/plan { needs }
import ./afternoon_model { Afternoon, Ask }
import ./helpers/bakes { bake_of }
import ./helpers/dates { wait_until }
import ./helpers/inboxes { mail_counts }
import ./helpers/mondays { Bakery, buns_at_one, usual_monday }
import ./helpers/screens { pick }
import ./helpers/server_calls { placing, refusal }
import ./helpers/wording { in_words, time_of_day }
import ./main { play }
import ./requests

with scenarios, test_tabs

fn on_panel(tab: BrowserTab) -> List<Text> { tab.texts(css("#confirm-time .caution strong")) }

fn in_dialog(tab: BrowserTab) -> List<Text> { tab.texts(css("dialog .caution strong")) }

// The question on putting a bake back has its warnings in one text, before what it always says.
fn in_question(tab: BrowserTab, neighbor: Str) -> Text {
  tab.texts(css("dialog p")).join("").cut_text("{neighbor} will lose the slot").0.trim()
}

test "before she moves a shaped dough later, she's told how much longer it would rise" {
  play(() => {
    monday = buns_at_one()
    wait_until(12h + 30m)
    tab = monday.open_board()
    pick(tab, "Buns")
    expect on_panel(tab) == []
    tab.click("4:00 PM")
    expect on_panel(tab) == ["Buns would rise 3 hours longer than was asked."]
    expect monday.entry("Buns").status == :placed(0)
    tab.click("Move to 4:00 PM")
    expect monday.entry("Buns").status == :placed(180)
  })
}

test "there's no warning in the minute for shaping" {
  play(() => {
    monday = buns_at_one()
    wait_until(12h + 30s)
    tab = monday.open_board()
    pick(tab, "Buns")
    tab.click("4:00 PM")
    expect on_panel(tab) == []
    tab.click("Move to 4:00 PM")
    expect monday.entry("Buns").status == :placed(180)
  })
}

test "before she shifts the day, she's told which dough would rise for longer" {
  play(() => {
    monday = buns_at_one()
    wait_until(12h + 30m)
    tab = monday.open_board()
    tab.click("Change the day")
    expect in_dialog(tab) == []
    tab.type("Your loaves are out at", "14:00")
    expect in_dialog(tab) == ["Buns would rise an hour longer than was asked."]
    tab.click("Save")
    expect tab.texts(css(".placed .when")) == ["2:00 PM to 2:20 PM"]
  })
}

test "a move that set out with no warning isn't saved if the dough is shaped before it arrives" {
  play(() => {
    monday = buns_at_one()
    wait_until(12h + 59s)
    tab = monday.open_board()
    pick(tab, "Buns")
    tab.click("4:00 PM")
    tab.set_network(:late_request(3s))
    tab.click("Move to 4:00 PM")
    wait(5s)
    expect tab.has_text(css("body"), "There's a new warning, so nothing was saved.")
    expect monday.entry("Buns").status == :placed(0)
    expect on_panel(tab) == ["Buns would rise 3 hours longer than was asked."]
    tab.click("Move to 4:00 PM")
    expect monday.entry("Buns").status == :placed(180)
  })
}

// Beside the buns, there's rye in from 1:00 to 1:45 PM.
fn rye_at_one() -> Bakery {
  monday = buns_at_one()
  monday.place(monday.ann, bake_of("Rye", needs(8, 180, 260, 45)), 0)
  monday
}

const in_oven = "By the clock, Rye is in the oven."

test "before she moves a bake whose time has come, she's told that it's in the oven, or done" {
  play(() => {
    monday = rye_at_one()
    wait_until(12h + 59m)
    tab = monday.open_board()
    pick(tab, "Rye")
    tab.click("2:00 PM")
    expect on_panel(tab) == []
    (time, words) = each((13h + 10m, in_oven), (13h + 45m, "By the clock, Rye is done."))
    tab.hide()
    wait_until(time)
    tab.show()
    wait(3s)
    expect on_panel(tab) == [words]
    tab.click("Move to 2:00 PM")
    expect monday.entry("Rye").status == :placed(60)
  })
}

test "she's told before she declines it or puts it back too, and may go ahead" {
  play(() => {
    monday = rye_at_one()
    wait_until(13h + 10m)
    tab = monday.open_board()
    pick(tab, "Rye")
    (ask, confirm, status) = each(
      ("Decline…", "Decline it", Status.declined("Sorry")),
      ("Back to waiting", "Put it back", Status.waiting),
    )

    tab.click(ask)
    expect tab.has_text(css("dialog"), in_oven)
    if status is :declined(note) { tab.type("Your note to ann", note) }
    tab.click(confirm)
    expect monday.entry("Rye").status == status
  })
}

test "she's told of each bake that has gone in before she shifts the day" {
  play(() => {
    monday = rye_at_one()
    wait_until(13h + 30m)
    tab = monday.open_board()
    tab.click("Change the day")
    tab.type("A note for everyone", "It's raining.")
    expect in_dialog(tab) == []
    tab.type("Your loaves are out at", "14:00")
    expect in_dialog(tab)
      == ["By the clock, Buns is done.", "Buns would rise an hour longer than was asked.", in_oven]
    tab.click("Save")
    expect tab.texts(css(".placed .when")) == ["2:00 PM to 2:20 PM", "2:00 PM to 2:45 PM"]
  })
}

test "calling off declines what's in the oven, so she's told of that, and not of what's done" {
  play(() => {
    monday = rye_at_one()
    wait_until(13h + 30m)
    tab = monday.open_board()
    tab.click("Call off…")
    expect in_dialog(tab) == [in_oven]
    tab.click("The oven needs mending. Sorry!")
    tab.click("Call it off")
    expect monday.entry("Rye").status is :declined(_)
  })
}

test "a question that was asked before the bake's time came doesn't put it back afterwards" {
  play(() => {
    monday = rye_at_one()
    wait_until(12h + 59m + 50s)
    tab = monday.open_board()
    pick(tab, "Rye")
    tab.click("Back to waiting")
    wait(20s)
    tab.click("Put it back")
    expect monday.entry("Rye").status == :placed(0)
    expect tab.has_text(css("dialog"), in_oven)
  })
}

const is_shaped =
  "Rye is shaped. It will need its whole rise of 2 hours again, and may not get a slot back."

fn asking_to_put_back(monday: Bakery, dish: Str) -> BrowserTab {
  tab = monday.open_board()
  pick(tab, dish)
  tab.click("Back to waiting")
  tab
}

test "before she puts back a shaped dough, she's told what that costs, and may go ahead" {
  play(() => {
    monday = usual_monday()
    wait_until(12h + 30m)
    tab = asking_to_put_back(monday, "Rye")
    expect tab.has_text(css("dialog"), is_shaped)
    tab.click("Cancel")
    expect monday.entry("Rye").status == :placed(30)

    tab.click("Back to waiting")
    tab.click("Put it back")
    entry = monday.entry("Rye")
    expect entry.status == :waiting and entry.shaped_at is none
    expect refusal(monday.baker, placing(monday.baker, monday.day, entry.id, 30))
      == "That's too soon for them to have it ready. Rye is still waiting."
  })
}

test "after a move, the warning has the rise that was asked for, and declining has no warning" {
  play(() => {
    monday = usual_monday()
    wait_until(12h + 30m)
    monday.baker.send(placing(monday.baker, monday.day, monday.entry("Rye").id, 60))
    tab = asking_to_put_back(monday, "Rye")
    expect in_question(tab, "ann") == is_shaped
    tab.click("Cancel")
    tab.click("Decline…")
    expect tab.is_visible("Decline it") and in_dialog(tab) == []
  })
}

test "that's only said of a dough that's shaped, and also once it's in the oven or done" {
  play(() => {
    monday = usual_monday()
    (time, dish, warnings) = each<(Duration, Str, Text)>(
      (12h + 30m, "Buns", ""),
      (12h + 30m, "Stew", ""),
      (13h + 35m, "Rye", "{in_oven} {is_shaped}"),
      (14h + 15m, "Rye", "By the clock, Rye is done. {is_shaped}"),
    )

    wait_until(time)
    tab = asking_to_put_back(monday, dish)
    expect in_question(tab, monday.entry(dish).neighbor) == warnings
    tab.click("Put it back")
    expect monday.entry(dish).status == :waiting
  })
}

test "a dough that's shaped while she's putting it back keeps its slot, and she's asked again" {
  play(() => {
    monday = usual_monday()
    wait_until(11h + 30m + 55s)
    tab = asking_to_put_back(monday, "Rye")
    wait_until(11h + 30m + 59s)
    expect in_question(tab, "ann") == ""
    since = checkpoint()
    tab.set_network(:late_request(3s))
    tab.click("Put it back")
    has_moved_on = each(false, true)
    if has_moved_on { pick(tab, "Stew") }
    expect mail_counts(since) == [0, 0] and monday.entry("Rye").status == :placed(30)
    expect tab.has_text(css("body"), "There's a new warning, so nothing was saved.")
    if has_moved_on { return }
    expect tab.has_text(css("dialog"), is_shaped)
    tab.click("Put it back")
    expect mail_counts(since) == [1, 0] and monday.entry("Rye").status == :waiting
    expect not tab.has_text(css("body"), "nothing was saved")
  })
}

type Which = Int where 0 <= it <= 1
type Quarters = Int where 0 <= it <= 4
type Decision = move(Which, Quarters) | shift(Quarters)
type Ending = decline(Which) | put_back(Which) | call_off

// The buns' minutes for shaping, going in and coming out, and the minutes next to those.
type Edge = Int where 0 <= it <= 5
const edges = [-60, -59, -1, 0, 19, 20]

test "whenever she decides, her screen first gives just the warnings that a plain model does" (
  steps: [(Edge, Decision); 4],
  ending: (Edge, Ending),
) {
  set_time_limit(5m)
  play(() => {
    monday = buns_at_one()
    monday.place(monday.ann, bake_of("Pie", needs(2, 100, 260, 30)), 15)
    (buns, pie) = (monday.entry("Buns"), monday.entry("Pie"))
    asks: List<Ask> = [
      Ask { id: buns.id, neighbor: 0, bake: buns.bake, status: :placed(0) },
      Ask { id: pie.id, neighbor: 0, bake: pie.bake, status: :placed(15) },
    ]

    oven = Oven { start_heat: 260, hours: 6 }
    var model = Afternoon { now: 9 * 60, opens: 13 * 60, oven, asks }
    for (edge, decision) in steps {
      wait_for_edge(edit model, edge)
      if decide_on_screen(monday, model, decision) is some(after) { model = after }
    }

    wait_for_edge(edit model, ending.0)
    _ = end_on_screen(monday, model, ending.1)
  })
}

fn wait_for_edge(edit model: Afternoon, edge: Edge) {
  time = model.goes_in(0) else panic("the buns keep a slot until the ending")
  model.pass_time(max(model.now + 1, time + edges[edge]))
  wait_until(1m * model.now)
}

// Returns the afternoon afterwards, or does nothing if the decision would be refused.
fn decide_on_screen(monday: Bakery, model: Afternoon, decision: Decision) -> Afternoon? {
  match decision {
    :move(i, quarters) => {
      starts = List
        .filled_by(24, quarter => quarter * 15)
        .filter(
          at => model.asks[i].status != :placed(at) and model.after_placing(i, at) is not none
        )
      start = try starts.get(quarters)
      (tab, at) = (monday.open_board(), time_of_day(model.opens + start))
      pick(tab, model.asks[i].bake.dish)
      tab.click(at)
      go_ahead(monday, tab, on_panel(tab), "Move to {at}", model, try model.after_placing(i, start))
    }
    :shift(quarters) => {
      opens = model.opens + 15 * (quarters - 1)
      after = try model.after_changing(opens, model.oven)
      tab = monday.open_board()
      tab.click("Change the day")
      tab.type("Your loaves are out at", "{opens / 60}:{(opens % 60).zero_pad(2)}")
      go_ahead(monday, tab, in_dialog(tab), "Save", model, after)
    }
  }
}

fn end_on_screen(monday: Bakery, model: Afternoon, ending: Ending) -> Afternoon? {
  match ending {
    :decline(i) => {
      after = try model.after_deciding(i, :declined("Sorry"))
      tab = monday.open_board()
      pick(tab, model.asks[i].bake.dish)
      tab.click("Decline…")
      tab.type("Your note to ann", "Sorry")
      go_ahead(monday, tab, in_dialog(tab), "Decline it", model, after)
    }
    :put_back(i) => {
      after = try model.after_deciding(i, :waiting)
      tab = monday.open_board()
      pick(tab, model.asks[i].bake.dish)
      tab.click("Back to waiting")
      said = in_question(tab, "ann").replace(" Buns is shaped", "\nBuns is shaped")
      go_ahead(monday, tab, said.lines().map(it => Text(it)), "Put it back", model, after)
    }
    :call_off => {
      after = try model.after_calling_off(:declined("Sorry"))
      tab = monday.open_board()
      tab.click("Call off…")
      tab.type("Your note to everyone whose bake isn't done", "Sorry")
      go_ahead(monday, tab, in_dialog(tab), "Call it off", model, after)
    }
  }
}

fn go_ahead(
  monday: Bakery,
  tab: BrowserTab,
  shown: [Text],
  button: Str,
  model: Afternoon,
  after: Afternoon,
) -> Afternoon {
  expected: List<Text> = model.cautions(after).map(caution => {
    dish =
      model.asks.first_where(ask => ask.id == caution.id)?.bake.dish else panic("it's asked for")
    match caution.concern {
      :longer_rise(minutes) => "{dish} would rise {in_words(minutes)} longer than was asked."
      :rises_again(minutes) => "{dish} is shaped. It will need its whole rise of {in_words(minutes)} again, and may not get a slot back."
      :in_oven => "By the clock, {dish} is in the oven."
      :done => "By the clock, {dish} is done."
    }
  })

  expect shown.sorted() == expected.sorted()
  tab.click(button)
  tab.close()
  expect monday.ann.send(Server.requests.mine()).map(it => (it.status, it.now))
    == after.asks.map(it => (it.status, after.now - after.opens))
  after
}
