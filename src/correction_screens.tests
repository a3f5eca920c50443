// Correcting a placed request from My bakes, and what each screen then shows.
import test_tabs { BrowserTab, css }
import server/scenarios { becomes_true, checkpoint, kill, start, wait }
import ./helpers/bakes { bread }
import ./helpers/dates { wait_until }
import ./helpers/inboxes { mail_counts }
import ./helpers/mondays { usual_monday }
import ./helpers/screens { baking_field, dish_field, note_field, pick, rise_field, tins_field }
import ./helpers/server_calls { ask_for, my, placing, seen }
import ./helpers/wording { no_more_tins }
import ./main { play }
import ./yard

with scenarios, test_tabs

fn times(tab: BrowserTab, bake: Str) -> List<Text> {
  tab.texts(css("[aria-label=\"{bake}\"] .steps strong"))
}

test "Ann corrects her rye, and the baker's open board lights up the space that it frees" {
  play(() => {
    monday = usual_monday()
    wait_until(10h)
    _ = ask_for(monday.bo, monday.day, bread("Spelt", tins: 6))
    (board, ann, since) = (monday.open_board(), monday.ann.open_tab("/bakes"), checkpoint())
    pick(board, "Spelt")
    expect board.count(css(".times .tile")) == 0 and board.count(css(".lit")) == 0

    ann.click("Correct Rye")
    ann.type(dish_field, "Seeded rye")
    ann.type(tins_field, "6")
    ann.click("Save changes")
    expect mail_counts(since) == [0, 0]
    if each(false, true) {
      kill()
      start([])
      ann.reload()
      board.reload()
      pick(board, "Spelt")
    }

    expect times(ann, "Seeded rye") == ["11:30 AM", "1:20 PM", "1:30 PM", "2:15 PM"]
    expect ann.texts(css(".needs"))[0] == "6 tins · 200–250 °C · bakes 45 min · rises 2 h"
    expect board.texts(css(".placed .dish strong"))[0] == "Seeded rye"
    expect board.texts(css(".placed .who"))[0] == "6 tins for ann"
    expect board.has_text(css(".hearth"), "Seeded rye")
    expect board.texts(css(".times strong")) == ["1:30 PM", "1:45 PM", "2:00 PM"]
  })
}

test "correcting a dough that was shaped and then moved changes none of its times" {
  play(() => {
    monday = usual_monday()
    wait_until(13h + 20m)
    monday.baker.send(placing(monday.baker, monday.day, monday.entry("Buns").id, 105))
    wait_until(13h + 30m)
    bo = monday.bo.open_tab("/bakes")
    bo.click("Correct Buns")
    bo.click("One tin fewer")
    bo.click("Save changes")
    expect bo.texts(css(".needs"))[0].starts_with("2 tins")
    expect times(bo, "Buns") == ["1:15 PM", "2:35 PM", "2:45 PM", "3:05 PM"]
    expect bo.texts(css(".steps .task"))[0] == "Dough shaped (done)"
    expect bo.texts(css(".longer"))
      == ["It will rise 30 minutes longer than you asked, so keep it cool."]
  })
}

test "the form offers only what can be corrected, and explains what it refuses" {
  play(() => {
    monday = usual_monday()
    (before, ann) = (monday.entry("Rye"), monday.ann.open_tab("/bakes"))
    ann.click("Correct Rye")
    expect ann.texts(css("form label")) == [dish_field, tins_field, note_field]
      and not ann.is_visible("Pizza")
    expect ann.is_visible("It keeps its slot, from 1:30 PM to 2:15 PM.")
    expect ann.is_disabled("One tin more")

    (field, typed, why) = each<(Str, Str, Str)>(
      (tins_field, "0", "The hearth takes 1 to 12 tins."),
      (tins_field, "9", no_more_tins),
      (dish_field, " ", "Say what you're bringing, in up to 60 characters."),
    )

    ann.type(field, typed)
    ann.click("Save changes")
    expect ann.is_visible(why) and ann.value(field) == typed
    expect monday.entry("Rye") == before
  })
}

test "a correction that was begun before a move is saved, and one before a decline isn't" {
  play(() => {
    monday = usual_monday()
    wait_until(10h)
    (stew, ann) = (monday.entry("Stew").id, monday.ann.open_tab("/bakes"))
    ann.click("Correct Stew")
    ann.type(tins_field, "1")
    if each(false, true) {
      monday.baker.send(Server.yard.decline(seen(monday.baker, monday.day, stew), "No"))
      why = "This can't be changed now. The baker has already declined that request."
      expect becomes_true(5s, () => ann.is_visible(why)) and ann.is_disabled("Save changes")
      return
    }

    monday.baker.send(placing(monday.baker, monday.day, stew, 270))
    expect becomes_true(5s, () => ann.is_visible("It keeps its slot, from 5:30 PM to 8:00 PM."))
    ann.click("Save changes")
    expect times(ann, "Stew") == ["5:20 PM", "5:30 PM", "8:00 PM"]
    expect ann.texts(css(".needs"))[1].starts_with("1 tin ·")
  })
}

test "if a request is placed while its heat or times are being changed, the rest can be saved" {
  play(() => {
    monday = usual_monday()
    spelt = ask_for(monday.bo, monday.day, bread("Spelt"))
    bo = monday.bo.open_tab("/bakes/{spelt}")
    bo.type(each("Coolest", baking_field, rise_field), "55")
    bo.type(tins_field, "3")
    monday.baker.send(placing(monday.baker, monday.day, spelt, 30))
    wait(5s)
    if each(false, true) { bo.reload() }
    expect bo.is_disabled("Save changes")
    bo.click("Drop those changes")
    bo.click("Save changes")
    expect my(monday.bo, spelt).bake == bread("Spelt", tins: 3)
    expect my(monday.bo, spelt).status == :placed(30)
  })
}

test "her page stops offering a correction when the bake's time to go in comes" {
  play(() => {
    monday = usual_monday()
    wait_until(13h + 29m)
    list = monday.ann.open_tab("/bakes")
    form = monday.ann.open_tab("/bakes/{monday.entry("Rye").id}")
    expect list.is_visible("Correct Rye") and not form.is_disabled("Save changes")
    wait_until(13h + 30m + 5s)
    expect not list.is_visible("Correct Rye") and list.is_visible("Correct Stew")
    expect form.is_disabled("Save changes")
    expect form.has_text(css(".alert"), "Its time in the oven has come.")
  })
}

test "a move that the baker began before a correction is stopped once" {
  play(() => {
    monday = usual_monday()
    board = monday.open_board()
    pick(board, "Stew")
    board.click("5:30 PM")
    _ = monday.ann.send(monday.correcting_tins("Stew", 1))
    wait(5s)
    board.click("Move to 5:30 PM")
    expect board.has_text(css("body"), "has changed since")
    expect monday.entry("Stew").status == :placed(240)
    board.click("Move to 5:30 PM")
    expect monday.entry("Stew").status == :placed(270)
  })
}
