// What a neighbor has put in the form, and hasn't sent yet, stays as they left it.
import test_tabs { BrowserTab, css, open_tab }
import server/scenarios { becomes_true, checkpoint, wait }
import ../share/bake { Bake }
import ../share/plan { needs }
import ./helpers/accounts { invited, join_by_form, joined, mailed_code, sign_in_by_form, signed_in }
import ./helpers/bakes { bread }
import ./helpers/mondays { empty_monday, usual_monday }
import ./helpers/screens { baking_field, dish_field, note_field, rise_field, tins_field }
import ./helpers/server_calls { add_day, ask_for, calling_off, my, withdraw_now }
import ./main { play }
import ./people
import ./requests

with scenarios, test_tabs

fn sign_in_from_top_bar(tab: BrowserTab) {
  tab.click("Sign in or join")
  sign_in_by_form(tab, "ann", "a-password")
  tab.click("Ask for room")
}

test "a visitor who signs in from the top bar finds the form as they last left it" {
  play(() => {
    (_, _, tab) = (add_day(signed_in("baker")), joined("ann"), open_tab("/"))
    tab.click("Pie")
    if each(false, true) {
      tab.click("Sign in to ask")
      tab.click("Back to the form")
    }

    tab.type(dish_field, "Plum pie")
    sign_in_from_top_bar(tab)
    expect tab.value(dish_field) == "Plum pie" and tab.value("Coolest") == "165"
  })
}

fn join_from_top_bar(tab: BrowserTab) {
  tab.click("Sign in or join")
  join_by_form(tab, "cy")
  tab.click("Ask for room")
}

test "what's entered after the rise is cleared is still there after signing in or joining" {
  play(() => {
    (_, _, tab) = (add_day(signed_in("baker")), joined("ann"), open_tab("/"))
    late = "I can't come before five."
    entries: [(Str, Str)] = [
      (dish_field, "Plum pie"),
      (rise_field, ""),
      (tins_field, "3"),
      (baking_field, "35"),
      (note_field, late),
    ]
    for (field, text) in entries { tab.type(field, text) }
    name = each("ann", "cy")
    if name == "ann" { sign_in_from_top_bar(tab) } else { join_from_top_bar(tab) }
    for (field, text) in entries { expect tab.value(field) == text }
    expect tab.has_text(css(".alert"), "Plum pie is filled in below")

    tab.type(rise_field, "0")
    tab.click("Ask for room on Monday, Mar 1")
    expect signed_in(name).send(Server.requests.mine()).map(it => it.bake)
      == [Bake { dish: "Plum pie", needs: needs(3, 200, 250, 35), note: late }]
  })
}

test "a name that was cleared first is still blank after signing in, and the rest is kept" {
  play(() => {
    (_, _, tab) = (add_day(signed_in("baker")), joined("ann"), open_tab("/"))
    entries: [(Str, Str)] = [(dish_field, ""), (tins_field, "3"), (note_field, "It drips.")]
    for (field, text) in entries { tab.type(field, text) }
    sign_in_from_top_bar(tab)
    for (field, text) in entries { expect tab.value(field) == text }
    expect tab.has_text(css(".alert"), "Your request is filled in below")
  })
}

test "a visitor's draft that's waiting to be continued outlasts signing in, unless it's discarded" {
  play(() => {
    (_, baker) = (joined("ann"), signed_in("baker"))
    (_, tab) = (add_day(baker, 6), open_tab("/"))
    tab.type(dish_field, "Plum pie")
    _ = add_day(baker, 2)
    tab.reload()
    expect tab.is_visible("Continue here")
    is_discarded = each(false, true)
    if is_discarded { tab.click("Discard") }
    sign_in_from_top_bar(tab)
    expect tab.value(dish_field) == if is_discarded { "Bread" } else { "Plum pie" }
  })
}

test "a visitor's form that's put back as it began carries nothing through signing in" {
  play(() => {
    (_, tab) = (empty_monday(), open_tab("/"))
    if each(false, true) {
      tab.click("Sign in to ask")
      tab.click("Back to the form")
    } else {
      for name in ["Plum pie", "Bread"] { tab.type(dish_field, name) }
    }

    sign_in_from_top_bar(tab)
    expect tab.value(dish_field) == "Bread" and tab.count(css(".alert")) == 0
  })
}

test "a number that's written in the visitor's own way means the same after signing in" {
  play(() => {
    (ann, _, tab) = (joined("ann"), add_day(signed_in("baker"), 6), open_tab("/"))
    typed = each("1,200", " 01200 ")
    tab.type(rise_field, typed)
    sign_in_from_top_bar(tab)
    expect tab.value(rise_field) == typed
    tab.click(css("button.large"))
    expect ann.send(Server.requests.mine()).map(it => Int(it.bake.needs.rise_minutes)) == [1200]
  })
}

test "a reload keeps what was tapped, in a new request or a changed one" {
  play(() => {
    (monday, ann) = (add_day(signed_in("baker")), joined("ann"))
    tab = ann.open_tab(
      if each(false, true) { "/bakes/{ask_for(ann, monday, bread())}" } else { "/" }
    )
    tab.click("Meringues")
    tab.reload()
    expect tab.value("Hottest") == "120" and tab.value(baking_field) == "90"
  })
}

test "a form that was opened before there were any days keeps the first that it showed" {
  play(() => {
    (baker, tab) = (signed_in("baker"), joined("ann").open_tab("/"))
    _ = add_day(baker, 6)
    expect becomes_true(5s, () => tab.is_visible("Ask for room on Saturday, Mar 6"))
    _ = add_day(baker, 2)
    expect becomes_true(5s, () => tab.count(css(".days .tile")) == 2)
    expect tab.is_visible("Ask for room on Saturday, Mar 6")
  })
}

test "asking again is for the same day, replaces an unsent request, and outlasts a reload" {
  play(() => {
    (ann, baker) = (joined("ann"), signed_in("baker"))
    (_, saturday) = (add_day(baker), add_day(baker, 6))
    withdraw_now(ann, ask_for(ann, saturday, bread()))
    tab = ann.open_tab("/")
    tab.click("Stew")
    tab.type(note_field, "It drips.")
    if each(false, true) { tab.click("My bakes") } else { tab.visit("/bakes") }
    tab.click("Ask again for Rye")
    if each(false, true) { tab.reload() }
    tab.click("Ask for room on Saturday, Mar 6")
    expect ann.send(Server.requests.mine()).map(it => it.bake) == [bread(), bread()]
  })
}

test "asking again for a day that's called off is for another, and the form says both" {
  play(() => {
    monday = usual_monday()
    _ = add_day(monday.baker, 6)
    monday.baker.send(calling_off(monday.baker, monday.day))
    tab = monday.bo.open_tab("/bakes")
    tab.click("Ask again for Buns")
    expect tab.value(dish_field) == "Buns" and tab.value(tins_field) == "3"
    expect tab.is_visible("Ask for room on Saturday, Mar 6")
    expect tab.texts(css(".alert")) == [
      "The day that this was for is no longer open, so it's for another.",
      "Buns is filled in below, but isn't sent yet. Check the day, and ask.",
    ]
  })
}

test "asking again fills in every field with just what was asked" {
  play(() => {
    (ann, saturday) = (joined("ann"), add_day(signed_in("baker"), 6))
    loaf = Bake { dish: " Loaf ", needs: needs(12, 195, 255, 35, rise: 1200), note: "It\ndrips. " }
    withdraw_now(ann, ask_for(ann, saturday, loaf))
    tab = ann.open_tab("/bakes")
    tab.click("Ask again for Loaf")
    expect all_entered(tab)[..7] == [" Loaf ", "12", "35", "1200", "It\ndrips. ", "195", "255"]
  })
}

test "signing out leaves nothing of an unsent request for the next person" {
  play(() => {
    (_, _, tab) = (add_day(signed_in("baker")), joined("ann"), open_tab("/"))
    tab.type(dish_field, "Plum pie")
    tab.click("Sign in or join")
    sign_in_by_form(tab, "ann", "a-password")
    if each(false, true) { tab.click("Ask for room") }
    tab.click("Your account")
    tab.click("Sign out")
    expect tab.value(dish_field) == "Bread" and not tab.screen().contains("Plum")
    sign_in_from_top_bar(tab)
    expect tab.value(dish_field) == "Bread" and not tab.screen().contains("Plum")
  })
}

test "an unsent request isn't handed to whoever signs in after its neighbor's session ends" {
  play(() => {
    (baker, (ann, ann_id), _) = (signed_in("baker"), invited("ann"), joined("bo"))
    _ = add_day(baker)
    tab = ann.open_tab("/")
    tab.type(dish_field, "Plum pie")
    baker.send(Server.people.set_disabled(ann_id, true))
    expect becomes_true(1m, () => tab.is_visible("Your session has ended."))
    wait(5s)
    sign_in_by_form(tab, "bo", "a-password")
    expect tab.value(dish_field) == "Bread" and not tab.screen().contains("Plum")
  })
}

// Each of these leaves a bake that the usual oven suits.
type Entry = pie | stew | name | one_more_tin | cooler | shorter | note

fn enter(tab: BrowserTab, edit wanted: Bake, entry: Entry) {
  match entry {
    :pie | :stew => {
      (label, count) = (if entry is :pie { "Pie" } else { "Stew" }, wanted.needs.tins)
      tab.click(label)
      if wanted.dish is "Bread" | "Pie" | "Stew" { wanted.dish = label }
      wanted.needs = if entry is :pie {
        needs(count, 165, 200, 50)
      } else {
        needs(count, 100, 165, 150)
      }
    }
    :name => {
      tab.type(dish_field, "Gran's own")
      wanted.dish = "Gran's own"
    }
    :one_more_tin => {
      tab.click("One tin more")
      wanted.needs.tins += 1
    }
    :cooler => {
      tab.type("Coolest", "95")
      wanted.needs.heat.coolest = 95
    }
    :shorter => {
      tab.type(baking_field, "35")
      wanted.needs.bake_minutes = 35
    }
    :note => {
      tab.type(note_field, "It drips.")
      wanted.note = "It drips."
    }
  }
}

type Detour = reload | link_and_back | link_and_link

fn take_detour(tab: BrowserTab, detour: Detour, link: Str) {
  leave_and_return(tab, detour, link)
  go_on_with_draft(tab)
}

// `link` leads from "My bakes" to the form.
fn leave_and_return(tab: BrowserTab, detour: Detour, link: Str) {
  if detour is :reload { tab.reload() } else { tab.click("My bakes") }
  if detour is :link_and_back { tab.back() }
  if detour is :link_and_link { tab.click(link) }
}

// A draft waits for this if the form would now begin differently, as with another first day.
fn go_on_with_draft(tab: BrowserTab) {
  if tab.is_visible("Continue here") { tab.click("Continue here") }
}

type Step =
  | enter(Entry)
  | detour(Detour)
  | pick_sunday
  | add_earlier_day
  | look_at_sign_in
  | sign_in_by_button
  | sign_in_by_top_bar

test "whatever interrupts a neighbor, the baker gets just what they entered" (
  first: Entry,
  steps: [Step; 7],
) {
  set_time_limit(3m)
  play(() => {
    (ann, baker) = (joined("ann"), signed_in("baker"))
    (saturday, sunday, tab) = (add_day(baker, 6), add_day(baker, 7), open_tab("/"))
    var wanted = bread("Bread", tins: 2), day_id = copy saturday
    var is_visitor = true, has_earlier_day = false

    enter(tab, edit wanted, first)
    for step in steps.list() + [Step.sign_in_by_button] {
      match step {
        :enter(entry) => enter(tab, edit wanted, entry)
        :detour(detour) => take_detour(tab, detour, "Ask for room")
        :pick_sunday => {
          tab.click(css(".days strong", text: "Sunday, Mar 7"))
          day_id = sunday
        }
        :add_earlier_day if not has_earlier_day => {
          _ = add_day(baker, 2)
          has_earlier_day = true
          expect becomes_true(5s, () => tab.count(css(".days .tile")) == 3)
          wait(1s)
        }
        :look_at_sign_in if is_visitor => {
          tab.click("Sign in to ask")
          tab.click("Back to the form")
        }
        :sign_in_by_button if is_visitor => {
          tab.click("Sign in to ask")
          sign_in_by_form(tab, "ann", "a-password")
          is_visitor = false
        }
        :sign_in_by_top_bar if is_visitor => {
          sign_in_from_top_bar(tab)
          is_visitor = false
        }
        else => {}
      }
    }

    tab.click(css("button.large"))
    expect ann.send(Server.requests.mine()).map(it => (it.day.id, it.bake)) == [(day_id, wanted)]

    // Once it's sent, it isn't offered again.
    tab.click("Ask for room")
    expect tab.value(tins_field) == "2" and tab.value(dish_field) == "Bread"
    expect tab.count(css(".alert")) == 0 and not tab.is_visible("Discard")
  })
}

type Box = Int where 0 <= it <= 4
const boxes: List<Text> = [dish_field, tins_field, baking_field, rise_field, note_field]

// Each of these is valid in some fields, and not in others.
table Typed | text: Str {
  blank     | ""
  spaces    | "  "
  zero      | "0"
  seven     | "7"
  padded    | " 012 "
  grouped   | "1,200"
  fraction  | "1.5"
  negative  | "-3"
  words     | "an \"hour\" 🥧"
  too_long  | "Gran's plum pie, with the lattice top that she made for the harvest fair"
}

type Touch = type_in(Box, Typed) | tap_pie | one_more_tin | cooler | pick_sunday
type Way = signs_in | joins | resets_password

test "whatever a visitor leaves in the form, valid or not, signing in changes none of it" (
  touches: [Touch; 5],
  last: (Box, Typed),
  detour: Detour?,
  adds_earlier_day: Bool,
  way: Way,
) {
  set_time_limit(3m)
  play(() => {
    (_, baker) = (joined("ann"), signed_in("baker"))
    (_, _, tab) = (add_day(baker, 6), add_day(baker, 7), open_tab("/"))
    tab.click("Stew")
    for touch in touches.list() + [Touch.type_in(last.0, last.1)] {
      match touch {
        :type_in(box, typed) => tab.type(boxes[box], typed.text)
        :tap_pie => tab.click("Pie")
        :one_more_tin => if not tab.is_disabled("One tin more") { tab.click("One tin more") }
        :cooler => tab.type("Coolest", "95")
        :pick_sunday => tab.click(css(".days strong", text: "Sunday, Mar 7"))
      }
    }

    left = all_entered(tab)
    if adds_earlier_day {
      _ = add_day(baker, 2)
      wait(5s)
    }

    if detour is some(taken) { leave_and_return(tab, taken, "Ask for room") }
    match way {
      :signs_in => sign_in_from_top_bar(tab)
      :joins => join_from_top_bar(tab)
      :resets_password => reset_from_top_bar(tab)
    }

    expect all_entered(tab) == left
    take_detour(tab, :reload, "Ask for room")
    expect all_entered(tab) == left
  })
}

// This has the day, and what the form makes of the numbers.
fn all_entered(tab: BrowserTab) -> List<Text> {
  fields = boxes.map(label => tab.value(label)) + [tab.value("Coolest"), tab.value("Hottest")]
  fields + tab.texts(css(".days [aria-pressed=true] strong, .verdict"))
}

fn reset_from_top_bar(tab: BrowserTab) {
  tab.click("Sign in or join")
  tab.click("Forgot your password?")
  tab.type("Email", "ann@example.com")
  since = checkpoint()
  tab.click("Send a link")
  tab.visit("/reset#{mailed_code("ann", since)}")
  tab.type("Password", "a-password")
  tab.click("Set password")
  tab.click("Sign in with it")
  sign_in_by_form(tab, "ann", "a-password")
  tab.click("Ask for room")
}

test "whatever interrupts a change, it's saved just as it was entered, or dropped by Cancel" (
  steps: [(Entry, Detour); 3],
  is_canceled: Bool,
) {
  set_time_limit(3m)
  play(() => {
    ann = joined("ann")
    rye = ask_for(ann, add_day(signed_in("baker")), bread())
    tab = ann.open_tab("/bakes/{rye}")
    var wanted = bread()
    for (entry, detour) in steps {
      enter(tab, edit wanted, entry)
      take_detour(tab, detour, "Change Rye")
    }

    if is_canceled {
      tab.click("Cancel")
      tab.click("Change Rye")
    }

    tab.click("Save changes")
    expect tab.address() == "/bakes"
    expect my(ann, rye).bake == if is_canceled { bread() } else { wanted }
  })
}
