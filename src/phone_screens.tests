// On a phone, a refusal is in view between the top and the bottom bar, and so is its field.
import test_tabs { BrowserTab, css, open_tab, role }
import server/scenarios { wait }
import ./helpers/bakes { bread }
import ./helpers/mondays { Bakery, usual_monday }
import ./helpers/screens { baking_field, dish_field, note_field, rise_field, tins_field }
import ./helpers/server_calls { ask_for }
import ./helpers/wording { no_more_tins }
import ./main { play }

with scenarios, test_tabs

fn is_refusal_in_view(tab: BrowserTab) -> Bool {
  expect tab.count(css(".field-error, .form-error")) == 1
  (top, bottom) = top_and_bottom(tab)
  tab.bounding_boxes(css(".field-error, .form-error, label:has([aria-invalid=true])"))
    .all(box => top <= box.y and box.y + box.height <= bottom)
}

// A dialog covers the bars, and scrolls by itself.
fn top_and_bottom(tab: BrowserTab) -> (F64, F64) {
  if tab.count(css("dialog")) > 0 {
    box = tab.bounding_box(css("dialog"))
    return (box.y, box.y + box.height)
  }

  (top, bottom) = (tab.bounding_box(css(".shell > header")), tab.bounding_box(css(".shell nav")))
  (top.y + top.height, bottom.y)
}

test "all of a refused request's reason is above the bottom bar" {
  set_time_limit(2m)
  play(() => {
    tab = usual_monday().bo.open_tab("/")
    tab.resize(390, each(700, 800))
    tab.type(rise_field, "600")
    tab.click("Ask for room on Monday, Mar 1")
    wait(2s)
    expect tab.texts(css(".form-error"))
      == ["That day's heat will be gone before this could be ready. Try another day."]
    expect is_refusal_in_view(tab)
  })
}

test "that holds at every width that has a bottom bar, as on a phone that's held sideways" {
  set_time_limit(2m)
  play(() => {
    tab = usual_monday().bo.open_tab("/")
    var hidden_at = List<Int>()
    for width in 320..=960 by 32 {
      tab.resize(width, 390)
      if tab.bounding_box(css(".shell nav")).y < 100.0 { break }
      tab.type(rise_field, "600")
      tab.press("enter")
      wait(2s)
      if not is_refusal_in_view(tab) { hidden_at.push(width) }
    }

    expect hidden_at == []
  })
}

test "a refused correction's field and reason are below the top bar" {
  set_time_limit(2m)
  play(() => {
    tab = usual_monday().ann.open_tab("/bakes")
    tab.resize(390, each(700, 800))
    tab.click("Correct Rye")
    tab.type(tins_field, "9")
    tab.click("Save changes")
    wait(2s)
    expect tab.texts(css(".field-error")) == [no_more_tins]
    expect tab.count(css("[aria-invalid=true]")) == 1 and is_refusal_in_view(tab)
  })
}

type Form =
  | ask
  | change
  | correct
  | rename
  | change_password
  | sign_in
  | sign_in_to_ask
  | join
  | enter_code
  | forgot_password
  | set_password

const too_long = "Gran's plum pie, with a lattice. ".repeat(60)

// Each of these is refused by itself: a field, and what's put in it.
fn mistakes(form: Form) -> List<(Text, Text)> {
  of_any_bake: List<(Text, Text)> = [(dish_field, " "), (tins_field, "13"), (note_field, too_long)]
  match form {
    :ask | :change => of_any_bake
      + [(baking_field, "1"), (baking_field, "400"), (rise_field, ""), (rise_field, "600")]
    :correct => of_any_bake + [(tins_field, "9")]
    :rename => [("Your name", too_long)]
    :change_password => [("Current password", "a-wrong-one"), ("New password", "short")]
    :sign_in | :sign_in_to_ask => [("Email", ""), ("Password", "a-wrong-one")]
    :join => [("Email", ""), ("Name", too_long), ("Password", "")]
    :enter_code => [("Code", "a-wrong-one"), ("Code", "")]
    :forgot_password => [("Email", "")]
    :set_password => [("Password", ""), ("Password", "a-password")]
  }
}

// Returns a tab with the form filled in rightly, and its button.
fn open_form(monday: Bakery, form: Form) -> (BrowserTab, Text) {
  (address, button) = match form {
    :ask => ("/", "Ask for room on Monday, Mar 1")
    :change => ("/bakes/{ask_for(monday.ann, monday.day, bread("Spelt"))}", "Save changes")
    :correct => ("/bakes/{monday.entry("Rye").id}", "Save changes")
    :rename => ("/account", "Save name")
    :change_password => ("/account", "Change password")
    :sign_in => ("/sign-in", "Sign in")
    :sign_in_to_ask => ("/", "Sign in")
    :join | :enter_code => ("/sign-in", "Join")
    :forgot_password => ("/forgot-password", "Send a link")
    :set_password => ("/reset#out-of-date", "Set password")
  }

  is_signed_in = form is :ask | :change | :correct | :rename | :change_password
  tab = if is_signed_in { monday.ann.open_tab(address) } else { open_tab(address) }
  if form is :sign_in_to_ask { tab.click("Sign in to ask") }
  if form is :join | :enter_code { tab.click("Create an account") }
  for field in ["Password", "Current password", "New password"] {
    if tab.is_visible(role(:field, field)) { tab.type(field, "a-password") }
  }

  if tab.is_visible("Email") { tab.type("Email", "ann@example.com") }
  if tab.is_visible("Name") { tab.type("Name", "Ann") }
  if form is :enter_code { tab.click(button) }
  (tab, button)
}

// Enter sends it from the field, wherever the page is scrolled to.
type Sending = by_button | from_under_top_bar | from_above_bottom_bar

test "on each of a neighbor's forms, each refusal comes wholly into view, and so does its field" {
  set_time_limit(5m)
  play(() => {
    (form, height) = (each(Form.all), each(560, 700))
    (tab, button) = open_form(usual_monday(), form)
    tab.resize(390, height)
    var hidden = List<(Text, Sending)>()
    for (field, text) in mistakes(form) {
      was = tab.value(field)
      for sending in Sending.all {
        if field == note_field and sending is not :by_button { continue }
        tab.type(field, "")
        if text != "" { tab.paste(field, text) }
        if sending is :by_button {
          tab.click(button)
        } else {
          y = if sending is :from_under_top_bar { 20 } else { height - 100 }
          tab.scroll_by(field, 0.0, tab.bounding_box(field).y - F64(y))
          wait(1s)
          tab.press("enter")
        }

        wait(2s)
        if not is_refusal_in_view(tab) { hidden.push((field, sending)) }
      }

      tab.type(field, was)
    }

    expect hidden == []
  })
}
