// Neighbors take turns at one device, and none is shown anything of another's request.
import test_tabs { BrowserTab, open_tab }
import server/scenarios { wait }
import ./account
import ./helpers/accounts { sign_in_by_form, signed_in }
import ./helpers/dates { wait_until }
import ./helpers/mondays { Bakery, usual_monday }
import ./helpers/screens { dish_field, note_field, tins_field }
import ./helpers/server_calls { add_day, calling_off }
import ./main { play }

with scenarios, test_tabs

const key_note = "Key is under the mat"

fn sign_in(tab: BrowserTab, name: Str) {
  if not tab.is_visible("Password") { tab.click("Sign in or join") }
  sign_in_by_form(tab, name, "a-password")
}

fn sign_out(tab: BrowserTab) {
  tab.click("Your account")
  tab.click("Sign out")
}

// This ends their sessions on every other device.
fn change_password_elsewhere(name: Str) {
  signed_in(name).send(Server.account.change_password("a-password", "a-password"))
  wait(1m)
}

fn has_usual_form(tab: BrowserTab) -> Bool {
  (tab.value(dish_field), tab.value(tins_field), tab.value(note_field)) == ("Bread", "2", "")
    and not tab.screen().contains("filled in")
}

// Bo presses "Ask again" at 10 PM, when there's no form to fill in.
fn ask_again_with_no_day(monday: Bakery) -> BrowserTab {
  _ = monday.bo.send(monday.correcting_note("Buns", key_note))
  wait_until(22h)
  tab = open_tab("/bakes")
  sign_in(tab, "bo")
  tab.click("Ask again for Buns")
  tab
}

fn add_saturday(monday: Bakery) {
  _ = add_day(monday.baker, 6)
  wait(5s)
}

test "asking again with no day open leaves nothing for the next neighbor" {
  play(() => {
    monday = usual_monday()
    (tab, is_added_first) = (ask_again_with_no_day(monday), each(false, true))
    sign_out(tab)
    if is_added_first { add_saturday(monday) }
    sign_in(tab, "ann")
    tab.click("Ask for room")
    if not is_added_first { add_saturday(monday) }
    expect has_usual_form(tab)
  })
}

test "asking again with no day open fills in that neighbor's own form once there's one" {
  play(() => {
    monday = usual_monday()
    tab = ask_again_with_no_day(monday)
    if each(false, true) { tab.reload() }
    add_saturday(monday)
    expect (tab.value(dish_field), tab.value(tins_field), tab.value(note_field))
      == ("Buns", "3", key_note)
    expect tab.is_visible("Ask for room on Saturday, Mar 6")
  })
}

test "what a visitor entered goes with the session of the first who signs in" {
  set_time_limit(2m)
  play(() => {
    (_, tab) = (usual_monday(), open_tab("/"))
    tab.type(dish_field, "Bo's buns")
    tab.type(note_field, key_note)
    sign_in(tab, "bo")
    expect tab.address() == "/bakes"
    if each(false, true) { sign_out(open_tab("/bakes")) } else { change_password_elsewhere("bo") }
    if each(false, true) {
      if each(false, true) { tab.back() } else { tab.visit("/") }
      expect not tab.screen().contains("Bo's buns") and not tab.screen().contains(key_note)
      tab.reload()
      expect has_usual_form(tab)
    }

    sign_in(tab, "ann")
    tab.click("Ask for room")
    expect has_usual_form(tab)
    tab.click("My bakes")
    tab.back()
    expect has_usual_form(tab)
    tab.reload()
    expect has_usual_form(tab)
  })
}

test "a form that's filled in is hidden when its session ends, and is back for its own neighbor" {
  play(() => {
    (_, tab) = (usual_monday(), open_tab("/"))
    sign_in(tab, "bo")
    tab.click("Ask for room")
    tab.type(note_field, key_note)
    tab.reload()
    change_password_elsewhere("bo")
    expect not tab.screen().contains(key_note) and tab.is_visible("Your session has ended.")
    (name, text) = each(("bo", key_note), ("ann", ""))
    sign_in(tab, name)
    expect tab.value(note_field) == text
  })
}

type Source = visitors_form | own_form | ask_again | correction
type Ending = signs_out | signs_out_in_other_tab | changes_password
type Detour = stay | open_form | open_bakes | open_account | back | reload | close_or_add_day

type Device { monday: Bakery, tab: BrowserTab, open_day: Text?, days_added: Int = 0 }

test "however a request gets on the device and its session ends, nobody else is shown it" (
  source: Source,
  before: Detour,
  during: Detour,
  ending: Ending,
  after: [Detour; 2],
  next: Detour,
) {
  set_time_limit(5m)
  play(() => {
    (monday, tab) = (usual_monday(), open_tab("/"))
    var device = Device { monday, tab, open_day: monday.day }
    device.leave_secret(source, before)
    device.take_detour(during)
    match ending {
      :signs_out => sign_out(tab)
      :signs_out_in_other_tab => sign_out(open_tab("/bakes"))
      :changes_password => change_password_elsewhere("bo")
    }

    device.check_hidden_through(after)
    sign_in(tab, "ann")
    device.check_hidden_through([next, :open_form])
    if device.open_day is none { device.check_hidden_through([:close_or_add_day]) }
    expect has_usual_form(tab)
  })
}

// Bo signs in, and has a request with "Secret" in it on the device.
fn Device.leave_secret(edit self, source: Source, before: Detour) {
  if source is not :visitors_form { sign_in(@tab, "bo") }
  match source {
    :visitors_form | :own_form => {
      @tab.click("Ask for room")
      for field in [dish_field, note_field] { @tab.type(field, "Secret") }
    }
    :correction => {
      @tab.click("Correct Buns")
      for field in [dish_field, note_field] { @tab.type(field, "Secret") }
    }
    :ask_again => {
      _ = @monday.bo.send(@monday.correcting("Buns", bake => {
        (bake.dish, bake.note) = ("Secret", "Secret")
      }))

      @take_detour(:close_or_add_day)
    }
  }

  @take_detour(before)
  if source is :visitors_form { sign_in(@tab, "bo") }
  if source is :ask_again {
    @tab.click("My bakes")
    @tab.click("Ask again for Secret")
  }
}

fn Device.take_detour(edit self, detour: Detour) {
  if detour is :open_form | :open_bakes and @tab.is_visible("Continue as a visitor") {
    @tab.click("Continue as a visitor")
  }

  match detour {
    :stay => wait(5s)
    :open_form => @tab.click("Ask for room")
    :open_bakes => @tab.click("My bakes")
    :open_account => @tab.visit("/account")
    :back => if @tab.address() != "/" { @tab.back() }
    :reload => @tab.reload()
    :close_or_add_day => {
      if @open_day.take() is some(day) {
        @monday.baker.send(calling_off(@monday.baker, day))
      } else {
        @days_added += 1
        @open_day = add_day(@monday.baker, 1 + @days_added)
      }

      wait(5s)
    }
  }
}

fn Device.check_hidden_through(edit self, detours: [Detour]) {
  expect not @tab.screen().contains("Secret")
  for detour in detours {
    @take_detour(detour)
    expect not @tab.screen().contains("Secret")
  }
}
