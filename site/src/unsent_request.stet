// A request that hasn't been sent: whose it is, and when it's kept or erased. Neighbors share
// devices, so a slip here shows one of them another's note. It can be in two places.
//
// The form's *draft* is Stet's, and lasts through a reload until it's sent or discarded. A
// neighbor's belongs to their account, and app.stet has signing out erase it. A visitor's belongs
// to their tab, and signing in erases it.
//
// The *carried* request is ours, and takes a request to the next form:
// 1. It's stored while a visitor fills in the form, or when a neighbor presses "Ask again".
// 2. It belongs to whoever is signed in. A visitor's is handed to the first person who then signs
//    in on that tab.
// 3. That neighbor's next form takes it into its draft, and erases it. Signing out erases it too.
import drafts
import editing { Draft }
import json { Json }
import page
import router
import ../../share/bake { Bake }
import ../../share/plan { Heat }

pub data NewRequest { day_id: Text, bake: Bake }

pub const draft_name = "new request"

pub fn ask_again(day_id: Str, bake: Bake) {
  carry(Entered.of(day_id, bake))
  router.push("/")
}

// Signing in loads the page afresh, so this runs then, whichever screen that's on. For a visitor,
// it changes nothing.
task hand_over {
  saved = Storage.get(:tab, storage_key) else return
  store(:tab, none)
  store(:session, saved)
}

// This goes beside the form. It carries what a visitor enters, and fills in what was carried for a
// neighbor. `is_wanted` says that the form has been changed, or is being sent as it is.
pub view CarriedRequest(edit draft: Draft<NewRequest>, is_visitor: Bool, is_wanted: Bool) {
  live entered = Entered.in_form(@draft)
  var has_carried = false
  var filled_dish: Text? = none

  // If the first day has changed, an earlier draft isn't shown until "Continue here". The form
  // looks untouched meanwhile, but what was carried from that draft has to stay.
  live is_draft_waiting = not @has_carried and drafts.exists(draft_name)

  // A visitor may sign in at any time, and not only by the form's button.
  task carry_each_change {
    run while is_visitor and is_wanted
    restart on @entered

    carry(@entered)
    @has_carried = true
  }

  task forget_if_unwanted {
    run while is_visitor and not is_wanted and not @is_draft_waiting

    forget()
  }

  task deliver {
    run while not is_visitor

    await next_draw()  // The draft starts afresh as its form appears.
    if take_carried() is some(carried) { fill_in(carried) }
  }

  // This is an edit and not a preset, so that it's kept through a reload.
  fn fill_in(carried: Entered) {
    carried.fill_in(edit @draft)
    @filled_dish = @draft.bake.dish.value() else "Your request"
  }

  if @filled_dish is some(dish) {
    <p class="alert">"{dish} is filled in below, but isn't sent yet. Check the day, and ask."</p>
  }
}

// ## Storing it

const storage_key = "carried-request"

fn carry(entered: Entered) { store(:session, json.encode(entered)) }

fn forget() { store(:session, none) }

fn take_carried() -> Entered? {
  saved = try Storage.get(:session, storage_key)
  forget()
  json.try_decode<Entered>(saved)
}

// `:session` is the signed-in account's own. A visitor's is `:tab`, which everyone can read.
fn store(area: page.StorageArea, saved: Str?) {
  proved require area is :session or saved is none

  _ = Storage.set(area, storage_key, saved)
}

// ## What's stored

// What the form's fields show. Unlike a request, any of them may be blank or not yet valid.
data Entered {
  day_id: Text,
  dish: Text,
  tins: Number,
  heat: Heat?,
  bake_minutes: Number,
  rise_minutes: Number,
  note: Text,
}

// `text` is as it was typed, such as "1,200", and `value` is what that means if it's valid.
data Number { text: Text, value: Int? }

fn Number.of(value: Int) -> Number { Number { text: "{value}", value } }

fn Number.plain(self) -> Text {
  if @value is some(number) { "{number}" } else { @text }
}

Entered is Json
Number is Json

fn Entered.in_form(draft: Draft<NewRequest>) -> Entered {
  needs = draft.bake.needs
  Entered {
    day_id: draft.day_id.text(),
    dish: draft.bake.dish.text(),
    tins: Number { text: needs.tins.text(), value: needs.tins.value() },
    heat: needs.heat.value(),
    bake_minutes: Number { text: needs.bake_minutes.text(), value: needs.bake_minutes.value() },
    rise_minutes: Number { text: needs.rise_minutes.text(), value: needs.rise_minutes.value() },
    note: draft.bake.note.text(),
  }
}

fn Entered.of(day_id: Str, bake: Bake) -> Entered {
  Entered {
    day_id,
    dish: bake.dish,
    tins: Number.of(bake.needs.tins),
    heat: bake.needs.heat,
    bake_minutes: Number.of(bake.needs.bake_minutes),
    rise_minutes: Number.of(bake.needs.rise_minutes),
    note: bake.note,
  }
}

fn Entered.fill_in(self, edit draft: Draft<NewRequest>) {
  draft.day_id.set(@day_id)
  editing.enter(edit draft.bake.dish, @dish)
  editing.enter(edit draft.bake.needs.tins, @tins.plain(), shown: @tins.text)
  if @heat is some(heat) { draft.bake.needs.heat.set(heat) }
  editing.enter(
    edit draft.bake.needs.bake_minutes,
    @bake_minutes.plain(),
    shown: @bake_minutes.text,
  )
  editing.enter(
    edit draft.bake.needs.rise_minutes,
    @rise_minutes.plain(),
    shown: @rise_minutes.text,
  )
  editing.enter(edit draft.bake.note, @note)
}
