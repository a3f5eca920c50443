// Carries a request to the form, from "Ask again" or through signing in, which erases a visitor's
// draft.
import editing { Draft }
import json { Json }
import page
import ../../share/bake { Bake }
import ../../share/plan { Heat }

pub data NewRequest { day_id: Text, bake: Bake }

// What the form's fields show. Unlike a request, any of them may be blank or not yet valid.
pub data Entered {
  day_id: Text,
  dish: Text,
  tins: Number,
  heat: Heat?,
  bake_minutes: Number,
  rise_minutes: Number,
  note: Text,
}

// `text` is as it was typed, such as "1,200", and `value` is what that means if it's valid.
pub data Number { text: Text, value: Int? }

fn Number.plain(self) -> Text {
  if @value is some(number) { "{number}" } else { @text }
}

pub Entered is Json
pub Number is Json

pub fn Entered.of(draft: Draft<NewRequest>) -> Entered {
  needs = draft.bake.needs
  Entered {
    day_id: draft.day_id.text(),
    dish: draft.bake.dish.text(),
    tins: Number { text: needs.tins.text(), value: needs.tins.value() },
    heat: needs.heat.value(),
    bake_minutes: Number { text: needs.bake_minutes.text(), value: needs.bake_minutes.value() },
    rise_minutes: Number { text: needs.rise_minutes.text(), value: needs.rise_minutes.value() },
    note: draft.bake.note.text(),
  }
}

pub fn Entered.fill_in(self, edit draft: Draft<NewRequest>) {
  draft.day_id.set(@day_id)
  editing.enter(edit draft.bake.dish, @dish)
  editing.enter(edit draft.bake.needs.tins, @tins.plain(), shown: @tins.text)
  if @heat is some(heat) { draft.bake.needs.heat.set(heat) }
  editing.enter(
    edit draft.bake.needs.bake_minutes,
    @bake_minutes.plain(),
    shown: @bake_minutes.text,
  )
  editing.enter(
    edit draft.bake.needs.rise_minutes,
    @rise_minutes.plain(),
    shown: @rise_minutes.text,
  )
  editing.enter(edit draft.bake.note, @note)
}

const storage_key = "carried-request"

pub fn carry(entered: Entered) { store(:session, json.encode(entered)) }

pub fn forget() { store(:session, none) }

pub fn take_carried() -> Entered? {
  saved = try Storage.get(:session, storage_key)
  forget()
  json.try_decode<Entered>(saved)
}

// Gives what a visitor entered to whoever is signed in. For a visitor, it changes nothing.
pub fn hand_over() {
  saved = Storage.get(:tab, storage_key) else return
  store(:tab, none)
  store(:session, saved)
}

// `:session` is the signed-in account's own. A visitor's is `:tab`, which everyone can read.
fn store(area: page.StorageArea, saved: Str?) {
  proved require area is :session or saved is none

  _ = Storage.set(area, storage_key, saved)
}
