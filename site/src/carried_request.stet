// Carries a request to the form, from "Ask again" or through signing in, which erases a visitor's
// draft.
import json { Json }
import page
import ../../share/bake { Bake }

pub data NewRequest { day_id: Text, bake: Bake }

pub NewRequest is Json

const storage_key = "carried-request"

pub fn carry(request: NewRequest) { store(:session, json.encode(request)) }

pub fn forget() { store(:session, none) }

pub fn take_carried() -> NewRequest? {
  saved = try Storage.get(:session, storage_key)
  forget()
  json.try_decode<NewRequest>(saved)
}

// Gives what a visitor entered to whoever is signed in. For a visitor, it changes nothing.
pub fn hand_over() {
  saved = Storage.get(:tab, storage_key) else return
  store(:tab, none)
  store(:session, saved)
}

// `:session` is the signed-in account's own. A visitor's is `:tab`, which everyone can read.
fn store(area: page.StorageArea, saved: Str?) {
  proved require area is :session or saved is none

  _ = Storage.set(area, storage_key, saved)
}
