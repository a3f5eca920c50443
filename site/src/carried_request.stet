// Carries a request to the form, from "Ask again" or through signing in, which erases a visitor's
// draft.
import json { Json }
import ../../share/bake { Bake }

pub data NewRequest { day_id: Text, bake: Bake }

pub NewRequest is Json

const storage_key = "carried-request"

pub fn carry(request: NewRequest) { _ = Storage.set(:tab, storage_key, json.encode(request)) }

pub fn forget() { _ = Storage.set(:tab, storage_key, none) }

// This erases it, so that it isn't shown to the next person who uses the tab.
pub fn take_carried() -> NewRequest? {
  saved = try Storage.get(:tab, storage_key)
  forget()
  json.try_decode<NewRequest>(saved)
}
