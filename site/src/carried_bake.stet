// Carries a bake to the form, which starts afresh when someone signs in.
import json
import ../../share/bake { Bake }

const storage_key = "carried-bake"

pub fn carry(bake: Bake) { _ = Storage.set(:tab, storage_key, json.encode(bake)) }

// This erases it, so that it isn't shown to the next person who uses the tab.
pub fn take_carried() -> Bake? {
  saved = try Storage.get(:tab, storage_key)
  _ = Storage.set(:tab, storage_key, none)
  json.try_decode<Bake>(saved)
}
