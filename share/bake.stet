// What a neighbor is bringing, and what has become of their request.
import json { Json }
import ./plan { Needs, Start, Stay }

pub type Dish = Text
  where not it.is_blank() and it.char_count() <= 60,
    "Say what you're bringing, in up to 60 characters."

pub type Note = Text where it.char_count() <= 300, "Keep the note to 300 characters."

pub type Reason = Text
  where not it.is_blank() and it.char_count() <= 300, "Write them a note of up to 300 characters."

pub data Bake { dish: Dish, needs: Needs, note: Note }

pub Bake is Json

pub type Status = waiting | placed(Start) | declined(Reason) | withdrawn

// Whether the request has a place in the oven, or may yet get one.
pub fn Status.is_open(self) -> Bool { self is :waiting | :placed(_) }

pub fn stay_of(id: Str, bake: Bake, status: Status) -> Stay? {
  if status is :placed(start) { Stay { id, needs: bake.needs, start } } else { none }
}
