// What the baker and a neighbor have written to each other.

pub view BakersNote(note: Str) {
  if not note.is_blank() { <p class="baker-note">"The baker says: “{note}”"</p> }
}

// This is a span, since it also goes inside a button.
pub view NeighborsNote(note: Str) {
  if not note.is_blank() { <span class="neighbor-note">"“{note}”"</span> }
}
