// The baker sees each neighbor's note in her lists, without picking its request.
import calls { Seen }
import test_tabs { css }
import server/scenarios { becomes_true, wait }
import ../share/bake { Bake }
import ../share/cautions { Caution }
import ./helpers/bakes { bread }
import ./helpers/dates { wait_until }
import ./helpers/mondays { Bakery, usual_monday }
import ./helpers/server_calls { ask_for, refusal }
import ./main { play }
import ./readings
import ./yard

with scenarios, test_tabs

test "a corrected note appears with its bake on her open board, and goes when it's cleared" {
  play(() => {
    monday = usual_monday()
    board = monday.open_board()
    without = board.texts(css(".lists .tile"))
    _ = monday.bo.send(monday.correcting_note("Meringues", "I can't come at all."))
    expect becomes_true(5s, () => board.texts(css(".lists .tile")) != without)
    expect board.texts(css(".lists .tile"))
      == without[..3] + ["{without[3]} “I can't come at all.”"]
    _ = monday.bo.send(monday.correcting_note("Meringues", ""))
    expect becomes_true(5s, () => board.texts(css(".lists .tile")) == without)
  })
}

test "the waiting list has all of the longest note, and still fits a phone" {
  set_time_limit(2m)
  play(() => {
    (monday, note) = (usual_monday(), "W".repeat(300))
    board = monday.open_board()
    board.resize(390, 700)
    _ = ask_for(monday.bo, monday.day, Bake { ..bread("Spelt"), note })
    expect becomes_true(5s, () => board.has_text(css(".waiting"), note))
    (tile, shown) = (
      board.bounding_box(css(".waiting .tile")),
      board.bounding_box(css(".waiting .neighbor-note")),
    )
    expect shown.x + shown.width <= tile.x + tile.width <= 390.0
    expect shown.y + shown.height <= tile.y + tile.height
    expect not board.overflows_horizontally(css("html"))
      and not board.overflows_horizontally(css(".waiting .neighbor-note"))
  })
}

type Which = Int where 0 <= it <= 3
const dishes: List<Text> = ["Rye", "Buns", "Stew", "Meringues"]
const notes: List<Text> = ["", " ", "It drips.", "I can't come before five, or after six."]

type Event = write(Which, note: Which) | put_back(Which) | decline(Which) | too_cool | too_hot

test "whatever becomes of a request, her lists have its note for just as long as it's open" (
  first: [Which; 4],
  events: [Event; 6],
) {
  set_time_limit(3m)
  play(() => {
    monday = usual_monday()
    for i, note in first { write(monday, i, note) }
    wait_until(13h)
    board = monday.open_board()
    for event in events {
      match event {
        :write(i, note) => write(monday, i, note)
        :put_back(i) => {
          entry = monday.entry(dishes[i])
          warned = Caution { id: entry.id, concern: :rises_again(entry.bake.needs.rise_minutes) }
          monday.baker.send(Server.yard.reopen(Seen.of(entry.version), warned: [warned]))
        }
        :decline(i) =>
          monday.baker.send(Server.yard.decline(Seen.of(monday.entry(dishes[i]).version), "No"))
        :too_cool => monday.baker.send(Server.readings.give(monday.day, 200))
        :too_hot => monday.baker.send(Server.readings.give(monday.day, 300))
      }

      wait(5s)
      for entry in monday.board().entries {
        is_due = entry.status is :waiting | :placed(_) and not entry.bake.note.is_blank()
        tile = board.texts(css(".lists .tile")).first_where(it => it.contains(entry.bake.dish))
        expect tile?.cut_text("“").1 == if is_due { some("{entry.bake.note}”") } else { none }
      }
    }
  })
}

// This is refused if it's declined, or is waiting and can't fit any more.
fn write(monday: Bakery, i: Which, note: Which) {
  neighbor = if i % 2 == 0 { monday.ann } else { monday.bo }
  _ = refusal(neighbor, monday.correcting_note(dishes[i], notes[note]))
}
