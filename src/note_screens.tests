// The baker sees each neighbor's note in her lists, without picking its request.
import test_tabs { BrowserTab, css }
import server/scenarios { becomes_true }
import ../share/bake { Bake }
import ./corrections { with_note }
import ./main { play }
import ./reading_screens { open_board }
import ./readings { usual_monday }
import ./requests { ask_for, bread }

with scenarios, test_tabs

test "a corrected note appears with its bake on her open board, and goes when it's cleared" {
  play(() => {
    monday = usual_monday()
    board = open_board(monday)
    without = board.texts(css(".lists .tile"))
    _ = monday.bo.send(with_note(monday, "Meringues", "I can't come at all."))
    expect becomes_true(5s, () => board.texts(css(".lists .tile")) != without)
    expect board.texts(css(".lists .tile")) == without[..3] + ["{without[3]}“I can't come at all.”"]
    _ = monday.bo.send(with_note(monday, "Meringues", ""))
    expect becomes_true(5s, () => board.texts(css(".lists .tile")) == without)
  })
}

test "the waiting list has all of the longest note, and still fits a phone" {
  set_time_limit(2m)
  play(() => {
    (monday, note) = (usual_monday(), "W".repeat(300))
    board = open_board(monday)
    board.resize(390, 700)
    _ = ask_for(monday.bo, monday.day, Bake { ..bread("Spelt"), note })
    expect becomes_true(5s, () => board.has_text(css(".waiting"), note))
    (tile, shown) =
      (board.bounding_box(css(".waiting .tile")), board.bounding_box(css(".waiting .baker-note")))
    expect shown.x + shown.width <= tile.x + tile.width <= 390.0
    expect shown.y + shown.height <= tile.y + tile.height
    expect not board.overflows_horizontally(css("html"))
      and not board.overflows_horizontally(css(".waiting .baker-note"))
  })
}
