// Placing a bake, or moving it, with any warnings above the button.
import calls { Seen }
import widgets/toasts
import ../../share/plan { Start }
import ../../src/requests { Version }
import ../../src/yard { Board, Entry }
import ./board_rules
import ./caution_list { CautionList }
import ./wording

// `chosen` is the time that she has tapped.
pub view PlaceButton(
  board: Board,
  entry: Entry,
  seen: Seen<Version>,
  has_times: Bool,
  chosen: Start?,
  on.done,
) {
  live verb = if entry.status is :placed(_) { "Move to" } else { "Place at" }
  live cautions = if chosen is some(start) {
    board_rules.move_cautions(board, entry, start)
  } else {
    []
  }

  fn place(start: Start) {
    at = wording.clock(board.day.opening, start)
    await Server.yard.place(seen, start, warned: @cautions)
    toasts.show("{entry.bake.dish} goes in at {at}.", kind: :success)
    await on.done()
  }

  <CautionList board={board} cautions={@cautions}/>
  if has_times {
    <button
      class="primary"
      disabled={chosen is none}
      on.click={if chosen is some(start) { await place(start) }}
    >
      if chosen is some(start) {
        "{@verb} {wording.clock(board.day.opening, start)}"
      } else {
        "Tap a time"
      }
    </button>
  }
}
