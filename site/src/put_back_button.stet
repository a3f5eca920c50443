// Putting a placed bake back to waiting, which asks first.
import calls { Seen }
import widgets/dialog
import ../../share/cautions
import ../../src/requests { Version }
import ../../src/yard { Board, Entry }
import ./board_rules
import ./caution_list

pub view PutBackButton(board: Board, entry: Entry, seen: Seen<Version>) {
  // The question doesn't follow the clock, so she's only been warned of what it began with.
  fn ask_and_put_back(as_of: Board) {
    dish = entry.bake.dish
    warned = board_rules.put_back_cautions(as_of, entry.id)
    warnings = warned.map(caution => caution_list.sentence(dish, caution.concern))
    detail =
      (warnings + ["{entry.neighbor} will lose the slot, and may have started already."]).join(" ")
    if await dialog.confirm("Put {dish} back to waiting?", detail: detail, accept: "Put it back") {
      await Server.yard.reopen(seen, warned: warned)
    }
  }

  // If a warning has fallen due meanwhile, she's shown the refusal while this asks again. It
  // fetches the board, since the one that's shown may not have that warning yet.
  action ask_again() {
    overlap if running

    await ask_and_put_back(await Server.yard.board(board.day.id)) catch error {
      if error.code == cautions.new_warning { ask_again() }
      fail error
    }
  }

  if entry.status is :placed(_) and not entry.is_disabled {
    <button
      on.click={await ask_and_put_back(board) catch error {
        if error.code == cautions.new_warning { ask_again() }
        fail error
      }}
    >
      "Back to waiting"
    </button>
  }
}
