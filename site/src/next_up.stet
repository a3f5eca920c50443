// What the baker has to do next at the oven.
import ../../src/yard { Board }
import ./board_rules
import ./wording

pub view NextUp(board: Board) {
  live chores = board_rules.next_chores(board)

  <div class="card stack next-up">
    if board.day.is_called_off {
      <h2>"This day is called off."</h2>
    } else if not board_rules.is_open(board) {
      <h2>"This day is over."</h2>
    } else if @chores.first() is some(first) {
      <h2>
        "Next, at {wording.clock(board.day.opening, first.minute)}{wait_for(first.minute - board.now)}"
      </h2>
      for chore in @chores key chore.entry.id {
        <p class="chore">
          <strong>
            if chore.is_going_in { "Put in " } else { "Take out " }
          </strong>
          "{chore.entry.bake.dish} for {chore.entry.neighbor}, {wording.tins(chore.entry.bake.needs.tins)}"
        </p>
      }
    } else if board.entries.is_empty() {
      <h2>"No requests yet"</h2>
      <p class="muted">
        "Your neighbors ask on this site's first page, and they'll show here as they do."
      </p>
    } else {
      <h2>"Nothing to put in or take out"</h2>
    }
    if board_rules.is_open(board) and board.entries.any(entry => entry.status is :waiting) {
      <p class="muted">"Pick a waiting request to light up where it fits."</p>
    }
  </div>
}

fn wait_for(minutes: Int) -> Text {
  if minutes == 0 {
    ", now"
  } else if minutes <= 12 * 60 {
    ", in {wording.length(minutes)}"
  } else {
    ""
  }
}
