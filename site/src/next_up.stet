// What the baker has to do next at the oven.
import ../../src/yard { Board }
import ./board_rules { Chore }
import ./wording

pub view NextUp(board: Board) {
  live due = board_rules.due_chores(board)
  live next = board_rules.next_chores(board)

  <div class="card stack next-up">
    if not @due.is_empty() and not board.day.is_called_off {
      <h2>"Due now"</h2>
      <Chores chores={@due}/>
    }
    if board.day.is_called_off {
      <h2>"This day is called off."</h2>
    } else if not board_rules.is_open(board) {
      <h2>"This day is over."</h2>
    } else if @next.first() is some(first) {
      at = wording.clock(board.day.opening, first.minute)
      <h2>"Next, at {at}{wait_for(first.minute - board.now)}"</h2>
      <Chores chores={@next}/>
    } else if board.entries.is_empty() {
      <h2>"No requests yet"</h2>
      <p class="muted">
        "Send your neighbors this site's address. What they ask for will show here."
      </p>
    } else {
      <h2>"Nothing else is planned"</h2>
    }
    if board_rules.is_open(board)
        and board.entries.any(entry => entry.status is :waiting and not entry.is_disabled) {
      <p class="muted">"Pick a waiting request to light up where it fits."</p>
    }
  </div>
}

view Chores(chores: List<Chore>) {
  for chore in chores key (chore.entry.id, chore.is_going_in) {
    bake = chore.entry.bake
    <p class="chore">
      <strong>
        if chore.is_going_in { "Put in" } else { "Take out" }
      </strong>
      " {bake.dish} for {chore.entry.neighbor}, {wording.tins(bake.needs.tins)}"
    </p>
  }
}

fn wait_for(minutes: Int) -> Text {
  if minutes <= 12 * 60 { ", in {wording.length(minutes)}" } else { "" }
}
