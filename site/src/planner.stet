// The curve and the hearth. Picking a request lights up the stretches that suit it.
import ../../share/plan { Start, Stay }
import ../../share/slots
import ../../src/yard { Board, Entry }
import ./board_rules
import ./decision_panel { DecisionPanel }
import ./hearth { Hearth }
import ./heat_chart { HeatChart }
import ./next_up { NextUp }

// `on.close` says which request is done with, since a slow save may end after she has picked
// another.
pub view Planner(board: Board, picked: Entry?, on.pick: Text, on.close: Text) {
  var tapped: Start? = none
  live starts = if picked is some(entry) { board_rules.starts_for(board, entry) } else { [] }
  live minutes = picked?.bake.needs.bake_minutes else 0
  live lit = slots.stretches(@starts, @minutes)

  // A time that she has tapped is let go if it stops being open.
  live chosen = if @tapped is some(start) and @starts.has(start) { @tapped } else { none }

  live drawn = match (picked, @chosen) {
    (some(entry), some(start)) =>
      board_rules.plan_of(board).placing(Stay { id: entry.id, needs: entry.bake.needs, start })
    else => board_rules.plan_of(board)
  }

  fn choose(start: Start) {
    @tapped = start
    Window.scroll_into_view("confirm-time")
  }

  fn tap_at(share_of_day: F64) {
    minute = (share_of_day * F64(board.day.oven.closing())).to_int_clamped(0, 600)
    if board_rules.start_around(minute, @starts, @minutes) is some(start) { choose(start) }
  }

  <div class="card">
    <HeatChart
      day={board.day}
      heat={picked?.bake.needs.heat}
      lit={@lit}
      shows_readings={true}
      on.click={tap_at(event.x / event.width)}
    >
      <Hearth board={board} plan={@drawn} picked={picked?.id else ""} on.pick={on.pick(value)}/>
    </HeatChart>
  </div>
  if picked is some(entry) {
    <DecisionPanel
      board={board}
      entry={entry}
      lit={@lit}
      chosen={@chosen}
      on.choose={choose(value)}
      on.close={on.close(entry.id)}
    />
  } else {
    <NextUp board={board}/>
  }
}
