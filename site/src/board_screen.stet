// The baker's screen for one oven day.
import ../../src/yard { Board }
import ./board_rules
import ./hearth { Hearth }
import ./heat_chart { HeatChart }
import ./layout { Shell }
import ./next_up { NextUp }
import ./request_lists { RequestLists }
import ./wording

view BoardScreen(id: Text) at "/oven/{id}" in Shell {
  live board = await Server.yard.board(id)
  live day = @board.day
  var picked = ""

  <title>{wording.date(@day.opening)}</title>
  <div class="yard board">
    <div class="row heading">
      <hgroup>
        <h1>{wording.date(@day.opening)}</h1>
        <p>"{wording.span(@day.opening, 0, @day.oven.closing())}{state_of_oven(@board)}"</p>
      </hgroup>
    </div>
    <div class="planner">
      <div class="card">
        <HeatChart day={@day} heat={none} lit={[]}>
          <Hearth
            board={@board}
            plan={board_rules.plan_of(@board)}
            picked={@picked}
            on.pick={@picked = value}
          />
        </HeatChart>
      </div>
      <NextUp board={@board}/>
    </div>
    <RequestLists board={@board} picked={@picked} on.pick={@picked = value}/>
  </div>
}

fn state_of_oven(board: Board) -> Text {
  if board.now < 0 or not board_rules.is_open(board) { return "" }
  tins = board_rules.plan_of(board).tins_at(board.now)
  " · now about {board.day.oven.heat_at(board.now)} °C, with {wording.tins(tins)} in"
}
