// The baker's screen for one oven day.
import ../../src/yard { Board }
import ./board_rules
import ./day_buttons { DayButtons }
import ./layout { Shell }
import ./planner { Planner }
import ./replan { Replan }
import ./request_lists { RequestLists }
import ./thermometer { Thermometer }
import ./wording

view BoardScreen(id: Text) at "/oven/{id}" in Shell {
  live board = await Server.yard.board(id)
  live day = @board.day
  var picked = ""

  fn pick(request_id: Str) {
    @picked = request_id
    Window.focus("planner")
    Window.scroll_to("planner")
  }

  <title>{wording.date(@day.opening)}</title>
  <div class="yard board">
    <div class="row heading">
      <hgroup>
        <h1>{wording.date(@day.opening)}</h1>
        <p>
          {wording.span(@day.opening, 0, @day.oven.closing())}
          if board_rules.is_under_way(@board) { <StateOfOven board={@board}/> }
        </p>
      </hgroup>
      if board_rules.is_open(@board) { <DayButtons board={@board}/> }
    </div>
    if board_rules.is_under_way(@board) {
      <Thermometer day={@day}><Replan board={@board}/></Thermometer>
    }
    // The key starts the planner afresh for each request.
    <div class="planner" id="planner" tabindex="-1" on.keydown.escape={@picked = ""}>
      <Planner
        key={@picked}
        board={@board}
        picked={board_rules.find_entry(@board, @picked)}
        on.pick={pick(value)}
        on.close={if value == @picked { @picked = "" }}
      />
    </div>
    <RequestLists board={@board} picked={@picked} on.pick={pick(value)}/>
  </div>
}

view StateOfOven(board: Board) {
  live tins = board_rules.plan_of(board).tins_at(board.now)

  " · now about "
  <span class="heat-now">"{board.day.oven.heat_at(board.now)} °C"</span>
  ", with {wording.tins(@tins)} in"
}
