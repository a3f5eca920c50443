// The Replan button, and the proposal that it brings up.
import calls { Seen }
import widgets/dialog
import widgets/toasts
import ../../src/proposals { Move, Proposal }
import ../../src/yard { Board, Entry }
import ./board_rules
import ./caution_list { CautionList }
import ./notes { NeighborsNote }
import ./wording

pub view Replan(board: Board) {
  live count = board.entries.count(entry => board_rules.risk_for(board, entry) is not none)

  // This isn't live, so that it can't change between her reading it and her pressing Confirm. Its
  // board is fetched second, so that it has every bake that the proposal names.
  var shown: (Proposal, Board)? = none
  var is_replaced = false

  fn propose(is_again: Bool) {
    proposal = await Server.proposals.propose(board.day.id)
    its_board = await Server.yard.board(board.day.id)
    @shown = (proposal, its_board)
    @is_replaced = is_again
    Window.focus("proposal")
  }

  fn confirm(proposal: Proposal) {
    // allow(unchecked-edit): no refresh changes the proposal that she's shown.
    await Server.proposals.confirm(board.day.id, Seen.of(proposal)) catch error {
      if error.code != "changed_elsewhere" { fail error }
      await propose(true)
      return
    }

    @shown = none
    toasts.show("Moved {proposal.moves.size.with_noun("bake", "bakes")}.", kind: :success)
  }

  if @count > 0 {
    <div class="replan">
      <strong class="danger" role="status">"{@count} at risk"</strong>
      <button class="primary" on.click={await propose(false)}>"Replan"</button>
    </div>
  }
  if @shown is some((proposal, its_board)) {
    <dialog.Dialog aria-label="Replan" on.close={@shown = none}>
      <div class="stack proposal">
        <h2 id="proposal" tabindex="-1" autofocus>"Replan"</h2>
        if @is_replaced {
          <p class="alert warning replaced" role="alert">
            "Things have changed, so nothing was saved. This is the new proposal."
          </p>
        }
        <ProposalDetails board={its_board} proposal={proposal}/>
        <footer>
          if proposal.moves.is_empty() {
            <button on.click={@shown = none}>"Close"</button>
          } else {
            <button on.click={@shown = none}>"Not now"</button>
            <button class="primary" on.click={await confirm(proposal)}>
              "Confirm {proposal.moves.size.with_noun("move", "moves")}"
            </button>
          }
        </footer>
      </div>
    </dialog.Dialog>
  }
}

view ProposalDetails(board: Board, proposal: Proposal) {
  if proposal.moves.is_empty() {
    <p class="nothing">
      if proposal.staying.is_empty() {
        "Nothing is at risk now."
      } else {
        "No bake that's at risk can be moved now."
      }
    </p>
  }
  for move in proposal.moves key move.version.id { <ProposedMove board={board} move={move}/> }
  if not proposal.staying.is_empty() { <h3>"Staying at risk"</h3> }
  for version in proposal.staying key version.id {
    entry = board_rules.known_entry(board, version.id)
    <div class="item staying">
      <Whose entry={entry}/>
      <p class="why">{why_it_stays(board, entry)}</p>
    </div>
  }
}

view ProposedMove(board: Board, move: Move) {
  live opening = board.day.opening
  live entry = board_rules.known_entry(board, move.version.id)

  <div class="item move">
    <Whose entry={@entry}/>
    <p class="change">
      "Moves from {wording.clock(@opening, move.from)} to "
      <strong>{wording.clock(@opening, move.to)}</strong>
    </p>
    <NeighborsNote note={@entry.bake.note}/>
    <CautionList board={board} cautions={move.cautions}/>
  </div>
}

view Whose(entry: Entry) {
  <p class="whose"><strong>{entry.bake.dish}</strong>" for {entry.neighbor}"</p>
}

fn why_it_stays(board: Board, entry: Entry) -> Str {
  if board_rules.stay_for(entry) is some(stay) and stay.start <= board.now {
    "Its time to go in has come."
  } else if entry.is_disabled {
    "Their account is disabled."
  } else {
    "No start has the heat, space and time for it."
  }
}
