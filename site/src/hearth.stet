// The hearth through the afternoon, which is drawn under the cooling curve.
import ../../share/oven { hearth_tins }
import ../../share/plan { Plan }
import ../../share/risk { risk_to }
import ../../src/yard { Board }
import ./board_rules
import ./heat_chart { across }
import ./hearth_layout { Block }
import ./wording

pub view Hearth(board: Board, plan: Plan, picked: Str, on.pick: Text) {
  live oven = board.day.oven
  live numbers = board_rules.numbers(board)

  <div class="hearth" role="group" aria-label="The hearth, with room for {hearth_tins} tins">
    // The caption keeps out of the way of "Now".
    <span class="caption" class.late={2 * board.now > @oven.closing()}>
      "The hearth, {hearth_tins} tins"
    </span>
    for block in hearth_layout.blocks(plan.stays) key (block.stay.id, block.row) {
      entry = board_rules.find_entry(board, block.stay.id) else continue
      <BakeBlock
        board={board}
        block={block}
        dish={entry.bake.dish}
        number={@numbers.get(entry.id)}
        class.chosen={entry.id == picked}
        class.faded={picked != "" and entry.id != picked}
        on.click={
          event.stop_propagation()
          on.pick(entry.id)
        }
      />
    }
  </div>
  if 0 <= board.now < @oven.closing() {
    <div class="past" style.width="{across(@oven, board.now)}%"><span>"Now"</span></div>
  }
}

// The lists have a larger button for each bake, so the keyboard skips these. A bake that she's
// only trying out has no number yet.
view BakeBlock(board: Board, block: Block, dish: Str, number: Int?, ...button) {
  live oven = board.day.oven
  live stay = block.stay
  live danger = risk_to(@stay, @oven, board.now).map(found => ". {wording.risk(found)}")

  <button
    class="plain block"
    class.at-risk={@danger is not none}
    class.tall={block.rows > 2}
    tabindex="-1"
    title="{dish}, {wording.span(board.day.opening, @stay.start, @stay.end())}{@danger else ""}"
    style.left="{across(@oven, @stay.start)}%"
    style.width="{across(@oven, @stay.needs.bake_minutes)}%"
    style.top="{block.row}lh"
    style.height="{block.rows}lh"
    ...
  >
    if number is some(n) { <span class="ticket">"{n}"</span> }
    <span class="name">{dish}</span>
  </button>
}
