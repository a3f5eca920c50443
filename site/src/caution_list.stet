// The warnings that go above the button for a decision.
import ../../share/cautions { Caution, Concern }
import ../../share/steps { in_words }
import ../../src/yard { Board }
import ./board_rules

pub view CautionList(board: Board, cautions: List<Caution>) {
  <div class="cautions" role="status">
    for i, caution in cautions key i {
      entry = board_rules.find_entry(board, caution.id) else continue
      <p class="alert warning caution">
        <strong>{sentence(entry.bake.dish, caution.concern)}</strong>
        <small>"For {entry.neighbor}"</small>
      </p>
    }
  </div>
}

pub fn sentence(dish: Str, concern: Concern) -> Text {
  match concern {
    :longer_rise(minutes) => "{dish} would rise {in_words(minutes)} longer than was asked."
    :rises_again(minutes) => "{dish} is shaped. It will need its whole rise of {in_words(minutes)} again, and may not get a slot back."
    :in_oven => "By the clock, {dish} is in the oven."
    :done => "By the clock, {dish} is done."
  }
}
