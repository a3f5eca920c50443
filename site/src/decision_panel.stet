// The request that the baker has picked, with the times that it could have.
import calls
import icons { Icon }
import locale
import ../../share/plan { Start }
import ../../share/slots { Stretch }
import ../../src/yard { Board, Entry }
import ./board_rules
import ./decline_dialog { DeclineDialog }
import ./notes { NeighborsNote }
import ./place_button { PlaceButton }
import ./put_back_button { PutBackButton }
import ./wording

// `chosen` is the time that she has tapped. Nothing is saved until she confirms it.
pub view DecisionPanel(
  board: Board,
  entry: Entry,
  lit: List<Stretch>,
  chosen: Start?,
  on.choose: Start,
  on.close,
) {
  // The decisions share this, so that a change to the request stops her once, whichever she makes.
  live decision = calls.deciding_on(entry.version)
  var is_declining = false

  <div class="card stack decision">
    <div class="top">
      <Summary board={board} entry={entry}/>
      <button aria-label="Close" on.click={on.close()}><Icon name={icons.x}/></button>
    </div>
    if entry.is_disabled {
      <p class="alert warning">
        "Their account is disabled, so this can't be placed, moved or put back to waiting."
      </p>
    } else if board_rules.may_place(board, entry) {
      if lit.is_empty() {
        <p class="alert warning">{board_rules.why_no_slot(board, entry)}</p>
      } else {
        <Times board={board} entry={entry} lit={lit} chosen={chosen} on.choose={on.choose(value)}/>
      }
    }
    if board_rules.may_decline(board, entry) {
      <div class="actions" id="confirm-time">
        <PlaceButton
          board={board}
          entry={entry}
          seen={@decision.seen}
          has_times={not lit.is_empty()}
          chosen={chosen}
          on.done={await on.close()}
        />
        <PutBackButton board={board} entry={entry} seen={@decision.seen}/>
        <button on.click={@is_declining = true}>"Decline…"</button>
      </div>
    } else if entry.status is :declined(_)
        and board_rules.is_open(board)
        and not entry.is_disabled {
      <div class="actions">
        <button on.click={await Server.yard.reopen(@decision.seen)}>"Reopen it"</button>
      </div>
    }
    if @is_declining {
      <DeclineDialog
        board={board}
        entry={entry}
        seen={@decision.seen}
        on.done={await on.close()}
        on.cancel={@is_declining = false}
      />
    }
  </div>
}

view Summary(board: Board, entry: Entry) {
  <div class="summary">
    <div class="title">
      <h2>{entry.bake.dish} <small>" for {entry.neighbor}"</small></h2>
      <p class="muted email">{entry.email}</p>
    </div>
    <p class="needs">{wording.needs(entry.bake.needs)}</p>
    <NeighborsNote note={entry.bake.note}/>
    match entry.status {
      :placed(start) => <p class="muted">
        "It's placed at {wording.clock(board.day.opening, start)}."
        if board_rules.risk_for(board, entry) is some(found) {
          <strong class="danger risk">" {wording.risk(found)}."</strong>
        }
      </p>
      :declined(reason) => <p class="muted">"You declined it: “{reason}”"</p>
      :withdrawn => <p class="muted">"{entry.neighbor} has withdrawn it."</p>
      :waiting => {}
    }
  </div>
}

view Times(board: Board, entry: Entry, lit: List<Stretch>, chosen: Start?, on.choose: Start) {
  live day = board.day
  live spans = lit.map(stretch => "from {wording.span(@day.opening, stretch.from, stretch.to)}")

  <p class="muted fits">"It fits {locale.list(@spans)}."</p>
  <div class="times" role="group" aria-label="Times to go in">
    for start in lit.flat_map(stretch => stretch.starts) {
      at = wording.clock(@day.opening, start)
      end = start + entry.bake.needs.bake_minutes
      <button
        class="tile"
        aria-label={at}
        aria-pressed={chosen == start}
        disabled={entry.status == :placed(start)}
        on.click={on.choose(start)}
      >
        <strong>{at}</strong>
        <small>"{@day.oven.heat_at(start)}° → {@day.oven.heat_at(end)}°"</small>
      </button>
    }
  </div>
}
