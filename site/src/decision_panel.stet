// The request that the baker has picked, with the times that it could have.
import calls { Seen }
import icons { Icon }
import locale
import widgets/dialog
import widgets/toasts
import ../../share/bake { Reason }
import ../../share/cautions
import ../../share/plan { Start }
import ../../share/slots { Stretch }
import ../../src/yard { Board, Entry }
import ./board_rules
import ./caution_list { CautionList }
import ./note_dialog { NoteDialog }
import ./wording

// `chosen` is the time that she has tapped. Nothing is saved until she confirms it.
pub view DecisionPanel(
  board: Board,
  entry: Entry,
  lit: List<Stretch>,
  chosen: Start?,
  on.choose: Start,
  on.close,
) {
  live dish = entry.bake.dish
  live decision = calls.deciding_on(entry.version)
  live verb = if entry.status is :placed(_) { "Move to" } else { "Place at" }
  live move_cautions = if chosen is some(start) {
    board_rules.move_cautions(board, entry, start)
  } else {
    []
  }

  live decline_cautions = board_rules.decline_cautions(board, entry)
  var is_declining = false

  fn place(start: Start) {
    at = wording.clock(board.day.opening, start)
    await Server.yard.place(@decision.seen, start, warned: @move_cautions)
    toasts.show("{@dish} goes in at {at}.", kind: :success)
    await on.close()
  }

  fn decline(reason: Reason) {
    await Server.yard.decline(@decision.seen, reason, warned: @decline_cautions)
    toasts.show("{@dish} is declined.")
    await on.close()
  }

  // The question doesn't follow the clock, so she's only been warned of what it began with.
  fn put_back(as_of: Board) {
    warned = board_rules.put_back_cautions(as_of, entry.id)
    warnings = warned.map(caution => caution_list.sentence(@dish, caution.concern))
    detail =
      (warnings + ["{entry.neighbor} will lose the slot, and may have started already."]).join(" ")
    if await dialog.confirm("Put {@dish} back to waiting?", detail: detail, accept: "Put it back") {
      await Server.yard.reopen(@decision.seen, warned: warned) catch error {
        if error.code == cautions.new_warning { ask_with_new_warning() }
        fail error
      }
    }
  }

  // The board that's shown may not have that warning yet.
  action ask_with_new_warning() {
    overlap if running

    await put_back(await Server.yard.board(board.day.id))
  }

  <div class="card stack decision">
    <div class="top">
      <Summary board={board} entry={entry}/>
      <button aria-label="Close" on.click={on.close()}><Icon name={icons.x}/></button>
    </div>
    if entry.is_disabled {
      <p class="alert warning">
        "Their account is disabled, so this can't be placed, moved or put back to waiting."
      </p>
    } else if board_rules.may_place(board, entry) {
      if lit.is_empty() {
        <p class="alert warning">{board_rules.why_no_slot(board, entry)}</p>
      } else {
        <Times board={board} entry={entry} lit={lit} chosen={chosen} on.choose={on.choose(value)}/>
      }
    }
    if board_rules.may_decline(board, entry) {
      <div class="actions" id="confirm-time">
        <CautionList board={board} cautions={@move_cautions}/>
        if not lit.is_empty() {
          <button
            class="primary"
            disabled={chosen is none}
            on.click={if chosen is some(start) { await place(start) }}
          >
            if chosen is some(start) {
              "{@verb} {wording.clock(board.day.opening, start)}"
            } else {
              "Tap a time"
            }
          </button>
        }
        if entry.status is :placed(_) and not entry.is_disabled {
          <button on.click={await put_back(board)}>"Back to waiting"</button>
        }
        <button on.click={@is_declining = true}>"Decline…"</button>
      </div>
    } else if entry.status is :declined(_)
        and board_rules.is_open(board)
        and not entry.is_disabled {
      <div class="actions">
        <button on.click={await Server.yard.reopen(@decision.seen)}>"Reopen it"</button>
      </div>
    }
    if @is_declining {
      <NoteDialog
        title="Decline {@dish}"
        label="Your note to {entry.neighbor}"
        accept="Decline it"
        usual={usual_refusals}
        on.send={await decline(value)}
        on.close={@is_declining = false}
      >
        <CautionList board={board} cautions={@decline_cautions}/>
      </NoteDialog>
    }
  </div>
}

const usual_refusals: List<Text> = [
  "The hearth is full while the heat suits it.",
  "I could fit fewer tins. Please ask again.",
  "There isn't time today. Try my next oven day.",
]

view Summary(board: Board, entry: Entry) {
  <div class="summary">
    <div class="title">
      <h2>{entry.bake.dish} <small>" for {entry.neighbor}"</small></h2>
      <p class="muted email">{entry.email}</p>
    </div>
    <p class="needs">{wording.needs(entry.bake.needs)}</p>
    if not entry.bake.note.is_blank() { <p class="baker-note">"“{entry.bake.note}”"</p> }
    match entry.status {
      :placed(start) => <p class="muted">
        "It's placed at {wording.clock(board.day.opening, start)}."
        if board_rules.risk_for(board, entry) is some(found) {
          <strong class="danger risk">" {wording.risk(found)}."</strong>
        }
      </p>
      :declined(reason) => <p class="muted">"You declined it: “{reason}”"</p>
      :withdrawn => <p class="muted">"{entry.neighbor} has withdrawn it."</p>
      :waiting => {}
    }
  </div>
}

view Times(board: Board, entry: Entry, lit: List<Stretch>, chosen: Start?, on.choose: Start) {
  live day = board.day
  live spans = lit.map(stretch => "from {wording.span(@day.opening, stretch.from, stretch.to)}")

  <p class="muted fits">"It fits {locale.list(@spans)}."</p>
  <div class="times" role="group" aria-label="Times to go in">
    for start in lit.flat_map(stretch => stretch.starts) {
      at = wording.clock(@day.opening, start)
      end = start + entry.bake.needs.bake_minutes
      <button
        class="tile"
        aria-label={at}
        aria-pressed={chosen == start}
        disabled={entry.status == :placed(start)}
        on.click={on.choose(start)}
      >
        <strong>{at}</strong>
        <small>"{@day.oven.heat_at(start)}° → {@day.oven.heat_at(end)}°"</small>
      </button>
    }
  </div>
}
