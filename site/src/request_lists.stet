// A day's requests, each as a large button that picks it.
import ../../src/yard { Board, Entry }
import ./board_rules { risk_for, stay_for }
import ./notes { NeighborsNote }
import ./wording

pub view RequestLists(board: Board, picked: Str, on.pick: Text) {
  live waiting = board.entries.filter(entry => entry.status is :waiting)
  live placed = board_rules.in_line(board)
  live at_risk = @placed.filter(entry => risk_for(board, entry) is not none)
  live safe = @placed.filter(entry => risk_for(board, entry) is none)
  live closed = board.entries.filter(entry => not entry.status.is_open())

  <div class="lists" tabindex="-1">
    if not @at_risk.is_empty() {
      <div class="group at-risk">
        <h2>"At risk " <small>"{@at_risk.size}"</small></h2>
        <Buttons board={board} entries={@at_risk} picked={picked} on.pick={on.pick(value)}/>
      </div>
    }
    <div class="group waiting">
      <h2>"Waiting " <small>"{@waiting.size}"</small></h2>
      if @waiting.is_empty() { <p class="muted">"Nobody is waiting."</p> }
      <Buttons board={board} entries={@waiting} picked={picked} on.pick={on.pick(value)}/>
    </div>
    <div class="group placed">
      <h2>"Placed " <small>"{@safe.size}"</small></h2>
      if @placed.is_empty() {
        <p class="muted">"The hearth is empty."</p>
      } else if @safe.is_empty() {
        <p class="muted">"Every placed bake is at risk."</p>
      }
      <Buttons board={board} entries={@safe} picked={picked} on.pick={on.pick(value)}/>
    </div>
    if not @closed.is_empty() {
      <div class="group closed">
        <h2>"Declined or withdrawn " <small>"{@closed.size}"</small></h2>
        <Buttons board={board} entries={@closed} picked={picked} on.pick={on.pick(value)}/>
      </div>
    }
  </div>
}

view Buttons(board: Board, entries: List<Entry>, picked: Str, on.pick: Text) {
  live numbers = board_rules.numbers(board)

  for entry in entries {
    <RequestButton
      board={board}
      entry={entry}
      number={@numbers.get(entry.id)}
      aria-pressed={entry.id == picked}
      on.click={on.pick(entry.id)}
    />
  }
}

view RequestButton(board: Board, entry: Entry, number: Int?, ...button) {
  live needs = entry.bake.needs

  <button class="tile" ...>
    if stay_for(entry) is some(stay) {
      <span class="when">{wording.span(board.day.opening, stay.start, stay.end())}</span>
    }
    <span class="dish">
      if number is some(n) { <span class="ticket">"{n}"</span> }
      <strong>{entry.bake.dish}</strong>
    </span>
    <span class="who">"{wording.tins(@needs.tins)} for {entry.neighbor}"</span>
    if risk_for(board, entry) is some(found) {
      <span class="danger risk">{wording.risk(found)}</span>
    }
    if entry.is_disabled {
      <span class="badge warning shut-out">"Account disabled"</span>
    } else if entry.status is :waiting
        and board_rules.is_open(board)
        and board_rules.starts_for(board, entry).is_empty() {
      <span class="badge warning">"Doesn't fit"</span>
    }
    match entry.status {
      :waiting => <small>
        "{wording.heat(@needs.heat)} for {wording.length(@needs.bake_minutes)}"
      </small>
      :declined(_) => <small>"Declined"</small>
      :withdrawn => <small>"Withdrawn"</small>
      :placed(start) if start + @needs.bake_minutes <= board.now => <small>"Done"</small>
      :placed(start) if start <= board.now => <span class="badge primary">"In the oven"</span>
      :placed(_) => {}
    }
    if entry.status.is_open() { <NeighborsNote note={entry.bake.note}/> }
  </button>
}
