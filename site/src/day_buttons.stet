// Changing an oven day, or calling it off.
import calls
import editing { Draft }
import widgets/dialog
import ../../src/days { Day }
import ../../src/replanning
import ../../src/yard { Board }
import ./board_rules
import ./caution_list { CautionList }
import ./day_fields { DayFields }
import ./note_dialog { NoteDialog }

pub view DayButtons(board: Board) {
  live decision = calls.deciding_on(Day { ..board.day, oven: board.day.oven.uncorrected() })
  live cautions = board_rules.call_off_cautions(board)
  var is_changing = false
  var is_calling_off = false

  <div class="row end">
    <button on.click={@is_changing = true}>"Change the day"</button>
    <button class="ghost" on.click={@is_calling_off = true}>"Call off…"</button>
  </div>
  if @is_changing {
    <DayEditor board={board} on.close={@is_changing = false}/>
  }
  if @is_calling_off {
    <NoteDialog
      title="Call off this day"
      label="Your note to everyone whose bake isn't done"
      accept="Call it off"
      usual={["I'm not firing the oven after all. Sorry!", "The oven needs mending. Sorry!"]}
      on.send={await Server.replanning.call_off(@decision.seen, value, warned: @cautions)}
      on.close={@is_calling_off = false}
    >
      <CautionList board={board} cautions={@cautions}/>
    </NoteDialog>
  }
}

view DayEditor(board: Board, on.close) {
  var draft = Draft.of(board.setup)
  live cautions =
    Server.replanning.shift_cautions(board.day.id, @draft.opens.value() else board.setup.opens)

  <dialog.Dialog aria-label="Change the day" on.close={on.close()}>
    <form
      edits={edit @draft}
      key={board.day.id}
      on.submit={
        await Server.replanning.change_day(board.day.id, form, warned: @cautions else [])
        await on.close()
      }
    >
      <h2>"Change the day"</h2>
      <p>
        if board.day.oven.readings.is_empty() {
          "Running late? Change the time, and every placed bake moves with it. Their neighbors get an email."
        } else {
          "While the day has readings, you can only change its hours and its note."
        }
      </p>
      <DayFields setup={edit @draft} readings={board.day.oven.readings}/>
      <CautionList board={board} cautions={@cautions else []}/>
      <footer>
        <button type="button" on.click={on.close()}>"Cancel"</button>
        <button class="primary">"Save"</button>
      </footer>
    </form>
  </dialog.Dialog>
}
