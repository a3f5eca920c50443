// Declining a request, which takes a note.
import calls { Seen }
import widgets/toasts
import ../../share/bake { Reason }
import ../../src/requests { Version }
import ../../src/yard { Board, Entry }
import ./board_rules
import ./caution_list { CautionList }
import ./note_dialog { NoteDialog }

const usual_refusals: List<Text> = [
  "The hearth is full while the heat suits it.",
  "I could fit fewer tins. Please ask again.",
  "There isn't time today. Try my next oven day.",
]

pub view DeclineDialog(board: Board, entry: Entry, seen: Seen<Version>, on.done, on.cancel) {
  live cautions = board_rules.decline_cautions(board, entry)

  fn decline(reason: Reason) {
    await Server.yard.decline(seen, reason, warned: @cautions)
    toasts.show("{entry.bake.dish} is declined.")
    await on.done()
  }

  <NoteDialog
    title="Decline {entry.bake.dish}"
    label="Your note to {entry.neighbor}"
    accept="Decline it"
    usual={usual_refusals}
    on.send={await decline(value)}
    on.close={on.cancel()}
  >
    <CautionList board={board} cautions={@cautions}/>
  </NoteDialog>
}
