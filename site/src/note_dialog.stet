// Asks the baker for a note. She can tap a usual one, and needn't type. `children` goes above the
// buttons.
import editing { Draft }
import widgets/dialog
import ../../share/bake { Reason }

pub view NoteDialog(
  title: Str,
  label: Str,
  accept: Str,
  usual: List<Text>,
  on.send: Reason,
  on.close,
  children: view(),
) {
  var draft = Draft<Reason>.blank()

  <dialog.Dialog aria-label={title} on.close={on.close()}>
    <form edits={edit @draft} key={title} on.submit={await on.send(form)}>
      <h2>{title}</h2>
      <div class="stack" style.--gap="0.5rem">
        for note in usual {
          <button
            type="button"
            class="tile usual-note"
            aria-pressed={@draft.text() == note}
            on.click={@draft.set(note)}
          >
            {note}
          </button>
        }
      </div>
      <label>{label} <textarea value={edit @draft}></textarea></label>
      children()
      <footer>
        <button type="button" on.click={on.close()}>"Not now"</button>
        <button class="primary">{accept}</button>
      </footer>
    </form>
  </dialog.Dialog>
}
