// Where a neighbor changes a request that's still waiting, or corrects one that's placed. The
// baker may place it or put it back while the form is open, so one form does both.
import drafts
import editing { Draft }
import router
import ../../share/bake { Bake, stay_of }
import ../../share/plan { Needs, Stay }
import ../../src/days { Day }
import ../../src/requests
import ./bake_fields { BakeFields }
import ./heat_preview { HeatPreview }
import ./layout { Shell }
import ./wording

view ChangeScreen(id: Text) at "/bakes/{id}" in Shell {
  live request = await Server.requests.one(id)
  var draft = Draft.of(@request.bake)
  live stay = stay_of(id, @request.bake, @request.status)
  live title = if @stay is none { "Change your request" } else { "Correct your request" }
  live has_late_changes = @stay is some(held) and not has_heat_and_times(@draft, held.needs)

  fn drop_late_changes() {
    @draft.needs.heat.set(@request.bake.needs.heat)
    @draft.needs.bake_minutes.set(@request.bake.needs.bake_minutes)
    @draft.needs.rise_minutes.set(@request.bake.needs.rise_minutes)
  }

  <title>{@title}</title>
  <header>
    <hgroup>
      <h1>{@title}</h1>
      <p>{wording.date(@request.day.opening)}</p>
    </hgroup>
  </header>
  if @request.change_refusal is some(reason) {
    <p class="alert warning">"This can't be changed now. {reason}"</p>
  } else if @has_late_changes {
    <div class="alert warning row">
      "This has a place now, so your changes to its heat, baking time or rise can't be saved."
      <button class="end" on.click={drop_late_changes()}>"Drop those changes"</button>
    </div>
  }
  <form
    class="bake-form"
    edits={edit @draft}
    key={id}
    on.submit={
      await Server.requests.change(id, form)
      router.push("/bakes")
    }
  >
    <div class="card stack"><BakeFields bake={edit @draft} placed={@stay?.needs}/></div>
    if @stay is some(held) {
      <KeptSlot day={@request.day} stay={held}/>
    } else {
      <HeatPreview day={@request.day} needs={@draft.needs.value()}/>
    }
    <div class="stack">
      <drafts.Autosave name="change"/>
      <button
        class="primary large"
        disabled={@request.change_refusal is not none or @has_late_changes}
      >
        "Save changes"
      </button>
      <button
        type="button"
        on.click={
          form.reset()
          router.push("/bakes")
        }
      >
        "Cancel"
      </button>
    </div>
  </form>
}

fn has_heat_and_times(draft: Draft<Bake>, needs: Needs) -> Bool {
  draft.needs.heat.value() == needs.heat
    and draft.needs.bake_minutes.value() == needs.bake_minutes
    and draft.needs.rise_minutes.value() == needs.rise_minutes
}

view KeptSlot(day: Day, stay: Stay) {
  <aside class="card stack">
    <p class="verdict">
      "It keeps its slot, from {wording.span(day.opening, stay.start, stay.end())}."
    </p>
    <p class="needs">{wording.needs(stay.needs)}</p>
    <p class="muted">
      "Its heat, baking time and rise can't change. You can give up tins, but you can't add any or take them back. For extra tins, make a new request."
    </p>
  </aside>
}
