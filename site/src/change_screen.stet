// Where a neighbor changes a request that's still waiting.
import drafts
import editing { Draft }
import router
import ../../src/requests
import ./bake_fields { BakeFields }
import ./heat_preview { HeatPreview }
import ./layout { Shell }
import ./wording

view ChangeScreen(id: Text) at "/bakes/{id}" in Shell {
  live request = await Server.requests.one(id)
  var draft = Draft.of(@request.bake)

  <title>"Change your request"</title>
  <header>
    <hgroup>
      <h1>"Change your request"</h1>
      <p>{wording.date(@request.day.opening)}</p>
    </hgroup>
  </header>
  if @request.status is not :waiting {
    <p class="alert warning">"This request is no longer waiting, so it can't be changed."</p>
  }
  <form
    class="bake-form"
    edits={edit @draft}
    key={id}
    on.submit={
      await Server.requests.change(id, form)
      router.push("/bakes")
    }
  >
    <div class="card stack"><BakeFields bake={edit @draft}/></div>
    <HeatPreview day={@request.day} needs={@draft.needs.value()}/>
    <div class="stack">
      <drafts.Autosave name="change"/>
      <button class="primary large" disabled={@request.status is not :waiting}>
        "Save changes"
      </button>
      <button
        type="button"
        on.click={
          form.reset()
          router.push("/bakes")
        }
      >
        "Cancel"
      </button>
    </div>
  </form>
}
