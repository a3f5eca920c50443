// Where a neighbor changes a request that's still waiting.
import editing { Draft }
import router
import ../../src/requests
import ./bake_fields { BakeFields }
import ./heat_preview { HeatPreview }
import ./layout { Shell }
import ./wording

view ChangeScreen(id: Text) at "/bakes/{id}" in Shell {
  live request = await Server.requests.one(id)
  var draft = Draft.of(@request.bake)

  <title>"Change your request"</title>
  <header>
    <hgroup>
      <h1>"Change your request"</h1>
      <p>{wording.date(@request.day.opening)}</p>
    </hgroup>
    <button on.click={router.push("/bakes")}>"Cancel"</button>
  </header>
  if @request.status is not :waiting {
    <p class="alert warning">"This request is no longer waiting, so it can't be changed."</p>
  }
  <form
    class="bake-form"
    edits={edit @draft}
    key={id}
    on.submit={
      await Server.requests.change(id, form)
      router.push("/bakes")
    }
  >
    <div class="card stack"><BakeFields bake={edit @draft}/></div>
    <HeatPreview day={@request.day} needs={@draft.needs.value()}/>
    <button class="primary large" disabled={@request.status is not :waiting}>"Save changes"</button>
  </form>
}
