// The baker's form, which anyone can open.
import drafts
import editing { Draft }
import router
import widgets/dialog
import widgets/toasts
import ../../share/oven { hearth_tins }
import ../../src/account
import ../../src/days { Day }
import ../../src/requests
import ./bake_fields { BakeFields }
import ./day_picker { DayPicker }
import ./heat_preview { HeatPreview }
import ./layout { Shell }
import ./oven_drawing { OvenDrawing }
import ./sign_in { SignInForm }
import ./unsent_request { CarriedRequest, NewRequest }
import ./wording

view AskScreen() at "/" in Shell {
  live me = await Server.account.me()
  live open_days = await Server.days.upcoming()

  <div class="hero">
    <hgroup>
      <h1>"There's room in the oven"</h1>
      <p>
        "Once the baker's loaves are out, the heat that's left is yours. Say what you're bringing, and she'll find it a place as the oven cools. The hearth takes {hearth_tins} tins at a time."
      </p>
    </hgroup>
    <OvenDrawing/>
  </div>
  if @open_days.first() is some(soonest) {
    // The key is constant so that the form keeps what's entered when the open days change.
    <AskForm key={1} open_days={@open_days} soonest={soonest} is_visitor={@me is none}/>
  } else if @me?.is_baker == true {
    <p class="empty"><a href="/oven">"Add an oven day, and your form will be here."</a></p>
  } else {
    <p class="empty">"The baker hasn't set her next oven day yet. Look in again soon."</p>
  }
}

view AskForm(open_days: List<Day>, soonest: Day, is_visitor: Bool) {
  // Another day that's added meanwhile mustn't take the place of the one that they're looking at.
  var suggested = NewRequest { day_id: soonest.id, bake: bake_fields.first_suggestion() }
  var draft = Draft<NewRequest>.blank().preset((edit request) => request.set(@suggested))
  var is_signing_in = false

  live chosen = open_days.first_where(it => it.id == @draft.day_id.text())
  live day = @chosen else soonest

  if @chosen is none {
    <p class="alert warning">"The day that this was for is no longer open, so it's for another."</p>
  }
  <DayPicker open_days={open_days} chosen={@day} on.pick={@draft.day_id.set(value)}/>
  <CarriedRequest
    draft={edit @draft}
    is_visitor={is_visitor}
    is_wanted={@draft.value() != @suggested or @is_signing_in}
  />

  // Stet wants a key for the record that a form edits. This one only ever has the one new request.
  <form
    class="bake-form"
    edits={edit @draft}
    key={1}
    on.submit={
      if is_visitor {
        @is_signing_in = true
        return
      }

      await ask(@day, form)
      form.reset()
      toasts.show("The baker has your request.", kind: :success)
      router.push("/bakes")
    }
  >
    <div class="card stack"><BakeFields bake={edit @draft.bake}/></div>
    <HeatPreview day={@day} needs={@draft.bake.needs.value()}/>
    <div class="stack">
      <drafts.Autosave name={unsent_request.draft_name}/>
      <button class="primary large">
        if is_visitor { "Sign in to ask" } else { "Ask for room on {wording.date(@day.opening)}" }
      </button>
    </div>
  </form>
  if @is_signing_in {
    <dialog.Dialog
      class="sign-in-dialog"
      aria-label="Sign in to ask"
      on.close={@is_signing_in = false}
    >
      <SignInForm/>
      <button class="ghost" on.click={@is_signing_in = false}>"Back to the form"</button>
    </dialog.Dialog>
  }
}

// `day` is the one that's shown, which isn't the request's if that has closed.
fn ask(day: Day, request: NewRequest) { _ = await Server.requests.ask(day.id, request.bake) }
