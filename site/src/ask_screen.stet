// The baker's form, which anyone can open.
import drafts
import editing { Draft }
import router
import widgets/dialog
import widgets/toasts
import ../../share/oven { hearth_tins }
import ../../src/account
import ../../src/days { Day }
import ../../src/requests
import ./bake_fields { BakeFields }
import ./carried_request { Entered, NewRequest }
import ./day_picker { DayPicker }
import ./heat_preview { HeatPreview }
import ./layout { Shell }
import ./oven_drawing { OvenDrawing }
import ./sign_in { SignInForm }
import ./wording

view AskScreen() at "/" in Shell {
  live me = await Server.account.me()
  live open_days = await Server.days.upcoming()

  <div class="hero">
    <hgroup>
      <h1>"There's room in the oven"</h1>
      <p>
        "Once the baker's loaves are out, the heat that's left is yours. Say what you're bringing, and she'll find it a place as the oven cools. The hearth takes {hearth_tins} tins at a time."
      </p>
    </hgroup>
    <OvenDrawing/>
  </div>
  if @open_days.first() is some(soonest) {
    <AskForm key={1} open_days={@open_days} soonest={soonest} is_visitor={@me is none}/>
  } else if @me?.is_baker == true {
    <p class="empty"><a href="/oven">"Add an oven day, and your form will be here."</a></p>
  } else {
    <p class="empty">"The baker hasn't set her next oven day yet. Look in again soon."</p>
  }
}

const draft_name = "new request"

view AskForm(open_days: List<Day>, soonest: Day, is_visitor: Bool) {
  // Another day that's added meanwhile mustn't take the place of the one that they're looking at.
  var suggested = NewRequest { day_id: soonest.id, bake: bake_fields.first_suggestion() }
  var draft = Draft<NewRequest>.blank().preset((edit request) => request.set(@suggested))
  var carried_dish: Text? = none
  var is_signing_in = false
  var is_begun = false

  live chosen = open_days.first_where(it => it.id == @draft.day_id.text())
  live day = @chosen else soonest
  live entered = Entered.of(@draft)

  // If the first day has changed, what they entered earlier isn't shown until "Continue here".
  live is_draft_waiting = not @is_begun and drafts.exists(draft_name)

  // A visitor may sign in at any time, and not only by this form's button.
  task keep_for_signing_in {
    run while is_visitor
    restart on @entered, @is_signing_in, @is_draft_waiting

    if @draft.value() != @suggested or @is_signing_in {
      carried_request.carry(@entered)
      @is_begun = true
    } else if not @is_draft_waiting {
      carried_request.forget()
    }
  }

  // This is an edit and not a preset, so that it's kept through a reload.
  task fill_in_carried {
    run while not is_visitor

    await next_draw()  // The draft starts afresh as its form appears.
    carried = carried_request.take_carried() else return
    carried.fill_in(edit @draft)
    @carried_dish = @draft.bake.dish.value() else "Your request"
  }

  if @chosen is none {
    <p class="alert warning">"The day that this was for is no longer open, so it's for another."</p>
  }
  <DayPicker open_days={open_days} chosen={@day} on.pick={@draft.day_id.set(value)}/>
  if @carried_dish is some(dish) {
    <p class="alert">"{dish} is filled in below, but isn't sent yet. Check the day, and ask."</p>
  }
  <form
    class="bake-form"
    edits={edit @draft}
    key={1}
    on.submit={
      if is_visitor {
        @is_signing_in = true
        return
      }

      await ask(@day, form)
      form.reset()
      toasts.show("The baker has your request.", kind: :success)
      router.push("/bakes")
    }
  >
    <div class="card stack"><BakeFields bake={edit @draft.bake}/></div>
    <HeatPreview day={@day} needs={@draft.bake.needs.value()}/>
    <div class="stack">
      <drafts.Autosave name={draft_name}/>
      <button class="primary large">
        if is_visitor { "Sign in to ask" } else { "Ask for room on {wording.date(@day.opening)}" }
      </button>
    </div>
  </form>
  if @is_signing_in {
    <dialog.Dialog
      class="sign-in-dialog"
      aria-label="Sign in to ask"
      on.close={@is_signing_in = false}
    >
      <SignInForm/>
      <button class="ghost" on.click={@is_signing_in = false}>"Back to the form"</button>
    </dialog.Dialog>
  }
}

// `day` is the one that's shown, which isn't the request's if that has closed.
fn ask(day: Day, request: NewRequest) { _ = await Server.requests.ask(day.id, request.bake) }
