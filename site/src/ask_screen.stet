// The baker's form, which anyone can open.
import editing { Draft }
import router
import widgets/dialog
import widgets/toasts
import ../../share/bake { Bake }
import ../../share/oven { hearth_tins }
import ../../src/account
import ../../src/days { Day }
import ../../src/requests
import ./bake_fields { BakeFields }
import ./carried_bake
import ./day_picker { DayPicker }
import ./heat_preview { HeatPreview }
import ./layout { Shell }
import ./oven_drawing { OvenDrawing }
import ./sign_in { SignInForm }
import ./wording

// The day is kept in the address, so that it lasts through signing in.
view AskScreen(edit day: Text = "") at "/" in Shell {
  live me = await Server.account.me()
  live open_days = await Server.days.upcoming()

  // Another day that's added meanwhile mustn't take the place of the one that they're looking at.
  var first_shown = @open_days.first()?.id else ""
  live wanted = if @day == "" { @first_shown } else { @day }
  live chosen = @open_days.first_where(it => it.id == @wanted) else @open_days.first()

  <div class="hero">
    <hgroup>
      <h1>"There's room in the oven"</h1>
      <p>
        "Once the baker's loaves are out, the heat that's left is yours. Say what you're bringing, and she'll find it a place as the oven cools. The hearth takes {hearth_tins} tins at a time."
      </p>
    </hgroup>
    <OvenDrawing/>
  </div>
  if @chosen is some(chosen) {
    if @wanted != "" and chosen.id != @wanted {
      <p class="alert warning">
        "The day that you chose is no longer open, so this is for another."
      </p>
    }
    <DayPicker open_days={@open_days} chosen={chosen} on.pick={@day = value}/>
    <AskForm day={chosen} is_visitor={@me is none}/>
  } else if @me?.is_baker == true {
    <p class="empty"><a href="/oven">"Add an oven day, and your form will be here."</a></p>
  } else {
    <p class="empty">"The baker hasn't set her next oven day yet. Look in again soon."</p>
  }
}

view AskForm(day: Day, is_visitor: Bool) {
  var carried = carried_bake.take_carried()
  var draft = Draft<Bake>.blank().preset((edit bake) => fill_in(edit bake, @carried))
  var is_signing_in = false

  fn send(bake: Bake) {
    if is_visitor {
      carried_bake.carry(bake)
      @is_signing_in = true
      return
    }

    _ = await Server.requests.ask(day.id, bake)
    toasts.show("The baker has your request.", kind: :success)
    router.push("/bakes")
  }

  if @carried is some(bake) and not is_visitor {
    <p class="alert">
      "{bake.dish} is filled in below, but isn't sent yet. Check the day, and ask."
    </p>
  }
  <form class="bake-form" edits={edit @draft} key={1} on.submit={await send(form)}>
    <div class="card stack"><BakeFields bake={edit @draft}/></div>
    <HeatPreview day={day} needs={@draft.needs.value()}/>
    <button class="primary large">
      if is_visitor { "Sign in to ask" } else { "Ask for room on {wording.date(day.opening)}" }
    </button>
  </form>
  if @is_signing_in {
    <dialog.Dialog
      class="sign-in-dialog"
      aria-label="Sign in to ask"
      on.close={@is_signing_in = false}
    >
      <SignInForm/>
      <button class="ghost" on.click={@is_signing_in = false}>"Back to the form"</button>
    </dialog.Dialog>
  }
}

fn fill_in(edit draft: Draft<Bake>, carried: Bake?) {
  if carried is some(bake) { return draft.set(bake) }
  bake_fields.start_from(edit draft, :bread)
  draft.needs.tins.set(2)
}
