// What the screens share.
import avatar { Avatar }
import drafts
import icons { Icon }
import router
import widgets/dialog
import widgets/toasts
import ../../src/account
import ./sign_in { SignInAgain }

// Hides the screen when its session ends.
view Layout(children: view()) {
  // Stet gives a refused field the focus, but may leave it or its reason behind a bar.
  task show_refused_field {
    loop {
      await Window.wait_for_match(".field:focus-within > .field-error")
      for (id, _) in Window.find(".field:focus-within:has(> .field-error)", "id") {
        Window.scroll_into_view(id)
      }
    }
  }

  <title>"Room in the Oven"</title>
  if Server.session_ended { <SignInAgain/> }

  // An invisible screen keeps its typing and its scroll position.
  <div class.signed-out={Server.session_ended}>
    children()
    <dialog.ConfirmDialog/>
    <toasts.ToastList/>
  </div>

  // The last title wins, and the screen's may be private.
  if Server.session_ended { <title>"Sign in again"</title> }
}

// The top bar, with the links that suit whoever is signed in.
pub view Shell(children: view()) in Layout {
  live me = await Server.account.me()
  var began_signed_in = @me is not none
  live has_lost_session = @began_signed_in and @me is none

  task live { await Server.follow_changes() }

  // `Server.session_ended` waits for a refusal, which a screen that's open to visitors never gets.
  task get_refused {
    run while @has_lost_session

    _ = await Server.account.my_name() catch error {
      if error.kind is not :signed_out { fail error }
    }
  }

  <div class="shell" class.signed-out={@has_lost_session}>
    <header>
      <a class="brand" href="/"><Icon name={icons.flame}/>"Room in the Oven"</a>
      <nav>
        if @me?.is_baker == true {
          <a href="/oven" aria-current={current("oven")}><Icon name={icons.flame}/>"Oven days"</a>
        }
        <a href="/" aria-current={current("")}><Icon name={icons.hand}/>"Ask for room"</a>
        <a href="/bakes" aria-current={current("bakes")}>
          <Icon name={icons.croissant}/>"My bakes"
        </a>
        if @me?.is_baker == true {
          <a href="/people" aria-current={current("people")}><Icon name={icons.users}/>"People"</a>
        }
      </nav>
      if @me is some(me) {
        <a class="account-link" href="/account" aria-label="Your account">
          <Avatar name={me.name}/>
          <span class="name wide-only">{me.name}</span>
        </a>
      } else {
        <a class="button" href="/sign-in">"Sign in or join"</a>
      }
    </header>
    <main class="flow">
      children()
      <drafts.UnsavedDrafts/>
    </main>
  </div>
}

fn current(section: Str) -> Str? {
  if (router.segments().first() else "") == section { "page" } else { none }
}

pub view Field(label: Str, ...input) {<Labeled label={label}><input .../></Labeled>}

// A field and its label. If what's typed is refused, Stet puts the reason after the label, inside
// the div.
pub view Labeled(label: Str, children: view()) {
  <div class="field" id="field-{label.replace(" ", "-")}"><label>{label} children()</label></div>
}
