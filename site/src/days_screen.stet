// The baker's oven days, and the form that adds one.
import editing { Draft }
import icons { Icon }
import locale
import router
import time
import widgets/dialog
import ../../src/days { Firing, Setup }
import ../../src/yard { DaySummary }
import ./day_fields { DayFields }
import ./layout { Field, Shell }
import ./wording

view DaysScreen() at "/oven" in Shell {
  live calendar = await Server.yard.calendar()
  var is_adding = false

  <title>"Oven days"</title>
  <div class="yard stack">
    <div class="row">
      <h1>"Oven days"</h1>
      <button class="primary end" on.click={@is_adding = true}>
        <Icon name={icons.plus}/>"Add a day"
      </button>
    </div>
    if @calendar.coming.is_empty() {
      <p class="empty">"No day is set. Add one, and your neighbors can ask for room."</p>
    }
    for summary in @calendar.coming key summary.day.id { <DayLink summary={summary}/> }
    if not @calendar.recent.is_empty() { <h2>"Recent days"</h2> }
    for summary in @calendar.recent key summary.day.id {
      <DayLink summary={summary} is_over={true}/>
    }
    if @is_adding { <NewDay on.close={@is_adding = false}/> }
  </div>
}

view DayLink(summary: DaySummary, is_over: Bool = false) {
  live day = summary.day

  <a class="card day-link" class.over={is_over or @day.is_called_off} href="/oven/{@day.id}">
    <div>
      <strong>{wording.date(@day.opening)}</strong>
      <span class="muted">
        "{wording.span(@day.opening, 0, @day.oven.closing())}, from {@day.oven.heat_at(0)} °C"
      </span>
    </div>
    <p class="row counts">
      if @day.is_called_off {
        <span>"Called off"</span>
      } else {
        if summary.waiting > 0 and not is_over {
          <span class="badge warning">"{summary.waiting} waiting"</span>
        }
        <span>"{summary.placed} placed"</span>
      }
      <Icon name={icons.chevron_right}/>
    </p>
  </a>
}

const usual_setup = Setup {
  opens: time.TimeOfDay { hour: 13, minute: 0, second: 0, ms: 0 },
  oven: Firing { start_heat: 260, hours: 8 },
  note: "",
}

view NewDay(on.close) {
  var draft = Draft<Setup>.blank().preset((edit setup) => setup.set(usual_setup))
  var today = locale.local_date(Clock.now())

  fn add(date: time.Date, setup: Setup) {
    id = await Server.days.add(locale.zone_name() else "UTC", date, setup)
    router.push("/oven/{id}")
  }

  <dialog.Dialog aria-label="Add an oven day" on.close={on.close()}>
    // Stet wants a key for the record that a form edits, and this only has the one new day.
    <form edits={edit @draft} key={1} on.submit={await add(form)}>
      <h2>"Add an oven day"</h2>
      <Field label="Date" name="date" type="date" value={@today} required/>
      <DayFields setup={edit @draft}/>
      <footer>
        <button type="button" on.click={on.close()}>"Cancel"</button>
        <button class="primary">"Open it to the neighbors"</button>
      </footer>
    </form>
  </dialog.Dialog>
}
