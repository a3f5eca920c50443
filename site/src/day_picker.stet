// The coming oven days, as cards to choose from.
import ../../src/days { Day }
import ./notes { BakersNote }
import ./wording

pub view DayPicker(open_days: List<Day>, chosen: Day, on.pick: Text) {
  <div class="days" role="group" aria-label="Oven day">
    for day in open_days {
      <button
        type="button"
        class="tile"
        aria-pressed={day.id == chosen.id}
        on.click={on.pick(day.id)}
      >
        <strong>{wording.date(day.opening)}</strong>
        <small>{wording.span(day.opening, 0, day.oven.closing())}</small>
      </button>
    }
  </div>
  <BakersNote note={chosen.note}/>
}
