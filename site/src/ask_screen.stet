// The baker's form, which anyone can open.
import ../../src/days
import ./layout { Shell }
import ./wording

view AskScreen() at "/" in Shell {
  live open_days = await Server.days.upcoming()

  <h1>"There's room in the oven"</h1>
  if @open_days.is_empty() {
    <p class="empty">"The baker hasn't set her next oven day yet. Look in again soon."</p>
  }
  <ul class="list">
    for day in @open_days {
      <li>"{wording.date(day.opening)}, {wording.span(day.opening, 0, day.oven.closing())}"</li>
    }
  </ul>
}
