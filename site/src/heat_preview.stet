// Shows a neighbor where the heat suits their bake. It knows nothing of anyone else's.
import ../../share/plan { Needs }
import ../../share/slots
import ../../src/days { Day }
import ./heat_chart { HeatChart }
import ./wording

// `needs` is none while a field is half typed.
pub view HeatPreview(day: Day, needs: Needs?) {
  live lit = if needs is some(it) {
    slots.stretches(slots.starts_when_empty(day.oven, it, slots.well_ahead), it.bake_minutes)
  } else {
    []
  }

  <aside class="card stack preview">
    <h2>"The heat on {wording.weekday(day.opening)}"</h2>
    <HeatChart day={day} heat={needs?.heat} lit={@lit} is_compact={day.oven.hours > 4}></HeatChart>
    <div role="status">
      if @lit.first() is some(stretch) {
        <p class="verdict">
          "The heat suits it from {wording.span(day.opening, stretch.from, stretch.to)}."
        </p>
        <p class="muted">
          "The baker picks a time in there when the hearth has space, and you'll see when to start and when to come."
        </p>
      } else if needs is not none {
        <p class="verdict danger">"The oven won't stay in that heat for so long."</p>
        <p class="muted">"Try a wider range or a shorter bake."</p>
      }
    </div>
  </aside>
}
