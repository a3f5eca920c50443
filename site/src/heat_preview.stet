// Shows a neighbor where the heat suits their bake. It knows nothing of anyone else's.
import ../../share/plan { Needs }
import ../../share/slots { Stretch }
import ../../src/days { Day }
import ./heat_chart { HeatChart }
import ./wording

fn stretches_for(day: Day, needs: Needs?, now: Int) -> List<Stretch> {
  wanted = needs else return []
  slots.stretches(slots.starts_when_empty(day.oven, wanted, now), wanted.bake_minutes)
}

// `needs` is none while a field is half typed.
pub view HeatPreview(day: Day, needs: Needs?) {
  var now = Clock.now()
  live lit = stretches_for(day, needs, day.opening.minute_of(@now))

  task keep_time {
    loop {
      await sleep(30s)
      @now = Clock.now()
    }
  }

  <aside class="card stack preview">
    <h2>"The heat on {wording.weekday(day.opening)}"</h2>
    <HeatChart day={day} heat={needs?.heat} lit={@lit} is_compact={day.oven.hours > 4}></HeatChart>
    <div role="status">
      if @lit.first() is some(stretch) {
        <p class="verdict">
          "The heat suits it from {wording.span(day.opening, stretch.from, stretch.to)}."
        </p>
        <p class="muted">
          "The baker picks a time in there when the hearth has space, and you'll see when to start and when to come."
        </p>
      } else if not stretches_for(day, needs, slots.well_ahead).is_empty() {
        <p class="verdict danger">"The heat will be gone before this is ready."</p>
        <p class="muted">"Try another day, or something that likes a cooler oven."</p>
      } else if needs is not none {
        <p class="verdict danger">"The oven won't stay in that heat for so long."</p>
        <p class="muted">"Try a wider range or a shorter bake."</p>
      }
    </div>
  </aside>
}
