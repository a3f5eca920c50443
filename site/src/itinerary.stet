// What a neighbor has to do for a bake that's been placed, and when.
import icons { Icon }
import ../../share/plan { Stay }
import ../../share/slots
import ../../src/days { Day }
import ./wording

table Task | label: Str           | soon: Str {
  shape    | "Shape the dough"    | "Shape the dough in"
  arrive   | "Arrive at the yard" | "Be at the yard in"
  go_in    | "Into the oven"      | "It goes in the oven in"
  come_out | "Out of the oven"    | "It comes out in"
}

data Step { key task: Task, minute: Int }

// A bake that doesn't rise has nothing to shape.
fn steps_for(stay: Stay) -> List<Step> {
  var steps: List<Step> = [
    Step { task: :shape, minute: slots.shape_at(stay) },
    Step { task: :arrive, minute: slots.arrive_at(stay) },
    Step { task: :go_in, minute: stay.start },
    Step { task: :come_out, minute: stay.end() },
  ]

  steps.retain(step => step.task is not :shape or stay.needs.rise_minutes > 0)
  steps.sorted_by(step => step.minute)
}

// `now` is in the oven's minutes.
pub view Itinerary(day: Day, stay: Stay, now: Int) {
  live steps = steps_for(stay)
  live next = @steps.first_where(step => step.minute > now)

  <ol class="steps">
    for step in @steps {
      weekday = wording.weekday(day.opening, step.minute)
      <li class.done={step.minute <= now} aria-current={if @next == step { "step" }}>
        <span class="dot"><TaskIcon task={step.task}/></span>
        <div>
          <strong>
            if weekday != wording.weekday(day.opening) { "{weekday} " }
            {wording.clock(day.opening, step.minute)}
          </strong>
          <span class="task">
            {step.task.label}
            if step.task is :go_in | :come_out { ", at {day.oven.heat_at(step.minute)} °C" }
          </span>
        </div>
      </li>
    }
  </ol>
  if @next is some(step) and step.minute - now <= 12 * 60 {
    <p class="countdown">"{step.task.soon} {wording.length(step.minute - now)}."</p>
  }
}

view TaskIcon(task: Task) {
  match task {
    :shape => <Icon name={icons.hand}/>
    :arrive => <Icon name={icons.footprints}/>
    :go_in => <Icon name={icons.flame}/>
    :come_out => <Icon name={icons.check}/>
  }
}
