// What a neighbor has to do for a bake that's been placed, and when.
import icons { Icon }
import ../../share/plan { Stay }
import ../../share/steps { Task, steps_for }
import ../../src/days { Day }
import ./wording

// `now` is in the oven's minutes.
pub view Itinerary(day: Day, stay: Stay, now: Int) {
  live steps = steps_for(stay)
  live next = @steps.first_where(step => step.minute > now)

  <ol class="steps">
    for step in @steps {
      weekday = wording.weekday(day.opening, step.minute)
      <li class.done={step.minute <= now} aria-current={if @next == step { "step" }}>
        <span class="dot"><TaskIcon task={step.task}/></span>
        <div>
          <strong>
            if weekday != wording.weekday(day.opening) { "{weekday} " }
            {wording.clock(day.opening, step.minute)}
          </strong>
          <span class="task">
            {step.task.label}
            if step.task is :go_in | :come_out { ", at {day.oven.heat_at(step.minute)} °C" }
          </span>
        </div>
      </li>
    }
  </ol>
  if @next is some(step) and step.minute - now <= 12 * 60 {
    <p class="countdown">"{step.task.soon} {wording.length(step.minute - now)}."</p>
  }
}

view TaskIcon(task: Task) {
  match task {
    :shape => <Icon name={icons.hand}/>
    :arrive => <Icon name={icons.footprints}/>
    :go_in => <Icon name={icons.flame}/>
    :come_out => <Icon name={icons.check}/>
  }
}
