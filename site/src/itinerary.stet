// What a neighbor has to do for a bake that's been placed, and when.
import icons { Icon }
import ../../share/plan { Stay }
import ../../share/risk { risk_to }
import ../../share/steps { Task, advice, steps_for }
import ../../src/days { Day }
import ./wording

// `shaped_at` and `now` are in the oven's minutes.
pub view Itinerary(day: Day, stay: Stay, shaped_at: Int?, now: Int) {
  live steps = steps_for(stay, shaped_at)

  // A step is due until its minute is over, and two can share a minute.
  live ahead = @steps.filter(step => step.task is not :shaped and step.minute >= now)
  live next = @ahead.filter(step => step.minute == @ahead[0].minute)

  if risk_to(stay, day.oven, now) is some(risk) {
    <p class="alert warning at-risk">
      "The oven is running {if risk is :too_hot(_) { "hotter" } else { "cooler" }} than suits it."
      if now < stay.start { " The baker may move it." }
    </p>
  }
  <ol class="steps">
    for step in @steps {
      weekday = wording.weekday(day.opening, step.minute)
      <li class.done={not @ahead.has(step)} aria-current={if @next.has(step) { "step" }}>
        <span class="dot"><TaskIcon task={step.task}/></span>
        <div>
          <strong>
            if weekday != wording.weekday(day.opening) { "{weekday} " }
            {wording.clock(day.opening, step.minute)}
          </strong>
          <span class="task">
            {step.task.label}
            if step.task is :go_in | :come_out { ", at {day.oven.heat_at(step.minute)} °C" }
          </span>
        </div>
      </li>
    }
  </ol>
  if advice(stay, shaped_at, now) is some(words) { <p class="alert warning longer">{words}</p> }
  for step in @next if step.minute - now <= 12 * 60 {
    <p class="countdown">"{step.task.countdown} {how_soon(step.minute - now)}."</p>
  }
}

fn how_soon(minutes: Int) -> Text {
  if minutes == 0 { "now" } else { "in {wording.length(minutes)}" }
}

view TaskIcon(task: Task) {
  match task {
    :shape | :shaped => <Icon name={icons.hand}/>
    :arrive => <Icon name={icons.footprints}/>
    :go_in => <Icon name={icons.flame}/>
    :come_out => <Icon name={icons.check}/>
  }
}
