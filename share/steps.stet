// What a neighbor has to do for a bake that's been placed, and when. Their page and their mail both
// list these.
import ./opening { Opening, is_in_history, micros_a_minute }
import ./plan { Stay }
import ./slots

pub table Task | label: Str            | countdown: Str {
  shape        | "Shape the dough"     | "Shape the dough"
  shaped       | "Dough shaped (done)" | ""
  arrive       | "Arrive at the yard"  | "Be at the yard"
  go_in        | "Into the oven"       | "It goes in the oven"
  come_out     | "Out of the oven"     | "It comes out"
}

pub data Step { key task: Task, minute: Int }

// These are in order of time. A bake that doesn't rise has nothing to shape.
pub fn steps_for(stay: Stay, shaped_at: Int?) -> List<Step> {
  claim every task: Task {
    result.count(step => step.task == task)
      == if minute_for(task, stay, shaped_at) is none { 0 } else { 1 }
  }

  claim every step in result { minute_for(step.task, stay, shaped_at) == step.minute }

  claim every i in 1..result.size { result[i - 1].minute <= result[i].minute }

  var steps: List<Step> = [
    Step {
      task: if shaped_at is none { :shape } else { :shaped },
      minute: shaped_at else slots.shape_at(stay),
    },
    Step { task: :arrive, minute: slots.arrive_at(stay) },
    Step { task: :go_in, minute: stay.start },
    Step { task: :come_out, minute: stay.end() },
  ]

  steps.retain(step => step.task is not :shape or stay.needs.rise_minutes > 0)
  steps.sorted_by(step => step.minute)
}

// This is none for a task that the bake doesn't have.
spec fn minute_for(task: Task, stay: Stay, shaped_at: Int?) -> Int? {
  match task {
    :shape if stay.needs.rise_minutes == 0 or shaped_at is not none => none
    :shape => stay.start - stay.needs.rise_minutes
    :shaped => shaped_at
    :arrive => stay.start - 10
    :go_in => stay.start
    :come_out => stay.start + stay.needs.bake_minutes
  }
}

// For a dough that will rise for longer than was asked, until it has gone in.
pub fn advice(stay: Stay, shaped_at: Int?, now: Int) -> Text? {
  extra = slots.extra_rise(stay, shaped_at)
  if extra <= 0 or stay.start < now { return none }
  "It will rise {in_words(extra)} longer than you asked, so keep it cool."
}

pub fn in_words(minutes: Int) -> Text {
  hours: Text = if minutes / 60 == 1 { "an hour" } else { "{minutes / 60} hours" }
  rest = (minutes % 60).with_noun("minute", "minutes")
  if minutes < 60 { rest } else if minutes % 60 == 0 { hours } else { "{hours} and {rest}" }
}

// Someone who goes by the clock has dough that has risen for just as long as they asked, and is
// there before it goes in.
pub proof fn is_ready_by_the_clock(opening: Opening, stay: Stay) {
  require is_in_history(opening.at)

  spec goes_in = opening.plus(stay.start).micros()
  claim goes_in - opening.plus(slots.shape_at(stay)).micros()
    == stay.needs.rise_minutes * micros_a_minute
  claim goes_in - opening.plus(slots.arrive_at(stay)).micros() == 10 * micros_a_minute
}
