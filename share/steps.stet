// What a neighbor has to do for a bake that's been placed, and when. Their page and their mail both
// list these.
import ./opening { Opening, is_in_history, micros_a_minute }
import ./plan { Stay }
import ./slots

pub table Task | label: Str           | countdown: Str {
  shape        | "Shape the dough"    | "Shape the dough"
  arrive       | "Arrive at the yard" | "Be at the yard"
  go_in        | "Into the oven"      | "It goes in the oven"
  come_out     | "Out of the oven"    | "It comes out"
}

pub data Step { key task: Task, minute: Int }

// These are in order of time. A bake that doesn't rise has nothing to shape.
pub fn steps_for(stay: Stay) -> List<Step> {
  claim every task: Task {
    result.count(step => step.task == task)
      == if task is :shape and stay.needs.rise_minutes == 0 { 0 } else { 1 }
  }

  claim every step in result {
    step.minute == stay.start + minutes_after_going_in(step.task, stay)
  }

  claim every i in 1..result.size { result[i - 1].minute <= result[i].minute }

  var steps: List<Step> = [
    Step { task: :shape, minute: slots.shape_at(stay) },
    Step { task: :arrive, minute: slots.arrive_at(stay) },
    Step { task: :go_in, minute: stay.start },
    Step { task: :come_out, minute: stay.end() },
  ]

  steps.retain(step => step.task is not :shape or stay.needs.rise_minutes > 0)
  steps.sorted_by(step => step.minute)
}

spec fn minutes_after_going_in(task: Task, stay: Stay) -> Int {
  match task {
    :shape => -stay.needs.rise_minutes
    :arrive => -10
    :go_in => 0
    :come_out => stay.needs.bake_minutes
  }
}

// Someone who goes by the clock has dough that has risen for just as long as they asked, and is
// there before it goes in.
pub proof fn is_ready_by_the_clock(opening: Opening, stay: Stay) {
  require is_in_history(opening.at)

  spec goes_in = opening.plus(stay.start).micros()
  claim goes_in - opening.plus(slots.shape_at(stay)).micros()
    == stay.needs.rise_minutes * micros_a_minute
  claim goes_in - opening.plus(slots.arrive_at(stay)).micros() == 10 * micros_a_minute
}
