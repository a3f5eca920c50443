// Works out where the bakes that are at risk could go instead. Its times are the oven's minutes.
import ../share/oven { hearth_tins }
import ../share/plan { Plan, Start, Stay }
import ../share/slots

// A bake that may be moved. `held` is the slot that it has now.
pub data Movable { held: Stay, shaped_at: Int? }

// `starts` are those that give it heat and time, nearest first. Only space depends on other moves.
data Candidate { held: Stay, starts: List<Start> }

// Gives the first of `bakes` that has a lit start the one nearest its slot, and repeats that until
// none can move. Returns the new stays, in the order that they were found.
pub fn moves(plan: Plan, bakes: [Movable], now: Int) -> List<Stay> {
  // A full day can take hundreds of rounds, so the hearth is only counted once.
  var tins_in = List.filled_by(plan.oven.closing(), minute => plan.tins_at(minute))
  var candidates = bakes.map(bake => candidate_for(plan, bake, now))
  var moved = List<Stay>()
  while first_move(candidates, tins_in) is some((i, start)) {
    held = candidates.remove(i).held
    stay = Stay { ..held, start }
    for minute in held.start..held.end() { tins_in[minute] -= held.needs.tins }
    for minute in stay.start..stay.end() { tins_in[minute] += stay.needs.tins }
    moved.push(stay)
  }

  moved
}

fn candidate_for(plan: Plan, bake: Movable, now: Int) -> Candidate {
  held = bake.held
  starts = slots.open_starts(plan.only(held.id), held.id, held.needs, bake.shaped_at, now)
  Candidate { held, starts: starts.sorted_by(start => (start - held.start).abs()) }
}

fn first_move(candidates: [Candidate], tins_in: [Int]) -> (Int, Start)? {
  for i, candidate in candidates {
    if candidate.starts.first_where(it => has_space(tins_in, candidate.held, it)) is some(start) {
      return (i, start)
    }
  }

  none
}

fn has_space(tins_in: [Int], held: Stay, start: Start) -> Bool {
  for minute in start..start + held.needs.bake_minutes {
    is_counted = held.start <= minute < held.end()
    if not is_counted and tins_in[minute] + held.needs.tins > hearth_tins { return false }
  }

  true
}
