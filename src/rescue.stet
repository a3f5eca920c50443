// Works out where the bakes that are at risk could go instead. Its times are the oven's minutes.
import ../share/oven { hearth_tins }
import ../share/plan { Plan, Start, Stay }
import ../share/slots

// A bake that may be moved. `held` is the slot that it has now.
pub data Movable { held: Stay, shaped_at: Int? }

// `starts` are those that give it heat and time, nearest first. Only space depends on other moves.
data Candidate { held: Stay, starts: List<Start> }

// Gives the first of `bakes` that has a lit start the one nearest its slot, and repeats that until
// none can move. Returns the new stays, in the order that they were found.
pub fn moves(plan: Plan, bakes: [Movable], now: Int) -> List<Stay> {
  proved require every i in 0..bakes.size {
    every j in 0..i { bakes[i].held.id != bakes[j].held.id }
  }

  // No other bake moves, and none moves twice.
  claim every stay in result { bakes.any(bake => bake.held.id == stay.id) }
  claim every i in 0..result.size {
    every j in 0..i { result[i].id != result[j].id }
  }

  // A full day can take hundreds of rounds, so the hearth is only counted once.
  var tins_in = List.filled_by(plan.oven.closing(), minute => plan.tins_at(minute))
  var candidates = bakes.map(bake => candidate_for(plan, bake, now))
  var moved = List<Stay>()
  while first_move(candidates, tins_in) is some((i, start)) {
    invariant every a in 0..candidates.size {
      every b in 0..a { candidates[a].held.id != candidates[b].held.id }
    }

    invariant every a in 0..moved.size {
      every b in 0..a { moved[a].id != moved[b].id }
    }

    invariant every left in candidates {
      bakes.any(bake => bake.held.id == left.held.id)
        and every done in moved { done.id != left.held.id }
    }

    invariant every done in moved { bakes.any(bake => bake.held.id == done.id) }

    held = candidates.remove(i).held
    stay = Stay { ..held, start }
    for minute in held.start..held.end() { tins_in[minute] -= held.needs.tins }
    for minute in stay.start..stay.end() { tins_in[minute] += stay.needs.tins }
    moved.push(stay)
  }

  moved
}

fn candidate_for(plan: Plan, bake: Movable, now: Int) -> Candidate {
  held = bake.held
  starts = slots.open_starts(plan.only(held.id), held.id, held.needs, bake.shaped_at, now)
  Candidate { held, starts: starts.sorted_by(start => (start - held.start).abs()) }
}

fn first_move(candidates: [Candidate], tins_in: [Int]) -> (Int, Start)? {
  for i, candidate in candidates {
    if candidate.starts.first_where(it => has_space(tins_in, candidate.held, it)) is some(start) {
      return (i, start)
    }
  }

  none
}

fn has_space(tins_in: [Int], held: Stay, start: Start) -> Bool {
  for minute in start..start + held.needs.bake_minutes {
    is_counted = held.start <= minute < held.end()
    if not is_counted and tins_in[minute] + held.needs.tins > hearth_tins { return false }
  }

  true
}
