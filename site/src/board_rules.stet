// What the baker's screen works out from a day's requests.
import ../../share/bake { stay_of }
import ../../share/plan { Plan, Stay }
import ../../src/yard { Board, Entry }

pub fn stay_for(entry: Entry) -> Stay? { stay_of(entry.id, entry.bake, entry.status) }

pub fn plan_of(board: Board) -> Plan {
  Plan { oven: board.day.oven, stays: board.entries.filter_map(stay_for) }
}

pub fn is_open(board: Board) -> Bool {
  not board.day.is_called_off and board.now < board.day.oven.closing()
}

// Something to take out or put in.
pub data Chore { minute: Int, is_going_in: Bool, entry: Entry }

// All that has to be done at the next minute that has anything. Tins come out before others go in.
pub fn next_chores(board: Board) -> List<Chore> {
  var chores = List<Chore>()
  for entry in board.entries {
    stay = stay_for(entry) else continue
    chores.push(Chore { minute: stay.start, is_going_in: true, entry })
    chores.push(Chore { minute: stay.end(), is_going_in: false, entry })
  }

  chores.retain(chore => chore.minute >= board.now)
  soonest = chores.map(chore => chore.minute).min()
  chores.filter(chore => chore.minute == soonest).sorted_by(chore => chore.is_going_in)
}
