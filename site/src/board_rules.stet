// What the baker's screen works out from a day's requests.
import ../../share/bake { stay_of }
import ../../share/cautions { Caution }
import ../../share/plan { Needs, Plan, Start, Stay }
import ../../share/risk { Risk, risk_to }
import ../../share/slots
import ../../src/yard { Board, Entry }
import ./wording

pub fn find_entry(board: Board, id: Str) -> read Entry? {
  from board

  board.entries.first_where(it => it.id == id)
}

// For an id that's no newer than the board.
pub fn known_entry(board: Board, id: Str) -> read Entry {
  from board

  find_entry(board, id) else panic("a request is never erased")
}

pub fn stay_for(entry: Entry) -> Stay? { stay_of(entry.id, entry.bake, entry.status) }

pub fn plan_of(board: Board) -> Plan {
  // What lights up is worked out from every placed bake on the board.
  claim result.oven == board.day.oven
  claim every minute: Int {
    result.tins_at(minute) == board.entries.sum(entry => tins_from(entry, minute))
  }

  Plan { oven: board.day.oven, stays: board.entries.filter_map(stay_for) }
}

spec fn tins_from(entry: Entry, minute: Int) -> Int {
  :placed(start) = entry.status else return 0
  needs = entry.bake.needs
  if start <= minute < start + needs.bake_minutes { Int(needs.tins) } else { 0 }
}

// The placed bakes, in the order that they go in.
pub fn in_line(board: Board) -> List<Entry> {
  board.entries
    .filter(entry => entry.status is :placed(_))
    .sorted_by(entry => stay_for(entry)?.start else 0)
}

// The number that each placed bake has on the hearth and in the lists, by its id.
pub fn numbers(board: Board) -> Map<Text, Int> {
  var found = Map<Text, Int>()
  for i, entry in in_line(board) { found[entry.id] = i + 1 }
  found
}

pub fn risk_for(board: Board, entry: Entry) -> Risk? {
  risk_to(try stay_for(entry), board.day.oven, board.now)
}

pub fn is_open(board: Board) -> Bool {
  not board.day.is_called_off and board.now < board.day.oven.closing()
}

pub fn is_under_way(board: Board) -> Bool { 0 <= board.now and is_open(board) }

pub fn may_decline(board: Board, entry: Entry) -> Bool { is_open(board) and entry.status.is_open() }

pub fn may_place(board: Board, entry: Entry) -> Bool {
  may_decline(board, entry) and not entry.is_disabled
}

pub fn starts_for(board: Board, entry: Entry) -> List<Start> {
  if not may_place(board, entry) { return [] }
  slots.open_starts(plan_of(board), entry.id, entry.bake.needs, entry.shaped_at, board.now)
}

pub fn move_cautions(board: Board, entry: Entry, start: Start) -> List<Caution> {
  cautions.for_moving(stay_for(entry) else return [], entry.shaped_at, start, board.now)
}

pub fn decline_cautions(board: Board, entry: Entry) -> List<Caution> {
  cautions.for_declining(stay_for(entry) else return [], board.now)
}

pub fn put_back_cautions(board: Board, id: Str) -> List<Caution> {
  entry = known_entry(board, id)
  cautions.for_putting_back(stay_for(entry) else return [], entry.shaped_at, board.now)
}

pub fn call_off_cautions(board: Board) -> List<Caution> {
  plan_of(board).stays.flat_map(held => cautions.for_calling_off(held, board.now))
}

// The start whose stay has this minute nearest to its middle, if any stay has it.
pub fn start_around(minute: Int, starts: [Start], bake_minutes: Int) -> Start? {
  covering = starts.filter(start => start <= minute <= start + bake_minutes)
  covering.min_by(start => (start + bake_minutes / 2 - minute).abs())
}

// For a request that has no open start.
pub fn why_no_slot(board: Board, entry: Entry) -> Text {
  if entry.status is :placed(_) and risk_for(board, entry) is none {
    return "There's no time left to move it to."
  }

  (plan, needs) = (plan_of(board), entry.bake.needs)
  if slots.starts_when_empty(plan.oven, needs, slots.well_ahead).is_empty() {
    return "The oven won't stay in its heat for long enough."
  }

  for tins in reverse 1..needs.tins {
    fewer = Needs { ..needs, tins }
    if not slots.open_starts(plan, entry.id, fewer, entry.shaped_at, board.now).is_empty() {
      return "There's only room for {wording.tins(tins)} while the heat suits it."
    }
  }

  if slots.open_starts(plan.only(entry.id), entry.id, needs, entry.shaped_at, board.now)
      .is_empty() {
    "It's too late for this to be ready while the heat suits it."
  } else {
    "The hearth is full while the heat suits it."
  }
}

// Something to take out or put in.
pub data Chore { minute: Int, is_going_in: Bool, entry: Entry }

// These are in order of time, and tins come out before others go in.
fn all_chores(board: Board) -> List<Chore> {
  var chores = List<Chore>()
  for entry in board.entries {
    stay = stay_for(entry) else continue
    chores.push(Chore { minute: stay.start, is_going_in: true, entry })
    chores.push(Chore { minute: stay.end(), is_going_in: false, entry })
  }

  chores.sorted_by(chore => (chore.minute, chore.is_going_in))
}

// A chore stays on the screen for five minutes, since the baker isn't always looking.
pub fn due_chores(board: Board) -> List<Chore> {
  all_chores(board).filter(chore => board.now - 5 < chore.minute <= board.now)
}

// All that has to be done at the next minute that has anything.
pub fn next_chores(board: Board) -> List<Chore> {
  ahead = all_chores(board).filter(chore => chore.minute > board.now)
  ahead.filter(chore => chore.minute == ahead[0].minute)
}
