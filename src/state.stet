// What the server saves. Rows are held in memory, and each change is synced to a log on disk before
// the reply is sent.
import server/members
import server/private_rows { Private }
import server/saved_state
import server/store
import ../share/bake { Bake, Note, Status }
import ../share/opening { Opening }
import ../share/oven { Oven }
import ./promises
import ./roles { Role }
import ./rules

// A form shows the message that follows each `where`.
pub type UserName = Text
  where not it.is_blank() and it.char_count() <= 100, "Enter a name of up to 100 characters."

// An afternoon on which the baker lends her oven. Anyone may see all of this.
pub data OvenDay { opening: Opening, oven: Oven, note: Note, is_called_off: Bool = false }

pub fn OvenDay.closes_at(self) -> Moment { @opening.plus(@oven.closing()) }

pub fn OvenDay.overlaps(self, other: OvenDay) -> Bool {
  not @is_called_off
    and not other.is_called_off
    and @opening.at < other.closes_at()
    and other.opening.at < @closes_at()
}

// Whether its bakes would get another time or starting heat than they have on the other day.
pub fn OvenDay.is_fired_unlike(self, other: OvenDay) -> Bool {
  @opening != other.opening or @oven.start_heat != other.oven.start_heat
}

pub data DayIndexes { closes_at: store.Index<Moment> }

pub DayIndexes is store.Indexes<Text, OvenDay> {
  fn add_keys(edit self, _id: Text, day: OvenDay) { @closes_at.add(day.closes_at()) }
}

// `revision` goes up with each change, so that a screen that's behind can't decide anything.
// `fixed_shaping` is when its dough was shaped, if its slot has been moved or shifted since. To
// find out whether it's shaped, call `shaped_moment` or `shaped_at`.
pub data Request {
  day_id: Text,
  bake: Bake,
  asked_at: Moment,
  status: Status = :waiting,
  revision: Int = 1,
  fixed_shaping: Moment? = none,
}

// Losing a slot forgets that the dough was shaped.
pub fn Request.with_status(self, status: Status) -> Request {
  fixed_shaping = if status is :placed(_) { @fixed_shaping } else { none }
  Request { ..self, status, revision: @revision + 1, fixed_shaping }
}

// A placed dough counts as shaped once its minute for that is over. Until then this is none.
pub fn Request.shaped_moment(self, day: OvenDay, now: Moment) -> Moment? {
  :placed(start) = @status else return none
  if @bake.needs.rise_minutes == 0 { return none }
  if @fixed_shaping is some(time) { return time }
  minute = start - @bake.needs.rise_minutes
  if minute < day.opening.minute_of(now) { day.opening.plus(minute) } else { none }
}

// The same in the oven's minutes, as anything that's named `shaped_at` is.
pub fn Request.shaped_at(self, day: OvenDay, now: Moment) -> Int? {
  day.opening.minute_if(@shaped_moment(day, now))
}

// Call this before its slot or its day's opening changes, or the time for shaping would move too.
pub fn Request.with_shaping_fixed(self, day: OvenDay, now: Moment) -> Request {
  Request { ..self, fixed_shaping: @shaped_moment(day, now) }
}

// This counts the ones that were withdrawn or declined, so that nobody can flood the baker's
// screen.
pub const most_requests_a_day = 10

pub data RequestIndexes {
  owner: store.Index<Text>,
  day: store.Index<Text>,
  owner_and_day: store.Index<(Text, Text)>,
  placed_on: store.Index<Text>,  // by day, so that a plan isn't slowed by those who are waiting
}

pub RequestIndexes is store.Indexes<Text, Private<Request>> {
  fn add_keys(edit self, _id: Text, stored: Private<Request>) {
    day_id = copy stored.read_for_index(@day).day_id
    @owner.add(stored.owner)
    @day.add(day_id)
    @owner_and_day.add((stored.owner, day_id))
    if stored.read_for_index(@placed_on).status is :placed(_) { @placed_on.add(day_id) }
  }
}

pub type State {
  pub names: store.Table<Text, UserName> = store.Table(),  // by user id
  pub days: store.Table<Text, OvenDay, store.InMemory, DayIndexes> = store.Table(),
  pub requests: store.Table<Text, Private<Request>, store.InMemory, RequestIndexes> = store.Table(),
}

pub State is store.Tables

pub fn State.day_of(self, request: Request) -> OvenDay {
  @days.get(request.day_id) else panic("a request's day exists")
}

pub fn State.rows_on(self, day_id: Str) -> List<(Text, Private<Request>)> {
  // The index gives each of the day's rows once, and no other.
  claim every (id, stored) in result {
    identical(@requests.row(id), some(stored)) and rules.opened(stored).day_id == day_id
  }

  claim every id: Text {
    if @requests.row(id) is some(stored) and rules.opened(stored).day_id == day_id {
      result.any(row => row.0 == id)
    }
  }

  claim every i in 0..result.size {
    every j in 0..i { result[i].0 != result[j].0 }
  }

  @requests.all_with_key(it => it.day, day_id).to_list()
}

pub fn State.placed_on(self, day_id: Str) -> List<(Text, Private<Request>)> {
  // The same, for the day's placed bakes.
  claim every (id, stored) in result {
    identical(@requests.row(id), some(stored)) and promises.is_placed_on(stored, day_id)
  }

  claim every id: Text {
    if @requests.row(id) is some(stored) and promises.is_placed_on(stored, day_id) {
      result.any(row => row.0 == id)
    }
  }

  claim every i in 0..result.size {
    every j in 0..i { result[i].0 != result[j].0 }
  }

  @requests.all_with_key(it => it.placed_on, day_id).to_list()
}

// Whether some other oven day needs the oven at the same time.
pub fn State.has_clash(self, id: Str, day: OvenDay) -> Bool {
  claim if not result {
    every other_id: Text {
      every moment: Moment {
        other_id == id
          or not (promises.is_lent(day, moment) and promises.is_lent(@days.row(other_id), moment))
      }
    }
  }

  later = @days.all_by(it => it.closes_at).after(day.opening.at).to_list()
  later.any(((other_id, other)) => other_id != id and day.overlaps(other))
}

pub const database = saved_state.Database<State>.new()

// Users sign in with an email address that they've shown is theirs. Their session is in a cookie.
pub const store_options: saved_state.Options = saved_state.Options {
  members: members.Options {
    token_transport: :cookie,
    names: :confirmed_emails,
    top_role: Role.baker.rank(),  // so that a baker who leaves can be removed by another
  },
}

pub State is saved_state.Stored {
  keeps_members = true
  keeps_jobs = true
  staff_role = Role.baker.rank()

  // This runs after every change. If a rule is broken, nothing is saved.
  fn rules(before: State, after: State, edit tx: saved_state.Tx) {
    State { names, days, requests: _ } = after
    is_baker = tx.role >= Role.baker.rank()

    names_are_own = names.all_changes(before.names, (id, _, _) => id == tx.user_id) or is_baker
    days_are_hers = days.all_changes(before.days, (_, _, day) => is_baker and day is not none)
    days_stay_off = days.all_old_rows(before.days, day => not day.is_called_off)
    asks_are_own = rules.asks_are_own(before, after, tx.user_id)
    decisions_are_hers = rules.decisions_are_hers(before, after, tx.user_id, is_baker)
    disabled_get_nothing = rules.disabled_get_nothing(before, after, tx.members)
    slots_were_open = rules.slots_were_open(before, after, tx.now)
    readings_stand_alone = rules.readings_stand_alone(before, after)
    day_changes_are_fair = rules.day_changes_are_fair(before, after, tx.now)

    // Checked on saving.
    tx.guard_rule("only the baker can set someone else's name", names_are_own)
    tx.guard_rule("only the baker sets an oven day, and none is erased", days_are_hers)
    tx.guard_rule("a day that's called off never changes again", days_stay_off)
    tx.guard_rule("only its neighbor says what a request asks for", asks_are_own)
    tx.guard_rule("only the baker decides, and only its neighbor withdraws", decisions_are_hers)
    tx.guard_rule(
      "a disabled neighbor's request isn't placed, moved or reopened",
      disabled_get_nothing,
    )
    tx.guard_rule("a slot that's given has heat and time", slots_were_open)
    tx.guard_rule("a reading changes no request", readings_stand_alone)
    tx.guard_rule(
      "a changed day leaves nobody with a slot that they can't use",
      day_changes_are_fair,
    )

    // Proved of every change, with no help from those checks. None of this runs.
    if not tx.skips_proof {
      // No call fails those checks. The last isn't here, since the prover can't follow it through a
      // day's whole plan. The promises rule out the same harms.
      proved require names_are_own
      proved require days_are_hers
      proved require days_stay_off
      proved require asks_are_own
      proved require decisions_are_hers
      proved require disabled_get_nothing
      proved require slots_were_open
      proved require readings_stand_alone

      // The promises are only proved.
      proved require promises.corrections_keep_times(before, after, tx.now)
      proved require promises.measured_days_stand(before, after)
      proved require promises.nobody_is_stranded(before, after, tx.now)

      // The rows that a server starts on meet these two conditions, by `invariants`.
      proved require if promises.days_take_turns(before) { promises.days_take_turns(after) }
      proved require if promises.all_bakes_fit(before) {
        promises.all_bakes_fit(after)
          and promises.nobody_is_rushed(before, after, tx.now)
          and promises.nobody_shapes_twice(before, after, tx.now)
          and promises.slots_come_with_heat(before, after)
          and promises.only_readings_bring_risk(before, after, tx.now)
      }
    }
  }

  // These hold of all the rows, and a new release tests them on the rows that it starts with. Their
  // claims say that those rows then keep the promises, which `rules` carries forward.
  fn invariants(before: State, after: State, edit checks: saved_state.Checks) {
    have_room = rules.plans_have_room(before, after)
    checks.guard_rule("every placed bake has space, and is out by closing", have_room)
    checks.guard_rule("two oven days never overlap", rules.days_are_apart(before, after))
  }
}
