// Plays generated afternoons against the real server and a plain model. The two have to accept and
// refuse just the same calls, and after each one, everybody's screen and mail have to agree with
// it.
import calls { Edit, ExportCall, Seen }
import server/scenarios { Checkpoint, TestClient, checkpoint, kill, last_as_reply, start, wait }
import ../share/bake { Bake, stay_of }
import ../share/cautions { Caution }
import ../share/oven { Oven }
import ../share/plan { Needs, Tins, needs, usual_oven }
import ../share/risk { risk_to }
import ./afternoon_model { Afternoon, Ask }
import ./helpers/accounts { id_of, joined, signed_in }
import ./helpers/bakes { bake_of }
import ./helpers/server_calls { add_day, ask_for, seen, seen_day, setup, taking_back }
import ./helpers/wording { in_words, time_of_day }
import ./main { play }
import ./people
import ./proposals
import ./readings
import ./replanning
import ./requests
import ./yard

type Which = Int where 0 <= it <= 5
type Quarter = Int where 0 <= it <= 12

// Blind choices are mostly refused by a wide margin, so several steps aim at an edge.
type Step =
  | place(Which, Quarter)
  | place_two(Which, Quarter)
  | place_where_open(Which, Quarter)
  | place_just_too_early(Which)
  | move_after_shaping(Which, Quarter)
  | decline(Which)
  | reopen(Which)
  | reopen_at_shaping(Which, is_a_minute_late: Bool)
  | withdraw(Which)
  | rewrite(Which, Tins, Quarter)
  | correct(Which, Tins)
  | correct_at(Which, Deadline, is_a_minute_late: Bool)
  | shift(Quarter)
  | shift_a_minute(is_earlier: Bool)
  | reheat(Quarter)
  | shorten(Quarter)
  | pass_time(Quarter)
  | wait_until(Which, Deadline, is_a_minute_late: Bool)
  | disable(Which, is_due_in: Bool)
  | enable_all
  | restart

// These happen once the oven is open.
type OpenStep =
  | read(Quarter)
  | take_back
  | replan
  | replan_late(Quarter)
  | replan_corrected(Which)
  | other(Step)

type Deadline = shaping | arriving | going_in | coming_out

const names: List<Text> = ["ann", "bo", "cy"]

// `shaped_at` has when each dough was shaped, by a neighbor who does just as they're told.
type Scene {
  baker: TestClient,
  neighbors: List<TestClient>,
  day: Text,
  model: Afternoon,
  shaped_at: List<Int?>,
}

test "whatever happens, the server does just what a plain model does" (
  tins: [Tins; 6],
  steps: [Step; 24],
) with scenarios {
  set_time_limit(5m)
  play(() => {
    var scene = Scene(tins)
    for i in 0..3 { scene.take_step(:place_where_open(2 * i, i)) }
    for step in steps { scene.take_step(step) }
    scene.call_off()
    for step in steps[..3] { scene.take_step(step) }
  })
}

test "with readings and replans too, the server does just what a plain model does" (
  tins: [Tins; 6],
  first_reading: Quarter,
  steps: [OpenStep; 16],
) with scenarios {
  set_time_limit(5m)
  play(() => {
    var scene = Scene(tins)
    for i in 0..6 {
      scene.take_step(:place_where_open(i, if i < 3 { 2 + i } else { 0 }))
    }

    scene.take_open_step(:read(first_reading))
    scene.wait_until(scene.model.opens)
    for step in [OpenStep.read(first_reading), :replan] { scene.take_open_step(step) }
    for step in steps { scene.take_open_step(step) }
    scene.call_off()
    for step in [OpenStep.read(first_reading), :take_back, :replan] { scene.take_open_step(step) }
  })
}

fn Scene.new(tins: [Tins]) -> Scene {
  (baker, neighbors) = (signed_in("baker"), names.map(name => joined(name)))
  day = add_day(baker)
  asks = List.filled_by(6, i => {
    wanted = needs(tins[i], 140 + 5 * i, 260 - 5 * i, 25 + 13 * i, rise: 30 * i)
    bake = bake_of("Bake {i}", wanted)
    Ask { id: ask_for(neighbors[i % 3], day, bake), neighbor: i % 3, bake }
  })

  model = Afternoon { now: 9 * 60, opens: 13 * 60, oven: usual_oven, asks }
  Scene { baker, neighbors, day, model, shaped_at: List.filled_by(6, _ => none) }
}

fn Scene.take_step(edit self, step: Step) {
  oven = copy @model.oven
  match step {
    :place(i, quarter) => @place(i, quarter * 15)
    :place_two(i, quarter) => for which in [i, (i + 1) % 6] { @place(which, quarter * 15) }
    :place_where_open(i, choice) => {
      open = @open_starts(i)
      @place(i, if open.is_empty() { choice } else { open[choice % open.size] })
    }
    :place_just_too_early(i) => @place(i, max((@open_starts(i).first() else 0) - 15, 0))
    :move_after_shaping(i, choice) => {
      @take_step(:wait_until(i, :shaping, is_a_minute_late: true))
      for which in [choice, 0] { @take_step(:place_where_open(i, which)) }
    }
    :decline(i) => {
      shown = seen(@baker, @day, @model.asks[i].id)
      @decide(
        @model.after_deciding(i, :declined("No")),
        warned => Server.yard.decline(shown, "No", warned: warned),
      )
    }
    :reopen(i) => {
      shown = seen(@baker, @day, @model.asks[i].id)
      @decide(
        @model.after_deciding(i, :waiting),
        warned => Server.yard.reopen(shown, warned: warned),
      )
    }
    :reopen_at_shaping(i, is_a_minute_late) => {
      @take_step(:wait_until(i, :shaping, is_a_minute_late))
      @take_step(:reopen(i))
    }
    :withdraw(i) => @attempt(
      Server.requests.withdraw(seen(@baker, @day, @model.asks[i].id)),
      @model.after_withdrawing(i),
      neighbor: @model.asks[i].neighbor,
    )
    :rewrite(i, tins, quarters) => {
      bake = copy @model.asks[i].bake
      @rewrite(i, Bake {
        ..bake,
        needs: Needs { ..bake.needs, tins, rise_minutes: 5 + 30 * quarters },
      })
    }
    :correct(i, tins) => @correct(i, tins)
    :correct_at(i, deadline, is_a_minute_late) => {
      @take_step(:wait_until(i, deadline, is_a_minute_late))
      @correct(i, max(1, @model.asks[i].bake.needs.tins - 1))
    }
    :shift(n) => @change_day(10 * 60 + 30 * n, oven)
    :shift_a_minute(is_earlier) => @change_day(@model.opens + if is_earlier { -1 } else { 1 }, oven)
    :reheat(n) => @change_day(@model.opens, Oven { ..oven, start_heat: 200 + 10 * n })
    :shorten(n) => @change_day(@model.opens, Oven { ..oven, hours: 8 - n / 2 })
    :pass_time(n) => @wait_until(@model.now + 10 * n)
    :wait_until(i, deadline, is_a_minute_late) => {
      wanted = copy @model.asks[i].bake.needs
      time = @model.goes_in(i) else (@model.opens + (@open_starts(i).first() else return))
      offset = match deadline {
        :shaping => -wanted.rise_minutes
        :arriving => -10
        :going_in => 0
        :coming_out => wanted.bake_minutes - 1
      }

      @wait_until(time + offset + if is_a_minute_late { 1 } else { 0 })
    }
    :disable(i, is_due_in) => {
      if is_due_in {
        @take_step(:wait_until(i, :going_in, is_a_minute_late: false))
      }

      (n, open) = (@model.asks[i].neighbor, @open_starts(i))
      @attempt(Server.people.set_disabled(id_of(@baker, names[n]), true), @model.after_disabling(n))
      @place(i, open.last() else 0)
    }
    :enable_all => for n in Set.of(@model.disabled) {
      @baker.send(Server.people.set_disabled(id_of(@baker, names[n]), false))
      @neighbors[n] = signed_in(names[n])
      @model = @model.after_enabling(n)
      @check_screens()
    }
    :restart => {
      kill()
      start([])
    }
  }

  @keep_within_a_minute()
}

fn Scene.take_open_step(edit self, step: OpenStep) {
  match step {
    :read(n) => {
      expected = @model.oven.heat_at((@model.now - @model.opens).clamp(0, 600))
      heat = (expected + 10 * (n - 6)).clamp(30, 350)
      @attempt(Server.readings.give(@day, heat), @model.after_reading(heat), is_reading: true)
    }
    :take_back => @attempt(taking_back(@baker, @day), @model.after_taking_back(), is_reading: true)
    :replan => @replan(0)
    :replan_late(minutes) => @replan(2 * minutes)
    :replan_corrected(i) => @replan(0, corrected: i)
    :other(usual) => @take_step(usual)
  }

  @keep_within_a_minute()
}

// No call may straddle two minutes.
fn Scene.keep_within_a_minute(edit self) {
  if Clock.now().seconds() % 60 > 45 { @wait_until(@model.now + 1) }
}

// Each move's request and its old and new times, the warnings, and what would stay at risk.
data Outline { moves: List<(Text, Int?, Int?)>, cautions: List<Caution>, staying: List<Text> }

fn Scene.outline(self) -> Outline? {
  after = try @model.after_replanning()
  var found = Outline {
    moves: [],
    cautions: @model.cautions(after).sorted_by(it => it.id[..]),
    staying: [],
  }

  for i, ask in @model.asks {
    if after.goes_in(i) != @model.goes_in(i) {
      found.moves.push((ask.id, @model.goes_in(i), after.goes_in(i)))
    }

    if after.risk(i) is not none { found.staying.push(ask.id) }
  }

  found.moves.sort_by(it => it.0[..])
  found.staying.sort()
  found
}

// She reads the proposal for so many minutes, and confirms it. A bake may be corrected meanwhile.
fn Scene.replan(edit self, minutes: Int, corrected: Int? = none) {
  expected = @outline() else {
    @attempt(Server.proposals.propose(@day), none)
    return
  }

  proposal = @baker.send(Server.proposals.propose(@day))
  (moves, opens) = (proposal.moves.sorted_by(it => it.version.id[..]), @model.opens)
  expect expected == Outline {
    moves: moves.map(it => (copy it.version.id, some(opens + it.from), some(opens + it.to))),
    cautions: moves.flat_map(it => it.cautions),
    staying: proposal.staying.map(it => copy it.id).sorted(),
  }

  @wait_until(@model.now + minutes)
  asks = copy @model.asks
  if corrected is some(i) { @correct(i, max(1, asks[i].bake.needs.tins - 1)) }
  named = expected.moves.map(it => copy it.0) + expected.staying
  is_same = @outline() == expected
    and @model.asks.filter(it => named.has(it.id)) == asks.filter(it => named.has(it.id))
  @attempt(
    Server.proposals.confirm(@day, Seen.of(proposal)),
    if is_same { @model.after_replanning() } else { none },
    may_be_behind: true,
  )
}

fn Scene.open_starts(self, i: Int) -> List<Int> {
  List.filled_by(20, quarter => quarter * 15).filter(at => @model.after_placing(i, at) is not none)
}

fn Scene.wait_until(edit self, time: Int) {
  if time <= @model.now { return }
  wait(Clock.now().round_down(1m) + 1m * (time - @model.now) - Clock.now())
  @model.pass_time(time)
  for i, ask in @model.asks {
    shape_at = (@model.goes_in(i) else continue) - ask.bake.needs.rise_minutes
    if @shaped_at[i] is none and shape_at < time { @shaped_at[i] = shape_at }
  }
}

fn Scene.place(edit self, i: Int, minute: Int) {
  shown = seen(@baker, @day, @model.asks[i].id)
  @decide(
    @model.after_placing(i, minute),
    warned => Server.yard.place(shown, minute, warned: warned),
  )
}

fn Scene.rewrite(edit self, i: Int, take wanted: Bake) {
  Ask { id, neighbor, bake, .. } = copy @model.asks[i]
  call = Server.requests.change(id, Edit.of(bake, wanted))
  @attempt(call, @model.after_rewriting(i, wanted), neighbor: neighbor)
}

fn Scene.correct(edit self, i: Int, tins: Tins) {
  bake = copy @model.asks[i].bake
  @rewrite(i, Bake {
    dish: "Bake {i}, in {tins}",
    needs: Needs { ..bake.needs, tins },
    note: "{bake.note}!",
  })
}

fn Scene.change_day(edit self, opens: Int, take oven: Oven) {
  wanted =
    setup("{(opens / 60).zero_pad(2)}:{(opens % 60).zero_pad(2)}", oven.start_heat, oven.hours)
  (day, change) = (copy @day, Edit.of(@baker.send(Server.yard.board(@day)).setup, wanted))
  @decide(
    @model.after_changing(opens, oven),
    warned => Server.replanning.change_day(day, change, warned: warned),
  )
}

fn Scene.call_off(edit self) {
  shown = seen_day(@baker, @day)
  @decide(
    @model.after_calling_off(:declined("No wood.")),
    warned => Server.replanning.call_off(shown, "No wood.", warned: warned),
  )
}

// The server has to ask for each warning that the model does, and for no other.
fn Scene.decide<T: Owned>(
  edit self,
  take expected: Afternoon?,
  call: fn(List<Caution>) -> ExportCall<T>,
) {
  due = if expected is some(after) { @model.cautions(after) } else { [] }
  for missed in due { @attempt(call(due.filter(it => it != missed)), none) }
  @attempt(call(due), expected)
}

// The baker makes the call, unless a neighbor is given. `expected` is none if it has to be refused.
fn Scene.attempt<T: Owned>(
  edit self,
  take call: ExportCall<T>,
  take expected: Afternoon?,
  neighbor: Int? = none,
  is_reading: Bool = false,
  may_be_behind: Bool = false,
) {
  if neighbor is some(n) and @model.disabled.has(n) {
    expect @neighbors[n].send(call) fails e and e.kind is :signed_out
    return
  }

  (before, since) = (copy @model, checkpoint())
  board_before = @baker.send(Server.yard.board(@day))
  caller = if neighbor is some(n) { copy @neighbors[n] } else { copy @baker }
  if expected is some(after) {
    _ = caller.send(call)
    @model = after
  } else {
    // A mutation that left it to `State.rules` to stop it would fail in another way than :invalid.
    expect caller.send(call) fails e
      and (e.kind is :invalid or (may_be_behind and e.code == "changed_elsewhere"))
    expect @baker.send(Server.yard.board(@day)) == board_before
  }

  @check_screens()
  @check_dough(before)
  for i in 0..@model.asks.size {
    expect is_reading or @model.risk(i) is none or before.risk(i) is not none
  }

  @check_mail(before, since)
}

fn Scene.check_screens(self) {
  board = @baker.send(Server.yard.board(@day))
  expect board.entries.map(it => (it.id, it.neighbor, it.bake, it.status))
    == @model.asks.map(it => (it.id, names[it.neighbor], it.bake, it.status))
  expect board.day.opening.at.seconds() % 86_400 == @model.opens * 60
  expect board.day.oven.uncorrected() == @model.oven
    and board.day.is_called_off == @model.is_called_off
  expect board.now == @model.now - @model.opens
  expect board.day.oven.readings.map(it => (@model.opens + it.minute, Int(it.heat)))
    == @model.readings
  expect @model.all_have_room()
  for i, entry in board.entries {
    stay = stay_of(entry.id, entry.bake, entry.status) else continue
    expect risk_to(stay, board.day.oven, board.now) == @model.risk(i)
    expect entry.shaped_at.map(minute => @model.opens + minute) == @model.asks[i].shaped_at
  }

  for n, neighbor in @neighbors {
    if @model.disabled.has(n) { continue }
    own = @model.asks.filter(it => it.neighbor == n)
    expect neighbor.send(Server.requests.mine()).map(it => (it.id, it.bake, it.status, it.day))
      == own.map(it => (it.id, it.bake, it.status, board.day))
  }
}

// This doesn't look at the rule on time, but at whether the dough would really have risen.
fn Scene.check_dough(edit self, before: Afternoon) {
  for i, ask in @model.asks {
    time = @model.goes_in(i) else {
      @shaped_at[i] = none
      continue
    }

    if time != before.goes_in(i) {
      expect @model.now <= time
      expect (@shaped_at[i] else @model.now) + ask.bake.needs.rise_minutes <= time
    }
  }
}

// A neighbor who isn't disabled gets one mail for each answer that has changed, and no other.
fn Scene.check_mail(self, before: Afternoon, since: Checkpoint) {
  wait(1s)
  for n, name in names {
    mails = since.outgoing_calls("MAIL {name}@example.com").map(it => copy last_as_reply([it]).body)
    var answers = 0
    for i, ask in @model.asks {
      is_same = ask.status == before.asks[i].status and @model.goes_in(i) == before.goes_in(i)
      if ask.neighbor != n or is_same or ask.status is :withdrawn { continue }
      if @model.disabled.has(n) { continue }
      answers += 1
      mail = mails.first_where(it => it.lines()[0].contains(ask.bake.dish)) else ""
      expect @expected_lines(i).all(line => mail.contains(line))
    }

    expect mails.size == answers
    for mail in mails { @check_slots_in(mail, n) }
  }
}

// Someone who goes by their newest mail alone brings each bake that has a slot, and no other.
fn Scene.check_slots_in(self, mail: Str, neighbor: Int) {
  var held = 0, to_shape = 0, to_keep_cool = 0
  for i, ask in @model.asks {
    if ask.neighbor != neighbor {
      expect not mail.contains(ask.bake.dish)
    } else if ask.status is :placed(_) {
      held += 1
      if ask.bake.needs.rise_minutes > 0 and ask.shaped_at is none { to_shape += 1 }
      if @is_rising_longer(i) { to_keep_cool += 1 }
      expect mail.contains(ask.bake.dish)
      expect @expected_lines(i).all(line => mail.contains(line))
    }
  }

  expect mail.lines().count(line => line.starts_with("Into the oven: ")) == held
  expect mail.lines().count(line => line.starts_with("Shape the dough: ")) == to_shape
  expect mail.lines().count(line => line.ends_with("keep it cool.")) == to_keep_cool
}

fn Scene.is_rising_longer(self, i: Int) -> Bool {
  @model.extra_rise(i) > 0 and @model.goes_in(i) is some(time) and @model.now <= time
}

fn Scene.expected_lines(self, i: Int) -> List<Text> {
  ask = @model.asks[i]
  if ask.status is :declined(reason) { return ["She says:\n\n{reason}"] }
  time = @model.goes_in(i) else return ["is waiting again"]
  rise = ask.bake.needs.rise_minutes
  var lines: List<Text> = ["Arrive at the yard: {clock(time - 10)}", "Into the oven: {clock(time)}"]
  if ask.shaped_at is some(shaped_at) {
    lines.push("Dough shaped (done): {clock(shaped_at)}")
  } else if rise > 0 {
    lines.push("Shape the dough: {clock(time - rise)}")
  }

  if @is_rising_longer(i) {
    lines.push("will rise {in_words(@model.extra_rise(i))} longer")
  }

  lines
}

fn clock(time: Int) -> Text { "Monday {time_of_day(time)}" }
