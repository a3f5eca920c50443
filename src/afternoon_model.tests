// A plain model of one oven day, written from NOTES.md. It uses none of the server's checks. Its
// times are minutes after midnight, and slots count from `opens`.
import ../share/bake { Bake, Status }
import ../share/cautions { Caution }
import ../share/oven { Oven }
import ../share/plan { Needs, Start }
import ../share/risk { Risk }

pub data Ask {
  id: Text,
  neighbor: Int,
  bake: Bake,
  status: Status = :waiting,
  shaped_at: Int? = none,
}

pub data Afternoon {
  now: Int,
  opens: Int,
  oven: Oven,
  asks: List<Ask>,
  is_called_off: Bool = false,
  disabled: List<Int> = [],
  readings: List<(Int, Int)> = [],  // a time, and the heat then
}

// `minute` counts from the opening.
pub fn Afternoon.heat_at(self, minute: Int) -> Int {
  var began = @opens, heat: Int = @oven.start_heat
  for (time, measured) in @readings {
    if time > @opens + minute { break }
    began = time
    heat = measured
  }

  (hour, past) = ((@opens + minute - began) / 60, (@opens + minute - began) % 60)
  20 + (heat - 20) * (left[hour] * 60 - (left[hour] - left[hour + 1]) * past) / 60_000
}

// The thousandths of its heat above 20 °C that the oven has after each hour.
const left = [1000, 857, 735, 630, 540, 463, 397, 340, 291, 250, 214, 184]

pub fn Afternoon.risk(self, i: Int) -> Risk? {
  (time, needs) = (try @goes_in(i), @asks[i].bake.needs)
  if time + needs.bake_minutes <= @now { return none }
  var heats = List<Int>()
  for at in max(time, @now)..=time + needs.bake_minutes { heats.push(@heat_at(at - @opens)) }
  if heats.max() is some(worst) and worst > needs.heat.hottest { return :too_hot(worst) }
  if heats.min() is some(worst) and worst < needs.heat.coolest { return :too_cool(worst) }
  none
}

pub fn Afternoon.is_open(self) -> Bool { not @is_called_off and @now < @opens + @oven.hours * 60 }

pub fn Afternoon.goes_in(self, i: Int) -> Int? {
  if @asks[i].status is :placed(start) { @opens + start } else { none }
}

// A dough is shaped once its minute for that is over.
pub fn Afternoon.pass_time(edit self, now: Int) {
  @now = now
  for i in 0..@asks.size {
    rise = @asks[i].bake.needs.rise_minutes
    shape_at = (@goes_in(i) else continue) - rise
    if rise > 0 and @asks[i].shaped_at is none and shape_at < now { @asks[i].shaped_at = shape_at }
  }
}

// By how many minutes a shaped dough's rise is longer than was asked.
pub fn Afternoon.extra_rise(self, i: Int) -> Int {
  (some(shaped_at), some(time)) = (@asks[i].shaped_at, @goes_in(i)) else return 0
  time - shaped_at - @asks[i].bake.needs.rise_minutes
}

// What the baker has to be told before any decision of hers that leads to `after`.
pub fn Afternoon.cautions(self, after: Afternoon) -> List<Caution> {
  var found = List<Caution>()
  for i, ask in @asks {
    if @goes_in(i) == after.goes_in(i) { continue }
    if @goes_in(i) is some(time) and time <= @now {
      is_out = time + ask.bake.needs.bake_minutes <= @now
      found.push(Caution { id: ask.id, concern: if is_out { :done } else { :in_oven } })
    }

    if ask.shaped_at is not none and after.asks[i].status is :waiting {
      found.push(Caution { id: ask.id, concern: :rises_again(ask.bake.needs.rise_minutes) })
    }

    extra = after.extra_rise(i)
    if extra > 0 {
      found.push(Caution { id: ask.id, concern: :longer_rise(extra) })
    }
  }

  found
}

fn Afternoon.heat_suits(self, needs: Needs, start: Int) -> Bool {
  if start + needs.bake_minutes > @oven.hours * 60 { return false }
  heats = List.filled_by(needs.bake_minutes + 1, minute => @heat_at(start + minute))
  heats.all(heat => needs.heat.coolest <= heat <= needs.heat.hottest)
}

// Goes through the whole day, minute by minute.
pub fn Afternoon.all_have_room(self) -> Bool {
  var tins_in = List.filled(@oven.hours * 60, 0)
  for ask in @asks {
    :placed(start) = ask.status else continue
    if start + ask.bake.needs.bake_minutes > tins_in.size { return false }
    for minute in start..start + ask.bake.needs.bake_minutes {
      tins_in[minute] += ask.bake.needs.tins
    }
  }

  tins_in.all(tins => tins <= 12)
}

fn Afternoon.can_make(self, ask: Ask, time: Int, old_time: Int?) -> Bool {
  if old_time is some(was) and time >= was { return time >= @now }
  time - ask.bake.needs.rise_minutes >= (ask.shaped_at else @now) and time - 10 >= @now
}

// Each of the rest returns the afternoon after one call, or none if that has to be refused.

pub fn Afternoon.after_placing(self, i: Int, start: Int) -> Afternoon? {
  if @asks[i].status is :declined(_) or start % 15 != 0 { return none }
  if not @can_make(@asks[i], @opens + start, @goes_in(i)) { return none }
  if not @heat_suits(@asks[i].bake.needs, start) { return none }
  after = try @after_deciding(i, :placed(start))
  if after.all_have_room() { after } else { none }
}

pub fn Afternoon.after_deciding(self, i: Int, status: Status) -> Afternoon? {
  if not @is_open() or @asks[i].status is :withdrawn { return none }
  if @disabled.has(@asks[i].neighbor) and status is not :declined(_) { return none }
  @with_status(i, status)
}

pub fn Afternoon.after_withdrawing(self, i: Int) -> Afternoon? {
  is_in_time = if @goes_in(i) is some(time) {
    @now < time
  } else {
    @asks[i].status is :waiting and @is_open()
  }

  if is_in_time { @with_status(i, :withdrawn) } else { none }
}

pub fn Afternoon.after_rewriting(self, i: Int, bake: Bake) -> Afternoon? {
  if @asks[i].status is :placed(_) { return @after_correcting(i, bake) }
  could_fit = List.filled_by(40, quarter => quarter * 15).any(start => {
    @heat_suits(bake.needs, start) and @can_make(Ask { ..@asks[i], bake }, @opens + start, none)
  })

  if not (@is_open() and @asks[i].status is :waiting and could_fit) { return none }
  var after = copy self
  after.asks[i].bake = bake
  after
}

fn Afternoon.after_correcting(self, i: Int, bake: Bake) -> Afternoon? {
  if @now >= (try @goes_in(i)) or bake.needs.tins > @asks[i].bake.needs.tins { return none }
  var after = copy self
  after.asks[i].bake.dish = bake.dish
  after.asks[i].bake.note = bake.note
  after.asks[i].bake.needs.tins = bake.needs.tins
  if after.asks[i].bake == bake { after } else { none }
}

pub fn Afternoon.after_changing(self, opens: Int, oven: Oven) -> Afternoon? {
  after = Afternoon { ..self, opens, oven }
  if not (@is_open() and after.is_open() and after.all_have_room()) { return none }
  if opens == @opens and oven.start_heat == @oven.start_heat { return after }
  if not @readings.is_empty() { return none }
  for i, ask in @asks {
    time = after.goes_in(i) else continue
    if not after.heat_suits(ask.bake.needs, time - opens) { return none }
    if opens != @opens and not @can_make(ask, time, @goes_in(i)) { return none }
  }

  after
}

pub fn Afternoon.after_reading(self, heat: Int) -> Afternoon? {
  if not @is_open() or @now < @opens { return none }
  Afternoon { ..self, readings: @readings.filter(it => it.0 != @now) + [(@now, heat)] }
}

pub fn Afternoon.after_taking_back(self) -> Afternoon? {
  if not @is_open() or @readings.is_empty() { return none }
  Afternoon { ..self, readings: @readings[..@readings.size - 1] }
}

pub fn Afternoon.after_replanning(self) -> Afternoon? {
  if not @is_open() { return none }
  var after = copy self
  while after.after_one_move() is some(next) { after = next }
  after
}

fn Afternoon.after_one_move(self) -> Afternoon? {
  for slot in @now + 1 - @opens..600 {
    for i, ask in @asks {
      if ask.status != :placed(Start.of(slot) else continue) or @risk(i) is none { continue }
      lit = List
        .filled_by(40, quarter => quarter * 15)
        .filter(at => @after_placing(i, at) is not none)
      if lit.min_by(at => (at - slot).abs()) is some(start) { return @after_placing(i, start) }
    }
  }

  none
}

pub fn Afternoon.after_calling_off(self, declined: Status) -> Afternoon? {
  if not @is_open() { return none }
  var after = Afternoon { ..self, is_called_off: true }
  for i, ask in @asks {
    is_unbaked = @goes_in(i) is some(time) and @now < time + ask.bake.needs.bake_minutes
    if is_unbaked or ask.status is :waiting { after = after.with_status(i, declined) }
  }

  after
}

pub fn Afternoon.after_disabling(self, neighbor: Int) -> Afternoon {
  var after = Afternoon { ..self, disabled: @disabled + [neighbor] }
  for i, ask in @asks {
    is_to_come = ask.status is :waiting or (@goes_in(i) is some(time) and @now < time)
    if ask.neighbor == neighbor and @is_open() and is_to_come {
      after = after.with_status(i, :declined("Your account was disabled."))
    }
  }

  after
}

pub fn Afternoon.after_enabling(self, neighbor: Int) -> Afternoon {
  Afternoon { ..self, disabled: @disabled.filter(it => it != neighbor) }
}

fn Afternoon.with_status(self, i: Int, status: Status) -> Afternoon {
  var after = copy self
  after.asks[i].status = status
  if status is not :placed(_) { after.asks[i].shaped_at = none }
  after
}
