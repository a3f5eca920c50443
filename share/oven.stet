// The oven on one afternoon. Its times are minutes after it opens to the neighbors.

pub const hearth_tins = 12

pub type StartHeat = Int where 150 <= it <= 350, "Enter a heat from 150 to 350 °C."
pub type Hours = Int where 2 <= it <= 10, "Lend the oven for 2 to 10 hours."

pub type MeasuredHeat = Int where 30 <= it <= 350, "Enter whole degrees, from 30 to 350 °C."
pub type OpenMinute = Int where 0 <= it < 600

// What the baker's thermometer said.
pub data Reading { key minute: OpenMinute, heat: MeasuredHeat }

// `start_heat` is what's left, in °C, when the baker's own loaves come out. The readings are in
// order of time.
pub data Oven { start_heat: StartHeat, hours: Hours, readings: List<Reading> = [] }

pub fn Oven.closing(self) -> Int { @hours * 60 }

// The oven as it was expected to cool.
pub fn Oven.uncorrected(self) -> Oven { Oven { ..self, readings: [] } }

// This replaces any reading of that minute, and any later one if the clock has been set back.
pub fn Oven.with_reading(self, reading: Reading) -> Oven {
  claim every minute in 0..reading.minute { result.heat_at(minute) == @heat_at(minute) }
  claim every minute in reading.minute..=600 {
    result.heat_at(minute) == cooled(reading.heat, minute - reading.minute)
  }

  Oven { ..self, readings: @readings.filter(it => it.minute < reading.minute) + [reading] }
}

// The heat by the corrected curve, in whole degrees.
pub fn Oven.heat_at(self, minute: Int) -> Int {
  require 0 <= minute <= 600
  claim yard_heat < result <= 350
  claim if @readings.is_empty() { result == cooled(@start_heat, minute) }

  latest = @readings.last_where(it => it.minute <= minute) else return cooled(@start_heat, minute)
  cooled(latest.heat, minute - latest.minute)
}

// The coolest and the hottest that it gets from one minute to another, including both.
pub fn Oven.extremes(self, from: Int, to: Int) -> (Int, Int) {
  require 0 <= from <= to <= 600
  claim every minute in from..=to { result.0 <= @heat_at(minute) <= result.1 }
  claim any minute in from..=to { @heat_at(minute) == result.0 }
  claim any minute in from..=to { @heat_at(minute) == result.1 }

  var coolest = @heat_at(to), hottest = @heat_at(from)
  if not @readings.any(it => from < it.minute <= to) {
    prove every minute in from..=to { coolest <= @heat_at(minute) <= hottest } by {
      only_cools(self, from, minute)
      only_cools(self, minute, to)
    }

    return (coolest, hottest)
  }

  for minute in from..=to {
    heat = @heat_at(minute)
    coolest = min(coolest, heat)
    hottest = max(hottest, heat)
  }

  (coolest, hottest)
}

const yard_heat = 20

// What's left of a heat after so many minutes.
fn cooled(heat: MeasuredHeat, minutes: Int) -> Int {
  require 0 <= minutes <= 600
  claim yard_heat < result <= heat
  claim if minutes == 0 { result == heat }

  yard_heat + (heat - yard_heat) * share_left(minutes) / whole_share
}

// The oven loses a seventh of its heat above the yard's each hour. These are the thousandths left.
table left_after(hour: Int) -> Int {
  0    => 1000
  1    => 857
  2    => 735
  3    => 630
  4    => 540
  5    => 463
  6    => 397
  7    => 340
  8    => 291
  9    => 250
  else => 214
}

const whole_share = 1000 * 60

// Between two hours, the heat falls in a straight line.
fn share_left(minute: Int) -> Int {
  require 0 <= minute <= 600
  claim 214 * 60 <= result <= whole_share

  (hour, past) = (minute / 60, minute % 60)
  left_after(hour) * (60 - past) + left_after(hour + 1) * past
}

// Only a reading can make the curve rise.
pub proof fn only_cools(oven: Oven, earlier: Int, later: Int) {
  require 0 <= earlier <= later <= 600
  require every reading in oven.readings { not (earlier < reading.minute <= later) }
  claim oven.heat_at(later) <= oven.heat_at(earlier)
}
