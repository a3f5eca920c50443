// The oven on one afternoon. Its times are minutes after it opens to the neighbors.

pub const hearth_tins = 12

pub type StartHeat = Int where 150 <= it <= 350, "Enter a heat from 150 to 350 °C."
pub type Hours = Int where 2 <= it <= 10, "Lend the oven for 2 to 10 hours."

// `start_heat` is what's left, in °C, when the baker's own loaves come out.
pub data Oven { start_heat: StartHeat, hours: Hours }

pub fn Oven.closing(self) -> Int { @hours * 60 }

const yard_heat = 20

// The heat that the baker expects, in whole degrees.
pub fn Oven.heat_at(self, minute: Int) -> Int {
  require 0 <= minute <= 600
  claim yard_heat < result <= @start_heat
  claim if minute == 0 { result == @start_heat }

  yard_heat + (@start_heat - yard_heat) * share_left(minute) / whole_share
}

// The oven loses a seventh of its heat above the yard's each hour. These are the thousandths left.
table left_after(hour: Int) -> Int {
  0    => 1000
  1    => 857
  2    => 735
  3    => 630
  4    => 540
  5    => 463
  6    => 397
  7    => 340
  8    => 291
  9    => 250
  else => 214
}

const whole_share = 1000 * 60

// Between two hours, the heat falls in a straight line.
fn share_left(minute: Int) -> Int {
  require 0 <= minute <= 600
  claim 214 * 60 <= result <= whole_share

  (hour, past) = (minute / 60, minute % 60)
  left_after(hour) * (60 - past) + left_after(hour + 1) * past
}

// This is why a bake's heat only needs checking as it goes in and as it comes out.
pub proof fn only_cools(oven: Oven, earlier: Int, later: Int) {
  require 0 <= earlier <= later <= 600
  claim oven.heat_at(later) <= oven.heat_at(earlier)
}
