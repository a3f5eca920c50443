// When an oven day begins, which ties the oven's minutes to the clock.

// `zone` is the bakery's time zone, such as "Europe/Paris".
pub data Opening { at: Moment, zone: Text }

pub fn Opening.plus(self, minutes: Int) -> Moment { @at + 1m * minutes }

// This is negative before the oven opens.
pub fn Opening.minute_of(self, moment: Moment) -> Int {
  (moment - @at).micros().floor_div(60_000_000)
}
