// When an oven day begins, which ties the oven's minutes to the clock.

// `zone` is the bakery's time zone, such as "Europe/Paris".
pub data Opening { at: Moment, zone: Text }

pub fn Opening.plus(self, minutes: Int) -> Moment {
  claim if is_in_history(@at) and -100_000 <= minutes <= 100_000 {
    result.micros() == @at.micros() + minutes * micros_a_minute
  }

  @at + 1m * minutes
}

// This is negative before the oven opens.
pub fn Opening.minute_of(self, moment: Moment) -> Int {
  // The moment is in that minute: it has begun, and hasn't ended.
  claim 0 <= moment.micros() - (@at.micros() + result * micros_a_minute) < micros_a_minute

  (moment - @at).micros().floor_div(60_000_000)
}

pub fn Opening.minute_if(self, moment: Moment?) -> Int? { @minute_of(try moment) }

pub const micros_a_minute = 60 * 1000 * 1000

// Within 10,000 years of 1970. Much further out, adding to a Moment stops at the end of its range.
pub spec fn is_in_history(moment: Moment) -> Bool {
  moment.micros().abs() <= 10_000 * 366 * 24 * 60 * micros_a_minute
}
