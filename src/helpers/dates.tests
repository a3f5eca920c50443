// A scene starts on Monday, March 1, 2027, just after 09:00 UTC.
import time
import server/scenarios { wait }

pub fn march(day: Int) -> time.Date { time.Date.of(2027, 3, day) else panic("no such date") }

// Waits for that time of the present day, as in `wait_until(12h + 30m)`.
pub fn wait_until(time_of_day: Duration) {
  wait(Clock.now().round_down(24h) + time_of_day - Clock.now())
}
