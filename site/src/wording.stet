// Dates, times and amounts, as the screens write them.
import locale
import ../../share/opening { Opening }
import ../../share/oven { Reading }
import ../../share/plan { Heat, Needs }
import ../../share/risk { Risk }
import ../../src/days { Day }

// The time on the bakery's clock, this many minutes after the oven opens.
pub fn clock(opening: Opening, minute: Int) -> Text {
  locale.moment_time(opening.plus(minute), zone: opening.zone)
}

pub fn span(opening: Opening, from: Int, to: Int) -> Text {
  "{clock(opening, from)} to {clock(opening, to)}"
}

pub fn weekday(opening: Opening, minute: Int = 0) -> Text {
  locale.moment_date(opening.plus(minute), :weekday, zone: opening.zone)
}

pub fn date(opening: Opening) -> Text {
  "{weekday(opening)}, {locale.moment_date(opening.at, :month_and_day, zone: opening.zone)}"
}

pub fn cooling(day: Day) -> Text {
  (opening, oven) = (day.opening, day.oven)
  first: Text = "{oven.heat_at(0)} °C at {clock(opening, 0)}"
  "The oven cools from {first} to {oven.heat_at(oven.closing())} °C at {clock(opening, oven.closing())}."
}

pub fn reading(opening: Opening, taken: Reading) -> Text {
  "{taken.heat} °C at {clock(opening, taken.minute)}"
}

pub fn risk(found: Risk) -> Text {
  match found {
    :too_hot(worst) => "Too hot, at {worst} °C"
    :too_cool(worst) => "Too cool, at {worst} °C"
  }
}

pub fn length(minutes: Int) -> Text {
  match (minutes / 60, minutes % 60) {
    (0, rest) => "{rest} min"
    (hours, 0) => "{hours} h"
    (hours, rest) => "{hours} h {rest} min"
  }
}

pub fn tins(count: Int) -> Text { count.with_noun("tin", "tins") }

pub fn heat(range: Heat) -> Text { "{range.coolest}–{range.hottest} °C" }

pub fn needs(wanted: Needs) -> Text {
  rise: Text = if wanted.rise_minutes == 0 { "" } else { " · rises {length(wanted.rise_minutes)}" }
  "{tins(wanted.tins)} · {heat(wanted.heat)} · bakes {length(wanted.bake_minutes)}{rise}"
}
