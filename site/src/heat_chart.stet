// Draws the oven's corrected curve, and lights up the stretches that suit a bake.
import ../../share/oven { Oven }
import ../../share/plan { Heat }
import ../../share/slots { Stretch }
import ../../src/days { Day }
import ./wording

// How far along the afternoon a minute is, as a percentage.
pub fn across(oven: Oven, minute: Int) -> F64 { 100.0 * F64(minute) / F64(oven.closing()) }

// How far down the plot a heat is, as a percentage. The top leaves room for the first label.
fn down(oven: Oven, heat: Int) -> F64 {
  var hottest: Int = oven.start_heat
  for reading in oven.readings { hottest = max(hottest, reading.heat) }
  (top, bottom) = (hottest + 50, 30)
  (100.0 * F64(top - heat) / F64(top - bottom)).clamp(0.0, 100.0)
}

// The curve steps at a reading, and bends at each whole hour after that or the opening.
fn corners(oven: Oven, from: Int, to: Int) -> List<Int> {
  var minutes: List<Int> = [from]
  for minute in from + 1..to {
    since = oven.readings.last_where(it => it.minute <= minute + 1)?.minute else 0
    if since == minute + 1 or (minute - since) % 60 == 0 { minutes.push(minute) }
  }

  minutes + [to]
}

// `drawn` may be another curve than that of `oven`, which sets the scale.
fn curve(oven: Oven, drawn: Oven, from: Int, to: Int) -> Text {
  corners(drawn, from, to)
    .map(it => "{across(oven, it).to_fixed(2)},{down(oven, drawn.heat_at(it)).to_fixed(2)}")
    .join(" ")
}

fn area(oven: Oven, from: Int, to: Int) -> Text {
  top = curve(oven, oven, from, to)
  "{across(oven, from).to_fixed(2)},100 {top} {across(oven, to).to_fixed(2)},100"
}

// `heat` is what the bake tolerates, if one is picked. The children go under the curve, on the same
// scale of time.
pub view HeatChart(
  day: Day,
  heat: Heat?,
  lit: List<Stretch>,
  children: view(),
  is_compact: Bool = false,
  shows_readings: Bool = false,
  ...figure,
) {
  live oven = day.oven
  live marked = if shows_readings { day.oven.readings } else { [] }

  <figure
    role="presentation"
    class="chart"
    class.compact={is_compact}
    class.picked={heat is not none}
    ...
  >
    <div class="plot" role="img" aria-label={wording.cooling(day)}>
      if heat is some(range) { <HeatBand oven={@oven} heat={range}/> }
      <svg viewBox="0 0 100 100" preserveAspectRatio="none" aria-hidden="true">
        <defs>
          <linearGradient id="embers">
            <stop offset="0" stop-color="#e8590c"/>
            <stop offset="0.45" stop-color="#f3a73b"/>
            <stop offset="1" stop-color="#c9b9a3"/>
          </linearGradient>
        </defs>
        <polygon class="embers" points={area(@oven, 0, @oven.closing())}/>
        for stretch in lit {
          <polygon class="glow" points={area(@oven, stretch.from, stretch.to)}/>
        }
        if not @marked.is_empty() {
          <polyline
            class="original"
            points={curve(@oven, @oven.uncorrected(), 0, @oven.closing())}
          />
        }
        <polyline points={curve(@oven, @oven, 0, @oven.closing())}/>
      </svg>
      for reading in @marked {
        <span
          class="reading"
          title={wording.reading(day.opening, reading)}
          style.left="{across(@oven, reading.minute)}%"
          style.top="{down(@oven, reading.heat)}%"
        ></span>
      }
      for hour in 0..=@oven.hours {
        degrees = @oven.heat_at(hour * 60)
        <span
          class="degrees"
          class.odd={hour % 2 == 1}
          style.left="{across(@oven, hour * 60)}%"
          style.top="{down(@oven, degrees)}%"
        >
          "{degrees}°"
        </span>
      }
    </div>
    for stretch in lit {
      <div
        class="lit"
        style.left="{across(@oven, stretch.from)}%"
        style.width="{across(@oven, stretch.to - stretch.from)}%"
      ></div>
    }
    children()
    <div class="hours" class.many={@oven.hours > 8} aria-hidden="true">
      for hour in 0..=@oven.hours {
        <span class.odd={hour % 2 == 1} style.left="{across(@oven, hour * 60)}%">
          {wording.clock(day.opening, hour * 60)}
        </span>
      }
    </div>
  </figure>
}

view HeatBand(oven: Oven, heat: Heat) {
  <div
    class="band"
    style.top="{down(oven, heat.hottest)}%"
    style.bottom="{100.0 - down(oven, heat.coolest)}%"
  ></div>
}
