// What the baker has to be told before she goes ahead with a decision. Her screen shows these, and
// sends them back with the decision, so that one that's behind the clock can't skip any.
import ./opening { Opening }
import ./plan { Start, Stay }
import ./slots

pub type Concern = longer_rise(minutes: Int) | rises_again(minutes: Int) | in_oven | done

// `id` is the request that it's about.
pub data Caution { id: Text, concern: Concern }

// The code of the refusal for a decision that lacks a warning.
pub const new_warning = "new_warning"

// In each of these, `held` is the slot that the bake has now, and an Int is in the oven's minutes.
pub fn for_declining(held: Stay, now: Int) -> List<Caution> { by_the_clock(held, now) }

// Losing its slot forgets that a dough was shaped.
pub fn for_putting_back(held: Stay, shaped_at: Int?, now: Int) -> List<Caution> {
  var found = by_the_clock(held, now)
  if shaped_at is not none {
    found.push(Caution { id: held.id, concern: :rises_again(held.needs.rise_minutes) })
  }

  found
}

// Calling off leaves a bake that's done.
pub fn for_calling_off(held: Stay, now: Int) -> List<Caution> {
  if now < held.end() { by_the_clock(held, now) } else { [] }
}

pub fn for_moving(held: Stay, shaped_at: Int?, start: Start, now: Int) -> List<Caution> {
  if start == held.start { return [] }
  by_the_clock(held, now) + longer_rise(Stay { ..held, start }, shaped_at)
}

pub fn for_shifting(
  held: Stay,
  shaped_moment: Moment?,
  from: Opening,
  to: Opening,
  now: Moment,
) -> List<Caution> {
  if to.at == from.at { return [] }
  by_the_clock(held, from.minute_of(now)) + longer_rise(held, to.minute_if(shaped_moment))
}

// Whether it's in the oven, or done.
fn by_the_clock(held: Stay, now: Int) -> List<Caution> {
  if now < held.start { return [] }
  [Caution { id: held.id, concern: if now < held.end() { :in_oven } else { :done } }]
}

fn longer_rise(stay: Stay, shaped_at: Int?) -> List<Caution> {
  extra = slots.extra_rise(stay, shaped_at)
  if extra > 0 { [Caution { id: stay.id, concern: :longer_rise(extra) }] } else { [] }
}
