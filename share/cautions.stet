// What the baker has to be told before she goes ahead with a decision. Her screen shows these, and
// sends them back with the decision, so that one that's behind the clock can't skip any.
import ./opening { Opening }
import ./plan { Start, Stay }
import ./slots

pub type Concern = longer_rise(minutes: Int) | in_oven | done

// `id` is the request that it's about.
pub data Caution { id: Text, concern: Concern }

// `held` is the slot that the bake has now. `shaped_at` is in the oven's minutes.
pub fn for_moving(held: Stay, shaped_at: Int?, start: Start) -> List<Caution> {
  if start == held.start { return [] }
  longer_rise(Stay { ..held, start }, shaped_at)
}

pub fn for_shifting(held: Stay, shaped_at: Moment?, from: Opening, to: Opening) -> List<Caution> {
  if to.at == from.at { return [] }
  longer_rise(held, to.minute_if(shaped_at))
}

fn longer_rise(stay: Stay, shaped_at: Int?) -> List<Caution> {
  extra = slots.extra_rise(stay, shaped_at)
  if extra > 0 { [Caution { id: stay.id, concern: :longer_rise(extra) }] } else { [] }
}
