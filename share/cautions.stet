// What the baker has to be told before she goes ahead with a decision.

pub type Concern = longer_rise(minutes: Int)

// `id` is the request that it's about.
pub data Caution { id: Text, concern: Concern }
