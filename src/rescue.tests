import ../share/oven { measured }
import ../share/plan { Tins, needs }

type Quarter = Int where 0 <= it <= 15
type Slack = Int where 0 <= it <= 3
type Thermometer = Int where 200 <= it <= 320

// Each bake is placed where it fits, with so many tens of degrees to spare, and then the oven is
// read.
test "each move is the lit start nearest its slot, for the first bake that has one" (
  asked: [(Tins, Quarter, Slack, Slack); 20],
  heat: Thermometer,
) {
  var plan = Plan { oven: measured([]) }
  for i, (tins, quarter, length, slack) in asked {
    (start, minutes) = (30 + 15 * quarter, 10 + 15 * length)
    (coolest, hottest) = plan.oven.extremes(start, start + minutes)
    wanted = needs(tins, coolest - 5 - 10 * slack, hottest + 5, minutes, rise: 20 * (i % 3))
    if plan.misfit(wanted, start) is none {
      plan = plan.placing(Stay { id: "{i}", needs: wanted, start })
    }
  }

  plan.oven = measured([(0, heat)])
  var left = plan.stays.filter(it => plan.without(it.id).misfit(it.needs, it.start) is not none)
  for stay in moves(plan, left.map(held => Movable { held, shaped_at: none }), 0) {
    i = left.find_where(held => not lit(plan, held).is_empty()) else panic("none can move")
    held = left.remove(i)
    nearest = lit(plan, held).min_by(start => (start - held.start).abs())
    expect stay.id == held.id and some(stay.start) == nearest
    plan = plan.placing(stay)
  }

  expect left.all(held => lit(plan, held).is_empty()) and plan.has_room()
}

fn lit(plan: Plan, held: Stay) -> List<Start> {
  slots.open_starts(plan, held.id, held.needs, none, 0)
}
