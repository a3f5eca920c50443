import ../../share/plan { Plan, Tins, needs, stay, usual_oven }

fn drawn(stays: [Stay]) -> List<Text> { blocks(stays).map(it => "{it.stay.id} {it.row}+{it.rows}") }

test "a bake's tins stay together if they can, and are split if they must" {
  around: List<Stay> = [stay("a", 2, 0), stay("b", 6, 30)]
  expect drawn(around + [stay("c", 3, 60)]) == ["a 0+2", "b 2+6", "c 8+3"]
  expect drawn(around + [stay("c", 5, 60)]) == ["a 0+2", "b 2+6", "c 0+2", "c 8+3"]
}

test "every tin of a sound plan is drawn, and none over another" (asked: List<(Tins, u8, u8)>) {
  var plan = Plan { oven: usual_oven }
  for i, (tins, minutes, start) in asked {
    next = Stay { id: "{i}", needs: needs(tins, 50, 350, 5 + Int(minutes)), start: Int(start) }
    if plan.misfit(next.needs, next.start) is none { plan = plan.placing(next) }
  }

  laid = blocks(plan.stays)
  for placed in plan.stays {
    expect laid.filter(it => it.stay.id == placed.id).sum(it => it.rows) == placed.needs.tins
  }

  for i, a in laid {
    expect 0 <= a.row and a.row + a.rows <= hearth_tins
    for b in laid[..i] {
      at_once = a.stay.start < b.stay.end() and b.stay.start < a.stay.end()
      expect not at_once or a.row + a.rows <= b.row or b.row + b.rows <= a.row
    }
  }
}
