// Lays a plan's tins out for drawing, with a row for each place on the hearth.
import ../../share/oven { hearth_tins }
import ../../share/plan { Stay }

// Neighboring rows that one stay takes. A stay has several blocks if its tins can't be together.
pub data Block { stay: Stay, row: Int, rows: Int }

// Taking the stays in order of time means that a sound plan never runs out of rows.
pub fn blocks(stays: [Stay]) -> List<Block> {
  var free_from = List.filled(hearth_tins, 0), laid = List<Block>()
  for stay in stays.sorted_by(it => (it.start, -it.end())) {
    for row in choose_rows(free_from, stay) {
      free_from[row] = stay.end()
      if laid.last() is some(last) and last.stay.id == stay.id and last.row + last.rows == row {
        laid[laid.size - 1].rows += 1
      } else {
        laid.push(Block { stay, row, rows: 1 })
      }
    }
  }

  laid
}

fn choose_rows(free_from: [Int], stay: Stay) -> List<Int> {
  var free = List<Int>()
  for row, minute in free_from {
    if minute <= stay.start { free.push(row) }
  }

  tins = stay.needs.tins
  for i in 0..=free.size - tins {
    if free[i + tins - 1] - free[i] == tins - 1 { return free[i..i + tins] }
  }

  free[..tins]
}
