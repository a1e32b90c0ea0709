// Traces the edge of the batter that the heat has left soft, by marching squares.
import ../oven/heat { cell_center }
import ../oven/vector { Vector }
import ../rules/batter { Batter, cells_across }

// A square's corners are the middles of four cells. These go clockwise from its top left.
const corners = [(0, 0), (1, 0), (1, 1), (0, 1)]

// Where the outline crosses a side of a square, and the side that it crosses next.
data Crossing { point: Vector, next: Int }

// A closed loop round each pool that's still soft at this time, and round each island in a pool.
pub fn shores(batter: Batter, time: Int) -> List<List<Vector>> {
  var crossings = find_crossings(batter, time), loops = List<List<Vector>>()
  for start in crossings.keys() {
    var side = start, points = List<Vector>()
    while crossings.swap_remove(side) is some(crossing) {
      points.push(crossing.point)
      side = crossing.next
    }

    if not points.is_empty() { loops.push(points) }
  }

  loops
}

fn find_crossings(batter: Batter, time: Int) -> Map<Int, Crossing> {
  var crossings = Map<Int, Crossing>()
  for row in 0..cells_across - 1 {
    for column in 0..cells_across - 1 {
      is_soft = batter.cell_heated_at(column, row) > time
      if (batter.cell_heated_at(column + 1, row) > time) != is_soft
          or (batter.cell_heated_at(column, row + 1) > time) != is_soft
          or (batter.cell_heated_at(column + 1, row + 1) > time) != is_soft {
        cross_square(batter, time, column, row, edit crossings)
      }
    }
  }

  crossings
}

// Each run of soft corners is cut off from the rest of the square by one piece of outline.
fn cross_square(
  batter: Batter,
  time: Int,
  column: Int,
  row: Int,
  edit crossings: Map<Int, Crossing>,
) {
  left = corners.map(((x, y)) => batter.cell_heated_at(column + x, row + y) - time)
  for corner in 0..4 {
    after = (corner + 1) % 4
    if left[corner] <= 0 or left[after] > 0 { continue }
    var before = (corner + 3) % 4
    while left[before] > 0 { before = (before + 3) % 4 }

    from = cell_center(F64(column + corners[corner].0), F64(row + corners[corner].1))
    to = cell_center(F64(column + corners[after].0), F64(row + corners[after].1))
    crossings[side_id(column, row, corner)] = Crossing {
      point: from + (to - from) * (F64(left[corner]) / F64(left[corner] - left[after])),
      next: side_id(column, row, before),
    }
  }
}

// Numbers the side that runs clockwise from a corner, so that both of its squares agree.
fn side_id(column: Int, row: Int, corner: Int) -> Int {
  cell = row * cells_across + column
  match corner {
    0 => 2 * cell
    1 => 2 * (cell + 1) + 1
    2 => 2 * (cell + cells_across)
    else => 2 * cell + 1
  }
}
