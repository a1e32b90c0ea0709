import random
import ../oven/heat { pour }
import ../oven/tin { Tin }

// A point is inside if a line from it to the right crosses the loops an odd number of times.
fn is_inside(loops: [List<Vector>], point: Vector) -> Bool {
  var crossed = 0
  for points in loops {
    for index, from in points {
      to = points[(index + 1) % points.size]
      if (from.y > point.y) == (to.y > point.y) { continue }
      if from.x + (point.y - from.y) / (to.y - from.y) * (to.x - from.x) > point.x { crossed += 1 }
    }
  }

  crossed % 2 == 1
}

test "the outline holds just the cells that the rules call soft" {
  var rng = random.new(5)
  batter = pour(each(Tin.all), 4, 60, edit rng)
  time = each(0, 25_000, 52_000)
  loops = shores(batter, time)
  for row in 0..cells_across by 3 {
    for column in 0..cells_across by 2 {
      sets_at = batter.cell_sets_at(column, row)

      // The outline runs right through a cell that sets at this very moment.
      if sets_at == time { continue }
      expect is_inside(loops, cell_center(F64(column), F64(row))) == (sets_at > time)
    }
  }

  expect shores(batter, batter.done_at).is_empty()
}
