import random
import ../rules/spot { Spot }

fn poured(tin: Tin, seed: Int) -> Batter {
  var rng = random.new(seed)
  pour(tin, 4, 60, edit rng)
}

test "the batter fills the tin, and takes as long as it was asked to" {
  for tin in Tin.all {
    batter = poured(tin, 1)
    expect batter.done_at == 60_000
    for row in 0..cells_across {
      for column in 0..cells_across {
        depth = tin.depth_at(cell_center(F64(column), F64(row)))
        if depth.abs() > 0.001 {
          expect (batter.cell_sets_at(column, row) > 0) == (depth > 0.0)
        }
      }
    }
  }
}

test "the cake firms from the tin inward, so no cell sets before all of its neighbors" {
  batter = poured(each(Tin.all), each(1, 2, 3))
  for row in 1..cells_across - 1 {
    for column in 1..cells_across - 1 {
      time = batter.cell_sets_at(column, row)
      if time <= 0 { continue }
      expect [(-1, 0), (1, 0), (0, -1), (0, 1)].any(((across, down)) => {
        batter.cell_sets_at(column + across, row + down) < time
      })
    }
  }
}

test "a round cake sets last in the middle, and a ring sets there first" {
  var round = poured(:round, 1), ring = poured(:ring, 1)
  round.bake(45_000)
  expect round.is_set(Spot { x: 40_000 }) and not round.is_set(Spot {})
  ring.bake(15_000)
  expect ring.is_set(Spot { x: 13_000 })
}
