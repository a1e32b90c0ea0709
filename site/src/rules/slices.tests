import math { tau }

test "the slices are equal wedges, numbered clockwise from the top" (cutting: Cutting, spot: Spot) {
  if spot == Spot {} { return }
  turns = F64(spot.x).atan2(F64(-spot.y)) / tau
  position = (turns * F64(cutting.count) + 0.5).floor_mod(F64(cutting.count))

  // Floats can't judge a spot that's on a cut, so the next test has those.
  if position.is_near(position.round(), 0.001) { return }
  expect F64(cutting.slice_at(spot)) == position.floor()
}

test "a spot on a cut goes to the slice clockwise of it" {
  for cutting in Cutting.all {
    for slice in 0..cutting.count {
      (x, y) = cut_before(cutting, slice)
      expect cutting.slice_at(Spot { x, y }) == slice
      expect cutting.clearance(Spot { x, y }) == 0
    }
  }
}

test "every cut is where a protractor would put it" {
  for cutting in Cutting.all {
    for slice in 0..cutting.count {
      angle = (F64(slice) - 0.5) * tau / F64(cutting.count)
      (x, y) = cut_before(cutting, slice)
      expect F64(x).is_near(10_000.0 * angle.sin(), 0.5)
      expect F64(y).is_near(-10_000.0 * angle.cos(), 0.5)
    }
  }
}

test "the very middle goes to the top slice" (cutting: Cutting) {
  expect cutting.slice_at(Spot {}) == 0
}

test "clearance is measured to the nearer cut" {
  // Sixths have a cut that runs straight to the right.
  expect Cutting.sixths.clearance(Spot { x: 40_000, y: 3000 }) == 3000
  expect Cutting.sixths.clearance(Spot { x: 40_000, y: -2000 }) == 2000
}
