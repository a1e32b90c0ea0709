// Which slice a spot belongs to. Slices are numbered clockwise, and slice 0 is centered on the top
// of the cake as it lies in the oven.
import ./spot { Spot }

pub table Cutting | count: Int {
  quarters        | 4
  fifths          | 5
  sixths          | 6
  eighths         | 8
}

// The direction from the middle in which the knife makes the counterclockwise edge of a slice.
pub table cut_before(cutting: Cutting, slice: Int) -> (Int, Int) {
  :quarters | 0 => (-7071, -7071)
  :quarters | 1 => (7071, -7071)
  :quarters | 2 => (7071, 7071)
  :quarters | _ => (-7071, 7071)
  :fifths   | 0 => (-5878, -8090)
  :fifths   | 1 => (5878, -8090)
  :fifths   | 2 => (9511, 3090)
  :fifths   | 3 => (0, 10000)
  :fifths   | _ => (-9511, 3090)
  :sixths   | 0 => (-5000, -8660)
  :sixths   | 1 => (5000, -8660)
  :sixths   | 2 => (10000, 0)
  :sixths   | 3 => (5000, 8660)
  :sixths   | 4 => (-5000, 8660)
  :sixths   | _ => (-10000, 0)
  :eighths  | 0 => (-3827, -9239)
  :eighths  | 1 => (3827, -9239)
  :eighths  | 2 => (9239, -3827)
  :eighths  | 3 => (9239, 3827)
  :eighths  | 4 => (3827, 9239)
  :eighths  | 5 => (-3827, 9239)
  :eighths  | 6 => (-9239, 3827)
  :eighths  | _ => (-9239, -3827)
}

// How far a spot lies clockwise of the cut before a slice, in ten-thousandths of a unit.
fn past_cut(cutting: Cutting, slice: Int, spot: Spot) -> Int {
  (x, y) = cut_before(cutting, slice)
  x * spot.y - y * spot.x
}

pub fn Cutting.after(self, slice: Int) -> Int {
  if slice == @count - 1 { 0 } else { slice + 1 }
}

// A spot that's exactly on a cut goes to the slice clockwise of it. The very middle is on every
// cut, and goes to slice 0.
pub fn Cutting.holds(self, slice: Int, spot: Spot) -> Bool {
  if spot.x == 0 and spot.y == 0 { return slice == 0 }
  past_cut(self, slice, spot) >= 0 and past_cut(self, @after(slice), spot) < 0
}

pub fn Cutting.slice_at(self, spot: Spot) -> Int {
  claim 0 <= result < @count

  // No spot is lost between two slices, and none is shared.
  claim every slice in 0..@count { @holds(slice, spot) == (slice == result) }

  for slice in 0..@count - 1 {
    if @holds(slice, spot) { return slice }
  }

  @count - 1
}

// How far a spot is from the nearer side of its slice.
pub fn Cutting.clearance(self, spot: Spot) -> Int {
  slice = @slice_at(spot)
  min(past_cut(self, slice, spot), -past_cut(self, @after(slice), spot)) / 10_000
}
