// Finds a way through soft batter, round whatever has set.
import ./batter { Batter, Stride, cell_of, cell_size }
import ./spot { Spot }

const strides: [(Stride, Stride)] = [
  (cell_size, 0),
  (-cell_size, 0),
  (0, cell_size),
  (0, -cell_size),
]

fn cell_at(spot: Spot) -> (Int, Int) { (cell_of(spot.x), cell_of(spot.y)) }

// The spots along a way, with both of its ends. It needn't be the shortest. The search goes a cell
// at a time, heads for the goal where it can, and backs out of dead ends.
pub fn way_between(batter: Batter, from: Spot, to: Spot) -> List<Spot>? {
  if batter.is_set(from) or batter.is_set(to) { return none }
  var way: List<Spot> = [from], visited = Set.of([cell_at(from)])
  while way.last() is some(spot) {
    if cell_at(spot) == cell_at(to) { return way + [to] }
    onward = strides
      .map(((dx, dy)) => batter.travel(spot, dx, dy))
      .filter(next => not visited.has(cell_at(next)))
      .min_by(next => (next.x - to.x).abs() + (next.y - to.y).abs())
    if onward is some(next) {
      visited.add(cell_at(next))
      way.push(next)
    } else {
      _ = way.pop()
    }
  }

  none
}
