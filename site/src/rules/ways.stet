// Finds a way through soft batter, round whatever has set.
import ./batter { Batter, Stride, cell_of, cell_size }
import ./fair_play { share_a_pool }
import ./spot { Spot }

const strides: [(Stride, Stride)] = [
  (cell_size, 0),
  (-cell_size, 0),
  (0, cell_size),
  (0, -cell_size),
]

fn cell_at(spot: Spot) -> (Int, Int) { (cell_of(spot.x), cell_of(spot.y)) }

// Whether a spot touches no soft batter that's still to be visited.
spec fn is_exhausted(batter: Batter, visited: Set<(Int, Int)>, inside: Spot) -> Bool {
  every beside: Spot {
    is_touching = (inside.x - beside.x).abs() + (inside.y - beside.y).abs() == 1
    if is_touching { visited.has(cell_at(beside)) or batter.is_set(beside) }
  }
}

// The spots along a way, with both of its ends. It needn't be the shortest. The search goes a cell
// at a time, heads for the goal where it can, and backs out of dead ends.
pub fn way_between(batter: Batter, from: Spot, to: Spot) -> List<Spot>? {
  claim if result is some(way) {
    way.size > 0
      and way[0] == from
      and way[way.size - 1] == to
      and every step in 1..way.size { batter.is_open_between(way[step - 1], way[step]) }
  }

  // Only set batter makes it give up.
  claim if result is none {
    batter.is_set(from) or batter.is_set(to) or not share_a_pool(batter, from, to)
  }

  if batter.is_set(from) or batter.is_set(to) { return none }
  var way: List<Spot> = [from], visited = Set.of([cell_at(from)])
  while way.last() is some(spot) {
    invariant if way.size > 0 { way[0] == from }
    invariant every step in 1..way.size { batter.is_open_between(way[step - 1], way[step]) }
    invariant every passed in way { not batter.is_set(passed) and visited.has(cell_at(passed)) }
    invariant visited.has(cell_at(from))

    // The search has backed out of a cell only when there was nothing new beside it.
    invariant every inside: Spot {
      if visited.has(cell_at(inside))
          and not way.any(passed => cell_at(passed) == cell_at(inside)) {
        cell_at(inside) != cell_at(to) and is_exhausted(batter, visited, inside)
      }
    }

    if cell_at(spot) == cell_at(to) { return way + [to] }
    onward = strides
      .map(((dx, dy)) => batter.travel(spot, dx, dy))
      .filter(next => not visited.has(cell_at(next)))
      .min_by(next => (next.x - to.x).abs() + (next.y - to.y).abs())
    if onward is some(next) {
      visited.add(cell_at(next))
      way.push(next)
    } else {
      prove every index in 0..4 {
        visited.has(cell_at(batter.travel(spot, strides[index].0, strides[index].1)))
      }

      proof strides_try_every_side(batter, visited, spot)
      _ = way.pop()
    }
  }

  none
}

proof fn strides_try_every_side(batter: Batter, visited: Set<(Int, Int)>, spot: Spot) {
  require not batter.is_set(spot) and visited.has(cell_at(spot))
  require visited.has(cell_at(batter.travel(spot, cell_size, 0)))
  require visited.has(cell_at(batter.travel(spot, -cell_size, 0)))
  require visited.has(cell_at(batter.travel(spot, 0, cell_size)))
  require visited.has(cell_at(batter.travel(spot, 0, -cell_size)))
  claim every inside: Spot {
    if cell_at(inside) == cell_at(spot) { is_exhausted(batter, visited, inside) }
  }
}
