// What a player can count on, however long the game goes on. Every method of Cake and of Bake is
// proved to leave a cake that `follows` the one before, and these say what that's worth.
import ./batter { Batter, Stride, cell_of, cell_size, cells_across }
import ./cake { Cake }
import ./spot { Spot }

// So the rest hold across any number of steps.
pub proof fn fair_play_adds_up(first: Cake, second: Cake, third: Cake) {
  require second.follows(first) and third.follows(second)
  claim third.follows(first)
}

pub proof fn set_batter_stays_set(earlier: Cake, later: Cake, spot: Spot) {
  require later.follows(earlier) and earlier.batter.is_set(spot)
  claim later.batter.is_set(spot)
}

// Whatever sets ahead of the heat is in a patch that was marked all through the three seconds
// before.
pub proof fn nothing_sets_early_unmarked(batter: Batter, column: Int, row: Int) {
  require 0 <= column < cells_across and 0 <= row < cells_across
  require batter.cell_sets_at(column, row) != batter.cell_heated_at(column, row)

  spec sets_at = batter.cell_sets_at(column, row)
  claim 3000 <= sets_at < batter.cell_heated_at(column, row)
  claim if sets_at - 3000 <= batter.now < sets_at {
    batter.marked_patch() is some(patch) and patch.has_cell(column, row)
  }
}

pub proof fn the_whole_patch_sets(batter: Batter, spot: Spot) {
  require batter.set_patch() is some(patch) and patch.has_cell(cell_of(spot.x), cell_of(spot.y))
  claim batter.is_set(spot)
}

pub proof fn a_set_bean_never_moves(earlier: Cake, later: Cake) {
  require later.follows(earlier) and earlier.is_bean_set()
  claim later.bean == earlier.bean
}

pub proof fn the_bean_doubles_back_only_once(earlier: Cake, later: Cake) {
  require later.follows(earlier) and earlier.has_doubled_back
  claim later.place_back() is none
}

pub proof fn no_glimpse_is_taken_back(earlier: Cake, later: Cake) {
  require later.follows(earlier)
  require earlier.glimpses_seen() returns _ and later.glimpses_seen() returns _
  require later.plan.glimpses() returns _
  claim later.glimpses_seen().size >= earlier.glimpses_seen().size
}

// Any cells at all, each given by its column and row.
type Pool = Set<(Int, Int)>

spec fn is_in(pool: Pool, spot: Spot) -> Bool { pool.has((cell_of(spot.x), cell_of(spot.y))) }

// Whether a pool has only set batter round it.
spec fn is_walled_in(pool: Pool, batter: Batter) -> Bool {
  every inside: Spot {
    every beside: Spot {
      is_touching = (inside.x - beside.x).abs() + (inside.y - beside.y).abs() == 1
      if is_in(pool, inside) and is_touching { is_in(pool, beside) or batter.is_set(beside) }
    }
  }
}

// Whether every walled-in pool that has the one spot has the other too.
pub spec fn share_a_pool(batter: Batter, one: Spot, other: Spot) -> Bool {
  every pool: Pool {
    if is_walled_in(pool, batter) and is_in(pool, one) { is_in(pool, other) }
  }
}

pub proof fn the_bean_never_gets_past_a_wall(earlier: Cake, later: Cake, pool: Pool) {
  require later.follows(earlier)
  require is_walled_in(pool, earlier.batter) and is_in(pool, earlier.bean)
  claim is_in(pool, later.bean)

  spec trail = later.trail
  prove every move in earlier.trail.size..trail.size {
    if is_in(pool, trail[move - 1]) { is_in(pool, trail[move]) }
  } by {
    an_open_way_stays_in(pool, earlier.batter, trail[move - 1], trail[move])
  }
}

// Whether something could slide from one spot to the other, without ever heading away from it.
pub fn can_reach(batter: Batter, from: Spot, to: Spot) -> Bool {
  claim if result { share_a_pool(batter, from, to) }

  var spot = from
  loop {
    invariant share_a_pool(batter, from, spot)

    if spot == to { return true }
    next = batter.travel(spot, stride_toward(spot.x, to.x), stride_toward(spot.y, to.y))
    if next == spot { return false }
    prove every pool: Pool {
      if is_walled_in(pool, batter) and is_in(pool, spot) { is_in(pool, next) }
    } by {
      an_open_way_stays_in(pool, batter, spot, next)
    }

    spot = next
  }
}

fn stride_toward(from: Int, to: Int) -> Stride { (to - from).clamp(-cell_size, cell_size) }

// This walks the way one unit at a time.
proof fn an_open_way_stays_in(pool: Pool, batter: Batter, from: Spot, to: Spot) {
  require is_walled_in(pool, batter) and is_in(pool, from) and batter.is_open_between(from, to)
  claim is_in(pool, to)
  decreases (to.x - from.x).abs() + (to.y - from.y).abs()

  if from.x != to.x {
    an_open_way_stays_in(pool, batter, Spot { ..from, x: from.x + (to.x - from.x).sign() }, to)
  } else if from.y != to.y {
    an_open_way_stays_in(pool, batter, Spot { ..from, y: from.y + (to.y - from.y).sign() }, to)
  }
}
