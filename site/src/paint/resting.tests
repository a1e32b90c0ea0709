import ../support/reading_pictures { bearing }
import ./servings { slide_distance }

// Spots all over the batter. They're closest together near the middle, where the slices are narrow.
fn stops_in(recipe: Recipe) -> List<Spot> {
  var stops = List<Spot>()
  for ring in 0..=20 {
    for spoke in 0..80 {
      point = bearing(F64(spoke), 80) * (0.99 * F64(ring * ring) / 400.0)
      if recipe.tin.depth_at(point) > 0.0 { stops.push(point.spot()) }
    }
  }

  stops
}

fn outline(center: Vector, radius: F64) -> List<Vector> {
  List.filled_by(32, step => center + bearing(F64(step), 32) * radius)
}

fn is_on_slice(recipe: Recipe, slice: Int, point: Vector) -> Bool {
  recipe.tin.depth_at(point) > 0.0 and recipe.cutting.holds(slice, point.spot())
}

test "wherever the bean stops, it comes to lie wholly on that slice" {
  recipe = each(Recipe.all)
  for stop in stops_in(recipe) {
    (slice, rest) = (recipe.cutting.slice_at(stop), resting_place(recipe, stop))
    expect outline(rest, body_reach).all(point => is_on_slice(recipe, slice, point))
  }
}

test "the bean's glow is on no badge, and on no other slice, whether or not that has gone yet" {
  recipe = each(Recipe.all)
  count = recipe.cutting.count
  for stop in stops_in(recipe) {
    (slice, rest) = (recipe.cutting.slice_at(stop), resting_place(recipe, stop))
    outward = bearing(F64(slice), count)
    expect rest.distance_to(outward * recipe.tin.rim_at(outward.angle())) > glow_reach + 0.093
    glow = outline(rest + outward * slide_distance, glow_reach)
    for other in 0..count {
      if other == slice { continue }
      for slid in [Vector {}, bearing(F64(other), count) * slide_distance] {
        expect not glow.any(point => is_on_slice(recipe, other, point - slid))
      }
    }
  }
}

test "a bean that has room stays where it stopped" {
  stop = Vector { x: 0.1, y: -0.5 }.spot()
  expect resting_place(:sponge, stop) == position_of(stop)
}
