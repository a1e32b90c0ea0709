// Where the bean lies on its slice, once it has been found and has sat up.
import ../oven/recipes { Recipe }
import ../oven/vector { Vector, position_of, toward }
import ../rules/spot { Spot, cake_radius }
import ./bean { bean_scale }
import ./wedges { slice_angle }

pub const resting_scale = 2.8 * bean_scale

// How far these reach from the bean's center, however it sways.
pub const body_reach = 17.0 * resting_scale
pub const glow_reach = 24.0 * resting_scale

// A slice's badge is on its rim, and has a radius of a little less than this.
const badge_reach = 0.1

// Every slice of every cake has room for the bean this far out from its tip.
const roomy_distance = 0.55

// The bean scoots toward the broad part of its slice, and goes no farther than it has to.
pub fn resting_place(recipe: Recipe, stop: Spot) -> Vector {
  outward = toward(slice_angle(recipe.cutting, recipe.cutting.slice_at(stop)))
  (from, to) = (position_of(stop), outward * roomy_distance)
  badge = outward * recipe.tin.rim_at(outward.angle())
  for percent in 0..100 {
    point = from + (to - from) * (F64(percent) / 100.0)
    if has_room(recipe, point) and point.distance_to(badge) >= glow_reach + badge_reach {
      return point
    }
  }

  to
}

// Whether the bean's body would be clear of the cuts, the rim's deepest scallop, and any holes.
fn has_room(recipe: Recipe, point: Vector) -> Bool {
  room = body_reach + 0.01  // A little cake shows all round it.
  F64(recipe.cutting.clearance(point.spot())) >= room * F64(cake_radius)
    and point.length() + room <= 1.0 - recipe.tin.lobe_depth
    and recipe.tin.posts().all(post => point.distance_to(post.center) >= post.radius + room)
}
