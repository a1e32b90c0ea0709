// Where the bean lies on its slice, once it has been found and has sat up.
import ../oven/recipes { Recipe }
import ../oven/vector { Vector, position_of }
import ../rules/spot { Spot }
import ./bean { bean_scale }

pub const resting_scale = 2.8 * bean_scale

// How far these reach from the bean's center, however it sways.
pub const body_reach = 17.0 * resting_scale
pub const glow_reach = 24.0 * resting_scale

pub fn resting_place(recipe: Recipe, stop: Spot) -> Vector { position_of(stop) }
