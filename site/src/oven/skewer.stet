// Nana tests a cake with her skewer, which sets a patch of it early.
import math { tau }
import random { Rng }
import ../rules/batter { Patch, patch_radius }
import ../rules/spot { cake_radius }
import ./vector { Vector, position_of, toward }

// In radii of the cake.
pub const patch_reach = F64(patch_radius) / F64(cake_radius)

// The skewer takes this many milliseconds to go in, and as many to come out.
pub const skewer_stroke = 700

// The middle is always a bean's radius inside the patch, so it's no place to wait.
pub fn random_patch(seconds: Int, edit rng: Rng) -> Patch {
  center = toward(rng.float() * tau) * (0.03 + 0.07 * rng.float())
  Patch { center: center.spot(), sets_at: rng.between(300 * seconds, 400 * seconds) }
}

// It's negative inside the patch.
pub fn distance_from(patch: Patch, point: Vector) -> F64 {
  point.distance_to(position_of(patch.center)) - patch_reach
}
