// The rules measure the cake in whole numbers, so that no rounding can decide a close call.

// The distance from the middle of the cake to the widest part of the tin.
pub const cake_radius = 60_000

// The rules cover a square that reaches this far from the middle, a little past the tin.
pub const reach = 64_000

pub type Coordinate = Int where -reach <= it < reach

// A place in the cake, seen from above. The middle is (0, 0), and y points down the screen.
pub data Spot { x: Coordinate = 0, y: Coordinate = 0 }
