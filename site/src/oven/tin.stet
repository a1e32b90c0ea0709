// The shapes of the tins.
import math { tau }
import ./vector { Vector, toward }

// A tin may have a scalloped rim, a chimney in the middle, and baking nails that stand in the
// batter. All of that is metal, and carries the heat in.
pub table Tin | lobes: Int | lobe_depth: F64 | chimney: F64 | nails: Int {
  round       | 0          | 0.0             | 0.0          | 0
  fluted      | 15         | 0.07            | 0.0          | 0
  nailed      | 0          | 0.0             | 0.0          | 3
  ring        | 0          | 0.0             | 0.2          | 0
  flower      | 8          | 0.2             | 0.0          | 0
  crown       | 16         | 0.06            | 0.13         | 0
}

pub data Post { center: Vector, radius: F64 }

// How far the rim is from the middle, in this direction.
pub fn Tin.rim_at(self, angle: F64) -> F64 {
  1.0 - @lobe_depth * (1.0 - (F64(@lobes) * angle / 2.0).cos().abs())
}

// The metal that stands clear of the rim.
pub fn Tin.posts(self) -> List<Post> {
  var posts = List.filled_by(@nails, nail => {
    Post { center: toward(tau * (F64(nail) + 0.25) / F64(@nails)) * 0.52, radius: 0.05 }
  })

  if @chimney > 0.0 { posts.push(Post { center: Vector {}, radius: @chimney }) }
  posts
}

// About how far a point is from the nearest metal. It's negative where there's no batter.
pub fn Tin.depth_at(self, point: Vector) -> F64 {
  var depth = @rim_at(point.angle()) - point.length()
  for post in @posts() {
    depth = min(depth, point.distance_to(post.center) - post.radius)
  }

  depth
}
