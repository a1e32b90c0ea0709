// Paints a ring of splashes wherever something has just happened to the bean.
import browser
import math { tau }
import ../oven/bake { Bake, Event }
import ../oven/vector { Vector, toward }
import ./shapes { Pen, at, circle, disc, stroke }

const ripple_milliseconds = 600

table color_of(event: Event) -> Str {
  :wriggled                                   => "#e8a23c"
  :caught_bubble or :surfaced or :lost_bubble => "#4f9fc4"
  :bumped                                     => "#d2203a"
  :gathered                                   => "#ef6fb0"
  :baked_in                                   => "#fff6e0"
  :doubled_back                               => "#7a4fc4"
}

pub fn paint_ripples(pen: Pen, bake: Bake) {
  // The oven's clock has stopped, so a last ripple would never fade.
  if bake.cake.batter.is_done() { return }
  for happening in bake.history {
    age = F64(bake.cake.batter.now - happening.time) / F64(ripple_milliseconds)
    if age >= 1.0 { continue }
    radius = 0.05 + 0.09 * age.sqrt()
    color = color_of(happening.event)
    at(pen, happening.position, () => {
      pen.global_alpha = 1.0 - age
      stroke(pen, circle(Vector {}, radius), color, 0.008)
      for drop in 0..9 {
        disc(pen, toward(tau * F64(drop) / 9.0) * (1.3 * radius), 0.008, color)
      }
    })
  }
}
