// Paints Nana's skewer, and the patch that it sets.
import browser
import math { pi, tau }
import ../oven/skewer { patch_reach, skewer_stroke }
import ../oven/vector { ease, position_of, toward }
import ../rules/batter { Batter, Patch, patch_warning }
import ./shapes { Pen, at, circle, fill, stroke }

pub fn patch_area(patch: Patch) -> Path2D { circle(position_of(patch.center), patch_reach) }

// The rim is wide enough to cover every cell that lies partly in the circle. A white ring runs
// down it as the seconds go.
pub fn paint_mark(pen: Pen, batter: Batter) {
  patch = batter.marked_patch() else return
  center = position_of(patch.center)
  left = F64(patch.sets_at - batter.now) / F64(patch_warning)
  fill(pen, patch_area(patch), "#e0262659")
  stroke(pen, patch_area(patch), "#c4161c", 0.026)
  countdown = Path2D()
  countdown.arc(center.x, center.y, patch_reach, -pi / 2.0, tau * left - pi / 2.0)
  stroke(pen, countdown, "#fff", 0.008)
  at(pen, center, scale: 0.01, () => stroke(pen, Path2D("M-4-4L4 4M4-4L-4 4"), "#c4161c", 1.4))
}

// The skewer slants in from the oven door, and its tip is in the batter just as the patch sets.
pub fn paint_skewer(pen: Pen, batter: Batter) {
  patch = batter.patch else return
  apart = F64((batter.now - patch.sets_at).abs()) / F64(skewer_stroke)
  if apart >= 1.0 { return }
  height = ease(1.4 * apart - 0.4)
  angle = tau / 9.0
  tip = position_of(patch.center) + toward(angle) * (0.4 * height)
  at(pen, tip, angle: angle, scale: 0.01, () => {
    pen.global_alpha = min(1.0, 3.0 * (1.0 - height))
    stroke(pen, Path2D("M0 0L8-62"), "#0002", 2.0)
    stroke(pen, Path2D("M0 0V-64m0 0a4.5 4.5 0 1 0-.01 0"), "#39465a", 2.6)
    stroke(pen, Path2D("M0 0V-64m0 0a4.5 4.5 0 1 0-.01 0"), "#e6edf2", 1.3)
  })
}
