// Paints the holiday's end: the whole family round the table, and the bean on the empty platter.
import browser
import math { pi }
import ../oven/vector { Vector, ease, toward }
import ../rules/family { Guest }
import ../rules/holiday { Holiday }
import ./bean { paint_bean }
import ./dining_table {
  paint_cloth, paint_confetti, paint_crown, paint_platter, face_radius, seat_distance,
}
import ./faces { paint_face }
import ./shapes { Pen, at, disc }
import ./wedges { slice_angle }

// The crowns are handed round one after another.
const seconds_between_crowns = 0.25

pub fn paint_finale(pen: Pen, holiday: Holiday, seconds: F64) {
  paint_cloth(pen)
  paint_platter(pen)
  if holiday.is_won() {
    paint_triumph(pen, seconds)
  } else {
    at(pen, Vector {}, angle: 1.2, scale: 0.012, () => paint_bean(pen, :snug))
  }

  for place, guest in Guest.all {
    (seat, is_crowned) = (seat_of(place), holiday.is_crowned(guest))
    paint_face(
      pen,
      guest,
      if is_crowned { :delighted } else { :wistful },
      seat,
      face_radius,
      "#fff7e6",
    )
    if is_crowned {
      paint_crown(pen, seat, seconds - seconds_between_crowns * F64(place))
    }
  }

  if not holiday.is_won() { return }
  for place in 0..Guest.all.size {
    since = seconds - 3.0 * seconds_between_crowns * F64(place)
    if since > 0.0 {
      at(
        pen,
        Vector {},
        angle: slice_angle(:eighths, place),
        () => paint_confetti(pen, seat_of(0), since),
      )
    }
  }
}

fn seat_of(place: Int) -> Vector { toward(slice_angle(:eighths, place)) * seat_distance }

// The bean dances in a sunburst, and gets a crown of its own.
fn paint_triumph(pen: Pen, seconds: F64) {
  swell = ease(seconds)
  disc(pen, Vector {}, 0.69 * swell, "#ffe79c")
  rays = Path2D()
  for ray in 0..12 {
    from = 0.15 * seconds + pi * F64(ray) / 6.0
    rays.move_to(0, 0)
    rays.arc(0, 0, 0.69 * swell, from, from + pi / 12.0)
  }

  pen.fill_style = "#ffcf33"
  pen.fill(rays)
  hop = Vector { y: 0.08 - 0.05 * (4.0 * seconds).sin().abs() }
  at(pen, hop, angle: 0.2 * (4.0 * seconds).cos(), () => {
    at(pen, Vector {}, scale: 0.02, () => paint_bean(pen, :awake))
    at(pen, Vector {}, scale: 1.8, () => paint_crown(pen, Vector { y: -0.07 }, seconds - 2.0))
  })
}
