// Reads the pictures as a player would, without the game's drawing code.
import test_tabs { BrowserTab, css }
import ./helpers { colors_at, emblems, is_green }
import ./oven/vector { Vector, toward }

// Star, Moon, Heart, Bell, Tree, Fish, Diamond and Clover. A badge's radius is seven dots.
const sketches = """
  ....#....  ...##....  .........  ...###...  ....#....  .........  ....#....  ...###...
  ....#....  .####....  .###.###.  ..#####..  ...###...  .........  ...###...  ..#####..
  ...###...  .###.....  #########  ..#####..  ..#####..  .####...#  ..#####..  ..#####..
  #########  ####.....  #########  ..#####..  ...###...  #########  .#######.  .#######.
  .#######.  #####....  .#######.  .#######.  ..#####..  #########  .#######.  #########
  ..#####..  ######...  .#######.  .#######.  ..#####..  #########  .#######.  #########
  ..#####..  .########  ..#####..  .#######.  .#######.  .#####..#  ..#####..  #########
  ..#...#..  ..######.  ...###...  ...###...  ....#....  .........  ...###...  ....#....
  .........  ...###...  ....#....  ....#....  ....#....  .........  ....#....  ...###...
  """

// `tilt` is how far the badge is turned clockwise. Returns "nothing" if no sketch is close.
pub fn read_badge(tab: BrowserTab, center: Vector, radius: F64, tilt: F64 = 0.0) -> Str {
  up = toward(tilt) * (radius / 7.0)
  right = Vector { x: -up.y, y: up.x }
  colors = colors_at(tab, List.filled_by(81, dot => {
    center + right * F64(dot % 9 - 4) + up * F64(4 - dot / 9)
  }))

  // No emblem reaches the corner, so that has the badge's own color.
  is_inked = colors.map(color => (color.r - colors[0].r).abs() > 80)
  rows = sketches.lines()
  misses = List.filled_by(emblems.size, emblem => {
    List.filled_by(81, dot => (rows[dot / 9][11 * emblem + dot % 9] == '#') != is_inked[dot]).count(is_miss => is_miss)
  })

  fewest = misses.min() else panic("there are sketches")
  if fewest > 9 { return "nothing" }
  emblems[misses.find(fewest) else panic("one has the fewest")]
}

// The middle of the green that's within `reach` of a point, looking at dots `spacing` apart.
pub fn find_bean(tab: BrowserTab, near: Vector, reach: F64, spacing: F64) -> Vector {
  steps = (reach / spacing).to_int_clamped()
  var dots = List<Vector>()
  for row in -steps..=steps {
    for column in -steps..=steps {
      offset = Vector { x: F64(column), y: F64(row) } * spacing
      if offset.length() <= reach { dots.push(near + offset) }
    }
  }

  var total = Vector {}, count = 0
  for index, color in colors_at(tab, dots) {
    if not is_green(color) { continue }
    total += dots[index]
    count += 1
  }

  if count == 0 { panic("no bean is showing") }
  total / F64(count)
}

// Everyone wears a shirt of their own color.
table wearer(shirt: Str) -> Str {
  "#2f7fc1" => "Pip"
  "#8b5aa8" => "Nana"
  "#55703f" => "Grandpa"
  "#c73f45" => "Mama"
  "#2c6f73" => "Papa"
  "#e59a1f" => "Aunt Odile"
  "#44568f" => "Uncle Bruno"
  "#3d3a44" => "Juno"
  _ => "nobody"
}

// Whose face is in the element that a selector picks.
pub fn face_in(tab: BrowserTab, selector: Str) -> Text {
  wearer(tab.attribute(css("{selector} .face path[d^='M-30 37']"), "fill") else "")
}
