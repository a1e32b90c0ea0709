// Reads the pictures as a player would, without the game's drawing code.
import math { tau }
import test_tabs { BrowserTab, TestColor, css, wait }
import ../oven/vector { Vector, toward }
import ./reading_words { emblems }

pub const canvas = css("canvas")

// Enlarges the picture until its fine lines can be read, which makes each frame slow.
pub fn look_closely(tab: BrowserTab) {
  tab.resize(1280, 800, pixel_ratio: 1.5)
  wait(500ms)
}

// The direction from the middle that's this many slices clockwise of the top.
pub fn bearing(position: F64, slices: Int) -> Vector { toward(tau * position / F64(slices)) }

// The canvas is 2.4 radii wide.
pub fn pixel_at(tab: BrowserTab, point: Vector) -> Vector {
  (point / 2.4 + Vector { x: 0.5, y: 0.5 }) * tab.bounding_box(canvas).width
}

pub fn color_at(tab: BrowserTab, point: Vector) -> TestColor {
  pixel = pixel_at(tab, point)
  tab.color_at(canvas, pixel.x, pixel.y)
}

pub fn colors_at(tab: BrowserTab, points: [Vector]) -> List<TestColor> {
  width = tab.bounding_box(canvas).width
  points.map(
    point => tab.color_at(canvas, (point.x / 2.4 + 0.5) * width, (point.y / 2.4 + 0.5) * width)
  )
}

pub fn is_green(color: TestColor) -> Bool { color.g > color.r + 20 and color.g > color.b + 20 }

pub fn shows_bean_at(tab: BrowserTab, point: Vector) -> Bool { is_green(color_at(tab, point)) }

// Star, Moon, Heart, Bell, Tree, Fish, Diamond and Clover. A badge's radius is seven dots. A + is
// on the emblem's edge, and may go either way.
const sketches = """
  ....#....  ..+##....  .........  ...##++..  ...+#+...  .........  ...+#+...  ..++#+...
  ...+#+...  .+##+....  .##+.+#+.  ..####+..  ...###...  .........  ...###...  ..+###+..
  ..++#++..  +###.....  +#######+  ..#####+.  ..+###+..  .+###+..#  ..+###+..  ..+###+..
  +#######+  ####.....  +#######+  .+#####+.  ...###...  +########  .+#####+.  .++###++.
  .+#####+.  ####+....  +#######.  .######+.  ..#####..  #########  .#######.  +#######+
  ..#####..  #####+...  .######+.  .#######.  .+#####+.  +######+#  .+#####+.  #########
  ..#####..  +######++  .+#####+.  +#######+  .#######.  .+###++.+  ..+###+..  +#######+
  ..#+.+#..  .+#####+.  ..+###+..  ...+#+...  .+++#+++.  ..+++....  ...###...  .++.#+++.
  ..+...+..  ..+###+..  ...+#+...  ...++....  ....#....  .........  ...+#+...  ...+#+...
  """

// `tilt` is how far the badge is turned clockwise. Returns "nothing" unless one sketch fits best.
pub fn read_badge(tab: BrowserTab, center: Vector, radius: F64, tilt: F64 = 0.0) -> Str {
  up = toward(tilt) * (radius / 7.0)
  right = Vector { x: -up.y, y: up.x }
  colors = colors_at(tab, List.filled_by(81, dot => {
    center + right * F64(dot % 9 - 4) + up * F64(4 - dot / 9)
  }))

  // No emblem reaches the corner, so that has the badge's own color.
  seen = colors.map(color => if (color.r - colors[0].r).abs() > 80 { u8('#') } else { '.' })
  rows = sketches.lines()
  misses = List.filled_by(emblems.size, index => {
    sketch = rows.map(row => Text(row[11 * index..11 * index + 9])).join("")
    List.filled_by(81, dot => dot).count(dot => sketch[dot] != '+' and sketch[dot] != seen[dot])
  })

  // Rounding to whole pixels can spoil a dot or two.
  fewest = misses.min() else panic("there are sketches")
  if fewest > 2 or misses.count(count => count == fewest) > 1 { return "nothing" }
  emblems[misses.find(fewest) else panic("one has the fewest")]
}

// The middle of the green that's within `reach` of a point, looking at dots `spacing` apart.
pub fn find_bean(tab: BrowserTab, near: Vector, reach: F64, spacing: F64) -> Vector {
  steps = (reach / spacing).to_int_clamped()
  var dots = List<Vector>()
  for row in -steps..=steps {
    for column in -steps..=steps {
      offset = Vector { x: F64(column), y: F64(row) } * spacing
      if offset.length() <= reach { dots.push(near + offset) }
    }
  }

  var total = Vector {}, count = 0
  for index, color in colors_at(tab, dots) {
    if not is_green(color) { continue }
    total += dots[index]
    count += 1
  }

  if count == 0 { panic("no bean is showing") }
  total / F64(count)
}

// Everyone wears a shirt of their own color.
table wearer(shirt: Str) -> Str {
  "#2f7fc1" => "Pip"
  "#8b5aa8" => "Nana"
  "#55703f" => "Grandpa"
  "#c73f45" => "Mama"
  "#2c6f73" => "Papa"
  "#e59a1f" => "Aunt Odile"
  "#44568f" => "Uncle Bruno"
  "#3d3a44" => "Juno"
  _         => "nobody"
}

// Whose face is in the element that a selector picks.
pub fn face_in(tab: BrowserTab, selector: Str) -> Text {
  wearer(tab.attribute(css("{selector} .face path[d^='M-30 37']"), "fill") else "")
}

// Whose face is painted in this circle.
pub fn face_at(tab: BrowserTab, center: Vector, radius: F64) -> Text {
  shirt = color_at(tab, center + Vector { y: 0.85 * radius })
  wearer("#{shirt.r.hex(2)}{shirt.g.hex(2)}{shirt.b.hex(2)}")
}

pub const platter = TestColor { r: 207, g: 223, b: 234, a: 255 }

pub fn shows_crown_on(tab: BrowserTab, seat: Vector) -> Bool {
  color_at(tab, seat + Vector { x: -0.02, y: -0.125 })
    == TestColor { r: 255, g: 207, b: 51, a: 255 }
}

// Whether the face in this circle is "delighted", "hopeful" or "wistful", going by its mouth.
pub fn expression_at(tab: BrowserTab, center: Vector, radius: F64) -> Str {
  // The bottom of a laugh, the corner of a smile, and the middle of a mouth that's shut.
  points = [Vector { y: 20.0 }, Vector { x: 5.7, y: 15.1 }, Vector { y: 17.0 }]
  colors = colors_at(tab, points.map(point => center + point * (radius / 48.0)))
  match colors.map(color => color.g < 80) {
    [true, true, true] => "delighted"
    [false, true, true] => "hopeful"
    [false, false, true] => "wistful"
    else => "nothing"
  }
}

// The digits from 1 to 8, each stretched to fill its box, since fonts differ.
const digit_sketches = """
  .##..  .###.  .###.  ..##.  #####  .###.  #####  .###.
  #.#..  ##.##  #..##  ..##.  ##...  ##.##  ...##  ##.##
  ..#..  ...##  ...##  .#.#.  ####.  #....  ...#.  ##.##
  ..#..  ..##.  ..##.  .#.#.  ##.##  #####  ..#..  .###.
  ..#..  .##..  ...##  #..#.  ...##  #...#  ..#..  #...#
  ..#..  ##...  ##.##  #####  ##.##  ##.##  .##..  #...#
  #####  #####  .###.  ...#.  ####.  .###.  .##..  .###.
  """

fn is_pale(color: TestColor) -> Bool { color.g > 140 }

// The pale digit on the dark disc at a seat's lower right, or 0 if there's none.
pub fn seat_number(tab: BrowserTab, seat: Vector) -> Int {
  dots = List.filled_by(13 * 17, dot => {
    seat
      + Vector { x: 0.105, y: 0.095 }
      + Vector { x: F64(dot % 13 - 6), y: F64(dot / 13 - 8) } * 0.0032
  })

  var xs = List<F64>(), ys = List<F64>()
  for index, color in colors_at(tab, dots) {
    if not is_pale(color) { continue }
    xs.push(dots[index].x)
    ys.push(dots[index].y)
  }

  ([left, .., right], [top, .., bottom]) = (xs.sorted(), ys.sorted()) else return 0
  colors = colors_at(tab, List.filled_by(35, dot => Vector {
    x: left + (right - left) * (F64(dot % 5) + 0.4) / 4.8,
    y: top + (bottom - top) * (F64(dot / 5) + 0.4) / 6.8,
  }))

  rows = digit_sketches.lines()
  misses = List.filled_by(8, index => {
    sketch = rows.map(row => Text(row[7 * index..7 * index + 5])).join("")
    List.filled_by(35, dot => dot).count(dot => (sketch[dot] == '#') != is_pale(colors[dot]))
  })

  fewest = misses.min() else panic("there are sketches")
  if fewest > 8 or misses.count(count => count == fewest) > 1 { return 0 }
  1 + (misses.find(fewest) else panic("one has the fewest"))
}
