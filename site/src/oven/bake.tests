import ../rules/batter { batter_of, cell_of, walled_batter }
import ./skewer { skewered }

pub fn single_cake(recipe: Recipe, seed: Int) -> Bake { Bake(Party.single(recipe), seed) }

test "the bean starts in soft batter, clear of the metal" (recipe: Recipe, seed: Int) {
  bake = single_cake(recipe, seed)
  expect not bake.cake.is_bean_set() and recipe.tin.depth_at(bake.bean()) > 0.1
}

test "a bean that's left alone drifts, and is nudged ahead of the crust for most of the bake" {
  var bake = single_cake(:sponge, each(1, 2, 3))
  start = bake.bean()
  bake.advance(4000, :drift)
  expect bake.bean().distance_to(start) > 0.05
  bake.advance(41_000, :drift)
  expect not bake.cake.is_bean_set()
}

test "a bean that presses into the crust is baked in early, and stays there" {
  var bake = single_cake(:sponge, each(1, 2, 3))
  for _ in 0..200 { bake.advance(100, :along(bake.bean())) }
  expect bake.cake.is_bean_set()
  resting_place = bake.cake.bean
  bake.wriggle(:to(Vector {}))
  bake.advance(40_000, :to(Vector {}))
  expect bake.history.count(happening => happening.event == :baked_in) == 1
  expect bake.cake.bean == resting_place and bake.cake.batter.is_done()
}

test "a wriggle is a dart ahead, and needs a rest before the next" {
  var swimming = single_cake(:sponge, 1), darting = copy swimming, frantic = copy swimming
  darting.wriggle(:along(Vector { x: 1.0 }))
  for _ in 0..5 {
    frantic.wriggle(:along(Vector { x: 1.0 }))
    frantic.advance(100, :along(Vector { x: 1.0 }))
  }

  swimming.advance(500, :along(Vector { x: 1.0 }))
  darting.advance(500, :along(Vector { x: 1.0 }))
  expect darting.bean().x > swimming.bean().x + 0.08
  expect frantic.bean() == darting.bean()
}

// Where the bean stops, how many pearls it has, and how many things have happened to it.
fn zigzag_through(take bake: Bake) -> (Int, Int, Int, Int) {
  for turn in 0..50 {
    steering = Steering.to(toward(2.4 * F64(turn)) * 0.4)
    bake.wriggle(steering)
    bake.advance(1210, steering)
  }

  (bake.cake.bean.x, bake.cake.bean.y, bake.pearls_gathered(), bake.history.size)
}

// These were recorded before the bean could double back.
test "a cake in which the bean doesn't double back plays as it always has" {
  expect Recipe.all.map(recipe => zigzag_through(single_cake(recipe, 7))) == [
    (3584, 3153, 0, 40),
    (-310, 6931, 1, 37),
    (11_997, 16_999, 1, 20),
    (-21_521, -10_010, 0, 24),
    (1997, -9267, 1, 36),
    (-7037, -22_089, 0, 23),
  ]

  night = skewered(:pandoro, 7)
  expect zigzag_through(night) == (-8952, 8650, 0, 32)
}

// A current could help a swimmer as much as a bubble does, so this cake has none.
fn still_bake() -> Bake {
  var bake = single_cake(:sponge, 1)
  bake.currents = Currents(0.0, edit bake.rng)
  bake
}

test "a bubble gives a quicker ride, and a glimpse at the end of it" {
  var swimming = still_bake(), riding = still_bake()
  riding.bubbles.push(Bubble { spot: riding.cake.bean, age: 2.0 })
  course = Steering.along(-riding.bean())
  start = riding.bean()
  swimming.advance(1900, course)
  riding.advance(1900, course)
  expect riding.swimmer.is_riding() and riding.cake.glimpses_seen().is_empty()
  expect riding.bean().distance_to(start) > swimming.bean().distance_to(start) + 0.05
  riding.advance(200, course)
  expect riding.cake.glimpses_seen().size == 1
  expect riding.history.map(happening => happening.event) == [:caught_bubble, :surfaced]
}

test "every cake has bubbles to catch before its last glimpse is due" {
  var bake = single_cake(each(Recipe.all), each(1, 2, 3)), seconds_with_bubbles = 0
  for _ in 0..25 {
    bake.advance(1000, :drift)
    if not bake.bubbles.is_empty() { seconds_with_bubbles += 1 }
  }

  expect seconds_with_bubbles >= 15
}

// The bean swims toward the middle, where a cherry of this age is in its path.
fn swim_at_cherry(age: F64, is_riding: Bool) -> Bake {
  var bake = still_bake()
  bake.fruit.push(Fruit { kind: :cherry, spot: (bake.bean() * 0.65).spot(), age })
  if is_riding { bake.swimmer.catch_bubble() }
  bake.advance(700, :to(Vector {}))
  bake
}

test "fruit dazes the bean, unless it's above or below, or the bean is in a bubble" {
  expect swim_at_cherry(3.0, false).swimmer.is_dazed()
  expect not swim_at_cherry(0.0, false).swimmer.is_dazed()
  expect not swim_at_cherry(12.0, false).swimmer.is_dazed()
  expect not swim_at_cherry(3.0, true).swimmer.is_dazed()
}

test "a bean that's surrounded by fruit still gets to swim for half the time" {
  var bake = still_bake(), steps_dazed = 0
  for _ in 0..100 {
    bake.fruit = [Fruit { kind: :orange, spot: (bake.bean() * 1.1).spot(), age: 3.0 }]
    bake.advance(100, :to(Vector {}))
    if bake.swimmer.is_dazed() { steps_dazed += 1 }
  }

  expect 20 < steps_dazed < 50
}

test "fruit that the crust catches stays there" {
  var bake = single_cake(:fruitcake, 1)
  bake.advance(30_000, :drift)
  caught = bake.fruit.filter(piece => bake.cake.batter.is_set(piece.spot))
  bake.advance(30_000, :drift)
  expect caught.size > 3 and caught.all(piece => bake.fruit.has(piece))
}

test "a pearl is gathered once, and only from soft batter" {
  var bake = still_bake()
  expect bake.pearls.size == 5
    and bake.pearls.all(pearl => not bake.cake.batter.is_set(pearl.spot()))
  bake.pearls[0] = bake.bean() * 0.7
  bake.pearls[1] = Vector { y: -1.01 }
  bake.advance(2000, :to(Vector {}))
  expect bake.pearls_gathered() == 1

  // The bean is put right beside the pearl that's past the edge of the batter.
  bake.cake = Cake(bake.cake.plan, bake.cake.batter, Vector { y: -0.95 }.spot())
  bake.advance(20, :drift)
  expect not bake.cake.is_bean_set() and bake.pearls_gathered() == 1
}

test "doubling back leads to where the bean was three seconds before, however long the frames are" {
  (frame, time) = (each(4, 17, 250), each(1000, 8000))
  var bake = single_cake(:sponge, each(1, 2)), seen: List<Vector> = [bake.bean()]
  while bake.cake.batter.now < time {
    bake.advance(frame, :to(toward(F64(bake.cake.batter.now) / 900.0) * 0.3))
    seen.push(bake.bean())
  }

  // That moment is either the end of a frame, or within one.
  then = max(0, bake.cake.batter.now - 3000)
  bake.double_back()
  expect bake.bean() == seen[then.ceil_div(frame)]
}

test "doubling back moves only the bean, and picks up nothing on the way" {
  var bake = still_bake()
  start = bake.bean()
  bake.pearls[0] = start * 0.7
  bake.advance(2900, :to(-start))
  expect bake.pearls_gathered() == 1
  bake.pearls[0] = start * 0.4
  bake.bubbles.push(Bubble { spot: (start * 0.4).spot(), age: 2.0 })
  bake.fruit.push(Fruit { kind: :cherry, spot: (start * 0.4).spot(), age: 3.0 })
  before = copy bake
  bake.double_back()
  expect bake.bean() == start and bake.swimmer.velocity == Vector {}
  expect bake.cake.batter.now == 2900 and bake.pearls == before.pearls
  expect bake.bubbles == before.bubbles and bake.fruit == before.fruit
  expect bake.history[before.history.size..]
    == [Happening { event: :doubled_back, position: start, time: 2900 }]
}

test "doubling back pops a bubble that the bean is riding, and that gives no glimpse" {
  var bake = still_bake()
  bake.bubbles.push(Bubble { spot: bake.cake.bean, age: 2.0 })
  bake.advance(1000, :to(Vector {}))
  expect bake.swimmer.is_riding()
  popped_at = bake.bean()
  bake.double_back()
  expect not bake.swimmer.is_riding() and bake.history[1].position == popped_at
  bake.advance(8999, :to(Vector {}))
  expect bake.history.map(happening => happening.event)[..3]
    == [:caught_bubble, :lost_bubble, :doubled_back]
  expect bake.cake.glimpses_seen().is_empty() and bake.cake.glimpse_due_at(0) == 10_000
}

test "doubling back ends a daze, so the bean can swim and wriggle at once" {
  var bake = swim_at_cherry(3.0, false)
  expect bake.swimmer.is_dazed()
  bake.double_back()
  start = bake.bean()
  expect not bake.swimmer.is_dazed() and start == still_bake().bean()
  bake.advance(300, :along(start))
  expect bake.bean().length() > start.length() + 0.015
  bake.wriggle(:along(start))
  expect bake.history.last()?.event == :wriggled
}

test "a second double back leaves the bean its speed, its bubble and its daze" {
  var bake = still_bake()
  bake.double_back()
  bake.advance(1000, :to(Vector {}))
  bake.swimmer.bounce(Vector { x: 1.0 })
  bake.swimmer.catch_bubble()
  before = copy bake
  bake.double_back()
  expect bake.bean() == before.bean() and bake.swimmer == before.swimmer
  expect bake.history == before.history
}

type Push = swim | wriggle | ride | rebound

test "nothing that pushes the bean gets it through a wall, early or late in the baking" {
  (push, start) = (each(Push.all), each(1000, 5000))
  var bake = still_bake()
  bake.cake = Cake(bake.cake.plan, walled_batter(), Spot { x: -2000 })
  bake.cake.bake(u32(start))
  var furthest = bake.cake.bean.x
  for _ in 0..150 {
    match push {
      :swim => {}
      :wriggle => bake.wriggle(:along(Vector { x: 1.0 }))
      :ride => bake.swimmer.catch_bubble()
      :rebound => bake.swimmer.bounce(Vector { x: 1.0 })
    }

    bake.advance(20, :along(Vector { x: 1.0 }))
    furthest = max(furthest, bake.cake.bean.x)
  }

  // The wall begins at 1000, and the bean has to have come up against it.
  expect 500 < furthest < 1000
}

test "a pearl isn't gathered through a wall" {
  var bake = still_bake()
  bake.cake = Cake(bake.cake.plan, walled_batter(), Spot { x: 500 })
  bake.cake.bake(1000)
  bake.pearls = [position_of(Spot { x: 3000 })]
  bake.advance(20, :drift)
  expect bake.pearls.size == 1
}

// Each is one cell thick, and runs through the middle of the cake.
table Wall | across: Int | down: Int {
  upright  | 1           | 0
  level    | 0           | 1
  rising   | 1           | 1
  falling  | 1           | -1
}

// It's 0 for a cell that's in the wall, and otherwise 1 or -1.
fn Wall.side_of(self, column: Int, row: Int) -> Int {
  (@across * (column - 64) + @down * (row - 64)).sign()
}

type Thing = pearl | bubble | fruit

// Any two spots that are made of these are close enough to touch.
type Nearby = Int where -1300 <= it <= 1300

test "the bean touches whatever is close to it, unless there's set batter between" (
  wall: Wall,
  bean: (Nearby, Nearby),
  other: (Nearby, Nearby),
) {
  set_time_limit(2m)
  (from, to) =
    (Spot { x: 500 + bean.0, y: 500 + bean.1 }, Spot { x: 500 + other.0, y: 500 + other.1 })
  batter = batter_of((column, row) => if wall.side_of(column, row) == 0 { 0 } else { 9000 })
  side = wall.side_of(cell_of(from.x), cell_of(from.y))
  is_together = side != 0 and side == wall.side_of(cell_of(to.x), cell_of(to.y))
  var empty = still_bake()
  empty.cake = Cake(empty.cake.plan, batter, from)
  empty.pearls = []
  for thing in Thing.all {
    var bake = copy empty
    match thing {
      :pearl => bake.pearls.push(position_of(to))
      :bubble => bake.bubbles.push(Bubble { spot: to, age: 2.0 })
      :fruit => bake.fruit.push(Fruit { kind: :raisin, spot: to, age: 3.0 })
    }

    bake.advance(1, :drift)
    expect bake.history.size == (if is_together { 1 } else { 0 })
  }
}

// The same cake, with its bean put down somewhere else.
pub fn with_bean_at(take bake: Bake, point: Vector) -> Bake {
  bake.cake = Cake(bake.cake.plan, bake.cake.batter, point.spot())
  bake
}

pub fn baked_with_bean_at(bake: Bake, point: Vector) -> Bake {
  var baked = with_bean_at(bake, point)
  baked.cake.bake(60_000)
  baked
}

pub fn with_bubble_ride(take bake: Bake) -> Bake {
  bake.swimmer.catch_bubble()
  bake
}
