import ./batter { Patch, batter_of, walled_batter }

fn sample_cake(bean: Spot) -> Cake {
  plan = Plan {
    cutting: :quarters,
    line: [:nana, :pip, :papa, :mama],
    direction: :counterclockwise,
    turns: [1],
  }

  Cake(plan, walled_batter(), bean)
}

test "the glimpses come one at a time, and the last comes halfway through" {
  var cake = sample_cake(Spot {})
  cake.bake(1499)
  expect cake.glimpses_seen() == []
  cake.bake(1)
  expect cake.glimpses_seen() == [:line([:nana, :pip, :papa, :mama])]
  cake.bake(2999)
  expect cake.glimpses_seen()[1..] == [:knife(:counterclockwise)]
  cake.bake(1)
  expect cake.glimpses_seen()[2..] == [:turn(1)]
}

test "a peek shows the next glimpse now, and hurries the others" {
  var cake = sample_cake(Spot {})
  cake.peek()
  expect cake.glimpses_seen().size == 1
  cake.bake(1500)
  expect cake.glimpses_seen().size == 2
  for _ in 0..5 { cake.peek() }
  expect cake.glimpses_seen().size == 3
}

test "the cake is served only when it's done, with the bean where it stopped" {
  // The bean is in the right-hand slice. A quarter turn takes that to the bottom.
  var cake = sample_cake(Spot { x: 20_000 })
  cake.bake(8999)
  expect cake.serve() is none
  cake.bake(1)
  expect cake.serve() == [
    Serving { guest: :nana, slice: 3, has_bean: false },
    Serving { guest: :pip, slice: 2, has_bean: false },
    Serving { guest: :papa, slice: 1, has_bean: true },
    Serving { guest: :mama, slice: 0, has_bean: false },
  ]
}

type Event = bake(u8) | move(Stride, Stride) | peek | double_back

test "once the bean is set, nothing shifts it" (events: List<Event>) {
  var cake = sample_cake(Spot { x: 1500 })
  cake.bake(1000)
  for event in events {
    match event {
      :bake(milliseconds) => cake.bake(milliseconds)
      :move(dx, dy) => cake.move_bean(dx, dy)
      :peek => cake.peek()
      :double_back => expect not cake.double_back()
    }

    expect cake.is_bean_set() and cake.bean == Spot { x: 1500 }
  }
}

// Each step moves the bean, and then bakes for a tenth of a second.
fn swim(edit cake: Cake, steps: Int, dx: Stride, dy: Stride) {
  for _ in 0..steps {
    cake.move_bean(dx, dy)
    cake.bake(100)
  }
}

test "the bean doubles back by three seconds, or to where it started, and only once" {
  (steps, y) = each((0, 0), (10, 0), (30, 0), (31, 100), (80, 5000))
  var cake = sample_cake(Spot {})
  swim(edit cake, steps, 0, 100)
  expect cake.place_back() == Spot { y } and cake.double_back() and cake.bean == Spot { y }
  swim(edit cake, 5, 0, 100)
  expect cake.place_back() is none and not cake.double_back() and cake.bean == Spot { y: y + 500 }
}

test "the bean can't double back into a wall or across it, and can once its past is clear of that" {
  var cake = sample_cake(Spot {})
  swim(edit cake, 9, 500, 0)
  expect cake.place_back() == Spot {}

  // The wall sets behind the bean, which was in it from 200 to 300 milliseconds.
  for _ in 9..33 {
    cake.bake(100)
    expect cake.place_back() is none and not cake.double_back() and cake.bean == Spot { x: 4500 }
  }

  cake.bake(100)
  expect cake.double_back() and cake.bean == Spot { x: 2000 }
}

test "the bean doubles back round a patch that has set on its path, but not into it" {
  patch = Patch { center: Spot {}, sets_at: 3000 }
  batter = batter_of(patch: patch, (_, _) => 9000)
  var cake = Cake(sample_cake(Spot {}).plan, batter, Spot { x: -15_000 })
  swim(edit cake, 30, 1000, 0)
  expect cake.batter.is_set(Spot {}) and cake.place_back() == Spot { x: -15_000 }
  cake.bake(1500)
  expect not cake.is_bean_set() and cake.place_back() is none
}

test "a bean that has just been caught can't double back, though its old place is soft" {
  var cake = sample_cake(Spot {})
  swim(edit cake, 3, 500, 0)
  cake.bake(699)
  expect cake.place_back() == Spot {}
  cake.bake(1)
  expect not cake.double_back() and cake.bean == Spot { x: 1500 }
}
