import ./batter { walled_batter }

fn sample_cake(bean: Spot) -> Cake {
  plan = Plan {
    cutting: :quarters,
    line: [:nana, :pip, :papa, :mama],
    direction: :counterclockwise,
    turns: [1],
  }

  Cake(plan, walled_batter(), bean)
}

test "the glimpses come one at a time, and the last comes halfway through" {
  var cake = sample_cake(Spot {})
  cake.bake(1499)
  expect cake.glimpses_seen() == []
  cake.bake(1)
  expect cake.glimpses_seen() == [:line([:nana, :pip, :papa, :mama])]
  cake.bake(2999)
  expect cake.glimpses_seen()[1..] == [:knife(:counterclockwise)]
  cake.bake(1)
  expect cake.glimpses_seen()[2..] == [:turn(1)]
}

test "a peek shows the next glimpse now, and hurries the others" {
  var cake = sample_cake(Spot {})
  cake.peek()
  expect cake.glimpses_seen().size == 1
  cake.bake(1500)
  expect cake.glimpses_seen().size == 2
  for _ in 0..5 { cake.peek() }
  expect cake.glimpses_seen().size == 3
}

test "the cake is served only when it's done, with the bean where it stopped" {
  // The bean is in the right-hand slice. A quarter turn takes that to the bottom.
  var cake = sample_cake(Spot { x: 20_000 })
  cake.bake(8999)
  expect cake.serve() is none
  cake.bake(1)
  expect cake.serve() == [
    Serving { guest: :nana, slice: 3, has_bean: false },
    Serving { guest: :pip, slice: 2, has_bean: false },
    Serving { guest: :papa, slice: 1, has_bean: true },
    Serving { guest: :mama, slice: 0, has_bean: false },
  ]
}

type Event = bake(u8) | move(Stride, Stride) | peek

test "once the bean is set, nothing shifts it" (events: List<Event>) {
  var cake = sample_cake(Spot { x: 1500 })
  cake.bake(1000)
  for event in events {
    match event {
      :bake(milliseconds) => cake.bake(milliseconds)
      :move(dx, dy) => cake.move_bean(dx, dy)
      :peek => cake.peek()
    }

    expect cake.is_bean_set() and cake.bean == Spot { x: 1500 }
  }
}
