import ./oven/bake { single_cake }
import ./oven/recipes { Recipe }

fn feast_after(recipe: Recipe, seed: Int) -> Feast {
  var bake = single_cake(recipe, seed)
  expect Feast.of(bake.cake) is none
  bake.advance(60_000, :drift)
  Feast.of(bake.cake) else panic("a minute bakes any cake")
}

test "the cake is turned before it's cut, and the slices are opened one at a time, in order" {
  var feast = feast_after(each(Recipe.all), each(1, 2))
  total_turn = F64(feast.turns.sum(turn => Int(turn)))
  while not feast.is_over() {
    feast.advance(0.05)
    opened = feast.opened_count()
    if feast.slice_progress(0) > 0.0 { expect feast.turned() == total_turn }
    for place in opened + 1..feast.servings.size { expect feast.slice_progress(place) == 0.0 }
    expect feast.is_bean_found() == feast.servings[..opened].any(serving => serving.has_bean)
  }

  expect feast.opened_count() == feast.servings.size and feast.seconds < 21.0
}

test "the cake is seen to make each of its turns, one after the other, the way that was shown" {
  var feast = feast_after(each(Recipe.all), each(1, 2)), turns_seen = List<F64>()
  var was_still = true
  while feast.slice_progress(0) == 0.0 {
    before = feast.turned()
    feast.advance(0.05)
    moved = feast.turned() - before
    if moved != 0.0 {
      if was_still { turns_seen.push(0.0) }
      expect moved * F64(feast.turns[turns_seen.size - 1]) > 0.0
      turns_seen[turns_seen.size - 1] += moved
    }

    was_still = moved == 0.0
  }

  expect turns_seen.size == feast.turns.size
  for index, turn in feast.turns { expect turns_seen[index].is_near(F64(turn), 0.001) }
}

test "no slice moves until the knife has been all the way along both of its sides" {
  var feast = feast_after(each(Recipe.all), each(1..=4))
  while not feast.is_over() {
    feast.advance(0.03)
    var made = List<Int>(), under_way = 0
    for place, cuts in feast.cuts {
      for index, cut in cuts {
        progress = feast.cut_progress(place, index)
        if progress > 0.999 { made.push(cut) } else if progress > 0.0 { under_way += 1 }
      }
    }

    expect under_way <= 1
    for place, serving in feast.servings {
      if feast.slide_progress(place) == 0.0 { continue }
      expect made.has(serving.slice) and made.has((serving.slice + 1) % feast.servings.size)
    }
  }
}

test "skipping opens every slice" {
  var feast = feast_after(each(Recipe.all), 3)
  feast.skip()
  expect feast.is_over() and feast.is_bean_found() and feast.lucky_serving().has_bean
}
