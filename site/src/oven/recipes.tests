import random

test "every guest is in line once, and the favorite is one of them" (recipe: Recipe, seed: Int) {
  var rng = random.new(seed)
  plan = Party.single(recipe).random_plan(edit rng)
  expect Set.of(plan.line).size == recipe.cutting.count
  expect plan.line.has(recipe.favorite)
  expect plan.turns.size == recipe.turns and plan.turns.all(turn => 1 <= turn.abs() <= 3)
}

test "a party's other guests are drawn from all eight, and any free place is as likely as another" {
  leader = each(none, some(Guest.papa))
  var rng = random.new(1)
  party = Party { recipe: :sponge, favorite: :juno, seating: :drawn(leader), has_skewer: false }
  lines = List.filled_by(6000, _ => party.random_plan(edit rng).line)
  for place in 0..4 {
    for guest in Guest.all {
      expected = match (leader, place, guest) {
        (none, _, :juno) => 6000 / 4
        (none, _, _) => 6000 * 3 / 4 / 7
        (_, 0, :papa) => 6000
        (_, 0, _) | (_, _, :papa) => 0
        (_, _, :juno) => 6000 / 3
        else => 6000 * 2 / 3 / 6
      }

      expect (lines.count(line => line[place] == guest) - expected).abs() <= expected / 8
    }
  }
}
