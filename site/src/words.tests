import ./rules/plan { Direction }
import ./rules/slices { Cutting }
import ./support/reading_words { emblems, ordinals }

const sample = Plan {
  cutting: :fifths,
  line: [:papa, :mama, :nana, :pip, :grandpa],
  direction: :counterclockwise,
  turns: [-2, 1],
}

test "each glimpse is told as it is" {
  glimpses = sample.glimpses()
  expect List.filled_by(4, index => tell(glimpses[index], index, :pip).note) == [
    "Pip is 4th in line.",
    "Serving starts with the top slice, and goes counterclockwise.",
    "Before it’s cut, Nana turns the cake 2 slices counterclockwise.",
    "Then Juno spins it 1 slice clockwise.",
  ]
}

test "the favorite says their own place, wherever they are in line" {
  line = Guest.all.reversed()
  for place, favorite in line {
    expect tell(:line(line), 0, favorite) == Telling {
      speaker: favorite,
      quote: "I’m {ordinals[place]} in line!",
      note: "{favorite.title} is {ordinals[place]} in line.",
    }
  }
}

test "Mama says which way she'll serve" {
  (direction, way) =
    each((Direction.clockwise, "clockwise"), (Direction.counterclockwise, "counterclockwise"))
  expect tell(:knife(direction), 1, :pip) == Telling {
    speaker: :mama,
    quote: "I’ll serve {way}.",
    note: "Serving starts with the top slice, and goes {way}.",
  }
}

// No recipe turns a cake by more than three slices.
test "Nana and Juno say how far they'll turn the cake, and which way" {
  (turn, words) = each(
    (-3, "3 slices counterclockwise"),
    (-2, "2 slices counterclockwise"),
    (-1, "1 slice counterclockwise"),
    (1, "1 slice clockwise"),
    (2, "2 slices clockwise"),
    (3, "3 slices clockwise"),
  )

  expect tell(:turn(turn), 2, :pip) == Telling {
    speaker: :nana,
    quote: "I’ll turn it {words}.",
    note: "Before it’s cut, Nana turns the cake {words}.",
  }

  expect tell(:turn(turn), 3, :pip) == Telling {
    speaker: :juno,
    quote: "And I’ll spin it {words}!",
    note: "Then Juno spins it {words}.",
  }
}

// Clockwise from the top, the emblems are Star, Moon, Heart, Bell and Tree.
test "the reasoning leads to the guest's slice" {
  expect reasoning(sample, :papa) == "The Moon ends up on top, and is served first."
  expect reasoning(sample, :nana)
    == "The Moon ends up on top. Counting counterclockwise from there, the Tree is 3rd."
}

test "the example in README.md gets the answer that it shows" {
  line: List<Guest> = [:nana, :pip, :grandpa, :mama]
  expect reasoning(Plan { cutting: :quarters, line, direction: :clockwise, turns: [1] }, :pip)
    == "The Bell ends up on top. Counting clockwise from there, the Star is 2nd."
}

test "the reasoning is right for every guest, however the cake is cut, turned and served" {
  (cutting, way) = (each(Cutting.all), each("clockwise", "counterclockwise"))
  direction = if way == "clockwise" { Direction.clockwise } else { :counterclockwise }
  var on_table: List<Str> = copy emblems[..cutting.count]
  for turn in 0..cutting.count {
    plan = Plan { cutting, line: Guest.all[..cutting.count], direction, turns: [turn] }
    expect reasoning(plan, plan.line[0]) == "The {on_table[0]} ends up on top, and is served first."
    for place in 1..cutting.count {
      theirs = on_table[if way == "clockwise" { place } else { cutting.count - place }]
      expect reasoning(plan, plan.line[place])
        == "The {on_table[0]} ends up on top. Counting {way} from there, the {theirs} is {ordinals[place]}."
    }

    // One more turn clockwise brings the last slice to the top.
    on_table.insert(0, on_table.remove(cutting.count - 1))
  }
}
