const sample = Plan {
  cutting: :fifths,
  line: [:papa, :mama, :nana, :pip, :grandpa],
  direction: :counterclockwise,
  turns: [-2, 1],
}

test "each glimpse is told as it is" {
  glimpses = sample.glimpses()
  expect List.filled_by(4, index => tell(glimpses[index], index, :pip).note) == [
    "Pip is 4th in line.",
    "Mama starts with the top slice, and serves counterclockwise.",
    "Before it’s cut, Nana turns the cake 2 slices counterclockwise.",
    "Then Juno spins it 1 slice clockwise.",
  ]
}

// Clockwise from the top, the emblems are Star, Moon, Heart, Bell and Tree.
test "the reasoning leads to the guest's slice" {
  expect reasoning(sample, :papa) == "The Moon ends up on top, and is served first."
  expect reasoning(sample, :nana)
    == "The Moon ends up on top. Counting counterclockwise from there, the Tree is 3rd."
}
