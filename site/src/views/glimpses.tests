import math { tau }
import test_tabs { BrowserTab, css, wait }
import ../helpers {
  color_at, emblems, number_in, sense_of, slice_from_notes, start_baking, text_of,
}
import ../oven/vector { Vector, toward }

with test_tabs

test "the glimpses arrive when the countdown says, and the line shows the favorite's place" {
  set_time_limit(3m)
  tab = start_baking("Plain Sponge")
  wait(2500ms)
  expect text_of(tab, ".unseen")
    == "A glimpse in 8 s, or ride a bubble to peek|Still a secret|Still a secret"
  wait(8s)
  note = text_of(tab, ".glimpses p")
  place = ["1st", "2nd", "3rd", "4th"].find_where(word => note == "Pip is {word} in line.")
    else panic("the note is {note}")
  expect tab.name_of(css(".line > :nth-child({place + 1})")) == "Pip"
  expect tab.name_of(css(".line .chosen")) == "Pip" and tab.count(css(".line > *")) == 4
  expect tab.count(css(".answer strong")) == 0
  expect text_of(tab, ".visitor") == "I’m {["1st", "2nd", "3rd", "4th"][place]} in line!"

  // The oven is paused, or a passing bubble could bring the next visitor.
  tab.click("Pause")
  wait(5s)
  expect text_of(tab, ".visitor") == ""
}

// The arrow is an SVG arc, whose last three numbers are 1 for clockwise, and where it ends.
fn expect_arrow_to_match_note(tab: BrowserTab, row: Int) {
  note = text_of(tab, ".glimpses li:nth-child({row})")
  arc = tab.attribute(css(".glimpses li:nth-child({row}) .arrow"), "d") else panic("there's no arc")
  numbers = arc.split(' ').list().filter_map(word => word.to_float()).reversed()
  expect (numbers[2] == 1.0) == not note.contains("counterclockwise")
  if row == 2 { return }
  end = toward(tau * F64(number_in(note) * sense_of(note)) / 8.0) * 20.0
  expect end.distance_to(Vector { x: numbers[1], y: numbers[0] }) < 0.01
}

test "a harder cake marks the slice only if it's asked to, and marks the one that the notes give" {
  set_time_limit(3m)
  tab = start_baking("Pandoro")
  wait(28s)
  expect text_of(tab, ".answer strong") == "So which slice is Uncle Bruno’s?"
  for row in 2..=4 { expect_arrow_to_match_note(tab, row) }
  slice = slice_from_notes(tab, 8)
  rims = List.filled_by(8, index => toward(tau * (F64(index) - 0.25) / 8.0) * 1.09)
  unmarked = rims.map(rim => color_at(tab, rim))
  tab.click("Work it out for me")
  wait(500ms)
  expect text_of(tab, ".answer strong") == "Uncle Bruno gets the {emblems[slice]} slice."
  for other, rim in rims {
    expect (color_at(tab, rim) != unmarked[other]) == (other == slice)
  }

  // The help was for that cake alone.
  tab.click("Pause")
  tab.click("Leave this cake")
  tab.click("Into the oven")
  wait(28s)
  expect tab.is_visible("Work it out for me")
}
