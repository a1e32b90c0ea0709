import math { tau }
import test_tabs { BrowserTab, becomes_true, css, role, wait }
import ../oven/recipes { Recipe }
import ../oven/vector { Vector, toward }
import ../rules/plan { Direction }
import ../support/choosing_cakes { bake_one, is_plainly_served, rim_for, starts_in_slice_of }
import ../support/playing {
  hold_pointer, holiday_after, open_game, serve_and_skip, settle, start_baking,
}
import ../support/reading_pictures { color_at, face_in }
import ../support/reading_words {
  clock, emblems, names_in, number_in, ordinals, sense_of, slice_from_notes, text_of,
}

with test_tabs

test "the glimpses arrive when the countdown says, and the line shows the favorite's place" {
  set_time_limit(3m)
  tab = start_baking("Plain Sponge")
  wait(2500ms)
  expect text_of(tab, ".unseen")
    == "A glimpse in 8 s, or ride a bubble to peek|Still a secret|Still a secret"
  wait(8s)
  note = text_of(tab, ".glimpses p")
  place = ["1st", "2nd", "3rd", "4th"].find_where(word => note == "Pip is {word} in line.")
    else panic("the note is {note}")
  expect tab.name_of(css(".line > :nth-child({place + 1})")) == "Pip"
  expect tab.name_of(css(".line .chosen")) == "Pip" and tab.count(css(".line > *")) == 4
  expect tab.count(css(".answer strong")) == 0
  expect text_of(tab, ".visitor") == "I’m {["1st", "2nd", "3rd", "4th"][place]} in line!"

  // The oven is paused, or a passing bubble could bring the next visitor.
  tab.click("Pause")
  wait(5s)
  expect text_of(tab, ".visitor") == ""
}

// The arrow is an SVG arc, whose last three numbers are 1 for clockwise, and where it ends.
fn expect_arrow_to_match_note(tab: BrowserTab, row: Int, slices: Int) {
  note = text_of(tab, ".glimpses li:nth-child({row})")
  arc = tab.attribute(css(".glimpses li:nth-child({row}) .arrow"), "d") else panic("there's no arc")
  numbers = arc.split(' ').list().filter_map(word => word.to_float()).reversed()
  expect (numbers[2] == 1.0) == not note.contains("counterclockwise")
  tip = Vector { x: numbers[1], y: numbers[0] }

  // The head is drawn at the top, pointing right. It's mirrored if need be, and turned into place.
  head = tab.attribute(css(".glimpses li:nth-child({row}) .arrow + .head"), "transform") else ""
  moves =
    head.replace("(", " ").replace(")", " ").split(' ').list().filter_map(word => word.to_float())
  expect tip.distance_to(toward(tau * moves[0] / 360.0) * 20.0) < 0.01
  expect moves[1] == F64(sense_of(note))
  expect tab.count(css(".glimpses li:nth-child({row}) .cut")) == slices
  if row == 2 { return }
  end = toward(tau * F64(number_in(note) * sense_of(note)) / F64(slices)) * 20.0
  expect end.distance_to(tip) < 0.01
}

test "a harder cake marks the slice only if it's asked to, and marks the one that the notes give" {
  set_time_limit(3m)
  tab = start_baking("Pandoro")
  wait(28s)
  expect text_of(tab, ".answer strong") == "So which slice is Uncle Bruno’s?"
  for row in 2..=4 { expect_arrow_to_match_note(tab, row, 8) }
  slice = slice_from_notes(tab, 8)
  rims = List.filled_by(8, index => toward(tau * (F64(index) - 0.25) / 8.0) * 1.09)
  unmarked = rims.map(rim => color_at(tab, rim))
  tab.click("Work it out for me")
  wait(500ms)
  expect text_of(tab, ".answer strong") == "Uncle Bruno gets the {emblems[slice]} slice."
  for other, rim in rims {
    expect (color_at(tab, rim) != unmarked[other]) == (other == slice)
  }

  // The help was for that cake alone.
  tab.click("Pause")
  tab.click("Leave this cake")
  tab.click("Into the oven")
  wait(28s)
  expect tab.is_visible("Work it out for me")
}

// Waits for a glimpse, and returns who leans in with it and what they say.
fn overhear(tab: BrowserTab, row: Int) -> Text {
  expect becomes_true(11s, () => tab.count(css(".seen")) == row)
  "{face_in(tab, ".visitor")}: {text_of(tab, ".visitor q")}"
}

fn turn_in_words(turn: Int) -> Text {
  slices = ["1 slice", "2 slices", "3 slices"][turn.abs() - 1]
  if turn > 0 { "{slices} clockwise" } else { "{slices} counterclockwise" }
}

test "what's said at the oven door, and what's noted and drawn, is the cake's own plan" {
  set_time_limit(3m)
  (recipe, direction) = each(
    (Recipe.brioche, Direction.counterclockwise),
    (Recipe.roscon, Direction.clockwise),
    (Recipe.pandoro, Direction.clockwise),
    (Recipe.kugelhopf, Direction.counterclockwise),
  )

  tab = open_game()
  plan = bake_one(tab, :single(recipe), bake => is_plainly_served(bake, direction)).cake.plan

  // The bean is soon baked in, and the glimpses still have to come one at a time.
  hold_pointer(tab, Vector { x: 0.3, y: 0.9 })
  place = plan.line.find(recipe.favorite) else panic("the favorite isn't in line")
  expect overhear(tab, 1) == "{recipe.favorite.title}: I’m {ordinals[place]} in line!"
  expect overhear(tab, 2) == "Mama: I’ll serve {direction.name}."
  expect overhear(tab, 3) == "Nana: I’ll turn it {turn_in_words(plan.turns[0])}."
  if plan.turns.get(1) is some(spin) {
    expect overhear(tab, 4) == "Juno: And I’ll spin it {turn_in_words(spin)}!"
  }

  notes = tab.texts(css(".glimpses p"))
  expect notes.size == 2 + plan.turns.size and number_in(notes[0]) == place + 1
  expect sense_of(notes[1]) == (if direction == :clockwise { 1 } else { -1 })
  for index, turn in plan.turns { expect notes[2 + index].ends_with(" {turn_in_words(turn)}.") }
  for row in 2..=notes.size { expect_arrow_to_match_note(tab, row, plan.line.size) }
  for index, guest in plan.line {
    portrait = ".line > :nth-child({index + 1})"
    expect tab.name_of(css(portrait)) == guest.title and face_in(tab, portrait) == guest.title
  }

  lefts = tab.bounding_boxes(css(".line > *")).map(box => box.x)
  expect lefts.size == plan.line.size and lefts == lefts.sorted()
}

test "the guests in line can be named with the keyboard alone" {
  set_time_limit(3m)
  tab = open_game()
  plan = bake_one(tab, :single(:brioche), bake => is_plainly_served(bake, :clockwise)).cake.plan
  wait(11s)
  tab.press("escape")
  tab.press("tab")
  wait(1s)
  expect tab.texts(role(:tooltip)) == [plan.line.map(guest => Text(guest.title)).join(", ")]

  // Only a mouse can read a title.
  expect tab.count(css("[title]")) == 0

  // The names cover no note, and are no obstacle to carrying on.
  tip = tab.bounding_box(role(:tooltip))
  expect tip.y + tip.height <= tab.bounding_box(css(".line")).y
  tab.press("p")
  expect not tab.is_visible("Keep baking") and tab.count(role(:tooltip)) == 0
}

test "while the line's names show, Escape only hides them" {
  set_time_limit(3m)
  tab = start_baking("Plain Sponge")
  expect becomes_true(11s, () => tab.count(css(".seen")) > 0)
  tab.hover(css(".line"))
  wait(1s)
  expect tab.texts(role(:tooltip)) == [names_in(tab, ".line").join(", ")]
  expect names_in(tab, ".line").size == 4
  tab.press("escape")
  hidden_at = clock(tab)
  wait(1s)
  expect tab.count(role(:tooltip)) == 0 and clock(tab) == hidden_at + 1000
  tab.press("escape")
  expect tab.is_visible("Keep baking")
}

test "last night's finder is first in line, and the crowned wear a crown and are named so" {
  set_time_limit(3m)
  tab = holiday_after([:pip, :papa])
  bake = bake_one(
    tab,
    :night(:juno),
    bake => bake.cake.plan.line.has(:pip) and starts_in_slice_of(bake, :juno),
  )
  settle(tab, at: rim_for(bake, :juno))
  line = bake.cake.plan.line
  names = line.map(guest => if guest is :pip | :papa {
    "{guest.title} (crowned)"
  } else {
    Text(guest.title)
  })

  expect names[0] == "Papa (crowned)" and names_in(tab, ".line") == names
  for place, guest in line {
    portrait = ".line > :nth-child({place + 1})"
    expect face_in(tab, portrait) == guest.title
    expect tab.count(css("{portrait} .crown")) == (if guest is :pip | :papa { 1 } else { 0 })
  }

  tab.hover(css(".line"))
  wait(1s)
  expect tab.texts(role(:tooltip)) == [names.join(", ")]

  // The serving follows the line, and tonight's crown doesn't give the bean away.
  slice = slice_from_notes(tab, 6)
  serve_and_skip(tab)
  expect tab.texts(css(".guest")) == line.map(guest => Text(guest.title))
  expect text_of(tab, ".chosen .slice") == emblems[slice]
    and tab.count(css(".servings .crown")) == 2
}

test "a night's cake gives the help that the single cake does" {
  set_time_limit(3m)
  is_guided = each(true, false)
  tab = holiday_after(if is_guided { [:pip] } else { [:pip, :papa] })
  _ = bake_one(tab, :night(:juno), _ => true)
  settle(tab)
  expect tab.is_visible("Work it out for me") == not is_guided
  if not is_guided { tab.click("Work it out for me") }
  slice = slice_from_notes(tab, if is_guided { 5 } else { 6 })
  expect text_of(tab, ".answer strong") == "Juno gets the {emblems[slice]} slice."
}
