import test_tabs { wait }
import ../support/playing { holiday_after }
import ../support/reading_pictures {
  bearing, color_at, expression_at, face_at, look_closely, shows_crown_on,
}

with test_tabs

test "the end seats all eight, crowns those who found the bean, and turns gold only for a win" {
  set_time_limit(3m)
  is_won = each(true, false)
  crowned: List<Guest> = if is_won { Guest.all[..] } else { [:papa, :juno, :pip] }
  finders = crowned.map(guest => some(guest))
  tab = holiday_after(if is_won { finders } else { finders + [none, none, none, none, none] })
  wait(10s)  // The confetti has to clear.
  look_closely(tab)
  for place, guest in Guest.all {
    seat = bearing(F64(place), 8) * 1.02
    expect face_at(tab, seat, 0.135) == guest.title
    expect shows_crown_on(tab, seat) == crowned.has(guest)
    expect expression_at(tab, seat, 0.135)
      == (if crowned.has(guest) { "delighted" } else { "wistful" })
  }

  expect (color_at(tab, Vector { x: 0.55 }).b < 170) == is_won
}
