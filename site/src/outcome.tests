import ./rules/holiday { holiday_of }

test "a cake crowns the favorite or someone new, unless it's found again or served too late" {
  night = Occasion.night(holiday_of([:papa]))
  finders = [Guest.juno, :pip, :papa]
  expect finders.map(finder => outcome_of(:single, finder, :juno, true))
    == [:favorite_crowned, :other_crowned, :other_crowned]
  expect finders.map(finder => outcome_of(night, finder, :juno, true))
    == [:favorite_crowned, :other_crowned, :found_again]
  expect finders.map(finder => outcome_of(night, finder, :juno, false))
    == [:too_late(true), :too_late(false), :too_late(false)]
}
