// A holiday in which these guests found the bean, and won these stars. None is a cake that was
// left.
pub fn holiday_of(finders: [Guest?], stars: [StarCount] = []) -> Holiday {
  var holiday = Holiday()
  for index, finder in finders {
    holiday.spend_night(copy holiday, index) catch _ { panic("the holiday is over") }
    find = finder.map(guest => Find { guest, stars: stars.get(index) else 0 })
    holiday.end_night(index + 1, index, find) catch _ { panic("the cake has just gone in") }
  }

  holiday
}

test "eight crowns in nine nights win the holiday, and there's no night 10" {
  finders: List<Guest?> = [:papa, :juno, :pip, :nana, :mama, :papa, :odile, :bruno, :grandpa]
  expect not holiday_of(finders[..8]).is_over() and holiday_of(finders[..8]).win() is none
  var holiday = holiday_of(finders, stars: [3, 3, 3, 3, 2, 0, 2, 2, 2])
  expect holiday.win() == Win { nights: 9, stars: 20 }
  expect not holiday.is_lost() and not holiday.is_unfinished()
  expect Guest.all.filter_map(guest => holiday.crowned_on(guest)) == [3, 4, 9, 5, 1, 7, 8, 2]
  expect holiday.spend_night(copy holiday, 0) fails MovedOn {}
}

test "the best win has the fewest nights, and then the most stars" {
  best = Win { nights: 9, stars: 20 }
  expect best.or_better(Win { nights: 10, stars: 24 }) == best
  expect best.or_better(Win { nights: 9, stars: 19 }) == best
  expect best.or_better(Win { nights: 9, stars: 21 }) == Win { nights: 9, stars: 21 }
  expect best.or_better(Win { nights: 8, stars: 0 }) == Win { nights: 8, stars: 0 }
}

test "five nights will do for five guests, and four won't" {
  finders: List<Guest?> = [:papa, :juno, :pip, :pip, none, :papa, :juno]
  expect not holiday_of(finders).is_over() and holiday_of(finders).is_unfinished()
  var holiday = holiday_of(finders + [some(Guest.pip)])
  expect holiday.is_lost() and holiday.win() is none and not holiday.is_unfinished()
  expect holiday.uncrowned() == [:nana, :grandpa, :mama, :odile, :bruno]
  expect holiday.spend_night(copy holiday, 0) fails MovedOn {}
}

test "the twelfth night's cake can still win the holiday while it's in the oven" {
  var holiday =
    holiday_of([none, none, none, none, :pip, :nana, :grandpa, :mama, :papa, :odile, :bruno])
  holiday.spend_night(copy holiday, 77)
  expect holiday.is_unfinished()
  holiday.end_night(12, 77, Find { guest: :juno, stars: 1 })
  expect holiday.win() == Win { nights: 12, stars: 1 }
}

test "a night isn't spent on guests who were seated before the last cake was served" {
  var holiday = Holiday()
  holiday.spend_night(Holiday(), 77)
  shown = copy holiday
  holiday.end_night(1, 77, Find { guest: :juno, stars: 1 })
  expect holiday.spend_night(shown, 78) fails MovedOn {}
}

type Tab = Int where 0 <= it < 3
type Move = look | bake | serve(Find) | leave | start_over

// What a tab last saw, and the night and the seed of the cake that it has in the oven.
data Player { shown: Holiday = Holiday(), cake: (Int, Int)? = none }

// The model has a finder for each night, and knows which tab's cake may still count.
test "three tabs that act in any order keep the holiday that a plain model does" (
  moves: List<(Tab, Move)>,
) {
  var holiday = Holiday(), players = List.filled(3, Player {})
  var finders = List<Guest?>(), stars = 0
  var baker: Int? = none
  for seed, (tab, move) in moves {
    edit player = players[tab]
    crowned = Set.of(finders.filter_map(finder => finder)).size
    is_over = crowned == 8 or 12 - finders.size < 8 - crowned
    expect holiday.is_over() == is_over and holiday.is_won() == (crowned == 8)
    match move {
      :look => player.shown = holiday
      :bake => {
        if player.shown == holiday and not is_over {
          finders.push(none)
          baker = tab
        }

        holiday.spend_night(player.shown, seed) catch _ { continue }
        player.cake = (player.shown.next_night(), seed)
      }
      :serve(_) | :leave => {
        find = if move is :serve(found) { some(found) } else { none }
        if baker == tab {
          finders[finders.size - 1] = find?.guest
          stars += find?.stars else 0
          baker = none
        }

        (night, cake) = player.cake else continue
        holiday.end_night(night, cake, find) catch _ { continue }
        player.shown = holiday
      }
      :start_over => if seed % 4 == 0 {
        (holiday, finders, stars, baker) = (Holiday(), [], 0, none)
      }
    }
  }

  expect holiday.nights.size == finders.size and holiday.stars() == stars
  for guest in Guest.all {
    expect holiday.crowned_on(guest) == finders.find(guest).map(index => index + 1)
  }
}

test "a saved holiday reads back, and one that couldn't have been played doesn't" {
  text = `{"nights":[{"served":{"guest":"papa","stars":2}},"left",{"baking":77}]}`
  var holiday = holiday_of([:papa, none], stars: [2])
  holiday.spend_night(copy holiday, 77)
  expect json.encode(holiday) == text and json.try_decode<Holiday>(text) == holiday
  expect json.try_decode<Holiday>(text.replace("2", "4")) is none
  expect json.try_decode<Holiday>(text.replace("papa", "santa")) is none
  expect json.try_decode<Holiday>(`{}`) is none
  expect json.try_decode<Holiday>(`{"nights":["left","left","left","left","left"]}`) is not none
  expect json.try_decode<Holiday>(`{"nights":["left","left","left","left","left","left"]}`) is none
}
