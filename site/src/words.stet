// The sentences that describe a plan, or a holiday.
import ./emblems { emblem_of }
import ./rules/family { Guest }
import ./rules/holiday { Holiday }
import ./rules/plan { Glimpse, Plan, Turn, place_of }

pub fn ordinal(place: Int) -> Text {
  match place {
    0 => "1st"
    1 => "2nd"
    2 => "3rd"
    else => "{place + 1}th"
  }
}

fn describe_turn(turn: Turn) -> Text {
  "{turn.abs().with_noun("slice", "slices")} {if turn < 0 { "counterclockwise" } else { "clockwise" }}"
}

// A glimpse in words. The bean overhears the quote, and the note stays in the panel.
pub data Telling { speaker: Guest, quote: Text, note: Text }

// The index is the glimpse's place among the plan's, where the first turn comes third.
pub fn tell(glimpse: Glimpse, index: Int, favorite: Guest) -> Telling {
  match glimpse {
    :line(guests) => Telling {
      speaker: favorite,
      quote: "I’m {ordinal(place_of(favorite, guests))} in line!",
      note: "{favorite.title} is {ordinal(place_of(favorite, guests))} in line.",
    }
    :knife(direction) => Telling {
      speaker: :mama,
      quote: "I’ll serve {direction.name}.",
      note: "Serving starts with the top slice, and goes {direction.name}.",
    }
    :turn(turn) if index == 2 => Telling {
      speaker: :nana,
      quote: "I’ll turn it {describe_turn(turn)}.",
      note: "Before it’s cut, Nana turns the cake {describe_turn(turn)}.",
    }
    :turn(turn) => Telling {
      speaker: :juno,
      quote: "And I’ll spin it {describe_turn(turn)}!",
      note: "Then Juno spins it {describe_turn(turn)}.",
    }
  }
}

// How to get from the glimpses to a guest's slice.
pub fn reasoning(plan: Plan, guest: Guest) -> Text {
  place = place_of(guest, plan.line)
  (top, theirs) = (emblem_of(plan.slice_for(0)), emblem_of(plan.slice_for(place)))
  if place == 0 {
    return "The {top.title} ends up on top, and is served first."
  }

  "The {top.title} ends up on top. Counting {plan.direction.name} from there, the {theirs.title} is {ordinal(place)}."
}

pub fn name_of(guest: Guest, is_crowned: Bool) -> Text {
  if is_crowned { "{guest.title} (crowned)" } else { guest.title }
}

pub fn standing(holiday: Holiday) -> Text {
  if holiday.is_won() { return "All eight are crowned!" }
  guests = holiday.uncrowned().size.with_noun("guest", "guests")
  "{guests} to crown, and {holiday.nights_left().with_noun("night", "nights")} left."
}
