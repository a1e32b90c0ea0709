// What a cake is baked for, and what comes of serving it.
import ./rules/family { Guest }
import ./rules/holiday { Holiday }

// A night has the holiday as it stood before its cake went into the oven.
pub type Occasion = single | night(before: Holiday)

// Whether the guest came to this cake with a crown from an earlier night.
pub fn Occasion.was_crowned(self, guest: Guest) -> Bool {
  self is :night(before) and before.is_crowned(guest)
}

// A night's cake is too late if another tab has moved the holiday on, and then it crowns nobody.
pub type Outcome =
  | favorite_crowned
  | other_crowned
  | found_again
  | too_late(found_by_favorite: Bool)

// This is decided once, as the cake is served, and the words, the picture and the tune all go by
// it.
pub fn outcome_of(occasion: Occasion, finder: Guest, favorite: Guest, counts: Bool) -> Outcome {
  if not counts { return :too_late(finder == favorite) }
  if finder == favorite { return :favorite_crowned }
  if occasion.was_crowned(finder) { :found_again } else { :other_crowned }
}
