// The Twelve Nights: which nights have been spent, and who has been crowned. The crowns and the
// stars are worked out from the nights, so there's nothing else to keep in step.
import json { Json }
import ./family { Guest }

pub const night_count = 12

pub type StarCount = Int where 0 <= it <= 3

// Who found the bean, and the stars that the cake won.
pub data Find { guest: Guest, stars: StarCount }

// A cake is known by its seed. One whose tab was killed is left `baking` for good.
pub type Night = baking(seed: Int) | left | served(Find)

pub type Holiday { pub readonly nights: List<Night> }
  claim @nights.size <= night_count
  // No night began once the holiday was won or lost.
  claim every spent in 0..@nights.size { goes_on_after(@nights[..spent]) }
  claim every method { @follows(old self) }

pub Holiday is Json

// The cake isn't the one that the holiday is waiting for, since another tab has moved it on.
pub data MovedOn {}

pub fn Holiday.new() -> Holiday {
  claim result.nights.is_empty()

  Holiday { nights: [] }
}

// Whether play can have led here from `earlier`. No night is given back, and only the latest can
// change, while its cake is still to be served.
pub spec fn Holiday.follows(self, earlier: Holiday) -> Bool {
  @nights.size >= earlier.nights.size and every index, night in earlier.nights {
    @nights[index] == night
      or (index == earlier.nights.size - 1
        and night is :baking(_)
        and @nights[index] is not :baking(_))
  }
}

fn Night.was_found_by(self, guest: Guest) -> Bool { self is :served(find) and find.guest == guest }

fn Night.stars(self) -> Int {
  if self is :served(find) { find.stars } else { 0 }
}

fn uncrowned_after(nights: [Night]) -> List<Guest> {
  Guest.all.filter(guest => not nights.any(night => night.was_found_by(guest)))
}

fn goes_on_after(nights: [Night]) -> Bool {
  0 < uncrowned_after(nights).size <= night_count - nights.size
}

// The night on which a guest was first crowned, counting from 1.
pub fn Holiday.crowned_on(self, guest: Guest) -> Int? {
  claim (result is none) == not @nights.any(night => night.was_found_by(guest))
  claim if result is some(number) {
    1 <= number <= @nights.size
      and @nights[number - 1] is :served(find)
      and find.guest == guest
      and every earlier in 0..number - 1 { not @nights[earlier].was_found_by(guest) }
  }

  1 + (try @nights.find_where(night => night.was_found_by(guest)))
}

pub fn Holiday.is_crowned(self, guest: Guest) -> Bool { @crowned_on(guest) is not none }

pub fn Holiday.uncrowned(self) -> List<Guest> {
  claim every guest: Guest { result.has(guest) == not @is_crowned(guest) }

  uncrowned_after(@nights)
}

pub fn Holiday.stars(self) -> Int { @nights.sum(night => night.stars()) }

pub fn Holiday.next_night(self) -> Int { @nights.size + 1 }

pub fn Holiday.nights_left(self) -> Int { night_count - @nights.size }

// Whoever found the bean on the latest night.
pub fn Holiday.last_finder(self) -> Guest? {
  if @nights.last() is some(:served(find)) { find.guest } else { none }
}

pub fn Holiday.is_won(self) -> Bool {
  claim result == every guest: Guest { @is_crowned(guest) }

  @uncrowned().is_empty()
}

// A cake that's still to be served counts for nothing here, and so may yet save the holiday.
pub fn Holiday.is_lost(self) -> Bool {
  claim result == (12 - @nights.size < Guest.all.count(guest => not @is_crowned(guest)))

  prove every guest: Guest {
    @is_crowned(guest) == @nights.any(night => night.was_found_by(guest))
  }

  prove @uncrowned() == Guest.all.filter(guest => not @is_crowned(guest))
  @nights_left() < @uncrowned().size
}

pub fn Holiday.is_over(self) -> Bool { @is_won() or @is_lost() }

pub fn Holiday.awaits_a_cake(self) -> Bool { @nights.last() is some(:baking(_)) }

// Whether starting over would throw anything away.
pub fn Holiday.is_unfinished(self) -> Bool {
  not @nights.is_empty() and (not @is_over() or @awaits_a_cake())
}

// Puts a cake in the oven. `shown` is the holiday that its guests were seated from.
pub fn Holiday.spend_night(edit self, shown: Holiday, seed: Int) {
  claim succeeds == (shown == old self and not shown.is_over())
  claim if fails { identical(self, old self) } else { @nights == old @nights + [:baking(seed)] }

  if self != shown or @is_over() { fail MovedOn {} }
  @nights.push(:baking(seed))
}

// Whether this is the latest night, and this cake is still to be served for it.
pub fn Holiday.awaits(self, night: Int, seed: Int) -> Bool {
  night == @nights.size and @nights.last() == some(Night.baking(seed))
}

// The cake was served to find the bean, or else it was left.
pub fn Holiday.end_night(edit self, night: Int, seed: Int, find: Find?) {
  claim succeeds == (old self).awaits(night, seed)
  claim if fails { identical(self, old self) }
  claim @nights.size == old @nights.size
  claim if succeeds { not @awaits_a_cake() and @last_finder() == find?.guest }

  // The finder is crowned, and nobody else is.
  claim every guest: Guest {
    @is_crowned(guest) == ((old self).is_crowned(guest) or (succeeds and find?.guest == guest))
  }

  claim if succeeds { @stars() == (old self).stars() + (find?.stars else 0) }

  if not @awaits(night, seed) { fail MovedOn {} }
  @nights[night - 1] = if find is some(found) { :served(found) } else { :left }
}

// So the two below hold across any number of steps, whichever tabs take them.
pub proof fn play_adds_up(first: Holiday, second: Holiday, third: Holiday) {
  require second.follows(first) and third.follows(second)
  claim third.follows(first)
}

pub proof fn no_crown_is_moved_or_taken_back(earlier: Holiday, later: Holiday, guest: Guest) {
  require later.follows(earlier) and earlier.is_crowned(guest)
  claim later.crowned_on(guest) == earlier.crowned_on(guest)
}

pub proof fn no_night_has_two_cakes(earlier: Holiday, later: Holiday, night: Int, seed: Int) {
  require later.follows(earlier) and night <= earlier.nights.size
  claim later.next_night() > night
  claim if later.awaits(night, seed) { earlier.awaits(night, seed) }
}

pub data Win { nights: Int, stars: Int } where 0 < nights <= night_count and stars >= 0
pub Win is Json

pub fn Holiday.win(self) -> Win? {
  claim (result is none) == not @is_won()
  claim if result is some(win) { win.nights == @nights.size and win.stars == @stars() }

  if @is_won() { Win { nights: @nights.size, stars: @stars() } } else { none }
}

// The fewest nights, and then the most stars.
pub fn Win.or_better(self, other: Win) -> Win {
  claim result == self or result == other
  claim every win in [self, other] {
    result.nights < win.nights or (result.nights == win.nights and result.stars >= win.stars)
  }

  if (other.nights, -other.stars) < (@nights, -@stars) { other } else { self }
}
