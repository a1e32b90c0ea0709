// How the family will serve the cake. They carry it to the table and turn it. The first guest in
// line gets the slice that's then at the top, and the knife works its way round from there.
import ./family { Guest }
import ./slices { Cutting }

pub table Direction | step: Int {
  clockwise         | 1
  counterclockwise  | -1
}

// How many slices someone turns the cake by. Clockwise is positive.
pub type Turn = Int where -7 <= it <= 7

// One thing that the bean can learn about the plan.
pub type Glimpse = line(List<Guest>) | knife(Direction) | turn(Turn)

pub data Plan { cutting: Cutting, line: List<Guest>, direction: Direction, turns: List<Turn> = [] }
  where line.size == cutting.count and has_nobody_twice(line)

pub fn has_nobody_twice(line: [Guest]) -> Bool {
  every later in 0..line.size {
    every earlier in 0..later { line[earlier] != line[later] }
  }
}

// The plan in full, in the order that it's revealed.
pub fn Plan.glimpses(self) -> List<Glimpse> {
  claim result.size == 2 + @turns.size
  claim result[0] == :line(@line) and result[1] == :knife(@direction)
  claim every i, turn in @turns { result[2 + i] == :turn(turn) }

  opening: List<Glimpse> = [:line(@line), :knife(@direction)]
  opening + @turns.map(turn => Glimpse.turn(turn))
}

pub fn place_of(guest: Guest, line: [Guest]) -> Int {
  require line.has(guest)
  claim 0 <= result < line.size and line[result] == guest

  line.find(guest) else panic("that guest wasn't invited")
}

fn Plan.total_turn(self) -> Int { @turns.sum(turn => Int(turn)) }

// The slice that goes to the guest at this place in the line.
pub fn Plan.slice_for(self, place: Int) -> Int {
  require 0 <= place < @cutting.count
  claim 0 <= result < @cutting.count

  (place * @direction.step - @total_turn()).floor_mod(@cutting.count)
}

// The place in the line of the guest who gets this slice.
pub fn Plan.place_for(self, slice: Int) -> Int {
  require 0 <= slice < @cutting.count
  claim 0 <= result < @cutting.count
  claim @slice_for(result) == slice

  ((slice + @total_turn()) * @direction.step).floor_mod(@cutting.count)
}

// The cuts that are made, in order, just before the slice for this place in the line is handed out.
// A cut has the number of the slice that's clockwise of it.
pub fn Plan.cuts_for(self, place: Int) -> List<Int> {
  require 0 <= place < @cutting.count
  claim every cut in result { is_side_of(@cutting, @slice_for(place), cut) }

  slice = @slice_for(place)
  (near, far) = match @direction {
    :clockwise => (slice, @cutting.after(slice))
    :counterclockwise => (@cutting.after(slice), slice)
  }

  // A later slice's near side was cut for the one before it, and the last's far side for the first.
  if place == 0 { [near, far] } else if place < @cutting.count - 1 { [far] } else { [] }
}

spec fn is_side_of(cutting: Cutting, slice: Int, cut: Int) -> Bool {
  cut == slice or cut == (slice + 1) % cutting.count
}

pub proof fn no_slice_leaves_with_a_side_uncut(plan: Plan, place: Int, side: Int) {
  require 0 <= place < plan.cutting.count and is_side_of(plan.cutting, plan.slice_for(place), side)
  claim any so_far in 0..=place { plan.cuts_for(so_far).has(side) }

  // It was cut for this slice, for the one before it, or for the first.
  prove plan.cuts_for(place).has(side)
    or plan.cuts_for(max(place - 1, 0)).has(side)
    or plan.cuts_for(0).has(side)
}

pub proof fn no_cut_is_made_twice(plan: Plan, one: Int, other: Int) {
  require 0 <= one <= other < plan.cutting.count
  claim every i, cut in plan.cuts_for(one) {
    every j, again in plan.cuts_for(other) { cut != again or (one == other and i == j) }
  }
}

pub proof fn the_first_slice_is_the_one_turned_to_the_top(plan: Plan) {
  claim (plan.slice_for(0) + plan.turns.sum(turn => Int(turn))).floor_mod(plan.cutting.count) == 0
}

pub proof fn the_knife_moves_on_by_one_slice(plan: Plan, place: Int) {
  require 0 < place < plan.cutting.count

  spec (earlier, later) = (plan.slice_for(place - 1), plan.slice_for(place))
  claim match plan.direction {
    :clockwise => later == (earlier + 1) % plan.cutting.count
    :counterclockwise => earlier == (later + 1) % plan.cutting.count
  }
}

pub proof fn no_two_guests_share_a_slice(plan: Plan, one: Int, other: Int) {
  require 0 <= one < other < plan.cutting.count
  claim plan.slice_for(one) != plan.slice_for(other)
}
