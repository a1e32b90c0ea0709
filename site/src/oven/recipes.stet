// The cakes that can be baked, from the gentlest to the hardest.
import random { Rng }
import ../rules/family { Guest }
import ../rules/plan { Direction, Plan, Turn, has_nobody_twice, place_of }
import ../rules/slices { Cutting }
import ./tin { Tin }

// `veins` is how many fingers of crust grow in from the rim, `current` is the batter's speed in
// radii a second, `turns` is how often the cake is turned, and `fruit` is pieces a second.
pub table Recipe | title: Str | tin: Tin | cutting: Cutting | favorite: Guest | seconds: Int
    | veins: Int | current: F64 | turns: Int | fruit: F64 {
  sponge    | "Plain Sponge" | :round  | :quarters | :pip     | 60 | 2 | 0.09 | 1 | 0.4
  brioche   | "Brioche"      | :fluted | :fifths   | :nana    | 60 | 4 | 0.12 | 1 | 0.7
  fruitcake | "Fruitcake"    | :nailed | :sixths   | :grandpa | 60 | 0 | 0.14 | 1 | 1.8
  roscon    | "Roscón"       | :ring   | :sixths   | :odile   | 60 | 2 | 0.15 | 1 | 1.0
  pandoro   | "Pandoro"      | :flower | :eighths  | :bruno   | 55 | 5 | 0.18 | 2 | 1.3
  kugelhopf | "Kugelhopf"    | :crown  | :eighths  | :mama    | 55 | 4 | 0.2  | 2 | 1.3
}

pub fn Recipe.next(self) -> Recipe? { Recipe.all.get(Int(self) + 1) }

// The first two cakes show the player how to work out the favorite's slice.
pub fn Recipe.is_guided(self) -> Bool { self is :sponge | :brioche }

// How a night of the holiday differs from a single cake. The leader is first in line.
pub data Party { favorite: Guest, leader: Guest? = none, has_skewer: Bool = false }
  where leader != favorite

// The family decides afresh how to serve each cake.
pub fn Recipe.random_plan(self, edit rng: Rng, party: Party? = none) -> Plan {
  claim result.cutting == @cutting and result.line.has(party?.favorite else @favorite)
  claim if party?.leader is some(leader) { result.line[0] == leader }

  // So the line always meets Plan's `where`: one guest for each slice, and nobody twice.
  claim never panics

  var line: List<Guest> = if party is none { Guest.all[..@cutting.count] } else { Guest.all[..] }
  rng.shuffle(edit line)
  if party is some(guests) { guests.seat(edit line, @cutting, edit rng) }
  direction = if rng.chance(0.5) { Direction.clockwise } else { :counterclockwise }
  turns = List.filled_by(@turns, _ => random_turn(@cutting, edit rng))
  Plan { cutting: @cutting, line, direction, turns }
}

// Cuts a line of the whole family down to size, once those who must have a slice have moved up.
fn Party.seat(self, edit line: List<Guest>, cutting: Cutting, edit rng: Rng) {
  proved require line.size == 8 and has_nobody_twice(line)
  proved require every guest: Guest { line.has(guest) }
  claim line.size == cutting.count and has_nobody_twice(line) and line.has(@favorite)
  claim if @leader is some(leader) { line[0] == leader }
  claim never panics

  first_free = if @leader is none { 0 } else { 1 }
  if @leader is some(leader) { move_to(edit line, leader, 0) }
  move_to(edit line, @favorite, first_free + rng.below(cutting.count - first_free))
  line.truncate(cutting.count)
}

// Whoever was there takes the guest's old place.
fn move_to(edit line: List<Guest>, guest: Guest, place: Int) {
  proved require has_nobody_twice(line) and line.has(guest) and 0 <= place < line.size
  claim has_nobody_twice(line) and line.size == old line.size and line[place] == guest

  line.swap(place, place_of(guest, line))
}

// Nobody turns a cake by nothing, or the long way round.
fn random_turn(cutting: Cutting, edit rng: Rng) -> Turn {
  slices = 1 + rng.below((cutting.count - 1) / 2)
  if rng.chance(0.5) { slices } else { -slices }
}
