// The cakes that can be baked, from the gentlest to the hardest.
import random { Rng }
import ../rules/family { Guest }
import ../rules/plan { Direction, Plan, Turn, has_nobody_twice, place_of }
import ../rules/slices { Cutting }
import ./tin { Tin }

// `veins` is how many fingers of crust grow in from the rim, `current` is the batter's speed in
// radii a second, `turns` is how often the cake is turned, and `fruit` is pieces a second.
pub table Recipe | title: Str | tin: Tin | cutting: Cutting | favorite: Guest | seconds: Int
    | veins: Int | current: F64 | turns: Int | fruit: F64 {
  sponge    | "Plain Sponge" | :round  | :quarters | :pip     | 60 | 2 | 0.09 | 1 | 0.4
  brioche   | "Brioche"      | :fluted | :fifths   | :nana    | 60 | 4 | 0.12 | 1 | 0.7
  fruitcake | "Fruitcake"    | :nailed | :sixths   | :grandpa | 60 | 0 | 0.14 | 1 | 1.8
  roscon    | "Roscón"       | :ring   | :sixths   | :odile   | 60 | 2 | 0.15 | 1 | 1.0
  pandoro   | "Pandoro"      | :flower | :eighths  | :bruno   | 55 | 5 | 0.18 | 2 | 1.3
  kugelhopf | "Kugelhopf"    | :crown  | :eighths  | :mama    | 55 | 4 | 0.2  | 2 | 1.3
}

pub fn Recipe.next(self) -> Recipe? { Recipe.all.get(Int(self) + 1) }

// The first two cakes show the player how to work out the favorite's slice.
pub fn Recipe.is_guided(self) -> Bool { self is :sponge | :brioche }

// A single cake's guests are its regulars, who are the first few of the family. A night's are drawn
// from all eight, and any leader is first in line.
pub type Seating = regulars | drawn(leader: Guest?)

// All that's settled about a cake before it's poured. The rest is left to its seed.
pub data Party { recipe: Recipe, favorite: Guest, seating: Seating, has_skewer: Bool }
  where if seating is :drawn(leader) { leader != favorite } else { favorite == recipe.favorite }

pub fn Party.single(recipe: Recipe) -> Party {
  claim result.recipe == recipe and result.favorite == recipe.favorite and not result.has_skewer

  Party { recipe, favorite: recipe.favorite, seating: :regulars, has_skewer: false }
}

// The family decides afresh how to serve each cake.
pub fn Party.random_plan(self, edit rng: Rng) -> Plan {
  claim result.cutting == @recipe.cutting and result.line.has(@favorite)
  claim if @seating is :drawn(some(leader)) { result.line[0] == leader }

  // So the line always meets Plan's `where`: one guest for each slice, and nobody twice.
  claim never panics

  cutting = @recipe.cutting
  var line: List<Guest> = if @seating == :regulars {
    Guest.all[..cutting.count]
  } else {
    Guest.all[..]
  }

  rng.shuffle(edit line)
  if @seating is :drawn(leader) { seat(edit line, @favorite, leader, cutting, edit rng) }
  direction = if rng.chance(0.5) { Direction.clockwise } else { :counterclockwise }
  turns = List.filled_by(@recipe.turns, _ => random_turn(cutting, edit rng))
  Plan { cutting, line, direction, turns }
}

// Cuts a line of the whole family down to size, once those who must have a slice have moved up.
fn seat(edit line: List<Guest>, favorite: Guest, leader: Guest?, cutting: Cutting, edit rng: Rng) {
  proved require line.size == 8 and has_nobody_twice(line) and leader != favorite
  proved require every guest: Guest { line.has(guest) }
  claim line.size == cutting.count and has_nobody_twice(line) and line.has(favorite)
  claim if leader is some(first) { line[0] == first }
  claim never panics

  first_free = if leader is none { 0 } else { 1 }
  if leader is some(first) { move_to(edit line, first, 0) }
  move_to(edit line, favorite, first_free + rng.below(cutting.count - first_free))
  line.truncate(cutting.count)
}

// Whoever was there takes the guest's old place.
fn move_to(edit line: List<Guest>, guest: Guest, place: Int) {
  proved require has_nobody_twice(line) and line.has(guest) and 0 <= place < line.size
  claim has_nobody_twice(line) and line.size == old line.size and line[place] == guest

  line.swap(place, place_of(guest, line))
}

// Nobody turns a cake by nothing, or the long way round.
fn random_turn(cutting: Cutting, edit rng: Rng) -> Turn {
  slices = 1 + rng.below((cutting.count - 1) / 2)
  if rng.chance(0.5) { slices } else { -slices }
}
