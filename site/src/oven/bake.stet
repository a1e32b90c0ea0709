// One cake's time in the oven, with everything that moves in it.
import math { tau }
import random { Rng }
import ../rules/cake { Cake }
import ../rules/fair_play { can_reach, share_a_pool }
import ../rules/family { Guest }
import ../rules/plan { place_of }
import ../rules/spot { Spot }
import ./bubbles { Bubble, maybe_bubble, rising_speed }
import ./currents { Currents }
import ./firmness { inward, runniness, stride }
import ./fruit { Fruit, maybe_fruit, vanishes_at }
import ./pearls { pearl_count, pearl_radius, scatter_pearls }
import ./recipes { Party, Recipe }
import ./routes { pour_fairly }
import ./swimmer { Steering, Swimmer, bean_radius, nudge_from_crust }
import ./vector { Vector, position_of, toward }

// In a step this short, even the fastest thing moves less than a cell.
const longest_step = 20

pub type Event =
  | wriggled
  | caught_bubble
  | surfaced
  | bumped
  | gathered
  | baked_in
  | lost_bubble
  | doubled_back

// Something that happened to the bean, for the ripples and the sounds.
pub data Happening { event: Event, position: Vector, time: Int }

pub type Bake {
  pub readonly recipe: Recipe,
  pub readonly favorite: Guest,
  pub readonly seed: Int,
  pub readonly cake: Cake,
  pub readonly currents: Currents,
  pub readonly swimmer: Swimmer,
  pub readonly bubbles: List<Bubble> = [],
  pub readonly fruit: List<Fruit> = [],
  // Those that haven't been gathered, including any that the crust has taken.
  pub readonly pearls: List<Vector>,
  pub readonly history: List<Happening> = [],
  rng: Rng,
}
  // The cuts that are painted from the recipe are the plan's, and the favorite gets a slice.
  claim @cake.plan.cutting == @recipe.cutting and @cake.plan.line.has(@favorite)
  // Whatever the player does, and whatever is added here, the cake changes only by fair play.
  claim every method { @cake.follows(old @cake) }

pub fn Bake.new(party: Party, seed: Int) -> Bake {
  claim result.recipe == party.recipe and result.seed == seed and not result.cake.has_doubled_back
  claim (result.cake.batter.patch is not none) == party.has_skewer
  claim result.favorite == party.favorite
  claim if party.seating is :drawn(some(leader)) { result.cake.plan.line[0] == leader }

  (recipe, favorite) = (party.recipe, party.favorite)
  var rng = random.new(seed)
  plan = party.random_plan(edit rng)
  batter = pour_fairly(recipe, party.has_skewer, edit rng)
  currents = Currents(recipe.current, edit rng)
  angle = rng.float() * tau

  // No tin has metal this far from its middle.
  cake = Cake(plan, batter, (toward(angle) * 0.36).spot())
  pearls = scatter_pearls(cake.batter, position_of(cake.bean), edit rng)
  Bake { recipe, favorite, seed, cake, currents, pearls, swimmer: Swimmer(angle + tau / 4.0), rng }
}

pub fn Bake.bean(self) -> Vector { position_of(@cake.bean) }

pub fn Bake.favorite_slice(self) -> Int {
  // The slice that the player is told to aim for is the one that the favorite will be handed.
  claim if @cake.serve() is some(servings) {
    every serving in servings { (serving.guest == @favorite) == (serving.slice == result) }
  }

  @cake.plan.slice_for(place_of(@favorite, @cake.plan.line))
}

pub fn Bake.pearls_gathered(self) -> Int { pearl_count - @pearls.size }

pub fn Bake.wriggle(edit self, steering: Steering) {
  // A wriggle only changes the bean's speed. It still has to swim there.
  claim identical(@cake, old @cake)

  if @cake.is_bean_set() { return }
  if @swimmer.wriggle(steering.heading_from(@bean())) { @note(:wriggled) }
}

pub fn Bake.double_back(edit self) {
  claim if (old @cake).place_back() is some(place) {
    @cake.bean == place and @cake.has_doubled_back
  } else {
    identical(self, old self)
  }

  // Only the bean goes back.
  claim identical(self, Bake { ..old self, cake: @cake, swimmer: @swimmer, history: @history })
  claim @cake.batter == old @cake.batter and @cake.glimpses_seen() == (old @cake).glimpses_seen()
  claim every index: Int {
    @cake.glimpse_due_at(index) == (old @cake).glimpse_due_at(index)
  }

  from = @bean()
  if not @cake.double_back() { return }
  if @swimmer.is_riding() {
    @history.push(Happening { event: :lost_bubble, position: from, time: @cake.batter.now })
  }

  @swimmer.come_to_rest()
  @note(:doubled_back)
}

pub fn Bake.advance(edit self, milliseconds: Int, steering: Steering) {
  // Whatever the player does, the plan stands, set batter stays set, and so does a bean in it.
  claim @cake.plan == old @cake.plan
  claim every spot: Spot {
    if (old @cake.batter).is_set(spot) { @cake.batter.is_set(spot) }
  }

  claim if (old @cake).is_bean_set() { @cake.bean == old @cake.bean }

  // Only the player doubles back.
  claim @cake.has_doubled_back == old @cake.has_doubled_back

  // The oven's clock keeps time until the cake is done.
  claim @cake.batter.now == min(old @cake.batter.now + max(milliseconds, 0), @cake.batter.done_at)

  for done in 0..milliseconds by longest_step {
    @step(min(longest_step, milliseconds - done), steering)
  }
}

fn Bake.step(edit self, milliseconds: Int, steering: Steering) {
  seconds = F64(milliseconds) / 1000.0
  @currents.advance(seconds)
  @move_bubbles(seconds)
  @move_fruit(seconds)
  is_free = not @cake.is_bean_set()
  if is_free {
    @move_bean(steering, seconds)
    @gather_pearl()
    @hitch_a_lift()
    @bump_into_fruit()
  }

  @cake.bake(u32(milliseconds))
  if is_free and @cake.is_bean_set() { @note(:baked_in) }
}

fn Bake.note(edit self, event: Event) {
  @history.push(Happening { event, position: @bean(), time: @cake.batter.now })
}

fn Bake.move_bean(edit self, steering: Steering, seconds: F64) {
  heading = steering.heading_from(@bean())
  was_riding = @swimmer.is_riding()
  @swimmer.swim(heading, runniness(@cake.batter, @bean()), seconds)
  distance = (@swimmer.velocity + @drift(heading)) * seconds
  @cake.move_bean(stride(distance.x), stride(distance.y))

  // The bubble has reached the surface, where the bean can see out of the oven.
  if was_riding and not @swimmer.is_riding() {
    @cake.peek()
    @note(:surfaced)
  }
}

// How the bean would move if it didn't swim.
fn Bake.drift(self, heading: Vector) -> Vector {
  nudge = nudge_from_crust(@cake.batter, @bean())
  if @swimmer.is_riding() { return nudge + inward(@cake.batter, @bean()) * rising_speed }

  // A bean that's pressing into the crust holds on against the current.
  is_clinging = nudge.x * heading.x + nudge.y * heading.y < -0.5 * nudge.length()
  nudge + @currents.flow_at(@cake.batter, @bean()) * (if is_clinging { 0.2 } else { 1.0 })
}

fn Bake.move_bubbles(edit self, seconds: F64) {
  for edit bubble in @bubbles { bubble.rise(@cake.batter, @currents, seconds) }
  @bubbles.retain(bubble => not bubble.is_spent(@cake.batter))
  if maybe_bubble(@cake.batter, @bubbles.size, seconds, edit @rng) is some(bubble) {
    @bubbles.push(bubble)
  }
}

fn Bake.move_fruit(edit self, seconds: F64) {
  for edit piece in @fruit { piece.sink(@cake.batter, @currents, seconds) }
  @fruit.retain(piece => piece.age < vanishes_at)
  if maybe_fruit(@cake.batter, @recipe.fruit, seconds, edit @rng) is some(piece) {
    @fruit.push(piece)
  }
}

fn Bake.gather_pearl(edit self) {
  found = @pearls.find_where(pearl => @touches(pearl, pearl_radius)) else return
  _ = @pearls.remove(found)
  @note(:gathered)
}

fn Bake.hitch_a_lift(edit self) {
  if @swimmer.is_riding() { return }
  caught = @bubbles.find_where(
    bubble => bubble.age > 0.5 and @touches(bubble.position(), bubble.radius())
  ) else return
  _ = @bubbles.remove(caught)
  @swimmer.catch_bubble()
  @note(:caught_bubble)
}

// A graze is forgiven.
fn Bake.bump_into_fruit(edit self) {
  if not @swimmer.can_be_bumped() { return }
  hit = @fruit.first_where(piece => {
    piece.is_in_the_way(@cake.batter) and @touches(piece.position(), 0.7 * piece.kind.radius)
  }) else return

  @swimmer.bounce(@bean() - hit.position())
  @note(:bumped)
}

fn Bake.touches(self, center: Vector, radius: F64) -> Bool {
  // The bean's body may overlap a thin wall, but it touches nothing on the other side.
  claim if result { share_a_pool(@cake.batter, @cake.bean, center.spot()) }

  @bean().distance_to(center) < bean_radius + radius
    and can_reach(@cake.batter, @cake.bean, center.spot())
}
