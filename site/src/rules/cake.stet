// A cake with a bean in it, from the pouring to the serving. Its fields can be changed only here,
// so however the game pushes the bean about, it can't break these rules.
import ./batter { Batter, Stride }
import ./fair_play { share_a_pool }
import ./family { Guest }
import ./plan { Glimpse, Plan }
import ./spot { Spot }
import ./ways { way_between }

// The bean doubles back by this many milliseconds of baking.
const look_back = 3000

// The bean moved on from this spot when the oven's clock read `time`.
data Departure { spot: Spot, time: Int }

pub type Cake {
  pub readonly plan: Plan,
  pub readonly batter: Batter,
  pub readonly bean: Spot,
  peeks: Int,
  departures: List<Departure> = [],
  pub readonly has_doubled_back: Bool = false,
  // Every spot where the bean has been. It's there only for the proofs, and is never stored.
  pub readonly trail: ProofOnly<List<Spot>>,
}
  claim 0 <= @peeks <= @plan.glimpses().size
  claim @trail.size > 0 and @trail[@trail.size - 1] == @bean
  claim every departure in @departures { departure.time <= @batter.now }
  claim every method { @follows(old self) }
  // Nothing rewrites where the bean has been.
  claim every method {
    every time: Int {
      if time <= old @batter.now { @bean_at(time) == (old self).bean_at(time) }
    }
  }

// Whether fair play can have led here from `earlier`. The plan stands, the batter has only baked
// on, a double back stays spent, and the bean has got here by moves through batter that hadn't set.
pub spec fn Cake.follows(self, earlier: Cake) -> Bool {
  @plan == earlier.plan
    and @batter.follows(earlier.batter)
    and @peeks >= earlier.peeks
    and (@has_doubled_back or not earlier.has_doubled_back)
    and @trail.size >= earlier.trail.size
    and @trail[..earlier.trail.size] == earlier.trail
    and every move in earlier.trail.size..@trail.size {
      earlier.batter.is_open_between(@trail[move - 1], @trail[move])
    }
}

pub data Serving { guest: Guest, slice: Int, has_bean: Bool }

pub fn Cake.new(take plan: Plan, take batter: Batter, bean: Spot) -> Cake {
  claim result.plan == plan and result.batter == batter and result.bean == bean
  claim result.peeks == 0 and not result.has_doubled_back
  claim every time: Int { result.bean_at(time) == bean }

  Cake { plan, batter, bean, peeks: 0, trail: proof_only([bean]) }
}

pub fn Cake.is_bean_set(self) -> Bool { @batter.is_set(@bean) }

pub fn Cake.bean_slice(self) -> Int { @plan.cutting.slice_at(@bean) }

pub fn Cake.bake(edit self, milliseconds: u32) {
  claim identical(self, Cake { ..old self, batter: @batter })
  claim every spot: Spot {
    if (old @batter).is_set(spot) { @batter.is_set(spot) }
  }

  // The bean is remembered where it is, for all of the time that passes.
  claim every time: Int {
    if old @batter.now < time <= @batter.now { @bean_at(time) == @bean }
  }

  @batter.bake(milliseconds)
}

pub fn Cake.move_bean(edit self, dx: Stride, dy: Stride) {
  claim identical(self, Cake { ..old self, bean: @bean, departures: @departures, trail: @trail })
  claim @bean == @batter.travel(old @bean, dx, dy)
  claim if (old self).is_bean_set() {
    @bean == old @bean
  } else {
    @batter.is_open_between(old @bean, @bean)
  }

  if @is_bean_set() { return }
  @departures.push(Departure { spot: @bean, time: @batter.now })
  @bean = @batter.travel(@bean, dx, dy)
  @trail = proof_only(@trail + [@bean])
}

// Where the bean was when the oven's clock came to this time. Before the baking, that's where it
// started.
pub fn Cake.bean_at(self, time: Int) -> Spot {
  @departures.first_where(departure => departure.time >= time)?.spot else @bean
}

// The bean gets there at once, but set batter stops it as it stops any other move.
fn Cake.way_back(self) -> List<Spot>? {
  if @has_doubled_back { return none }
  way_between(@batter, @bean, @bean_at(@batter.now - look_back))
}

// Where doubling back would put the bean, or none if it can't.
pub fn Cake.place_back(self) -> Spot? {
  spec place = @bean_at(@batter.now - 3000)
  claim if result is some(spot) { spot == place and not @has_doubled_back }
  claim if @is_bean_set() or @batter.is_set(place) { result is none }

  // Nothing else but a wall keeps the player from it.
  claim if result is none {
    @has_doubled_back
      or @is_bean_set()
      or @batter.is_set(place)
      or not share_a_pool(@batter, @bean, place)
  }

  (try @way_back()).last()
}

// Returns false if it can't, which doesn't use it up.
pub fn Cake.double_back(edit self) -> Bool {
  claim result == ((old self).place_back() is not none)
  claim if result {
    (old self).place_back() == @bean and @has_doubled_back
  } else {
    identical(self, old self)
  }

  claim @batter == old @batter and @peeks == old @peeks

  way = @way_back() else return false
  @departures.push(Departure { spot: @bean, time: @batter.now })
  @bean = way[way.size - 1]
  @trail = proof_only(@trail + way)
  @has_doubled_back = true
  true
}

// Brings each glimpse that's still to come forward by one place.
pub fn Cake.peek(edit self) {
  claim identical(self, Cake { ..old self, peeks: @peeks })

  if @peeks < @plan.glimpses().size { @peeks += 1 }
}

// The glimpses are spread evenly over the first half of the baking.
pub fn Cake.glimpse_due_at(self, index: Int) -> Int {
  @batter.done_at / (2 * @plan.glimpses().size) * (index + 1 - @peeks)
}

pub fn Cake.glimpses_seen(self) -> List<Glimpse> {
  claim result.size <= @plan.glimpses().size and result == @plan.glimpses()[..result.size]
  claim if 2 * @batter.now >= @batter.done_at { result == @plan.glimpses() }

  // Each comes just when it's due.
  claim every index in 0..result.size { @glimpse_due_at(index) <= @batter.now }
  claim if result.size < @plan.glimpses().size { @batter.now < @glimpse_due_at(result.size) }

  glimpses = @plan.glimpses()
  for index in 0..glimpses.size {
    if @batter.now < @glimpse_due_at(index) { return glimpses[..index] }
  }

  glimpses
}

// The slices in the order that they're handed out, or none if the cake is still baking.
pub fn Cake.serve(self) -> List<Serving>? {
  claim (result is none) == not @batter.is_done()
  claim if result is some(servings) {
    // The bean has stopped, and the whole plan has been shown.
    @is_bean_set() and @glimpses_seen() == @plan.glimpses() and servings.size == @plan.line.size
  }

  claim if result is some(servings) {
    every place, serving in servings {
      serving.guest == @plan.line[place]
        and serving.slice == @plan.slice_for(place)
        and serving.has_bean == @plan.cutting.holds(serving.slice, @bean)
    }
  }

  // There's always a crown, and never two.
  claim if result is some(servings) {
    every place, serving in servings { serving.has_bean == (place == @lucky_place()) }
      and 0 <= @lucky_place() < servings.size
  }

  // Nobody is served twice, and nobody gets a slice that has already gone.
  claim if result is some(servings) {
    every later, serving in servings {
      every earlier in servings[..later] {
        earlier.guest != serving.guest and earlier.slice != serving.slice
      }
    }
  }

  if not @batter.is_done() { return none }
  List.filled_by(@plan.line.size, place => {
    slice = @plan.slice_for(place)
    Serving { guest: @plan.line[place], slice, has_bean: slice == @bean_slice() }
  })
}

// The place in the line of the guest whose slice the bean is in.
pub fn Cake.lucky_place(self) -> Int { @plan.place_for(@bean_slice()) }
