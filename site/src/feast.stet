// The serving, as a show that unfolds in time: the cake is set down, turned, and cut open one slice
// after another. Who gets what was settled by the rules before it begins.
import ./oven/vector { ease }
import ./rules/cake { Cake, Serving }
import ./rules/plan { Turn }

const arrival_seconds = 1.2
const turn_seconds = 1.8
const crowning_seconds = 2.0

// Each of a slice's cuts takes a beat. Then it slides toward its guest, and has its top taken off.
const beat_seconds = 0.425
const slide_beats = 1
const opening_beats = 2

// There's no suspense once the bean has been found.
const afterthought_beat_seconds = 0.175

pub type Feast {
  pub readonly servings: List<Serving>,
  pub readonly turns: List<Turn>,
  // For each serving, the cuts that free its slice.
  pub readonly cuts: List<List<Int>>,
  pub readonly lucky_place: Int,
  pub readonly seconds: F64 = 0.0,
}
  // The crown goes to the one guest who has the bean.
  claim 0 <= @lucky_place < @servings.size
  claim every place, serving in @servings { serving.has_bean == (place == @lucky_place) }
  // Once the show has begun, only its clock moves.
  claim every method { identical(self, Feast { ..old self, seconds: @seconds }) }

// There's no feast until the cake is done.
pub fn Feast.of(cake: Cake) -> Feast? {
  claim (result is none) == not cake.batter.is_done()
  claim if result is some(feast) {
    cake.serve() == feast.servings and feast.turns == cake.plan.turns and feast.seconds == 0.0
  }

  claim if result is some(feast) {
    feast.cuts.size == feast.servings.size
      and every place, cuts in feast.cuts { cuts == cake.plan.cuts_for(place) }
  }

  servings = try cake.serve()
  cuts = List.filled_by(servings.size, place => cake.plan.cuts_for(place))
  Feast { servings, turns: cake.plan.turns, cuts, lucky_place: cake.lucky_place() }
}

pub fn Feast.advance(edit self, seconds: F64) { @seconds += seconds }

pub fn Feast.skip(edit self) { @seconds = max(@seconds, @start_of(@servings.size)) }

pub fn Feast.lucky_serving(self) -> Serving {
  claim result.has_bean and @servings.has(result)

  @servings[@lucky_place]
}

fn Feast.part_of(self, start: F64, length: F64) -> F64 {
  ((@seconds - start) / length).clamp(0.0, 1.0)
}

// This and the others that end in `progress` go from 0 to 1.
pub fn Feast.arrival_progress(self) -> F64 { @part_of(0.0, arrival_seconds) }

// How many slices the cake has been turned by so far.
pub fn Feast.turned(self) -> F64 {
  var turned = 0.0
  for index, turn in @turns {
    start = arrival_seconds + F64(index) * turn_seconds
    turned += F64(turn) * ease(@part_of(start, 0.85 * turn_seconds))
  }

  turned
}

fn Feast.seconds_for(self, place: Int, beats: Int) -> F64 {
  F64(beats) * (if place <= @lucky_place { beat_seconds } else { afterthought_beat_seconds })
}

fn Feast.length_of(self, place: Int) -> F64 {
  @seconds_for(place, @cuts[place].size + slide_beats + opening_beats)
}

fn Feast.start_of(self, place: Int) -> F64 {
  var start = arrival_seconds + F64(@turns.size) * turn_seconds
  for earlier in 0..place { start += @length_of(earlier) }
  if place > @lucky_place { start + crowning_seconds } else { start }
}

pub fn Feast.slice_progress(self, place: Int) -> F64 {
  @part_of(@start_of(place), @length_of(place))
}

fn Feast.part_of_serving(self, place: Int, first_beat: Int, beats: Int) -> F64 {
  @part_of(@start_of(place) + @seconds_for(place, first_beat), @seconds_for(place, beats))
}

// The index is the cut's among those for this place.
pub fn Feast.cut_progress(self, place: Int, index: Int) -> F64 { @part_of_serving(place, index, 1) }

pub fn Feast.slide_progress(self, place: Int) -> F64 {
  @part_of_serving(place, @cuts[place].size, slide_beats)
}

pub fn Feast.opening_progress(self, place: Int) -> F64 {
  @part_of_serving(place, @cuts[place].size + slide_beats, opening_beats)
}

// It's negative until the bean is found.
pub fn Feast.seconds_since_found(self) -> F64 {
  @seconds - @start_of(@lucky_place) - @length_of(@lucky_place)
}

pub fn Feast.is_bean_found(self) -> Bool { @opened_count() > @lucky_place }

pub fn Feast.is_over(self) -> Bool { @seconds >= @start_of(@servings.size) }

pub fn Feast.opened_count(self) -> Int {
  if @is_over() { return @servings.size }
  var count = 0
  while count < @servings.size and @slice_progress(count) == 1.0 { count += 1 }
  count
}
