// What the bean has learned about how the cake will be served.
import math { tau }
import ../emblems { emblem_of }
import ../game
import ../outcome { Occasion }
import ../oven/vector { toward }
import ../rules/family { Guest }
import ../rules/plan { Glimpse }
import ../words { name_of, reasoning, tell }
import ./bake_button { BakeButton }
import ./pictures { Face }

live seen = game.bake.cake.glimpses_seen()
live total = game.bake.cake.plan.glimpses().size
live favorite = game.bake.favorite

pub view Glimpses(occasion: Occasion) {
  <ol class="glimpses" aria-label="Glimpses of the family">
    for index in 0..@total {
      if @seen.get(index) is some(glimpse) {
        <li class="seen"><Note glimpse={glimpse} index={index} occasion={occasion}/></li>
      } else if index == @seen.size {
        <li class="unseen"><Countdown/></li>
      } else {
        <li class="unseen">"Still a secret"</li>
      }
    }
  </ol>
  <Answer/>
}

view Countdown() {
  live wait = game.bake.cake.glimpse_due_at(@seen.size) - game.bake.cake.batter.now

  <span>"A glimpse in {@wait.ceil_div(1000)} s, or ride a bubble to peek"</span>
}

view Note(glimpse: Glimpse, index: Int, occasion: Occasion) {
  slices = game.bake.recipe.cutting.count

  match glimpse {
    :line(guests) => <Line guests={guests} occasion={occasion}/>
    :knife(direction) => <Dial slices={slices} sweep={F64(direction.step) * 0.8} marks_top={true}/>
    :turn(turn) => <Dial slices={slices} sweep={F64(turn) / F64(slices)} marks_top={false}/>
  }
  <p>{tell(glimpse, index, @favorite).note}</p>
}

// The whole line has one tooltip, so that it's one stop for Tab while the oven runs.
view Line(guests: [Guest], occasion: Occasion) {
  names = guests.map(guest => name_of(guest, occasion.was_crowned(guest))).join(", ")

  <div
    class="line"
    role="group"
    aria-label="The line"
    tabindex="0"
    data-tip={names}
    data-tip-side="top"
  >
    for place, guest in guests key place {
      is_crowned = occasion.was_crowned(guest)
      <span role="img" aria-label={name_of(guest, is_crowned)} class.chosen={guest == @favorite}>
        <Face guest={guest} is_crowned={is_crowned}/>
      </span>
    }
  </div>
}

// A little cake, with an arrow that goes from the top through `sweep` of a whole circle.
view Dial(slices: Int, sweep: F64, marks_top: Bool) {
  end = toward(tau * sweep) * 20.0
  flags = "{if sweep.abs() > 0.5 { 1 } else { 0 }} {if sweep > 0.0 { 1 } else { 0 }}"
  edge = toward(tau / 2.0 / F64(slices)) * 14.0

  <svg class="dial" viewBox="-26 -26 52 52" aria-hidden="true">
    <circle r="14"/>
    for slice in 0..slices {
      <path
        class="cut"
        d="M0 0V-14"
        transform="rotate({360.0 * (F64(slice) + 0.5) / F64(slices)})"
      />
    }
    if marks_top {
      <path class="head" d="M0 0L{-edge.x} {edge.y}A14 14 0 0 1 {edge.x} {edge.y}Z"/>
    }
    <path class="arrow" d="M0-20A20 20 0 {flags} {end.x} {end.y}"/>
    <path
      class="head"
      d="M-1-25L7-20-1-15Z"
      transform="rotate({360.0 * sweep}) scale({sweep.sign()} 1)"
    />
  </svg>
}

view Answer() {
  <div class="answer" role="status">
    if game.marked_slice is some(slice) {
      <strong>"{@favorite.title} gets the {emblem_of(slice).title} slice."</strong>
      <small>{reasoning(game.bake.cake.plan, @favorite)}</small>
    } else if @seen.size < @total {
      <small>"Keep clear of the crust until you know which slice to aim for."</small>
    } else {
      <strong>"So which slice is {@favorite.title}’s?"</strong>
      <BakeButton class="link" on.press={game.ask_for_help()}>"Work it out for me"</BakeButton>
    }
  </div>
}

// Someone leans in at the oven door for a moment, with the newest glimpse.
pub view Visitor() {
  var is_there = false

  task visit {
    restart on @seen.size

    @is_there = true
    await sleep(5s)
    @is_there = false
  }

  <div class="door" aria-live="polite">
    if @is_there and @seen.last() is some(glimpse) {
      telling = tell(glimpse, @seen.size - 1, @favorite)
      <div class="visitor" key={@seen.size}>
        <q>{telling.quote}</q>
        <Face guest={telling.speaker} expression={:delighted}/>
      </div>
    }
  </div>
}
