// The first screen, where the player picks a cake or the holiday.
import ../game
import ../oven/recipes { Recipe }
import ../portraits { crown_drawing }
import ../saves
import ../stars { Star }
import ./pictures { Face, StarPicture }

table story(recipe: Recipe) -> Str {
  :sponge    => "Pip is five, and has never once found the bean."
  :brioche   => "Nana bakes the cake every year, and has never worn the crown."
  :fruitcake => "Grandpa says that the crown is nonsense. He also polishes it."
  :roscon    => "Aunt Odile took three trains through the snow to be here."
  :pandoro   => "Uncle Bruno is new to the family, and still knocks before he comes in."
  :kugelhopf => "Mama always says that she only wants a small piece."
}

pub view Kitchen() {
  live chosen = game.bake.recipe

  <hgroup>
    <h1>"The Bean " <small>"in the"</small> " Batter"</h1>
    <p>"Whoever finds the bean wears the crown. You’re the bean, and you have a favorite."</p>
  </hgroup>
  <div class="tiles recipes" role="group" aria-label="Cakes">
    for recipe in Recipe.all {
      <Choice recipe={recipe} is_chosen={recipe == @chosen}/>
    }
  </div>
  <p class="story">{story(@chosen)}</p>
  <button class="primary big" autofocus on.click={game.start_single()}>"Into the oven"</button>
  <HolidayOffer/>
  <HowToPlay/>
}

view HolidayOffer() {
  live holiday = saves.latest_holiday

  <button
    class="plain holiday"
    aria-labelledby="holiday-title"
    aria-describedby="holiday-news"
    on.click={game.open_holiday(game.bake.favorite)}
  >
    <svg viewBox="-33 -29 66 38" aria-hidden="true"><path class="crown" d={crown_drawing}/></svg>
    <b id="holiday-title">"The Twelve Nights"</b>
    <small id="holiday-news">
      if saves.is_holiday_unreadable {
        "The saved one can’t be read. Begin a new one."
      } else if @holiday.nights.is_empty() {
        "Crown the whole family."
      } else if @holiday.is_over() {
        "See how it ended."
      } else {
        "Night {@holiday.next_night()} is next."
      }
      if saves.best_win is some(win) {
        " "
        <span class="best">
          "Best: {win.nights} nights, {win.stars.with_noun("star", "stars")}"
        </span>
      }
    </small>
  </button>
}

view HowToPlay() {
  <ul class="how-to" aria-label="How to play">
    <li class="bean">
      <p>
        <b>"Swim"</b>
        " with the arrow keys, or hold a finger or the pointer on the cake. Space or a tap is a quick wriggle. Strong currents are best ridden."
      </p>
    </li>
    <li class="bubble">
      <p>
        <b>"Ride bubbles"</b>
        " over the fruit, for an early glimpse of how the cake will be served."
      </p>
    </li>
    <li class="pearl"><p><b>"Gather pearls"</b> " before the crust takes them."</p></li>
    <li class="crust">
      <p>
        <b>"Settle"</b>
        " in your favorite’s slice, by pressing into the crust until it sets around you."
      </p>
    </li>
    <li class="outline">
      <p>
        <b>"Double back"</b>
        " three seconds, once in each cake, with B or the button beside Pause. An outline shows where to, unless set batter bars the way."
      </p>
    </li>
  </ul>
}

view Choice(recipe: Recipe, is_chosen: Bool) {
  live stars = saves.best_stars(recipe)

  <button
    class="plain"
    aria-label="{recipe.title}, {@stars.with_noun("star", "stars")}"
    aria-pressed={is_chosen}
    on.click={game.choose(recipe)}
  >
    <Face guest={recipe.favorite} expression={if @stars > 0 { :delighted } else { :hopeful }}/>
    {recipe.title}
    <span>
      for star in 0..Star.all.size { <StarPicture is_won={star < @stars}/> }
    </span>
  </button>
}
