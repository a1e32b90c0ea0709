// The panel beside the table, while the cake is served and afterward.
import ../emblems { emblem_of }
import ../feast { Feast }
import ../game
import ../outcome { Occasion, Outcome }
import ../rules/cake { Serving }
import ../rules/family { Guest }
import ../saves
import ../stars { Star, stars_for }
import ../words { name_of, reasoning, standing }
import ./pictures { EmblemPicture, Face, StarPicture }

live favorite = game.bake.favorite

pub view DiningRoom(feast: Feast, occasion: Occasion, outcome: Outcome) {
  live opened = feast.opened_count()

  <header class="favorite" role="status">
    if feast.is_bean_found() {
      <Crowning finder={feast.lucky_serving().guest} outcome={outcome}/>
    } else {
      <Face guest={@favorite}/>
      <hgroup><h1>"Who has the bean?"</h1><p>"{@favorite.title} can hardly look."</p></hgroup>
    }
  </header>
  <ol class="servings" aria-label="Slices">
    for place, serving in feast.servings key place {
      <Plate
        serving={serving}
        is_open={place < @opened}
        is_crowned={occasion.was_crowned(serving.guest)}
      />
    }
  </ol>
  if not feast.is_over() {
    <button on.click={game.skip_serving()}>"Skip to the end"</button>
  } else if occasion == :single {
    <Ending is_won={outcome == :favorite_crowned}/>
  } else {
    <NightEnding outcome={outcome}/>
  }
}

view Crowning(finder: Guest, outcome: Outcome) {
  <Face guest={finder} expression={:delighted}/>
  <hgroup>
    match outcome {
      :favorite_crowned => {
        <h1>"{finder.title} wears the crown!"</h1>
        <p>"What luck, everyone says. You know better."</p>
      }
      :other_crowned => {
        <h1>"{finder.title} wears the crown!"</h1>
        <p>"But you were hoping for {@favorite.title}."</p>
      }
      :found_again => {
        <h1>"{finder.title} finds it again!"</h1>
        <p>"That crowns nobody new."</p>
      }
      :too_late(_) => {
        <h1>"{finder.title} finds the bean"</h1>
        <p>"But this cake didn’t count, since the holiday has moved on in another tab."</p>
      }
    }
  </hgroup>
}

view Plate(serving: Serving, is_open: Bool, is_crowned: Bool) {
  <li class.chosen={serving.guest == @favorite} class.lucky={is_open and serving.has_bean}>
    <Face guest={serving.guest} is_crowned={is_crowned}/>
    <span class="guest">{serving.guest.title}</span>
    if is_open {
      <EmblemPicture emblem={emblem_of(serving.slice)}/>
      <span class="slice">{emblem_of(serving.slice).title}</span>
      <span class="find">
        if serving.has_bean { "The bean!" } else { "Crumbs" }
      </span>
    }
  </li>
}

pub view Ending(is_won: Bool) {
  recipe = game.bake.recipe
  next = if is_won { recipe.next() } else { none }

  if is_won { <Stars/> } else { <FavoritesSlice/> }
  <footer class="choices">
    if next is some(harder) {
      <button class="primary big" autofocus on.click={game.choose(harder)}>"Next cake"</button>
      <button on.click={game.bake_again()}>"Bake it again"</button>
    } else {
      <button class="primary big" autofocus on.click={game.bake_again()}>"Bake it again"</button>
      <button on.click={game.choose(recipe)}>"Choose a cake"</button>
    }
  </footer>
}

pub view NightEnding(outcome: Outcome) {
  live holiday = saves.latest_holiday

  match outcome {
    :favorite_crowned => <Stars/>
    :other_crowned | :found_again => <FavoritesSlice/>
    :too_late(found_by_favorite) => if not found_by_favorite { <FavoritesSlice/> }
  }
  <div class="line" role="group" aria-label="The family">
    for guest in Guest.all {
      is_crowned = @holiday.is_crowned(guest)
      <span role="img" aria-label={name_of(guest, is_crowned)} class.waiting={not is_crowned}>
        <Face guest={guest} is_crowned={is_crowned}/>
      </span>
    }
  </div>
  <p class="standing">{standing(@holiday)}</p>
  <footer class="choices">
    <button class="primary big" autofocus on.click={game.open_holiday(@favorite)}>
      if @holiday.is_won() {
        "Celebrate"
      } else if @holiday.is_lost() {
        "See the end"
      } else {
        "Next night"
      }
    </button>
    <button on.click={game.choose(game.bake.recipe)}>"Back to the kitchen"</button>
  </footer>
}

view FavoritesSlice() {
  <p class="answer">
    <strong>
      "{@favorite.title} got the {emblem_of(game.bake.favorite_slice()).title} slice."
    </strong>
    <small>{reasoning(game.bake.cake.plan, @favorite)}</small>
  </p>
}

view Stars() {
  live won = stars_for(game.bake)

  <ul class="stars" aria-label="Stars">
    for star in Star.all {
      is_won = @won.has(star)
      <li class.won={is_won} aria-label="{star.title}: {if is_won { "won" } else { "missed" }}">
        <StarPicture is_won={is_won}/>
        {star.title}
      </li>
    }
  </ul>
}
