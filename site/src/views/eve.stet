// The panel before a night's cake goes into the oven, where the player picks a favorite.
import ../game
import ../rules/family { Guest }
import ../rules/holiday { Holiday, night_count }
import ../saves
import ../words { name_of, standing }
import ./pictures { Face }

pub view Eve(holiday: Holiday) {
  live recipe = game.bake.recipe

  <hgroup>
    <h1>"Night {holiday.next_night()} " <small>"of {night_count}"</small></h1>
    <p>"{@recipe.title}, cut in {@recipe.cutting.count}. Who’s your favorite tonight?"</p>
  </hgroup>
  <div class="tiles family" role="group" aria-label="Favorite">
    for guest in Guest.all {
      <Candidate guest={guest} is_crowned={holiday.is_crowned(guest)}/>
    }
  </div>
  <p class="standing">{standing(holiday)}</p>
  if saves.is_holiday_unreadable {
    <p class="caution">"The saved holiday can’t be read, so this is a new one."</p>
  }
  if game.bake.cake.batter.patch is not none {
    <p class="skewer">
      <span>
        <b>"Nana’s skewer"</b>
        " comes about a third of the way through. A red patch marks the middle for 3 seconds, and then sets. Swim clear, or be baked in!"
      </span>
    </p>
  }

  // This spends the night, so it doesn't get the focus, where a second Enter would press it.
  <button class="primary big" on.click={game.start_night()}>"Into the oven"</button>
  <footer class="choices">
    <button on.click={game.choose(@recipe)}>"Back to the kitchen"</button>
    if not holiday.nights.is_empty() { <button on.click={game.start_over()}>"Start over"</button> }
  </footer>
  <p class="fine-print">
    "Crown all eight in twelve nights. Whoever finds the bean is crowned, and is first in line the next night, but only your favorite wins you stars. Each night has one cake, and no second try."
  </p>
}

view Candidate(guest: Guest, is_crowned: Bool) {
  live is_chosen = guest == game.bake.favorite

  <button
    class="plain"
    aria-label={name_of(guest, is_crowned)}
    aria-pressed={@is_chosen}
    disabled={is_crowned}
    autofocus={@is_chosen}
    on.click={game.open_holiday(guest)}
  >
    <Face
      guest={guest}
      expression={if is_crowned { :delighted } else { :hopeful }}
      is_crowned={is_crowned}
    />
    {guest.title}
  </button>
}
