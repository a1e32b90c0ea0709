// The panel beside the cake while it bakes.
import icons { Icon }
import ../emblems { emblem_of }
import ../game
import ../outcome { Occasion }
import ../oven/pearls { pearl_count }
import ../stars { is_near_a_cut }
import ./bake_button { BakeButton }
import ./glimpses { Glimpses }
import ./pictures { Face }

pub view Oven(occasion: Occasion) {
  // The buttons take the heading's place, where they're in sight and push nothing out of it.
  if game.is_paused {
    <PauseBar occasion={occasion}/>
  } else if game.bake.cake.batter.is_done() {
    <BakeButton class="primary big" autofocus on.press={game.serve()}>"Serve the cake"</BakeButton>
  } else {
    <Heading occasion={occasion}/>
  }
  <Timer/>
  <Glimpses occasion={occasion}/>
  <Whereabouts/>
}

view Heading(occasion: Occasion) {
  live favorite = game.bake.favorite

  <header class="favorite">
    <Face guest={@favorite}/>
    <hgroup>
      <h1>"Crown {@favorite.title}"</h1>
      <p>
        if occasion is :night(before) { "Night {before.next_night()}: " }
        "{game.bake.recipe.title}, cut in {game.bake.recipe.cutting.count}"
      </p>
    </hgroup>
    <DoubleBack/>
    if game.is_swimming {
      <BakeButton class="icon" aria-label="Pause" on.press={game.pause()}>
        <Icon name={icons.pause}/>
      </BakeButton>
    }
  </header>
}

view DoubleBack() {
  <BakeButton
    class="icon"
    aria-label="Double back"
    aria-keyshortcuts="B"
    is_disabled={game.place_back is none}
    on.press={game.double_back()}
  >
    <Icon name={icons.undo_2}/>
  </BakeButton>
}

view Timer() {
  live now = game.bake.cake.batter.now
  live done_at = game.bake.cake.batter.done_at

  <div class="timer">
    <progress aria-label="Baking" value={@now / 100} max={@done_at / 100}></progress>
    <span role="timer">"{(@done_at - @now).ceil_div(1000)} s"</span>
    <Pearls/>
  </div>
}

view Pearls() {
  live gathered = game.bake.pearls_gathered()

  <span class="pearls" role="img" aria-label="{@gathered} of {pearl_count} pearls">
    for pearl in 0..pearl_count { <i class.gathered={pearl < @gathered}></i> }
  </span>
}

view Whereabouts() {
  live emblem = emblem_of(game.bake.cake.bean_slice())
  live is_risky = is_near_a_cut(game.bake.cake)
  live is_set = game.bake.cake.is_bean_set()

  <p class="whereabouts" role="status">
    if @is_set { "You’re baked into the " } else { "You’re swimming in the " }
    <strong>{@emblem.title}</strong>
    if @is_risky { " slice, close to a cut." } else { " slice." }
  </p>
}

// This isn't a dialog, since it leaves the cake and the glimpses in view, so that the player can
// stop and think. "Keep baking" is where Pause was, so a double click can't throw the cake away.
pub view PauseBar(occasion: Occasion) {
  <div class="choices" role="group" aria-label="Paused">
    <BakeButton
      on.press={
        if occasion == :single { game.choose(game.bake.recipe) } else { game.leave_night() }
      }
    >
      "Leave this cake"
    </BakeButton>
    <BakeButton class="primary big" autofocus on.press={game.resume()}>"Keep baking"</BakeButton>
  </div>
  if occasion is :night(_) {
    <p class="caution" role="alert">"Leave or reload, and tonight crowns nobody."</p>
  }
}
