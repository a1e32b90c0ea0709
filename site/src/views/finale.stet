// The panel at the holiday's end, won or lost.
import ../game
import ../rules/family { Guest }
import ../rules/holiday { Holiday }
import ./pictures { Face, StarPicture }

pub view Finale(holiday: Holiday) {
  <hgroup tabindex="-1" autofocus>
    if holiday.is_won() {
      <h1>"The whole family is crowned!"</h1>
      <p>"You did it in {holiday.nights.size} nights."</p>
    } else if holiday.awaits_a_cake() {
      <h1>"The holiday is lost"</h1>
      <p>
        "Unless night {holiday.nights.size}’s cake is still baking in another tab, and saves it."
      </p>
    } else {
      <h1>"The holiday is lost"</h1>
      <p>"After night {holiday.nights.size}, there are too few nights to crown everyone."</p>
    }
  </hgroup>
  <ul class="family" aria-label="The family">
    for guest in Guest.all {
      night = holiday.crowned_on(guest)
      <li>
        <Face
          guest={guest}
          expression={if night is none { :wistful } else { :delighted }}
          is_crowned={night is not none}
        />
        <b>{guest.title}</b>
        <small>
          if night is some(number) { "Night {number}" } else { "No crown" }
        </small>
      </li>
    }
  </ul>
  <p class="total">
    <StarPicture is_won={holiday.stars() > 0}/>{holiday.stars().with_noun("star", "stars")}
  </p>
  <footer class="choices">
    <button class="primary big" on.click={game.start_over()}>"New holiday"</button>
    <button on.click={game.choose(game.bake.recipe)}>"Back to the kitchen"</button>
  </footer>
}
