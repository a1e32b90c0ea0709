// The first screen, where the player picks a cake.
import ../game
import ../oven/recipes { Recipe }
import ./pictures { Face }

table story(recipe: Recipe) -> Str {
  :sponge    => "Pip is five, and has never once found the bean."
  :brioche   => "Nana bakes the cake every year, and has never worn the crown."
  :fruitcake => "Grandpa says that the crown is nonsense. He also polishes it."
  :roscon    => "Aunt Odile took three trains through the snow to be here."
  :pandoro   => "Uncle Bruno is new to the family, and still knocks before he comes in."
  :kugelhopf => "Mama always says that she only wants a small piece."
}

pub view Kitchen() {
  live chosen = game.bake.recipe

  <hgroup>
    <h1>"The Bean " <small>"in the"</small> " Batter"</h1>
    <p>"Whoever finds the bean wears the crown. You’re the bean, and you have a favorite."</p>
  </hgroup>
  <div class="recipes" role="group" aria-label="Cakes">
    for recipe in Recipe.all {
      <button class="plain" aria-pressed={recipe == @chosen} on.click={game.choose(recipe)}>
        <Face guest={recipe.favorite}/>
        {recipe.title}
      </button>
    }
  </div>
  <p class="story">{story(@chosen)}</p>
  <button class="primary big" autofocus on.click={game.start()}>"Into the oven"</button>
}
