// The first screen, beside which the demo plays.
import ./rules/recipe { Recipe }
import ./session

pub view Title() {
  <section class="panel">
    <h1>"Between the Pestle Strokes"</h1>
    <p class="lead">
      "Auntie Esi pounds the fufu, and you turn it. Get it smooth in the minute before the soup is ready."
    </p>
    <ol class="steps">
      <li><b>"Wet"</b> " your hand in the bowl."</li>
      <li><b>"Drag"</b> " a lump to the middle."</li>
      <li><b>"Slip out"</b> " before the pestle falls."</li>
    </ol>
    <p class="aside">
      "Clean exits quicken her beat and strengthen her blow. She always stops for your hand, but that breaks the rhythm."
    </p>
    <fieldset class="dishes">
      <legend class="sr-only">"Dish"</legend>
      for recipe in Recipe.all { <Dish recipe={recipe}/> }
    </fieldset>
    <button class="primary" autofocus on.click={session.start_meal()}>"Start turning"</button>
    <div class="chop-bar">
      <button on.click={session.open_bar()}>"Open the chop bar"</button>
      <p>
        "Sell up to nine plates in three minutes. Work in water to make each as soft as ordered."
        if session.best_day.takings > 0 {
          " "
          <b class="best-day">"Best: {session.best_day.takings} cedis"</b>
        }
      </p>
    </div>
  </section>
}

view Dish(recipe: Recipe) {
  <label class="dish">
    <input
      type="radio"
      name="dish"
      aria-label={recipe.title}
      checked={session.chosen_dish == recipe}
      on.change={session.choose_dish(recipe)}
    />
    <b>{recipe.title}</b>
    <small>{recipe.character}</small>
    if session.best_scores.with_dish(recipe) is some(best) {
      <small class="best">{best.summary()}</small>
    }
  </label>
}
