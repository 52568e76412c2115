// The last screen, beside the cut fufu.
import ./rules/bests { seconds_text }
import ./rules/meal { Meal }
import ./rules/verdict { verdict_on }
import ./session

pub view Results(meal: Meal) {
  live judged = verdict_on(meal.smoothness())

  <section class="panel results">
    <p class="dish-name">"{meal.recipe.title} fufu with {meal.recipe.soup}"</p>
    <h1>{@judged.title}</h1>
    <div class="details">
      <p class="quote">"“{@judged.remark}”"</p>
      <dl class="figures">
        <Figure name="Smooth">"{meal.smoothness()}%"</Figure>
        <Figure name="Lumps left">{meal.dough.remaining().size}</Figure>
        <Figure name="Time">"{seconds_text(meal.elapsed_ms)}"</Figure>
        <Figure name="Strokes">{meal.tally.strokes}</Figure>
        <Figure name="Clean exits">{meal.tally.clean_exits}</Figure>
        <Figure name="Checks">{meal.tally.checks}</Figure>
      </dl>
      <p class="aside">
        if session.is_new_best {
          <b class="new-best">"Your best yet!"</b>
        } else if session.best_scores.with_dish(meal.recipe) is some(best) {
          "Your best is {best.summary()}."
        }
        if meal.tally.best_rhythm > 1 {
          " You made {meal.tally.best_rhythm} clean exits without a check."
        }
      </p>
    </div>
    <div class="choices">
      <button class="primary" autofocus on.click={session.start_meal()}>"Pound another"</button>
      <button on.click={session.show_title()}>"Change dish"</button>
    </div>
  </section>
}

view Figure(name: Str, children: view()) {
  <div><dt>{name}</dt><dd>children()</dd></div>
}
