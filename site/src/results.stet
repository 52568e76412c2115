// The last screen, beside the cut fufu.
import ./rules/meal { Meal }
import ./rules/verdict { verdict_on }
import ./session

pub view Results(meal: Meal) {
  live judged = verdict_on(meal.smoothness())

  <section class="panel">
    <p class="dish-name">"{meal.recipe.title} fufu with {meal.recipe.soup}"</p>
    <h1>{@judged.title}</h1>
    <p class="quote">"“{@judged.remark}”"</p>
    <dl class="figures">
      <Figure name="Smooth">"{meal.smoothness()}%"</Figure>
      <Figure name="Lumps left">{meal.dough.remaining().size}</Figure>
      <Figure name="Time">"{seconds_text(meal.elapsed_ms)}"</Figure>
      <Figure name="Strokes">{meal.tally.strokes}</Figure>
      <Figure name="Clean exits">{meal.tally.clean_exits}</Figure>
      <Figure name="Checks">{meal.tally.checks}</Figure>
    </dl>
    <div class="choices">
      <button class="primary" autofocus on.click={session.start(meal.recipe)}>
        "Pound another"
      </button>
      <button on.click={session.show_title(meal.recipe)}>"Change dish"</button>
    </div>
  </section>
}

fn seconds_text(ms: Int) -> Text { "{ms / 1000}.{ms % 1000 / 100} s" }

view Figure(name: Str, children: view()) {
  <div><dt>{name}</dt><dd>children()</dd></div>
}
