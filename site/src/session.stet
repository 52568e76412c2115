// The state of the page: the meal that's being made, and who is making it.
import ./picture/surface { Surface }
import ./rules/demo { Demo }
import ./rules/meal { Meal }
import ./rules/recipe { Recipe }

const demo_speed = 900.0

pub var meal = fresh_meal(:cassava)
pub var skin = Surface()
var demo_turner = Demo(demo_speed)

fn fresh_meal(recipe: Recipe) -> Meal { Meal(recipe, Random.below(1_000_000)) }

fn start_demo() {
  @meal = fresh_meal(@meal.recipe)
  @skin = Surface()
  @demo_turner = Demo(demo_speed)
}

pub fn advance(ms: Int) {
  @demo_turner.steer(@meal, ms)
  @skin.age(ms)
  for event in @meal.advance(ms, @demo_turner.guide) { @skin.hear(event, @meal.hand.at) }
  if @meal.stage == :served { start_demo() }
}
