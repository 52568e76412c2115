// The state of the page: which screen is up, the meal that's being made, and who is making it.
import ./picture/flourishes { Flourishes }
import ./picture/surface { Surface }
import ./rules/demo { Demo }
import ./rules/hand { Guide }
import ./rules/meal { Meal }
import ./rules/pointer { Pointer }
import ./rules/recipe { Recipe }
import ./rules/vector { Vector }

const demo_speed = 900.0

pub type Screen = title | playing | paused

pub var screen = Screen.title
pub var meal = fresh_meal(:cassava)
pub var skin = Surface()
pub var extras = Flourishes()
var demo_turner = Demo(demo_speed)
var player = Pointer()

fn fresh_meal(recipe: Recipe) -> Meal { Meal(recipe, Random.below(1_000_000)) }

fn set_out(recipe: Recipe, next_screen: Screen) {
  @meal = fresh_meal(recipe)
  @skin = Surface()
  @extras = Flourishes()
  @demo_turner = Demo(demo_speed)
  @player = Pointer()
  @screen = next_screen
}

pub fn show_title(recipe: Recipe) { set_out(recipe, :title) }

pub fn start(recipe: Recipe) { set_out(recipe, :playing) }

// The pointer may be let go during the pause, and that would never be heard.
pub fn pause() {
  if @screen != :playing { return }
  @screen = :paused
  @player = Pointer()
}

pub fn resume() {
  if @screen == :paused { @screen = :playing }
}

task pause_when_left {
  loop {
    await Window.wait_for(["blur", "visibilitychange"])
    pause()
  }
}

pub fn press(id: Int, place: Vector) { @player.press(id, place) }

pub fn move(id: Int, place: Vector) { @player.move(id, place) }

pub fn release(id: Int, is_finger: Bool) { @player.release(id, is_finger) }

pub fn advance(ms: Int) {
  match @screen {
    :title => {
      @demo_turner.steer(@meal, ms)
      cook(ms, @demo_turner.guide)
    }
    :playing => cook(ms, @player.guide)
    :paused => {}
  }

  if @meal.stage == :served { show_title(@meal.recipe) }
}

fn cook(ms: Int, guide: Guide) {
  @skin.age(ms)
  @extras.age(ms)
  for event in @meal.advance(ms, guide) {
    @skin.hear(event, @meal.hand.at)
    @extras.hear(event, @meal.hand.at)
  }
}
