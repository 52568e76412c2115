// The state of the page: which screen is up, the meal that's being made, and who is making it.
import storage

import ./picture/cut { lumps_on_face }
import ./picture/flourishes { Flourishes }
import ./picture/surface { Surface }
import ./rules/bests { BestDay, Bests, Score }
import ./rules/day { Day, Plate }
import ./rules/demo { Demo }
import ./rules/dough { Lump }
import ./rules/hand { Guide }
import ./rules/meal { Event, Meal }
import ./rules/music
import ./rules/pointer { Pointer }
import ./rules/recipe { Recipe }
import ./rules/vector { Vector }
import ./speaker

const demo_speed = 900.0

// The mortar stays in view this long after a meal, so that a last hurried tap presses no button.
const linger_ms = 1400

pub type Screen = title | playing | paused | served

pub var screen = Screen.title
var single_meal = fresh_meal(:cassava)

// While the chop bar is open, the meal in the mortar is the day's.
pub var day: Day? = none
pub live meal = if @day is some(today) { today.meal } else { @single_meal }
pub var dough_surface = Surface()
pub var effects = Flourishes()
pub var cut_lumps: List<Lump> = []

pub var chosen_plate = 0

pub live shown_plate: Plate? = if @day is some(today) and today.is_between_doughs() {
  today.plates.get(@chosen_plate)
} else {
  none
}

pub live is_cut_shown = @screen == :served or @shown_plate is not none
pub live cut_meal = if @shown_plate is some(plate) { plate.meal } else { @meal }

// The cut is of the dough that was made, just as the player left it.
tested claim if @is_cut_shown {
  @cut_lumps.map(lump => lump.size) == @cut_meal.dough.remaining().map(lump => lump.size)
}

// How long ago the meal ended or, once it's served, how long ago that was.
pub var waited_ms = 0

live saved_bests = storage.slot("bests", Bests {})
pub live best_scores = @saved_bests.value
live saved_best_day = storage.slot("best_day", BestDay {})
pub live best_day = @saved_best_day.value
pub var is_new_best = false

// From the moment that the player's meal is over, its score has been counted.
tested claim if @screen != :title and @day is none and @meal.stage == :served {
  score = Score { smoothness: @meal.smoothness(), ms: @meal.elapsed_ms }
  not @best_scores.is_beaten_by(@meal.recipe, score)
}

// So have a day's takings.
tested claim if @day is some(today) and today.is_over() {
  not @best_day.is_beaten_by(today.takings())
}

var demo_turner = Demo(demo_speed)
var player = Pointer()

fn fresh_meal(recipe: Recipe) -> Meal { Meal(recipe, Random.below(1_000_000)) }

fn set_out(recipe: Recipe, next_screen: Screen) {
  @single_meal = fresh_meal(recipe)
  @day = none
  clear_mortar()
  @demo_turner = Demo(demo_speed)
  @player = Pointer()
  @waited_ms = 0
  @screen = next_screen
}

fn clear_mortar() {
  @dough_surface = Surface()
  @effects = Flourishes()
}

pub fn show_title(recipe: Recipe) { set_out(recipe, :title) }

pub fn start(recipe: Recipe) {
  speaker.wake()
  set_out(recipe, :playing)
}

pub fn open_bar() {
  start(@single_meal.recipe)
  @day = Day(Random.below(1_000_000))
}

pub fn close_bar() {
  if edit @day is some(today) { today.close() }
  hand_over_plate()
  @screen = :served
}

pub fn leave_bar() { show_title(@single_meal.recipe) }

// A meal or a day that's over can't be paused, or it could be served and scored a second time.
pub fn pause() {
  is_over = if @day is some(today) { today.is_over() } else { @meal.stage == :served }
  if @screen != :playing or is_over { return }
  @screen = :paused

  // The pointer may be let go during the pause, and that would never be heard.
  @player.drop_presses_and_withdraw()
}

pub fn resume() {
  speaker.wake()
  if @screen == :paused { @screen = :playing }
}

pub fn serve() {
  @single_meal.serve()
  record_score()
  show_cut()
}

fn show_cut() {
  @cut_lumps = lumps_on_face(@meal.dough)
  @waited_ms = 0
  @screen = :served
}

pub fn show_plate(index: Int) {
  @chosen_plate = index
  @cut_lumps = lumps_on_face(@cut_meal.dough)
}

// Shows the day's newest plate, and counts the takings if that was its last.
fn hand_over_plate() {
  today = @day else return
  show_plate(today.plates.size - 1)
  if today.is_over() { record_takings(Size(today.takings())) }
}

fn record_score() {
  // A tab that was frozen hasn't heard what the others saved.
  @saved_bests.read_again()
  (recipe, score) = (@meal.recipe, Score { smoothness: @meal.smoothness(), ms: @meal.elapsed_ms })
  @is_new_best = @best_scores.is_beaten_by(recipe, score)
  if @is_new_best { @saved_bests.change(it => it.record(recipe, score)) }
}

fn record_takings(takings: Size) {
  @saved_best_day.read_again()
  @is_new_best = @best_day.is_beaten_by(takings)
  if @is_new_best { @saved_best_day.change(it => it.record(takings)) }
}

task pause_when_left {
  loop {
    await Window.wait_for(["blur", "visibilitychange"])
    pause()
  }
}

pub fn press(id: Int, place: Vector) {
  @player.press(id, place)
  if @screen == :playing and edit @day is some(today) { today.press(place) }
}

pub fn move(id: Int, place: Vector) { @player.move(id, place) }

pub fn lift(id: Int, is_gone: Bool) { @player.lift(id, is_gone) }

pub fn advance(ms: Int) {
  if @day is none { advance_single_meal(ms) } else if @screen == :playing { advance_day(ms) }
}

fn advance_day(ms: Int) {
  was_served = @meal.stage == :served
  if was_served { @player.drop_presses() }
  @player.keep_up(@meal.hand, ms, @meal.stage != :waiting)
  cook(ms, @player.guide())
  today = @day else return
  if today.is_between_doughs() and not was_served { hand_over_plate() }
  if was_served and not today.is_between_doughs() { clear_mortar() }
  if today.is_closed { @screen = :served }
}

fn advance_single_meal(ms: Int) {
  match @screen {
    :title => {
      @demo_turner.steer(@meal, ms)
      cook(ms, @demo_turner.guide)
    }
    :playing => {
      was_over = @meal.stage == :served
      @player.keep_up(@meal.hand, ms, @meal.stage != :waiting)
      cook(ms, @player.guide())
      if @meal.stage == :served and not was_over { record_score() }
    }
    :paused | :served => {}
  }

  if @meal.stage != :served { return }
  @waited_ms += ms
  if @waited_ms < linger_ms { return }
  if @screen == :title { show_title(@meal.recipe) }
  if @screen == :playing { show_cut() }
}

fn cook(ms: Int, guide: Guide) {
  @dough_surface.age(ms)
  @effects.age(ms)
  last_pulse = music.pulse_of(@meal)
  events = if edit @day is some(today) {
    today.advance(ms, guide)
  } else {
    @single_meal.advance(ms, guide)
  }

  for event in events {
    @dough_surface.hear(event, @meal.hand.at)
    @effects.hear(event, @meal.hand.at, @meal.pace.rhythm)
  }

  // The demo is silent.
  if @screen == :playing { make_sounds(events, last_pulse) }
}

fn make_sounds(events: [Event], last_pulse: Int?) {
  for sound in events.flat_map(music.sounds_of) { speaker.play(sound) }
  if music.pulse_of(@meal) is some(pulse) and last_pulse != pulse {
    for sound in music.accompaniment(pulse, @meal.pace.rhythm) { speaker.play(sound) }
  }
}
