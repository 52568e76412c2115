// The state of the page: which screen is up, what's being cooked, and who is turning it.
import storage

import ./picture/cut { lumps_on_face }
import ./picture/flourishes { Flourishes }
import ./picture/serving { open_ms }
import ./picture/surface { Surface }
import ./rules/bests { BestDay, Bests, Score }
import ./rules/cooking { Cooking }
import ./rules/day { Day, Plate }
import ./rules/demo { Demo }
import ./rules/dough { Lump }
import ./rules/meal { Event, Meal }
import ./rules/music
import ./rules/pointer { Pointer }
import ./rules/recipe { Recipe }
import ./rules/vector { Vector }
import ./speaker

const demo_speed = 900.0

pub type Screen = title | playing | paused | results

pub var screen = Screen.title
pub var chosen_dish = Recipe.cassava

// On the first screen, this is the demo's meal.
pub var cooking = meal_of(:cassava)
pub live meal = @cooking.meal()
pub live is_at_bar = @cooking is :bar(_)

var demo_turner = Demo(demo_speed)
var player = Pointer()

pub var dough_surface = Surface()
pub var effects = Flourishes()

pub var chosen_plate = 0

pub live shown_plate: Plate? = if @cooking is :bar(day) and day.is_between_doughs() {
  day.plates.get(@chosen_plate)
} else {
  none
}

pub live is_cut_shown = @screen == :results or @shown_plate is not none
pub live cut_meal = if @shown_plate is some(plate) { plate.meal } else { @meal }
pub var cut_lumps: List<Lump> = []

// How far the cutting has got.
pub var cut_age_ms = 0

// The cut is of the dough that was made, just as the player left it.
tested claim if @is_cut_shown {
  @cut_lumps.map(lump => lump.size) == @cut_meal.dough.remaining().map(lump => lump.size)
}

live saved_bests = storage.slot("bests", Bests {})
pub live best_scores = @saved_bests.value
live saved_best_day = storage.slot("best_day", BestDay {})
pub live best_day = @saved_best_day.value
pub var is_new_best = false

// From the moment that the player's meal is over, its score has been counted.
tested claim if @screen != :title and not @is_at_bar and @meal.stage == :served {
  score = Score { smoothness: @meal.smoothness(), ms: @meal.elapsed_ms }
  not @best_scores.is_beaten_by(@meal.recipe, score)
}

// So have a day's takings.
tested claim if @cooking is :bar(day) and day.is_over() {
  not @best_day.is_beaten_by(day.takings())
}

fn fresh_seed() -> Int { Random.below(1_000_000) }

fn meal_of(recipe: Recipe) -> Cooking { Cooking.of_meal(Meal(recipe, fresh_seed())) }

fn set_out(take next: Cooking, next_screen: Screen) {
  @cooking = next
  clear_mortar()
  @demo_turner = Demo(demo_speed)
  @player = Pointer()
  @screen = next_screen
}

fn clear_mortar() {
  @dough_surface = Surface()
  @effects = Flourishes()
}

pub fn show_title() { set_out(meal_of(@chosen_dish), :title) }

pub fn choose_dish(recipe: Recipe) {
  @chosen_dish = recipe
  show_title()
}

pub fn start_meal() {
  speaker.wake()
  set_out(meal_of(@chosen_dish), :playing)
}

pub fn open_bar() {
  speaker.wake()
  set_out(:bar(Day(fresh_seed())), :playing)
}

// A meal or a day that's over can't be paused, or it could be served and scored a second time.
pub fn pause() {
  if @screen != :playing or @cooking.is_over() { return }
  @screen = :paused

  // The pointer may be let go during the pause, and that would never be heard.
  @player.drop_presses_and_withdraw()
}

pub fn resume() {
  speaker.wake()
  if @screen == :paused { @screen = :playing }
}

task pause_when_left {
  loop {
    await Window.wait_for(["blur", "visibilitychange"])
    pause()
  }
}

pub fn end_early() {
  @cooking.end_early()
  cut_and_score()
  @screen = :results
}

pub fn press(id: Int, place: Vector) {
  @player.press(id, place)
  if @screen == :playing { @cooking.press(place) }
}

pub fn move(id: Int, place: Vector) { @player.move(id, place) }

pub fn lift(id: Int, is_gone: Bool) { @player.lift(id, is_gone) }

pub fn advance(ms: Int) {
  match @screen {
    :title => run_demo(ms)
    :playing => play(ms)
    :paused => {}
    :results => @cut_age_ms += ms
  }
}

// The demo is silent, and sets no record.
fn run_demo(ms: Int) {
  @demo_turner.steer(@meal, ms)
  events = @cooking.advance(ms, @demo_turner.guide)
  animate(events, ms)
  if @cooking.is_ready_for_results() { show_title() }
}

fn play(ms: Int) {
  (was_served, last_pulse) = (@meal.stage == :served, music.pulse_of(@meal))
  events = @cooking.play_frame(edit @player, ms)
  animate(events, ms)
  make_sounds(events, last_pulse)

  is_served = @meal.stage == :served
  if is_served and not was_served { cut_and_score() }
  if was_served and not is_served { clear_mortar() }
  if @cooking.is_ready_for_results() { @screen = :results }
}

fn animate(events: [Event], ms: Int) {
  @dough_surface.age(ms)
  @effects.age(ms)
  for event in events {
    @dough_surface.hear(event, @meal.hand.at)
    @effects.hear(event, @meal.hand.at, @meal.pace.rhythm)
  }
}

fn make_sounds(events: [Event], last_pulse: Int?) {
  for sound in events.flat_map(music.sounds_of) { speaker.play(sound) }
  if music.pulse_of(@meal) is some(pulse) and last_pulse != pulse {
    for sound in music.accompaniment(pulse, @meal.pace.rhythm) { speaker.play(sound) }
  }
}

// Readies the cut of the dough that was served last, and keeps any best that it has set.
fn cut_and_score() {
  match @cooking {
    :single(_, _) => {
      start_cut(0)
      record_score()
    }
    :bar(day) => {
      show_plate(day.plates.size - 1)
      if day.is_over() { record_takings(Size(day.takings())) }
    }
  }
}

// A day's plate isn't shown for long, so it's open from the start.
pub fn show_plate(index: Int) {
  @chosen_plate = index
  start_cut(open_ms)
}

fn start_cut(age_ms: Int) {
  @cut_lumps = lumps_on_face(@cut_meal.dough)
  @cut_age_ms = age_ms
}

fn record_score() {
  // A tab that was frozen hasn't heard what the others saved.
  @saved_bests.read_again()
  (recipe, score) = (@meal.recipe, Score { smoothness: @meal.smoothness(), ms: @meal.elapsed_ms })
  @is_new_best = @best_scores.is_beaten_by(recipe, score)
  if @is_new_best { @saved_bests.change(it => it.record(recipe, score)) }
}

fn record_takings(takings: Size) {
  @saved_best_day.read_again()
  @is_new_best = @best_day.is_beaten_by(takings)
  if @is_new_best { @saved_best_day.change(it => it.record(takings)) }
}
