// A meal or a day that's played with a pointer, by the page's own frames, but with nothing drawn.
import ./cooking { Cooking }
import ./day { Day }
import ./meal { Meal }
import ./pointer { Pointer }
import ./softness { Softness }
import ./vector { Vector }
import ./yard { water_bowl }

pub const middle = Vector {}

pub data Game { cooking: Cooking, pointer: Pointer = Pointer(), is_button_down: Bool = false }

pub fn Game.of_meal(take meal: Meal) -> Game { Game { cooking: Cooking.of_meal(meal) } }

pub fn Game.at_bar() -> Game { Game { cooking: :bar(Day(1)) } }

pub fn Game.meal(self) -> read Meal { @cooking.meal() }

pub fn Game.day(self) -> edit Day {
  match edit @cooking {
    :bar(day) => day
    :single(_, _) => panic("a single meal has no day")
  }
}

// A cassava meal whose first stroke has just started, with the hand still in the water.
pub fn begun(ordered: Softness? = none) -> Game {
  once_wet(Game.of_meal(Meal(:cassava, 1, ordered: ordered)))
}

pub fn begun_day() -> Game { once_wet(Game.at_bar()) }

fn once_wet(take game: Game) -> Game {
  while game.meal().stage == :waiting { game.go_to(water_bowl, 1) }
  game
}

// Lets the time pass, in frames of 16 ms at most.
pub fn Game.play(edit self, ms: Int) {
  for start in 0..ms by 16 { _ = @cooking.play_frame(edit @pointer, min(ms - start, 16)) }
}

pub fn Game.finish_stroke(edit self) { @play(@meal().pounder.ms_to_fall()) }

pub fn Game.move(edit self, place: Vector) { @pointer.move(1, place) }

pub fn Game.go_to(edit self, place: Vector, ms: Int) {
  @move(place)
  @play(ms)
}

pub fn Game.press(edit self, place: Vector) {
  @is_button_down = true
  @pointer.press(1, place)
  @cooking.press(place)
}

pub fn Game.lift(edit self, is_finger: Bool = false) {
  @is_button_down = false
  @pointer.lift(1, is_finger)
}

// Presses, moves at once, and lets go after `ms`.
pub fn Game.drag(edit self, from: Vector, to: Vector, ms: Int) {
  @press(from)
  @go_to(to, ms)
  @lift()
}

// Presses, moves steadily for `ms`, and lets go on the move.
pub fn Game.flick(edit self, from: Vector, to: Vector, ms: Int, is_finger: Bool = false) {
  @press(from)
  for start in 0..ms by 16 {
    end = min(start + 16, ms)
    @play(end - start)
    @move(from.toward(to, F64(end) / F64(ms)))
  }

  @move(to)
  @lift(is_finger: is_finger)
}
