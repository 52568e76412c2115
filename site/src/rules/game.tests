// A meal that's played with a pointer, as the page plays it, but with nothing drawn.
import ./meal { Meal }
import ./pointer { Pointer }
import ./softness { Softness }
import ./vector { Vector }
import ./yard { water_bowl }

pub const middle = Vector {}

pub data Game { meal: Meal, pointer: Pointer = Pointer(), is_button_down: Bool = false }

// A cassava meal whose first stroke has just started, with the hand still in the water.
pub fn begun(ordered: Softness? = none) -> Game {
  var game = Game { meal: Meal(:cassava, 1, ordered: ordered) }
  game.move(water_bowl)
  while game.meal.stage == :waiting { game.play(1) }
  game
}

// Lets the time pass, in frames of 16 ms at most.
pub fn Game.play(edit self, ms: Int) {
  for start in 0..ms by 16 {
    frame_ms = min(ms - start, 16)
    @pointer.keep_up(@meal.hand, frame_ms, @meal.stage != :waiting)
    _ = @meal.advance(frame_ms, @pointer.guide())
  }
}

pub fn Game.finish_stroke(edit self) { @play(@meal.pounder.ms_to_fall()) }

pub fn Game.move(edit self, place: Vector) { @pointer.move(1, place) }

pub fn Game.press(edit self, place: Vector) {
  @is_button_down = true
  @pointer.press(1, place)
}

pub fn Game.release(edit self, is_finger: Bool = false) {
  @is_button_down = false
  @pointer.lift(1, is_finger)
}

// Presses, moves at once, and lets go after `ms`.
pub fn Game.drag(edit self, from: Vector, to: Vector, ms: Int) {
  @press(from)
  @move(to)
  @play(ms)
  @release()
}

// Presses, moves steadily for `ms`, and lets go on the move.
pub fn Game.flick(edit self, from: Vector, to: Vector, ms: Int, is_finger: Bool = false) {
  @press(from)
  for start in 0..ms by 16 {
    end = min(start + 16, ms)
    @play(end - start)
    @move(from.toward(to, F64(end) / F64(ms)))
  }

  @move(to)
  @release(is_finger: is_finger)
}
