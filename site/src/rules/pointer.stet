// Turns a mouse, a pen or a finger into a guide for the hand.
import ./hand { Guide }
import ./vector { Vector }
import ./yard { is_in_mortar, resting_place }

// `holder` is the id of the pointer that's down. There's only one hand, so others are ignored.
pub type Pointer { pub readonly guide: Guide = Guide {}, holder: Int? = none }
  claim (@holder is none) == (@guide.pressed_at is none)

pub fn Pointer.new() -> Pointer { Pointer {} }

pub fn Pointer.press(edit self, id: Int, place: Vector) {
  if @holder is some(holder) and holder != id { return }
  @holder = id
  @guide = Guide { aim: place, pressed_at: place }
}

pub fn Pointer.move(edit self, id: Int, place: Vector) {
  if @holder is none or @holder == id { @guide.aim = place }
}

// A finger can't guide the hand once it has lifted, so the hand then leaves the mortar by itself.
pub fn Pointer.release(edit self, id: Int, is_finger: Bool) {
  if @holder != id { return }
  @holder = none
  @guide.pressed_at = none
  if is_finger and is_in_mortar(@guide.aim) { @guide.aim = resting_place }
}
