// Turns a mouse, a pen or a finger into a guide for the hand.
import ./hand { Guide, Hand }
import ./vector { Vector }
import ./yard { is_in_mortar, is_on_dough, resting_place }

// A quick drag can be over before the hand has caught up, so the hand gets this long to finish it.
const follow_through_ms = 250
const near_enough = 14.0

// There's only one hand, so while one pointer is `down` the others are ignored.
type Contact = up | down(id: Int) | finishing(next_aim: Vector, ms_left: Int)

pub type Pointer { pub readonly guide: Guide = Guide {}, contact: Contact = :up }
  claim (@contact is :up) == (@guide.pressed_at is none)

pub fn Pointer.new() -> Pointer { Pointer {} }

pub fn Pointer.press(edit self, id: Int, place: Vector) {
  if @contact is :down(holder) and holder != id { return }
  @contact = :down(id)
  @guide = Guide { aim: place, pressed_at: place }
}

pub fn Pointer.move(edit self, id: Int, place: Vector) {
  match @contact {
    :up => @guide.aim = place
    :down(holder) => if holder == id { @guide.aim = place }
    :finishing(_, ms_left) => @contact = :finishing(place, ms_left)
  }
}

// A finger can't guide the hand once it has lifted, so the hand then leaves the mortar by itself.
pub fn Pointer.release(edit self, id: Int, is_finger: Bool) {
  if @contact != :down(id) { return }
  next_aim = if is_finger and is_in_mortar(@guide.aim) { resting_place } else { @guide.aim }
  if is_on_dough(@guide.aim) {
    @contact = :finishing(next_aim, follow_through_ms)
  } else {
    @let_go(next_aim)
  }
}

// Call this before each frame's move.
pub fn Pointer.keep_up(edit self, hand: Hand, ms: Int) {
  :finishing(next_aim, ms_left) = @contact else return
  is_done = hand.is_gripping and hand.at.distance_to(@guide.aim) < near_enough
  if is_done or ms_left <= 0 {
    @let_go(next_aim)
  } else {
    @contact = :finishing(next_aim, ms_left - ms)
  }
}

fn Pointer.let_go(edit self, aim: Vector) {
  @guide = Guide { aim }
  @contact = :up
}
