// Turns a mouse, a pen or a finger into a guide for the hand.
import ./hand { Guide, Hand }
import ./vector { Vector }
import ./yard { is_in_mortar, is_on_dough, resting_place, within_reach }

// A quick drag can be over before the hand has caught up, so the hand gets this long to finish it.
const follow_through_ms = 250
const near_enough = 2.0

// There's only one hand, so while one pointer is `down` the others are ignored.
type Contact = up | down(id: Int) | finishing(next_aim: Vector, ms_left: Int)

pub type Pointer { pub readonly guide: Guide = Guide {}, contact: Contact = :up }
  claim (@contact is :up) == (@guide.pressed_at is none)

pub fn Pointer.new() -> Pointer { Pointer {} }

pub fn Pointer.press(edit self, id: Int, place: Vector) {
  if @contact is :down(holder) and holder != id { return }
  @contact = :down(id)
  @guide = Guide { aim: place, pressed_at: place }
}

pub fn Pointer.move(edit self, id: Int, place: Vector) {
  match @contact {
    :up => @guide.aim = place
    :down(holder) => if holder == id { @guide.aim = place }
    :finishing(_, ms_left) => @contact = :finishing(place, ms_left)
  }
}

// A pointer is gone if it's a finger that has lifted, or if it has left the picture. It can't guide
// the hand any more, so the hand then leaves the mortar by itself.
pub fn Pointer.release(edit self, id: Int, is_gone: Bool) {
  spec is_ignored = old @contact is :down(holder) and holder != id
  claim if is_ignored { identical(self, old self) } else { @contact is not :down(_) }
  claim if is_gone and not is_ignored { not is_in_mortar(@last_aim()) }

  match @contact {
    :down(holder) if holder != id => {}
    :down(_) if is_on_dough(@guide.aim) => {
      @contact = :finishing(aim_once_lifted(@guide.aim, is_gone), follow_through_ms)
    }

    // A second finger takes over the aim once the first has lifted, and may be the last to go.
    :finishing(next_aim, ms_left) => {
      @contact = :finishing(aim_once_lifted(next_aim, is_gone), ms_left)
    }
    :down(_) | :up => @let_go(aim_once_lifted(@guide.aim, is_gone))
  }
}

// Treats every pointer as gone.
pub fn Pointer.release_all(edit self) {
  claim @contact is :up and not is_in_mortar(@guide.aim)
  claim is_in_mortar(old @guide.aim) or identical(@guide.aim, old @guide.aim)

  @let_go(aim_once_lifted(@guide.aim, true))
}

// Forgets a press, whether it's held or being finished, so that it can't drag the next dough.
pub fn Pointer.drop_press(edit self) {
  claim @guide.pressed_at is none and identical(@guide.aim, old @last_aim())

  @let_go(if @contact is :finishing(next_aim, _) { next_aim } else { @guide.aim })
}

fn aim_once_lifted(aim: Vector, is_gone: Bool) -> Vector {
  if is_gone and is_in_mortar(aim) { resting_place } else { aim }
}

// Where the hand is sent once it has finished its fold.
spec fn Pointer.last_aim(self) -> Vector {
  if @contact is :finishing(next_aim, _) { next_aim } else { @guide.aim }
}

// Call this before each frame's move.
pub fn Pointer.keep_up(edit self, hand: Hand, ms: Int) {
  claim identical(@last_aim(), old @last_aim())

  // The time for finishing a fold runs down, and then the hand opens.
  claim if old @contact is :finishing(_, had_ms) {
    @contact is :up or (@contact is :finishing(_, has_ms) and had_ms > 0 and has_ms == had_ms - ms)
  }

  // Once the pointer and the hand are both outside, a press in the mortar is called off, or the
  // hand would still try to get in to it. The button counts as pressed where it is now.
  if @contact is :down(_) and @guide.pressed_at is some(press) and leads_into_mortar(press) {
    if not leads_into_mortar(@guide.aim) and not hand.is_underneath() {
      @guide.pressed_at = @guide.aim
    }
  }

  :finishing(next_aim, ms_left) = @contact else return
  is_done = hand.is_gripping and hand.at.distance_to(within_reach(@guide.aim)) <= near_enough
  if is_done or ms_left <= 0 {
    @let_go(next_aim)
  } else {
    @contact = :finishing(next_aim, ms_left - ms)
  }
}

// A drag that starts or ends behind the mortar does so at the far end of the hand's reach.
fn leads_into_mortar(place: Vector) -> Bool { is_in_mortar(within_reach(place)) }

fn Pointer.let_go(edit self, aim: Vector) {
  @guide = Guide { aim }
  @contact = :up
}
