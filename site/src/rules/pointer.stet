// Turns a mouse, a pen or a finger into a guide for the hand.
//
// A press starts in `press`, and is part of `latest` while it's held. If it's let go on the dough,
// `lift` queues it as an errand, which `keep_up` ends once the hand has carried it out or run out
// of time. A pause or a serving drops it, whether it's held or queued.
import ./hand { Guide, Hand, Press, full }
import ./vector { Vector }
import ./yard { is_in_mortar, is_in_water, is_on_dough, resting_place, within_reach }

// A quick drag can be over before the hand has caught up. The hand then gets this long in the
// mortar to get to where the drag began, and as long again to finish it.
const follow_through_ms = 250
const near_enough = 2.0

// A press that has been let go on the dough, and that the hand has yet to carry out. If it never
// moved, it's a tap and not a drag.
type Errand {
  guide: Guide,
  is_drag: Bool,
  ms_to_reach: Int = follow_through_ms,
  ms_to_drag: Int = follow_through_ms,
}

// There's only one hand, so while one pointer is `down` the others wait for their turn.
type Contact = up | down(id: Int, has_moved: Bool)
type WaitingFinger { id: Int, at: Vector }

// The hand does its errands first. It then takes any dip that was asked for meanwhile, and then
// answers `latest`, which is what the pointer is asking for now.
pub type Pointer {
  errands: List<Errand> = [],
  dip: Vector? = none,
  latest: Guide = Guide {},
  contact: Contact = :up,
  // These are in the order that they came down.
  waiting: List<WaitingFinger> = [],
  presses: Int = 0,
}
  claim (@contact is :up) == (@latest.press is none)

pub fn Pointer.new() -> Pointer { Pointer {} }

pub fn Pointer.guide(self) -> Guide {
  if @errands.first() is some(errand) { return errand.guide }
  if @dip is some(place) { Guide { aim: place } } else { @latest }
}

// Whether the hand is still sent on any drag that it was finishing, with as much time to do it.
spec fn keeps_the_fold(before: Pointer, after: Pointer) -> Bool {
  if before.errands.first() is some(errand) and errand.is_drag {
    identical(after.errands.first(), some(errand)) and identical(after.guide(), errand.guide)
  } else {
    true
  }
}

pub fn Pointer.press(edit self, id: Int, place: Vector) {
  claim keeps_the_fold(old self, self)

  if @is_held_by_another(id) {
    @waiting.push(WaitingFinger { id, at: place })
    return
  }

  // A press takes the place of a tap that hasn't been answered, but never of a drag.
  @errands.retain(errand => errand.is_drag)
  @dip = none
  @presses += 1
  @contact = :down(id, false)
  @latest = Guide { aim: place, press: Press { at: place, number: @presses } }
}

pub fn Pointer.move(edit self, id: Int, place: Vector) {
  claim keeps_the_fold(old self, self)

  if @is_held_by_another(id) {
    for edit finger in @waiting {
      if finger.id == id { finger.at = place }
    }

    return
  }

  if @contact is :down(_, _) and place != @latest.aim { @contact = :down(id, true) }
  @latest.aim = place
}

// Lets go of one pointer's press, which the hand may still finish. A pointer is gone if it's a
// finger, or if it has left the picture. It can't guide the hand any more, so the hand then leaves
// the mortar by itself, unless another takes over.
pub fn Pointer.lift(edit self, id: Int, is_gone: Bool) {
  claim keeps_the_fold(old self, self)
  claim if old @is_held_by_another(id) {
    identical(self, Pointer { ..old self, waiting: @waiting })
  } else if old @waiting.last() is some(newest) {
    @contact == :down(newest.id, false) and identical(@latest.press?.at, some(newest.at))
  } else {
    @contact is :up and not (is_gone and is_in_mortar(@latest.aim))
  }

  if @is_held_by_another(id) {
    @waiting.retain(finger => finger.id != id)
    return
  }

  if @contact is :down(_, has_moved) { @queue_errand(has_moved) }
  @hover_at(aim_once_lifted(@latest.aim, is_gone))
  if @waiting.pop() is some(newest) { @press(newest.id, newest.at) }
}

fn Pointer.is_held_by_another(self, id: Int) -> Bool {
  @contact is :down(holder, _) and holder != id
}

// Notes what the hand still has to do for the press that's being let go.
fn Pointer.queue_errand(edit self, is_drag: Bool) {
  if is_on_dough(@latest.aim) {
    // Only the latest drag waits its turn, or a flurry of them could keep the hand in.
    if is_drag { @errands.truncate(1) }
    @errands.push(Errand { guide: @latest, is_drag })
  } else if is_in_water(@latest.aim) and not @errands.is_empty() {
    @dip = @latest.aim
  }
}

// Forgets every press, whether it's held or being finished, so that none can drag the next dough.
pub fn Pointer.drop_presses(edit self) {
  claim @guide().press is none and identical(@guide().aim, old @latest.aim)
  claim @errands.is_empty() and @waiting.is_empty()

  @errands.clear()
  @waiting.clear()
  @dip = none
  @hover_at(@latest.aim)
}

// Also treats every pointer as gone, so that a hand which is aimed into the mortar is sent out.
pub fn Pointer.drop_presses_and_withdraw(edit self) {
  claim @guide().press is none and not is_in_mortar(@guide().aim)
  claim is_in_mortar(old @latest.aim) or identical(@guide().aim, old @latest.aim)

  @drop_presses()
  @latest.aim = aim_once_lifted(@latest.aim, true)
}

// The pointer goes on aiming the hand, with nothing pressed.
fn Pointer.hover_at(edit self, aim: Vector) {
  @latest = Guide { aim }
  @contact = :up
}

fn aim_once_lifted(aim: Vector, is_gone: Bool) -> Vector {
  if is_gone and is_in_mortar(aim) { resting_place } else { aim }
}

// Takes in what the hand has done so far. Call this before each frame's move.
pub fn Pointer.keep_up(edit self, hand: Hand, ms: Int, has_begun: Bool) {
  claim identical(@latest.aim, old @latest.aim)

  // The time for finishing a fold runs down, and then the hand opens.
  claim if old @errands.first() is some(errand) and (hand.is_underneath() or not has_begun) {
    had_ms = errand.ms_left(hand)
    @errands.size < old @errands.size or (had_ms > 0 and @errands[0].ms_left(hand) == had_ms - ms)
  }

  // Until then the hand keeps at it, and a wait outside for the pestle uses none of that time.
  claim if old @errands.first() is some(errand) and errand.ms_left(hand) > 0 {
    hand.at.distance_to(within_reach(errand.guide.aim)) <= 2.0
      or (identical(@guide(), errand.guide)
        and (hand.is_underneath() or not has_begun or identical(@errands, old @errands)))
  }

  @call_off_press_if_outside(hand)
  if @errands.is_empty() { @end_dip_once_wet(hand) } else { @time_errand(hand, ms, has_begun) }
}

// Once the pointer and the hand are both outside, a press in the mortar is called off, or the hand
// would still try to get in to it. The button counts as pressed where it is now.
fn Pointer.call_off_press_if_outside(edit self, hand: Hand) {
  if edit @latest.press is some(press) and leads_into_mortar(press.at) {
    if not leads_into_mortar(@latest.aim) and not hand.is_underneath() { press.at = @latest.aim }
  }
}

// A drag that starts or ends behind the mortar does so at the far end of the hand's reach.
fn leads_into_mortar(place: Vector) -> Bool { is_in_mortar(within_reach(place)) }

fn Pointer.end_dip_once_wet(edit self, hand: Hand) {
  if is_in_water(hand.at) and hand.wetness == full { @dip = none }
}

// Ends the errand that the hand is on, or else counts the frame against its time.
fn Pointer.time_errand(edit self, hand: Hand, ms: Int, has_begun: Bool) {
  if @errands[0].is_over(hand) {
    _ = @errands.remove(0)
  } else if hand.is_underneath() or not has_begun {
    // The wait for the pestle is free, except before she begins, when it would never end.
    @errands[0].spend(ms, hand)
  }
}

fn Errand.is_over(self, hand: Hand) -> Bool {
  is_there = hand.at.distance_to(within_reach(@guide.aim)) <= near_enough
  (hand.has_reached_press(@guide) and hand.is_gripping and is_there) or @ms_left(hand) <= 0
}

fn Errand.ms_left(self, hand: Hand) -> Int {
  if hand.has_reached_press(@guide) { @ms_to_drag } else { @ms_to_reach }
}

fn Errand.spend(edit self, ms: Int, hand: Hand) {
  if hand.has_reached_press(@guide) { @ms_to_drag -= ms } else { @ms_to_reach -= ms }
}
