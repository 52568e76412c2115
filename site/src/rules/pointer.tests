import ./yard { water_bowl }

const lump = Vector { x: 100.0 }

// Runs a hand until the pointer lets it open, and returns where it is by then.
fn let_go_place(edit pointer: Pointer, is_pestle_down: Bool = false) -> Vector {
  var hand = Hand()
  while pointer.guide().press is not none {
    hand.follow(pointer.guide(), 10, is_pestle_down)
    pointer.keep_up(hand, 10, not is_pestle_down)
  }

  hand.at
}

test "a flick that's over before the hand arrives is still carried out" {
  var pointer = Pointer()
  pointer.press(1, lump)
  pointer.move(1, Vector {})
  pointer.lift(1, false)
  pointer.move(1, water_bowl)
  expect let_go_place(edit pointer).length() <= 2.0
  expect pointer.guide() == Guide { aim: water_bowl }
}

test "before she begins, a fold can't be carried out, and is given up" {
  var pointer = Pointer()
  pointer.press(1, lump)
  pointer.lift(1, true)
  expect not is_in_mortar(let_go_place(edit pointer, is_pestle_down: true))
}

test "a mouse leaves the hand where it let go, and a finger sends it out" {
  is_finger = each(false, true)
  var pointer = Pointer()
  pointer.press(1, lump)
  pointer.move(1, Vector {})
  expect pointer.guide() == Guide { aim: Vector {}, press: Press { at: lump, number: 1 } }
  pointer.lift(1, is_finger)
  _ = let_go_place(edit pointer)
  expect pointer.guide() == Guide { aim: if is_finger { resting_place } else { Vector {} } }
}

test "a tap on the bowl leaves the hand in the water" {
  var pointer = Pointer()
  pointer.press(1, water_bowl)
  pointer.lift(1, true)
  expect pointer.guide() == Guide { aim: water_bowl }
}

test "a second finger neither steers the hand nor opens it" {
  var pointer = Pointer()
  pointer.press(1, lump)
  pointer.press(2, water_bowl)
  pointer.move(2, water_bowl)
  pointer.lift(2, true)
  expect pointer.guide() == Guide { aim: lump, press: Press { at: lump, number: 1 } }
}

test "a finger that lifts behind the mortar sends the hand out by that side, as a mouse would" {
  var pointer = Pointer(), hand = Hand()
  pointer.press(1, lump)
  play_frames(edit pointer, edit hand, 30)
  pointer.move(1, Vector { x: -20.0, y: -260.0 })
  pointer.lift(1, true)
  expect pointer.guide() == Guide { aim: Vector { x: -20.0, y: -260.0 } }
  play_frames(edit pointer, edit hand, 30)
  expect hand.at.x < -200.0
}

test "a second finger that outstays the first sends the hand out when it lifts" {
  is_fold_over = each(false, true)
  var pointer = Pointer(), hand = Hand()
  pointer.press(1, lump)
  pointer.press(2, lump)
  pointer.lift(1, true)
  if is_fold_over { play_frames(edit pointer, edit hand, 60) }
  pointer.move(2, Vector {})
  pointer.lift(2, true)
  _ = let_go_place(edit pointer)
  expect pointer.guide() == Guide { aim: resting_place }
}

type Finger = first | second | third
data Touch { finger: Finger, x: i8, y: i8, lifts: Bool, frames: Int where 0 <= it <= 30 }

fn play_frames(edit pointer: Pointer, edit hand: Hand, frames: Int, is_pestle_down: Bool = false) {
  for _ in 0..frames {
    pointer.keep_up(hand, 10, not is_pestle_down)
    hand.follow(pointer.guide(), 10, is_pestle_down)
  }
}

test "whatever the fingers did, the hand leaves once they've all lifted" (touches: List<Touch>) {
  var pointer = Pointer(), hand = Hand(), down = Set<Int>()
  for touch in touches {
    (id, place) = (Int(touch.finger), Vector { x: F64(touch.x), y: F64(touch.y) } * 3.0)
    if down.has(id) { pointer.move(id, place) } else { pointer.press(id, place) }
    _ = down.add(id)
    if touch.lifts {
      pointer.lift(id, true)
      _ = down.swap_remove(id)
    }

    play_frames(edit pointer, edit hand, touch.frames)
  }

  for id in down { pointer.lift(id, true) }
  play_frames(edit pointer, edit hand, 100)
  expect not hand.is_underneath() and not hand.is_gripping
}

// The lone finger presses, moves and lifts for whichever of the others should be guiding.
test "several fingers guide the hand as one would that pressed afresh for each" (
  touches: List<Touch>,
) {
  var pointer = Pointer(), hand = Hand(), lone = Pointer(), lone_hand = Hand()
  var down = Map<Int, Vector>(), guiding: Int? = none
  for touch in touches {
    (id, place) = (Int(touch.finger), Vector { x: F64(touch.x), y: F64(touch.y) } * 3.0)
    if down.has(id) { pointer.move(id, place) } else { pointer.press(id, place) }
    down[id] = place
    if guiding == id { lone.move(0, place) }
    if guiding is none {
      guiding = id
      lone.press(0, place)
    }

    if touch.lifts {
      // The page hears a finger lift, and then hears it leave.
      for _ in 0..2 { pointer.lift(id, true) }
      down.retain((other, _) => other != id)
      if guiding == id {
        lone.lift(0, true)
        guiding = down.keys().last()
        if guiding is some(newest) { lone.press(0, down[newest]) }
      }
    }

    play_frames(edit pointer, edit hand, touch.frames)
    play_frames(edit lone, edit lone_hand, touch.frames)
    expect hand.at == lone_hand.at and hand.is_gripping == lone_hand.is_gripping
  }
}

// Until the hand is wet, the pestle stays down.
test "before she begins, a hand at the back of the mortar comes round it to the bowl" {
  var pointer = Pointer(), hand = Hand()
  for place in [
    Vector { x: -200.0, y: -200.0 },
    Vector { x: 250.0, y: -100.0 },
    water_bowl + Vector { x: 60.0 },
  ] {
    pointer.move(1, place)
    play_frames(edit pointer, edit hand, 100, is_pestle_down: true)
  }

  expect not hand.is_dry()
}

test "before she begins, a finger that slides from the dough to the bowl wets the hand" {
  var pointer = Pointer(), hand = Hand()
  pointer.press(1, lump)
  pointer.move(1, water_bowl)
  play_frames(edit pointer, edit hand, 100, is_pestle_down: true)
  expect not hand.is_dry()
}

data Gesture { x: i8, y: i8, is_held: Bool, is_hurried: Bool }

test "wherever it has been, the hand gets to a pointer that's outside the mortar" (
  gestures: List<Gesture>,
  is_pestle_down: Bool,
) {
  var pointer = Pointer(), hand = Hand(), was_held = false
  for gesture in gestures {
    place = Vector { x: F64(gesture.x), y: F64(gesture.y) } * 3.0
    pointer.move(1, place)
    if gesture.is_held and not was_held { pointer.press(1, place) }
    if was_held and not gesture.is_held { pointer.lift(1, false) }
    was_held = gesture.is_held

    frames = if gesture.is_hurried { 5 } else { 150 }
    play_frames(edit pointer, edit hand, frames, is_pestle_down: is_pestle_down)
    if not gesture.is_hurried and not is_in_mortar(within_reach(place)) {
      expect hand.at.distance_to(within_reach(place)) < 1.0
    }
  }
}
