import ./yard { water_bowl }

const lump = Vector { x: 100.0 }

// Runs a hand until the pointer lets it open, and returns where it is by then.
fn let_go_place(edit pointer: Pointer, is_pestle_down: Bool = false) -> Vector {
  var hand = Hand()
  while pointer.guide.pressed_at is not none {
    hand.follow(pointer.guide, 10, is_pestle_down)
    pointer.keep_up(hand, 10)
  }

  hand.at
}

test "a flick that's over before the hand arrives is still carried out" {
  var pointer = Pointer()
  pointer.press(1, lump)
  pointer.move(1, Vector {})
  pointer.release(1, false)
  pointer.move(1, water_bowl)
  expect let_go_place(edit pointer).length() < 14.0
  expect pointer.guide == Guide { aim: water_bowl }
}

test "a fold that can't be carried out is given up" {
  var pointer = Pointer()
  pointer.press(1, lump)
  pointer.release(1, true)
  expect not is_in_mortar(let_go_place(edit pointer, is_pestle_down: true))
}

test "a mouse leaves the hand where it let go, and a finger sends it out" {
  is_finger = each(false, true)
  var pointer = Pointer()
  pointer.press(1, lump)
  pointer.move(1, Vector {})
  expect pointer.guide == Guide { aim: Vector {}, pressed_at: lump }
  pointer.release(1, is_finger)
  _ = let_go_place(edit pointer)
  expect pointer.guide == Guide { aim: if is_finger { resting_place } else { Vector {} } }
}

test "a tap on the bowl leaves the hand in the water" {
  var pointer = Pointer()
  pointer.press(1, water_bowl)
  pointer.release(1, true)
  expect pointer.guide == Guide { aim: water_bowl }
}

test "a second finger neither steers the hand nor opens it" {
  var pointer = Pointer()
  pointer.press(1, lump)
  pointer.press(2, water_bowl)
  pointer.move(2, water_bowl)
  pointer.release(2, true)
  expect pointer.guide == Guide { aim: lump, pressed_at: lump }
}
