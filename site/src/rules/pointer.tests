import ./yard { water_bowl }

const lump = Vector { x: 100.0 }

test "a mouse leaves the hand where it let go, and a finger sends it out" {
  is_finger = each(false, true)
  var pointer = Pointer()
  pointer.press(1, lump)
  pointer.move(1, Vector {})
  expect pointer.guide == Guide { aim: Vector {}, pressed_at: lump }
  pointer.release(1, is_finger)
  expect pointer.guide == Guide { aim: if is_finger { resting_place } else { Vector {} } }
}

test "a tap on the bowl leaves the hand in the water" {
  var pointer = Pointer()
  pointer.press(1, water_bowl)
  pointer.release(1, true)
  expect pointer.guide == Guide { aim: water_bowl }
}

test "a second finger neither steers the hand nor opens it" {
  var pointer = Pointer()
  pointer.press(1, lump)
  pointer.press(2, water_bowl)
  pointer.move(2, water_bowl)
  pointer.release(2, true)
  expect pointer.guide == Guide { aim: lump, pressed_at: lump }
}
