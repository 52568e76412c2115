// These try the pointer on a bare hand, with no dough to cling to it and no stroke to wait for.
import ./yard { water_bowl }

const lump = Vector { x: 100.0 }

data Turner {
  pointer: Pointer = Pointer(),
  hand: Hand = Hand(),
  has_begun: Bool = true,
  is_pestle_down: Bool = false,
}

fn before_she_begins() -> Turner { Turner { has_begun: false, is_pestle_down: true } }

// As in a frame of play, the pointer goes first.
fn Turner.play_frames(edit self, frames: Int) {
  for _ in 0..frames {
    @pointer.keep_up(@hand, 10, @has_begun)
    @hand.follow(@pointer.guide(), 10, @is_pestle_down)
  }
}

// Plays until the pointer lets the hand open, and returns where the hand was as it did.
fn Turner.let_go_place(edit self) -> Vector {
  var place = @hand.at
  while @pointer.guide().press is not none {
    place = @hand.at
    @play_frames(1)
  }

  place
}

test "a flick that's over before the hand arrives is still carried out" {
  var turner = Turner {}
  turner.pointer.press(1, lump)
  turner.pointer.move(1, Vector {})
  turner.pointer.lift(1, false)
  turner.pointer.move(1, water_bowl)
  expect turner.let_go_place().length() <= 2.0
  expect turner.pointer.guide() == Guide { aim: water_bowl }
}

test "before she begins, a fold can't be carried out, and is given up" {
  var turner = before_she_begins()
  turner.pointer.press(1, lump)
  turner.pointer.lift(1, true)
  expect not is_in_mortar(turner.let_go_place())
}

test "a mouse leaves the hand where it let go, and a finger sends it out" {
  is_finger = each(false, true)
  var turner = Turner {}
  turner.pointer.press(1, lump)
  turner.pointer.move(1, Vector {})
  expect turner.pointer.guide() == Guide { aim: Vector {}, press: Press { at: lump, number: 1 } }
  turner.pointer.lift(1, is_finger)
  _ = turner.let_go_place()
  expect turner.pointer.guide() == Guide { aim: if is_finger { resting_place } else { Vector {} } }
}

test "a tap on the bowl leaves the hand in the water" {
  var pointer = Pointer()
  pointer.press(1, water_bowl)
  pointer.lift(1, true)
  expect pointer.guide() == Guide { aim: water_bowl }
}

test "a second finger neither steers the hand nor opens it" {
  var pointer = Pointer()
  pointer.press(1, lump)
  pointer.press(2, water_bowl)
  pointer.move(2, water_bowl)
  pointer.lift(2, true)
  expect pointer.guide() == Guide { aim: lump, press: Press { at: lump, number: 1 } }
}

test "a finger that lifts behind the mortar sends the hand out by that side, as a mouse would" {
  var turner = Turner {}
  turner.pointer.press(1, lump)
  turner.play_frames(30)
  turner.pointer.move(1, Vector { x: -20.0, y: -260.0 })
  turner.pointer.lift(1, true)
  expect turner.pointer.guide() == Guide { aim: Vector { x: -20.0, y: -260.0 } }
  turner.play_frames(30)
  expect turner.hand.at.x < -200.0
}

test "a second finger that outstays the first sends the hand out when it lifts" {
  is_fold_over = each(false, true)
  var turner = Turner {}
  turner.pointer.press(1, lump)
  turner.pointer.press(2, lump)
  turner.pointer.lift(1, true)
  if is_fold_over { turner.play_frames(60) }
  turner.pointer.move(2, Vector {})
  turner.pointer.lift(2, true)
  _ = turner.let_go_place()
  expect turner.pointer.guide() == Guide { aim: resting_place }
}

type Finger = first | second | third
data Touch { finger: Finger, x: i8, y: i8, lifts: Bool, frames: Int where 0 <= it <= 30 }

test "whatever the fingers did, the hand leaves once they've all lifted" (touches: List<Touch>) {
  var turner = Turner {}, down = Set<Int>()
  for touch in touches {
    (id, place) = (Int(touch.finger), Vector { x: F64(touch.x), y: F64(touch.y) } * 3.0)
    if down.has(id) { turner.pointer.move(id, place) } else { turner.pointer.press(id, place) }
    _ = down.add(id)
    if touch.lifts {
      turner.pointer.lift(id, true)
      _ = down.swap_remove(id)
    }

    turner.play_frames(touch.frames)
  }

  for id in down { turner.pointer.lift(id, true) }
  turner.play_frames(100)
  expect not turner.hand.is_underneath() and not turner.hand.is_gripping
}

// The lone finger presses, moves and lifts for whichever of the others should be guiding.
test "several fingers guide the hand as one would that pressed afresh for each" (
  touches: List<Touch>,
) {
  var turner = Turner {}, lone = Turner {}
  var down = Map<Int, Vector>(), guiding: Int? = none
  for touch in touches {
    (id, place) = (Int(touch.finger), Vector { x: F64(touch.x), y: F64(touch.y) } * 3.0)
    if down.has(id) { turner.pointer.move(id, place) } else { turner.pointer.press(id, place) }
    down[id] = place
    if guiding == id { lone.pointer.move(0, place) }
    if guiding is none {
      guiding = id
      lone.pointer.press(0, place)
    }

    if touch.lifts {
      // The page hears a finger lift, and then hears it leave.
      for _ in 0..2 { turner.pointer.lift(id, true) }
      down.retain((other, _) => other != id)
      if guiding == id {
        lone.pointer.lift(0, true)
        guiding = down.keys().last()
        if guiding is some(newest) { lone.pointer.press(0, down[newest]) }
      }
    }

    turner.play_frames(touch.frames)
    lone.play_frames(touch.frames)
    expect turner.hand.at == lone.hand.at and turner.hand.is_gripping == lone.hand.is_gripping
  }
}

test "before she begins, a hand at the back of the mortar comes round it to the bowl" {
  var turner = before_she_begins()
  for place in [
    Vector { x: -200.0, y: -200.0 },
    Vector { x: 250.0, y: -100.0 },
    water_bowl + Vector { x: 60.0 },
  ] {
    turner.pointer.move(1, place)
    turner.play_frames(100)
  }

  expect not turner.hand.is_dry()
}

test "before she begins, a finger that slides from the dough to the bowl wets the hand" {
  var turner = before_she_begins()
  turner.pointer.press(1, lump)
  turner.pointer.move(1, water_bowl)
  turner.play_frames(100)
  expect not turner.hand.is_dry()
}

data Waypoint { x: i8, y: i8, is_held: Bool, is_hurried: Bool }

test "wherever it has been, the hand gets to a pointer that's outside the mortar" (
  waypoints: List<Waypoint>,
  has_begun: Bool,
) {
  var turner = if has_begun { Turner {} } else { before_she_begins() }, was_held = false
  for waypoint in waypoints {
    place = Vector { x: F64(waypoint.x), y: F64(waypoint.y) } * 3.0
    turner.pointer.move(1, place)
    if waypoint.is_held and not was_held { turner.pointer.press(1, place) }
    if was_held and not waypoint.is_held { turner.pointer.lift(1, false) }
    was_held = waypoint.is_held

    frames = if waypoint.is_hurried { 5 } else { 150 }
    turner.play_frames(frames)
    if not waypoint.is_hurried and not is_in_mortar(within_reach(place)) {
      expect turner.hand.at.distance_to(within_reach(place)) < 1.0
    }
  }
}
