// Leaving the mortar, from the pointer's events to her verdict.
import math { tau }

import ./game { Game, begun, middle }
import ./pace { Exit }
import ./vector { Vector, polar }
import ./yard { is_in_mortar }

const front = Vector { y: 100.0 }
const far_behind = Vector { y: -330.0 }

fn after_a_fold() -> Game {
  var game = begun()
  game.play(400)
  game.drag(front, middle, 500)
  game
}

// Plays until the hand is out, and returns where it crossed the rim.
fn way_out(edit game: Game) -> Vector {
  while game.meal().hand.is_underneath() and not game.meal().pounder.is_holding { game.play(1) }
  expect not game.meal().hand.is_underneath()
  game.meal().hand.at
}

test "with the pointer behind the mortar, the hand makes a clean exit by the pointer's side" {
  (pointer, side) = each(
    (far_behind, 1.0),
    (Vector { x: -120.0, y: -260.0 }, -1.0),
    (Vector { x: -1.0, y: -201.0 }, -1.0),
  )

  var game = after_a_fold()
  game.move(pointer)
  expect way_out(edit game).x * side > 130.0
  game.finish_stroke()
  expect game.meal().tally.strokes == 1 and game.meal().pace.recent == [:clean]
  expect game.meal().pace.strokes_a_minute() == 35
}

test "an exit by the side is slowed by cling, and is judged like any other" {
  (fold_from, ms_left, exit) = each(
    (Vector { y: 40.0 }, 360, Exit.clean),
    (Vector { y: 160.0 }, 360, Exit.close),
    (Vector { y: 160.0 }, 150, Exit.late),
  )

  var game = begun()
  game.play(400)
  game.drag(fold_from, middle, 500)
  game.play(game.meal().pounder.ms_to_fall() - ms_left)
  game.move(far_behind)
  game.finish_stroke()
  expect game.meal().pace.recent == [exit]
}

test "a pointer that stops short of the far rim leaves the hand in, and she checks" {
  var game = after_a_fold()
  game.move(Vector { y: -190.0 })
  game.finish_stroke()
  expect game.meal().tally.checks == 1 and game.meal().pace.strokes_a_minute() == 27
}

test "a pointer that's exactly on the rim is outside, so the hand leaves" {
  var game = after_a_fold()
  game.move(each(Vector { x: 200.0 }, Vector { y: 200.0 }, Vector { x: -160.0, y: -120.0 }))
  game.finish_stroke()
  expect game.meal().pace.recent == [:clean]
}

test "a press that's held over the far rim drags to the end of the hand's reach, and no more" {
  var game = begun()
  game.play(200)
  game.press(front)
  game.play(each(0, 400))
  game.move(far_behind)
  while not game.meal().hand.is_gripping { game.play(1) }
  for _ in 0..600 {
    if game.meal().hand.is_gripping { game.play(1) }
  }

  expect not game.meal().hand.is_gripping
  expect game.meal().hand.at.distance_to(Vector { y: -150.0 }) < 2.0

  // It stays open, wherever outside the pointer goes next.
  dough = copy game.meal().dough
  game.move(each(far_behind, Vector { x: -100.0, y: -220.0 }, Vector { y: 260.0 }))
  game.play(game.meal().pounder.ms_to_fall() - 1)
  expect game.meal().dough == dough
  game.finish_stroke()
  expect game.meal().pace.recent == [:clean]
}

test "a press that's held behind the mortar takes hold once it's brought over the dough" {
  var game = begun()
  game.play(200)
  game.press(each(front, far_behind))
  game.move(far_behind)
  game.play(900)
  expect not game.meal().hand.is_underneath()
  game.move(Vector { y: -100.0 })
  game.play(300)
  expect game.meal().hand.is_gripping
}

test "a flick that's over within a frame is carried out, and the hand then leaves" {
  var game = begun()
  game.move(each(Vector { y: 260.0 }, Vector { x: -260.0, y: -100.0 }))
  game.play(700)
  dough = copy game.meal().dough
  game.drag(Vector { x: 100.0 }, middle, 0)
  game.move(far_behind)
  while game.pointer.guide().press is not none { game.play(10) }
  expect game.meal().dough != dough and game.meal().hand.at.length() < 30.0
  expect way_out(edit game).x > 130.0
  game.finish_stroke()
  expect game.meal().pace.recent == [:clean]
}

const left = Vector { x: -260.0, y: -100.0 }
const right = Vector { x: 260.0, y: -100.0 }

fn play_outside(edit game: Game, ms: Int) {
  for _ in 0..ms / 10 {
    game.play(10)
    expect not game.meal().hand.is_underneath()
  }
}

test "a mouse that passes behind the mortar never brings the hand in, at any moment of the beat" {
  (from, to) = each((left, right), (right, left))
  var at_rest = begun()
  at_rest.move(from)
  at_rest.finish_stroke()
  for _ in 0..1900 by 7 {
    var game = copy at_rest
    game.move(Vector { y: -300.0 })
    play_outside(edit game, 300)
    expect game.meal().hand.at == from
    game.move(to)
    play_outside(edit game, 700)
    expect game.meal().hand.at == to and game.meal().tally.checks == 0
    at_rest.play(7)
  }
}

data Gesture { x: i8, y: i8, is_held: Bool, ms: u8 }
type Gestures = List<Gesture> where it.size <= 20

fn Gesture.place(self) -> Vector { Vector { x: F64(@x), y: F64(@y) } * 3.0 }

fn perform(edit game: Game, gesture: Gesture) {
  place = gesture.place()
  game.move(place)
  if gesture.is_held and not game.is_button_down { game.press(place) }
  if not gesture.is_held and game.is_button_down { game.lift() }
}

// The pointer ends in any direction, from the rim itself outward. A hand that's full of dough takes
// 1.2 s to cross the mortar, which it may do once for a press and once to leave.
test "whatever went before, a pointer outside the mortar brings the hand out for good" (
  gestures: Gestures,
  direction: u8,
  beyond_rim: u8,
) {
  var game = begun()
  game.play(200)
  game.drag(front, middle, 300)
  for gesture in gestures {
    perform(edit game, gesture)
    game.play(gesture.ms)
  }

  pointer = polar(F64(direction) * tau / 256.0, 200.0 + F64(beyond_rim))
  if is_in_mortar(pointer) { return }
  game.move(pointer)
  game.play(2700)
  for _ in 0..130 {
    expect not game.meal().hand.is_underneath() and not game.meal().pounder.is_holding
    game.play(16)
  }
}

// A fold may be owed for a moment after the button goes down or up in the mortar. One that's let go
// while another is being finished has its moment after that one's, and one that began outside has
// two, since the hand has to go there and come back.
test "a hand that's outside stays out while the pointer does, and on its side if that's behind" (
  gestures: Gestures,
) {
  var game = begun(), owed_ms = 0, finishing_ms = 0, fold_ms = 0
  for gesture in gestures {
    place = gesture.place()
    if not game.is_button_down {
      fold_ms = if is_in_mortar(place) { 500 } else { 1000 }
    }

    if is_in_mortar(place) and gesture.is_held != game.is_button_down {
      if game.is_button_down { finishing_ms = max(finishing_ms, 0) + fold_ms }
      owed_ms = max(finishing_ms, 500)
    }

    perform(edit game, gesture)
    for _ in 0..gesture.ms / 4 {
      before = copy game.meal().hand
      game.play(10)
      owed_ms -= 10
      finishing_ms -= 10
      if owed_ms >= 0 or is_in_mortar(place) or before.is_underneath() { continue }
      expect not game.meal().hand.is_underneath()
      if place.y < -150.0 and place.x.abs() < 132.0 {
        expect game.meal().hand.at.x * before.at.x >= 0.0
      }
    }
  }
}
