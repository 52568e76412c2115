// How much of a fold an exit needs, from the pointer's events to her verdict.
import math { tau }

import ./game { Game, begun, middle }
import ./meal { Tally }
import ./vector { Vector, polar }

const front = Vector { y: 100.0 }
const outside = Vector { y: 260.0 }

// Rests at `from`, drags through each of `moves` in turn, and lets go.
fn drag_from_rest(edit game: Game, from: Vector, moves: [Vector]) {
  game.move(from)
  while game.meal().hand.at != from and game.meal().stage == :pounding { game.play(16) }
  game.press(from)
  var place = from
  for move in moves {
    place += move
    game.move(place)
    game.play(150)
  }

  game.lift()
  game.play(32)
}

fn up(distance: F64) -> Vector { Vector { y: -distance } }

fn leave(edit game: Game) {
  game.move(outside)
  game.finish_stroke()
}

// The beat that's shown after some strokes, each of which has drags of these lengths.
fn beat_after(strokes: List<List<F64>>) -> Int {
  var game = begun()
  for distances in strokes {
    for distance in distances { drag_from_rest(edit game, front, [up(distance)]) }
    leave(edit game)
  }

  game.meal().pace.strokes_a_minute()
}

test beat_after {
  [[29.0]]         => 32
  [[29.99]]        => 32
  [[30.0]]         => 35
  [[20.0, 20.0]]   => 35
  [[20.0], [20.0]] => 32
  [[30.0], [29.0]] => 35
}

test "30 units is enough and 29 isn't, wherever the drag is" (x: i8, y: i8, direction: u8) {
  for distance in [29.0, 30.0] {
    var game = begun()
    from = Vector { x: F64(x), y: F64(y) } * 0.7
    drag_from_rest(edit game, from, [polar(F64(direction) * tau / 256.0, distance)])
    leave(edit game)
    expect game.meal().pace.recent == if distance == 30.0 { [:clean] } else { [] }
  }
}

test "a drag is measured along its path, though it ends where it began" {
  var game = begun()
  drag_from_rest(edit game, front, [up(15.0), up(-15.0)])
  leave(edit game)
  expect game.meal().pace.recent == [:clean]
}

test "four clicks on the dough earn nothing" {
  var game = begun()
  for _ in 0..4 {
    game.move(Vector { y: 160.0 })
    game.play(500)
    game.drag(Vector { y: 160.0 }, Vector { y: 160.0 }, 0)
    leave(edit game)
  }

  expect game.meal().pace.strokes_a_minute() == 32 and game.meal().blow() == 2
  expect game.meal().tally == Tally { strokes: 4 }
}

test "a short drag moves the dough, clings and dries the hand, but leaves her pace as it was" {
  var game = begun()
  drag_from_rest(edit game, front, [up(60.0)])
  leave(edit game)
  before = copy game.meal()
  drag_from_rest(edit game, before.dough.lumps[0].at, [up(20.0)])
  expect game.meal().dough.lumps[0].at.distance_to(before.dough.lumps[0].at + up(20.0)) < 0.01
  expect game.meal().hand.cling > 0 and game.meal().hand.wetness < before.hand.wetness

  // It's no more a close exit than a clean one.
  game.play(game.meal().pounder.ms_to_fall() - each(900, 200))
  leave(edit game)
  expect game.meal().pace == before.pace
  expect game.meal().tally == Tally { strokes: 2, clean_exits: 1, best_rhythm: 1 }
}

test "a hand that clicks in the middle and stays there is checked" {
  var game = begun()
  drag_from_rest(edit game, middle, [])
  game.finish_stroke()
  expect game.meal().pace.recent == [:late] and game.meal().pace.strokes_a_minute() == 27
}

test "what was dragged before she resumed doesn't count toward the next exit" {
  (distance, clean_exits) = each((29.0, 0), (30.0, 1))
  var game = begun()
  drag_from_rest(edit game, front, [up(40.0)])
  game.finish_stroke()
  drag_from_rest(edit game, front, [up(40.0)])
  game.move(outside)
  game.play(300)
  drag_from_rest(edit game, front, [up(distance)])
  leave(edit game)
  expect game.meal().tally == Tally { strokes: 1, checks: 1, clean_exits, best_rhythm: clean_exits }
}
