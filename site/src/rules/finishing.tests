// How the hand finishes a drag that has been let go on the dough.
import math { tau }

import ./game { Game, begun }
import ./hand { Hand }
import ./vector { Vector, polar }

// Any place on the dough, out to its very edge.
data Spot { direction: u8, distance: Int where 0 <= it <= 171 }

fn Spot.place(self) -> Vector { polar(F64(@direction) * tau / 256.0, F64(@distance)) }

fn Spot.within_reach(self) -> Vector { Vector { x: @place().x, y: max(@place().y, -150.0) } }

// Plays for `ms`, and gives the hand as it was at the end of its first grip.
fn hand_as_it_opens(edit game: Game, ms: Int) -> Hand {
  var hand = copy game.meal.hand, has_opened = false
  for _ in 0..ms / 16 {
    game.play(16)
    has_opened = has_opened or (hand.is_gripping and not game.meal.hand.is_gripping)
    if not has_opened { hand = copy game.meal.hand }
  }

  hand
}

// This much cling leaves a hand a third of its speed.
const heavy_cling = 3000

test "however soon a drag is let go, the hand drags to that place unless it's heavy with dough" (
  from: Spot,
  to: Spot,
  ms: u8,
  is_finger: Bool,
) {
  var game = begun()
  game.play(200)
  game.move(from.place())
  game.play(500)
  game.flick(from.place(), to.place(), ms, is_finger: is_finger)
  game.move(Vector { y: 260.0 })
  hand = hand_as_it_opens(edit game, 400)
  expect hand.is_gripping and not game.meal.hand.is_gripping
  expect hand.at.distance_to(to.within_reach()) <= 2.0 or hand.cling >= heavy_cling
}
