import ./game { begun, middle }
import ./hand { Guide, full }
import ./meal { Meal }
import ./vector { Vector }
import ./yard { resting_place, water_bowl }

test "a drag of 100 units moves about 17 drops from the hand to the dough, and nothing else adds any" {
  var game = begun()
  game.play(300)
  expect game.meal.hand.wetness == full and game.meal.water == 0
  game.move(Vector { y: 100.0 })
  game.play(300)
  game.drag(Vector { y: 100.0 }, middle, 300)
  water = game.meal.water
  expect 1690 <= water <= 1710 and game.meal.hand.wetness == full - water

  game.move(water_bowl)
  game.play(400)
  for place in [middle, Vector { x: -100.0 }, resting_place] {
    game.move(place)
    game.play(150)
  }

  game.finish_stroke()
  expect game.meal.tally.strokes == 1 and game.meal.hand.wetness == full
  expect game.meal.water == water
}

test "however the pointer moves, the dough has just what the hand has lost" (
  moves: List<(i8, i8, Bool, u8)>,
) {
  var meal = begun().meal, lost = 0
  for (x, y, is_pressed, ticks) in moves {
    aim = if x > 80 { water_bowl } else { Vector { x: F64(x), y: F64(y) } * 2.0 }
    guide = Guide { aim, pressed_at: if is_pressed { some(aim * 0.3) } else { none } }
    for _ in 0..ticks {
      had = meal.hand.wetness
      _ = meal.advance(10, guide)
      lost += max(had - meal.hand.wetness, 0)
      expect meal.water == lost
    }
  }
}
