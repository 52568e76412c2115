import ./game { Game, begun, middle }
import ./hand { Guide, Press, full }
import ./meal { Meal }
import ./remarks { remark_on }
import ./softness { Softness }
import ./vector { Vector }
import ./yard { resting_place, water_bowl }

test "a drag of 100 units moves about 17 drops from the hand to the dough, and nothing else adds any" {
  var game = begun()
  game.play(300)
  expect game.meal().hand.wetness == full and game.meal().water == 0
  game.move(Vector { y: 100.0 })
  game.play(300)
  game.drag(Vector { y: 100.0 }, middle, 300)
  water = game.meal().water
  expect 1690 <= water <= 1710 and game.meal().hand.wetness == full - water

  game.move(water_bowl)
  game.play(400)
  for place in [middle, Vector { x: -100.0 }, resting_place] {
    game.move(place)
    game.play(150)
  }

  game.finish_stroke()
  expect game.meal().tally.strokes == 1 and game.meal().hand.wetness == full
  expect game.meal().water == water
}

test "however the pointer moves, the dough has just what the hand has lost" (
  moves: List<(i8, i8, Bool, u8)>,
) {
  var meal = copy begun().meal(), lost = 0
  for (x, y, is_pressed, ticks) in moves {
    aim = if x > 80 { water_bowl } else { Vector { x: F64(x), y: F64(y) } * 2.0 }
    guide = Guide { aim, press: if is_pressed { some(Press { at: aim * 0.3 }) } else { none } }
    for _ in 0..ticks {
      had = meal.hand.wetness
      _ = meal.advance(10, guide)
      lost += max(had - meal.hand.wetness, 0)
      expect meal.water == lost
    }
  }
}

// Fills the hand, and then folds until it has no water left, and once more.
fn fill_and_empty(edit game: Game) {
  game.move(water_bowl)
  game.finish_stroke()
  expect game.meal().hand.wetness == full
  var is_empty = false
  while not is_empty {
    is_empty = game.meal().hand.wetness == 0
    game.drag(Vector { x: -70.0, y: 150.0 }, Vector { x: 70.0, y: 150.0 }, 500)
    game.move(resting_place)
    game.finish_stroke()
  }
}

test "each handful adds 100 drops, and she asks for more only while it's firmer than ordered" {
  var game = begun(ordered: :medium)
  for (water, softness, remark) in [
    (10_000, Softness.firm, "Your hand is dry. Dip it, or it will stick."),
    (20_000, Softness.medium, "Now we're dancing!"),
    (30_000, Softness.soft, "Ei, too much water! It's too soft."),
    (40_000, Softness.soggy, "Ei, too much water! It's too soft."),
  ] {
    fill_and_empty(edit game)
    expect game.meal().water == water and game.meal().softness() == softness
    expect remark_on(game.meal()) == remark
  }
}

test "in a single meal she asks for a wet hand, however much water the dough has" {
  var game = begun()
  for _ in 0..4 { fill_and_empty(edit game) }
  expect remark_on(game.meal()) == "Your hand is dry. Dip it, or it will stick."
}
