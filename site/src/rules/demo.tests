import ./recipe { Recipe }

fn play(recipe: Recipe, seed: Int, speed: F64, frame_ms: Int = 16) -> Meal {
  var meal = Meal(recipe, seed), demo = Demo(speed)
  while meal.stage != :served {
    demo.steer(meal, frame_ms)
    _ = meal.advance(frame_ms, demo.guide)
  }

  meal
}

test "a deft turner can make every dish smooth, on a slow screen or a fast one" {
  meal = play(each(Recipe.cassava, Recipe.yam, Recipe.cocoyam), each(1, 2), 1200.0, each(7, 33))
  expect meal.smoothness() == 100 and meal.ms_left() > 0
  expect meal.tally.best_rhythm >= 8
}

test "a slow turner is checked, and is left with lumps" {
  meal = play(each(Recipe.cassava, Recipe.yam, Recipe.cocoyam), 1, 300.0)
  expect meal.tally.checks > 5 and 30 < meal.smoothness() < 90
}

// Heaping up lumps while she holds the pestle shouldn't pay better than keeping time.
test "a turner who makes her wait for several folds at a time does worse" {
  var meal = Meal(:cassava, 1)
  while meal.stage != :served {
    _ = meal.advance(400, Guide { aim: water_bowl })
    for _ in 0..3 {
      outside = meal.dough.remaining().max_by(lump => lump.at.length().to_int_clamped())
      press = outside.map(lump => Press { at: lump.at })
      _ = meal.advance(700, Guide { aim: Vector {}, press })
    }

    strokes = meal.tally.strokes
    while meal.tally.strokes == strokes and meal.stage != :served { _ = meal.advance(10, Guide {}) }
  }

  expect meal.smoothness() < play(:cassava, 1, 400.0).smoothness()
}
