import ./hand { Guide }
import ./yard { water_bowl }
import ./vector

test "a player joins in with each clean exit, up to four" {
  expect accompaniment(9, 0).is_empty()
  expect accompaniment(9, 1) == [:shaker]
  expect accompaniment(9, 3) == [:shaker, :bell, :drum]
  expect accompaniment(9, 12) == [:shaker, :bell, :drum, :xylophone(3)]
  expect accompaniment(1, 12) == [:shaker]
}

test "the pulses go round once in two strokes, and stop while she holds the pestle" {
  var meal = Meal(:cassava, 1), heard = List<Int>()
  expect pulse_of(meal) is none
  while meal.tally.strokes < 3 {
    if pulse_of(meal) is some(pulse) and heard.last() != pulse { heard.push(pulse) }
    _ = meal.advance(16, Guide { aim: water_bowl })
  }

  expect heard == [0, 1, 2, 3, 4, 5, 6, 7, 8, 9, 10, 11, 0, 1, 2, 3, 4, 5]
  _ = meal.advance(3000, Guide { aim: vector.Vector {} })
  expect pulse_of(meal) is none
}
