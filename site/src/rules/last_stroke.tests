// The stroke that she brings down as a single meal's minute runs out.
import ./bests { Bests, Score }
import ./game { Game, begun, middle }
import ./hand { Guide }
import ./meal { Meal, Tally, struck_at }
import ./music { sounds_of }
import ./vector { Vector }
import ./yard { is_under_pestle, water_bowl }

const in_bowl = Guide { aim: water_bowl }

fn sizes_left(meal: Meal) -> List<Int> { meal.dough.remaining().map(lump => Int(lump.size)) }

fn play_until(edit game: Game, ms: Int) { game.play(ms - game.meal().elapsed_ms) }

fn after_31_strokes() -> Game {
  var game = begun()
  for _ in 0..31 { game.finish_stroke() }
  game
}

test "a meal that's left alone has its 31st stroke at 58.9 s, and its last at 60 s" {
  var game = after_31_strokes()
  expect game.meal().elapsed_ms == 58_900
  play_until(edit game, 59_999)
  expect game.meal().tally == Tally { strokes: 31 } and game.meal().stage == :pounding
  game.play(1)
  expect game.meal().tally == Tally { strokes: 32 } and game.meal().stage == :served
  expect game.meal().smoothness() == 0 and sizes_left(game.meal()).size == 10
}

// Drags just the first lump into the ring, and stays there until 59.5 s.
fn after_last_fold() -> Game {
  var game = after_31_strokes()

  // It's gripped by the side that's away from its neighbor.
  place = copy game.meal().dough.lumps[0].at
  grip = place.turned(-0.26)
  game.drag(grip, grip - place.with_length(82.0), 550)
  play_until(edit game, 59_500)
  expect game.meal().has_folded()
    and game.meal().dough.lumps.count(it => is_under_pestle(it.at)) == 1
  game
}

// Leaves the mortar so as to have been out for just `spare_ms` when the minute is up.
fn leave_with(edit game: Game, spare_ms: Int) {
  var trial = copy game.meal(), retreat_ms = 0
  while trial.hand.is_underneath() {
    _ = trial.advance(1, in_bowl)
    retreat_ms += 1
  }

  play_until(edit game, 60_000 - spare_ms - retreat_ms + 1)
  for _ in 0..game.meal().ms_left() { _ = game.cooking.advance(1, in_bowl) }
  expect game.meal().clear_ms == spare_ms
}

test "the last fold is struck, and its exit is judged as usual" {
  (spare_ms, clean_exits) = each((300, 1), (200, 1), (199, 0), (100, 0), (1, 0))
  var game = after_last_fold()
  leave_with(edit game, spare_ms)
  expect game.meal().dough.lumps[0].size == 16 and game.meal().smoothness() == 1
  expect game.meal().tally == Tally { strokes: 32, clean_exits, best_rhythm: clean_exits }
  expect game.meal().pace.recent == if clean_exits == 1 { [:clean] } else { [:close] }
}

test "the last stroke needs half a second since one landed" {
  (landed_ms, strokes) = each((59_499, 2), (59_500, 2), (59_501, 1), (59_600, 1), (60_000, 1))
  var meal = struck_at(landed_ms - 1900, [9])
  _ = meal.advance(1900, in_bowl)
  expect meal.tally.strokes == 1 and meal.landed_ms == landed_ms
  _ = meal.advance(5000, in_bowl)
  expect meal.tally.strokes == strokes and meal.elapsed_ms == 60_000 and meal.stage == :served
}

test "the countdown is to the last stroke only if that's the next" {
  expect [58_000, 58_900, 59_500, 59_501].map(ms => struck_at(ms, [9]).ms_to_stroke())
    == [1900, 1100, 500, 1900]
}

test "the last stroke thuds, spreads the dough and leaves the pestle down" {
  var meal = struck_at(59_000, [9, 9])
  _ = meal.advance(999, in_bowl)
  before = copy meal.dough.lumps
  events = meal.advance(1, in_bowl)
  expect events == [:flowed(:blow), :landed(none, [before[0]])]
  expect events.flat_map(sounds_of) == [:thud, :crunch]
  expect meal.dough.lumps[0].at.length() > 60.0 and meal.pounder.height() == 0
}

test "the last stroke can make the dough smooth, and set a best" {
  (size, smoothness) = each((Size(6), 100), (Size(7), 99))
  var meal = struck_at(59_200, [size], rhythm: 4), bests = Bests {}
  bests.record(:cassava, Score { smoothness: 99, ms: 60_000 })
  _ = meal.advance(5000, in_bowl)
  score = Score { smoothness: meal.smoothness(), ms: meal.elapsed_ms }
  expect score == Score { smoothness, ms: 60_000 }
  expect sizes_left(meal) == if size == 6 { [] } else { [1] }
  expect bests.is_beaten_by(:cassava, score) == (size == 6)
}

test "she checks the last stroke for a hand that's underneath, and serves the dough unstruck" {
  var meal = struck_at(59_200, [6], rhythm: 4)
  expect meal.advance(5000, Guide { aim: middle }) == [:checked]
  expect meal.stage == :served and meal.elapsed_ms == 60_000 and sizes_left(meal) == [6]
  expect meal.tally == Tally { checks: 1 } and meal.pace.rhythm == 0 and meal.pounder.is_holding
}

test "with no time to lift the pestle, she has nothing to check" {
  var meal = struck_at(59_501, [6], rhythm: 4)
  expect meal.advance(5000, Guide { aim: middle }).is_empty()
  expect meal.hand.is_underneath() and meal.pace.rhythm == 4
}

test "a stroke that she's holding isn't checked again as the time runs out" {
  var meal = struck_at(each(57_000, 58_099, 58_100), [6])
  expect meal.advance(5000, Guide { aim: middle }) == [:checked]
  expect meal.tally == Tally { checks: 1 } and sizes_left(meal) == [6]
}

test "a hand that gets out of a check, however late, lets the last stroke land but makes no exit" {
  var game = Game.of_meal(struck_at(57_000, [6]))
  game.drag(Vector { y: 40.0 }, Vector { y: 5.0 }, 2200)
  expect game.meal().pounder.is_holding and game.meal().has_folded()
  leave_with(edit game, each(1, 2, 300))
  expect game.meal().tally == Tally { strokes: 1, checks: 1 } and game.meal().pace.recent == [:late]
  expect sizes_left(game.meal()) == [4]
}

test "serving it as it is brings no last stroke" {
  var meal = struck_at(30_000, [9])
  _ = meal.advance(1000, in_bowl)
  meal.serve()
  expect meal.advance(60_000, in_bowl).is_empty() and sizes_left(meal) == [9]
}
