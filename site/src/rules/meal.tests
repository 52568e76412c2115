import ./day { Plate }
import ./hand { Press }
import ./remarks { remark_on }
import ./yard { water_bowl }

const middle = Vector {}

// A meal whose first stroke has just started, with the hand still in the water.
fn begun() -> Meal {
  var meal = Meal(:cassava, 1)
  while meal.stage == :waiting { _ = meal.advance(1, Guide { aim: water_bowl }) }
  meal
}

fn wait_until(edit meal: Meal, ms_to_fall: Int, guide: Guide) {
  _ = meal.advance(meal.pounder.ms_to_fall() - ms_to_fall, guide)
}

fn finish_stroke(edit meal: Meal) { wait_until(edit meal, 0, Guide {}) }

const short_fold = Guide { aim: middle, press: Press { at: Vector { y: 40.0 } } }

fn fold_lump(edit meal: Meal, index: Int) {
  _ = meal.advance(600, Guide { aim: middle, press: Press { at: meal.dough.lumps[index].at } })
}

test "nothing starts until the hand is wet" {
  var meal = Meal(:cassava, 1)
  expect meal.advance(5000, Guide { aim: middle, press: Press { at: middle } }).is_empty()
  expect meal.ms_left() == 60_000 and not meal.hand.is_underneath()
  expect meal.advance(500, Guide { aim: water_bowl }) == [:dipped, :began]
}

test "a lump that's folded in is struck, and a clean exit quickens and strengthens her" {
  var meal = begun()
  fold_lump(edit meal, 0)
  expect meal.dough.lumps[0].size == 18
  finish_stroke(edit meal)
  expect meal.dough.lumps[0].size == 16 and meal.pounder.beat == 1700
  fold_lump(edit meal, 0)
  finish_stroke(edit meal)
  expect meal.dough.lumps[0].size == 13 and meal.pounder.beat == 1500
  expect meal.tally == Tally { strokes: 2, clean_exits: 2, best_rhythm: 2 }
}

test "an exit with little to spare lands the stroke, but earns nothing" {
  var meal = begun()
  fold_lump(edit meal, 0)
  wait_until(edit meal, 280, Guide { aim: middle })
  finish_stroke(edit meal)
  expect meal.pace.recent == [:close] and meal.tally == Tally { strokes: 1 }
}

test "a hand that only waves over the dough makes no exit" {
  var meal = begun()
  _ = meal.advance(600, Guide { aim: middle })
  finish_stroke(edit meal)
  expect meal.pace.recent.is_empty() and meal.tally == Tally { strokes: 1 }
}

test "an open hand moves no lump, and a stroke then only spreads them" {
  var meal = begun()
  at_first = meal.dough.lumps
  for lump in at_first { _ = meal.advance(100, Guide { aim: lump.at }) }
  expect meal.dough.lumps == at_first
  finish_stroke(edit meal)
  for i, lump in meal.dough.lumps { expect lump.size == at_first[i].size }
  expect meal.dough.lumps[0].at.length() > at_first[0].at.length() + 5.0
}

test "a hand that stays in costs the stroke, the rhythm and the time that she waits" {
  var meal = begun()
  fold_lump(edit meal, 0)
  finish_stroke(edit meal)
  fold_lump(edit meal, 0)
  lumpiness = meal.dough.lumpiness()
  expect meal.advance(10_000, Guide { aim: middle }) == [:let_go, :checked]
  expect meal.dough.lumpiness() == lumpiness and meal.ms_left() == 47_500
  expect meal.pace.rhythm == 0 and meal.blow() == 2 and meal.pounder.beat == 2000

  expect meal.advance(300, Guide {}) == [:pulled_free, :resumed]
  finish_stroke(edit meal)
  expect meal.pace.recent == [:clean, :late]
  expect meal.tally == Tally { strokes: 2, clean_exits: 1, checks: 1, best_rhythm: 1 }
}

test "the best run of clean exits doesn't span a check" {
  var meal = begun()
  for is_late in [false, false, true, false] {
    _ = meal.advance(if is_late { 3000 } else { 400 }, short_fold)
    _ = meal.advance(300, Guide {})
    finish_stroke(edit meal)
  }

  expect meal.tally == Tally { strokes: 4, clean_exits: 3, checks: 1, best_rhythm: 2 }
}

test "a stroke tells the page which lumps it struck, as they were before the blow" {
  var meal = begun()
  fold_lump(edit meal, 0)
  wait_until(edit meal, 10, Guide {})
  folded_in = meal.dough.lumps[0]
  expect meal.advance(10, Guide {}) == [:flowed(:blow), :landed(:clean, [folded_in])]
}

test "the meal is served when the time is up, and nothing changes after that" {
  var meal = begun()
  _ = meal.advance(59_999, Guide {})
  expect meal.stage == :pounding
  _ = meal.advance(1, Guide {})
  expect meal.stage == :served and meal.smoothness() == 0 and meal.tally.strokes == 32
  expect meal.advance(5000, Guide { aim: middle }).is_empty()
}

test "the meal is served as soon as its last lump is gone" {
  var meal = Meal { ..begun(), dough: Dough([3], 1) }
  fold_lump(edit meal, 0)
  finish_stroke(edit meal)
  expect meal.stage == :pounding and meal.smoothness() == 99
  fold_lump(edit meal, 0)
  finish_stroke(edit meal)
  expect meal.stage == :served and meal.smoothness() == 100
}

test "however the pointer moves, no stroke lands on the hand or its arm" (
  moves: List<(i8, i8, Bool, u8)>,
) {
  var meal = begun()
  for (x, y, is_pressed, ticks) in moves {
    aim = Vector { x: F64(x), y: F64(y) } * 3.0
    guide = Guide { aim, press: if is_pressed { some(Press { at: aim * 0.5 }) } else { none } }
    for _ in 0..ticks {
      has_landed = meal.advance(10, guide).any(event => event is :landed(_, _))

      // The arm runs from the hand toward the turner.
      nearest = Vector { x: meal.hand.at.x, y: max(meal.hand.at.y, 0.0) }
      if has_landed { expect nearest.length() > 120.0 }
    }
  }
}

test "the same fold clings more in a stickier dish" {
  var clings = List<F64>()
  for recipe in Recipe.all {
    var meal = Meal { ..begun(), recipe }
    fold_lump(edit meal, 0)
    clings.push(F64(meal.hand.cling))
  }

  expect (clings[1] / clings[0]).is_near(1.2, 0.02) and (clings[2] / clings[0]).is_near(1.45, 0.02)
}

test "her blow grows with four clean exits, and no further" {
  var meal = begun(), blows = List<Int>()
  for _ in 0..7 {
    blows.push(meal.blow())
    _ = meal.advance(400, short_fold)
    finish_stroke(edit meal)
  }

  expect blows == [2, 3, 4, 5, 6, 6, 6]
}

// Drags lump 0 to the middle of a dough with 80 places, of which only `left` have a lump. Lumps 2
// and 78 lie beside it, and lump 40 is across the mortar.
fn meal_after_fold(left: [Int]) -> Meal {
  sizes = List.filled_by(80, i => if left.has(i) { Size(9) } else { 0 })
  var meal = Meal { ..begun(), dough: Dough(sizes, 1) }
  fold_lump(edit meal, 0)
  meal
}

fn retreat_ms(take meal: Meal) -> Int {
  started_ms = meal.elapsed_ms
  while meal.hand.is_underneath() { _ = meal.advance(1, Guide {}) }
  meal.elapsed_ms - started_ms
}

test "a big handful clings more than a small one, and is slower to retreat from" {
  (small, big) = (meal_after_fold([0]), meal_after_fold([0, 2, 78]))

  // Each lump adds 3 for every unit of the drag.
  dragged = Dough(List.filled(80, Size(9)), 1).lumps[0].at.length()
  expect (F64(big.hand.cling - small.hand.cling) / dragged).is_near(6.0, 0.6)
  expect retreat_ms(big) >= retreat_ms(small) + 20
}

test "a lump that isn't in the handful adds no cling" {
  expect meal_after_fold([0, 40]).hand.cling == meal_after_fold([0]).hand.cling
}

test "a slow screen's long frames play just as many short ones would" (
  moves: List<(i8, i8, Bool, u8)>,
) {
  var at_once = begun(), bit_by_bit = begun()
  for (x, y, is_pressed, ticks) in moves {
    aim = Vector { x: F64(x), y: F64(y) } * 3.0
    guide = Guide { aim, press: if is_pressed { some(Press { at: aim * 0.5 }) } else { none } }
    var events = List<Event>()
    for _ in 0..ticks { events.append(bit_by_bit.advance(10, guide)) }
    expect at_once.advance(Int(ticks) * 10, guide) == events
    expect at_once == bit_by_bit
  }
}

test "a stroke that's due just after the minute lands as it's up, however the frames fall" {
  var meal = begun()
  _ = meal.advance(meal.ms_left() - 2140, Guide { aim: middle })
  while meal.pounder.is_holding { _ = meal.advance(1, Guide {}) }
  expect meal.pounder.ms_to_fall() == meal.ms_left() + 7
  _ = meal.advance(meal.ms_left() - 1, Guide {})
  expect meal.tally.strokes == 0
  _ = meal.advance(16, Guide {})
  expect meal.elapsed_ms == 60_000 and meal.landed_ms == 60_000 and meal.tally.strokes == 1
}

test "a press on the bowl, just after a fold, leaves the lump in the ring" {
  var meal = begun()
  fold_lump(edit meal, 0)
  folded = copy meal.dough
  _ = meal.advance(600, Guide { aim: water_bowl, press: Press { at: water_bowl } })
  expect is_under_pestle(meal.dough.lumps[0].at) and meal.dough == folded
}

test "a hand that crosses the mortar to a press on the bowl takes no dough with it" {
  var meal = begun()
  _ = meal.advance(600, Guide { aim: Vector { x: -230.0, y: -100.0 } })
  expect meal.advance(600, Guide { aim: water_bowl, press: Press { at: water_bowl } }) == [:dipped]
}

// An order for medium cassava, just after the stroke that took its last lump. The fold adds no
// water.
fn order_made_smooth(water: Int) -> Meal {
  var meal = Meal { ..begun(), dough: Dough([2], 1), hand: Hand(), ordered: :medium, water }
  fold_lump(edit meal, 0)
  finish_stroke(edit meal)
  expect meal.smoothness() == 100 and meal.water == water
  meal
}

fn pay_for(meal: Meal) -> Int {
  Plate { order: Order { recipe: :cassava, softness: :medium }, meal }.pay()
}

test "a smooth order that's too firm is served only after a stroke that finds it soft enough" {
  var meal = order_made_smooth(12_000)
  _ = meal.advance(500, Guide { aim: water_bowl })
  expect meal.stage == :pounding and remark_on(meal) == "Smooth, but too firm. Work in more water."
  _ = meal.advance(800, Guide {
    aim: Vector { y: 118.0 },
    press: Press { at: Vector { y: -118.0 } },
  })

  wait_until(edit meal, 1, Guide {})
  expect 158 <= meal.drops() <= 162 and meal.stage == :pounding
  finish_stroke(edit meal)
  expect meal.stage == :served and meal.tally.strokes == 2 and pay_for(meal) == 20
}

test "an order is served with its last lump, unless it's firmer than ordered" {
  expect [14_999, 15_000, 26_000].map(water => order_made_smooth(water).stage)
    == [:pounding, :served, :served]
  expect pay_for(order_made_smooth(26_000)) == 10
}

test "water changes neither the dough's flow nor its cling" {
  var firm = Meal { ..begun(), ordered: :soft }, soggy = Meal { ..firm, water: 40_000 }
  fold_lump(edit firm, 0)
  fold_lump(edit soggy, 0)
  expect firm.dough == soggy.dough and firm.hand == soggy.hand
}

test "an order that's called for is served as the next stroke lands, whose blow and exit count" {
  var meal = Meal { ..begun(), ordered: :medium }
  fold_lump(edit meal, 0)
  meal.call()
  expect remark_on(meal) == "One more stroke, and I'll serve it."
  _ = meal.advance(10_000, Guide {})
  expect meal.stage == :served and meal.elapsed_ms == 1900
  expect meal.dough.lumps[0].size == 16 and meal.pace.recent == [:clean]
}

// A cassava dough whose latest stroke has just landed, with the hand in the bowl. It has a lump of
// each of `sizes`, and the first lies in the ring.
pub fn struck_at(
  landed_ms: Int,
  sizes: [Size],
  rhythm: Int = 0,
  ordered: Softness? = none,
  water: Int = 0,
) -> Meal {
  var folded = Meal { ..begun(), dough: Dough(sizes, 1) }, pace = Pace()
  fold_lump(edit folded, 0)
  for _ in 0..rhythm { pace.remember(:clean) }
  Meal {
    ..begun(),
    dough: folded.dough,
    pounder: Pounder(beat: pace.beat()),
    pace,
    elapsed_ms: landed_ms,
    landed_ms,
    ordered,
    water,
  }
}
