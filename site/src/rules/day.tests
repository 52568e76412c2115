import ./demo { Demo }
import ./game { Game, begun_day, middle }
import ./meal { struck_at }
import ./yard { plate_place, resting_place, water_bowl }

fn Game.click_plate(edit self) { @drag(plate_place, plate_place, 0) }

// Drags to the middle, and slips out, in 700 ms.
fn Game.fold_from(edit self, place: Vector) {
  @drag(place, middle, 400)
  @go_to(resting_place, 300)
}

test "a day has each dish firm, medium and soft, and medium cassava is first" (seed: Int) {
  titles = Day(seed).orders.map(order => order.title())
  expect titles[0] == "Medium cassava"
  expect titles.sorted() == [
    "Firm cassava", "Firm cocoyam", "Firm yam", "Medium cassava", "Medium cocoyam", "Medium yam",
    "Soft cassava", "Soft cocoyam", "Soft yam",
  ]
}

test "any of the other eight orders can come second" {
  expect Set.of(List.filled_by(100, seed => Day(seed).orders[1].title())).size == 8
}

test "until the hand is wet, no clock runs and the plate calls nothing" {
  var game = Game.at_bar()
  game.play(5000)
  game.click_plate()
  expect (game.day().ms_left(), game.meal().ms_left()) == (180_000, 60_000)
  expect (game.day().takings(), game.meal().drops()) == (0, 0)
  game.go_to(water_bowl, 2500)
  expect game.meal().tally.strokes == 1 and not game.meal().is_called
  expect game.day().plates.is_empty()
}

test "a check puts off a call, and the next dough starts uncalled, at her slower beat" {
  var game = begun_day()
  for _ in 0..2 { game.click_plate() }
  game.go_to(middle, 3000)
  expect game.meal().pounder.is_holding and game.day().plates.is_empty()
  game.go_to(resting_place, 200)
  game.finish_stroke()
  [plate] = copy game.day().plates else panic("one plate should have been served")
  expect (plate.meal.dough.remaining().size, plate.meal.smoothness(), plate.pay()) == (10, 0, 0)

  // The clocks and the hand stand still, and a press calls nothing.
  ms_left = game.day().ms_left()
  game.click_plate()
  game.play(1999)
  expect game.meal() == plate.meal and game.day().order() == plate.order
  game.play(1)
  expect game.day().order() == game.day().orders[1]
    and game.day().next_order() == game.day().orders[2]
  expect game.meal().pace.strokes_a_minute() == 27 and game.day().ms_left() == ms_left
  expect game.meal().pounder.ms_to_fall() == 2200
  game.finish_stroke()
  expect game.meal().tally.strokes == 1 and game.day().plates.size == 1
}

test "four clean exits carry over to the next dough, and so does the hand's water" {
  var game = begun_day()
  game.play(200)
  for stroke in 1..=4 {
    game.fold_from(Vector { y: 60.0 })
    if stroke == 4 { game.click_plate() }
    game.finish_stroke()
  }

  wetness = game.meal().hand.wetness
  expect game.day().plates.size == 1 and game.meal().water > 0 and wetness > 0
  game.play(2000)
  expect game.meal().pace.strokes_a_minute() == 55 and game.meal().water == 0
  expect game.meal().hand.wetness == wetness and game.meal().hand.at == resting_place

  lump = copy game.meal().dough.lumps[0]
  game.fold_from(lump.at)
  game.finish_stroke()
  expect game.meal().dough.lumps[0].size == lump.size - 6
}

test "a press on the plate during a fold calls at once, and the fold is struck" {
  var game = begun_day()
  game.play(500)
  game.flick(game.meal().dough.lumps[1].at, middle, 0, is_finger: true)
  game.click_plate()
  expect game.meal().is_called
  game.finish_stroke()
  expect game.day().plates.size == 1 and game.day().plates[0].meal.dough.lumps[1].size == 8
}

test "flicks that are waiting for the pestle as the dough is served don't go on in the next" {
  var game = begun_day()
  game.click_plate()
  game.play(1890)
  for from in [Vector { x: -100.0 }, Vector { y: 100.0 }] {
    game.flick(from, middle, 0, is_finger: true)
  }

  game.play(3000)
  expect game.day().plates.size == 1 and game.meal().elapsed_ms > 900
  expect game.meal().dragged == 0.0 and game.meal().hand.at == resting_place
}

test "a finger that's held through a cut doesn't take over in the next dough" {
  var game = begun_day()
  game.click_plate()
  game.pointer.press(1, water_bowl)
  game.pointer.press(2, Vector { y: 100.0 })
  game.play(4200)
  game.pointer.press(3, water_bowl)
  for id in [1, 3] { game.pointer.lift(id, true) }
  game.pointer.move(2, middle)
  game.play(600)
  expect game.day().plates.size == 1 and game.meal().hand.at == middle
  expect game.meal().dragged == 0.0
}

test "a drag that's cut short by the minute doesn't go on in the next dough" {
  is_finger_lifted = each(false, true)
  var game = begun_day()
  game.play(59_700)
  game.press(Vector { y: 100.0 })
  game.go_to(middle, 300)
  expect game.meal().hand.is_gripping and game.meal().has_folded()
  if is_finger_lifted { game.lift(is_finger: true) }
  game.play(2000)
  fresh = copy game.meal().dough
  game.play(1000)
  expect game.meal().dough == fresh and game.meal().dragged == 0.0
  expect game.meal().hand.at == if is_finger_lifted { resting_place } else { middle }
}

test "a hand that's kept in the mortar all day is never struck, and earns nothing" {
  var game = begun_day()
  for served in 0..3 {
    expect not game.meal().hand.is_underneath() and game.meal().hand.cling == 0
    game.go_to(middle, 59_999)
    expect game.day().plates.size == served and game.meal().pounder.is_holding
    game.play(1)
    expect game.day().plates.size == served + 1 and game.meal().tally.strokes == 0
    expect game.day().is_over() == (served == 2) and not game.day().is_closed
    game.play(2000)
  }

  expect game.day().is_closed and game.day().plates.size == 3 and game.day().takings() == 0
}

test "the day's end serves a dough that has some of its minute left" {
  var game = begun_day()
  game.click_plate()
  game.finish_stroke()
  for _ in 0..2 { game.play(62_000) }
  game.play(2000)
  expect game.meal().elapsed_ms == 0 and game.meal().ms_left() == 58_100
  game.go_to(middle, 58_099)
  expect game.day().plates.size == 3 and game.meal().pounder.is_holding
  game.play(16)
  expect game.day().plates.size == 4
    and game.day().ms_left() == 0
    and game.day().next_order() is none
}

test "a dough's last stroke counts toward its pay, and the next dough starts a whole beat" {
  var game = begun_day()
  game.day().meal = struck_at(59_000, [10, 10], ordered: :medium, water: 20_000)
  game.play(999)
  expect game.meal().smoothness() == 84 and game.meal().drops() == 200
  game.play(1)
  [plate] = copy game.day().plates else panic("one plate should have been served")
  expect plate.meal.smoothness() == 86 and game.day().takings() == 14
  expect plate.meal.dough.remaining().map(lump => lump.size) == [8, 10]
  game.play(2000)
  expect game.meal().pounder.ms_to_fall() == 1900 and game.day().ms_left() == 120_000
}

test "the day's end brings a last stroke" {
  var game = begun_day()
  game.click_plate()
  game.finish_stroke()
  game.go_to(water_bowl, 2000)
  for _ in 0..2 { game.play(62_000) }
  expect game.meal().ms_left() == 58_100
  for _ in 0..30 { game.finish_stroke() }
  expect game.meal().tally.strokes == 30 and game.meal().landed_ms == 57_000
  game.drag(game.meal().dough.lumps[0].at, middle, 500)
  game.go_to(water_bowl, 599)
  size = game.meal().dough.lumps[0].size
  expect game.cooking.play_frame(edit game.pointer, 16)
    .any(event => event is :landed(some(:clean), _))
  expect game.day().plates.size == 4 and game.day().ms_left() == 0
  expect game.day().plates[3].meal.dough.lumps[0].size == size - 2
}

test "a dough's minute and the day that run out together bring just one last stroke" {
  var game = begun_day()
  for _ in 0..3 { game.play(62_000) }
  expect game.day().is_closed and game.day().ms_left() == 0
  expect game.day().plates.map(plate => plate.meal.tally.strokes) == [32, 32, 32]
}

test "a dough that starts as the day is ending needs half a second for a last stroke" {
  (ms_left, strokes) = each((1, 0), (499, 0), (500, 1))
  var game = begun_day()
  game.day().meal = struck_at(58_100 - ms_left, [10], ordered: :medium)
  game.click_plate()
  game.finish_stroke()
  game.play(2000)
  for _ in 0..2 { game.play(62_000) }
  expect game.day().ms_left() == ms_left
  game.play(ms_left)
  expect game.day().plates.size == 4 and game.day().plates[3].meal.tally.strokes == strokes
}

test "a last stroke that's checked costs the next dough its rhythm, and doesn't hold it up" {
  var game = begun_day()
  game.day().meal = struck_at(59_000, [10, 10], rhythm: 4, ordered: :medium)
  game.go_to(middle, 1000)
  expect game.day().plates.map(plate => plate.meal.smoothness()) == [84]
  game.play(2000)
  expect game.meal().pace.rhythm == 0 and game.meal().pounder.ms_to_fall() == 1600
}

test "closing for the day brings no last stroke" {
  var game = begun_day()
  game.day().meal = struck_at(30_000, [10, 10], ordered: :medium)
  game.play(1000)
  game.day().close()
  expect game.day().plates.map(plate => plate.meal.smoothness()) == [84]
}

test "the day ends when all nine orders have been served" {
  var game = begun_day()
  for served in 0..9 {
    expect not game.day().is_over() and (game.day().next_order() is none) == (served == 8)
    game.click_plate()
    game.finish_stroke()
    game.play(2000)
  }

  expect game.day().is_closed and game.day().ms_left() == 180_000 - 9 * 1900
  expect game.day().plates.map(plate => plate.order) == game.day().orders
}

test "closing serves a dough that's in the mortar, but not one that's being shown" {
  (ms, plates) = each((0, 1), (1900, 1), (3899, 1), (3900, 2))
  var game = begun_day()
  game.click_plate()
  game.play(min(ms, 1900))
  game.play(ms - min(ms, 1900))
  for _ in 0..2 {
    game.day().close()
    game.play(5000)
    expect game.day().is_closed and game.day().plates.size == plates
  }
}

test "a deft turner, who pays no heed to softness, is paid for each plate" {
  var day = Day(each(1, 2)), demo = Demo(1200.0)
  while not day.is_closed {
    demo.steer(day.meal, 16)
    _ = day.advance(16, demo.guide)
  }

  expect day.plates.size >= 4 and day.plates.count(plate => plate.meal.smoothness() == 100) >= 3
  expect 40 <= day.takings() < day.plates.sum(plate => plate.order.recipe.price)
}

type Deed = move(i8, i8) | drag(i8, i8) | dip | call | wait(u8)

test "however a day is played, no stroke lands on the hand, and no plate changes once it's served" (
  deeds: List<Deed>,
) {
  var game = begun_day()
  for deed in deeds {
    match deed {
      :move(x, y) => game.move(Vector { x: F64(x), y: F64(y) } * 3.0)
      :drag(x, y) => game.fold_from(Vector { x: F64(x), y: F64(y) })
      :dip => game.move(water_bowl)
      :call => game.click_plate()
      :wait(ticks) => for _ in 0..ticks {
        before = copy game.day()
        game.play(10)
        expect game.day().plates[..before.plates.size] == before.plates
        expect not (game.meal().hand.is_underneath() and game.meal().pounder.is_down())
        expect game.meal().pounder.beat == game.meal().pace.beat()
      }
    }
  }
}
