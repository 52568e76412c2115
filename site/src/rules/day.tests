// These play a day with a pointer, as the page does, but with nothing drawn.
import ./demo { Demo }
import ./meal { struck_at }
import ./pointer { Pointer }
import ./yard { plate_place, resting_place, water_bowl }

const middle = Vector {}

data Shift { day: Day, pointer: Pointer = Pointer() }

fn Shift.play(edit self, ms: Int) {
  for start in 0..ms by 16 {
    frame_ms = min(ms - start, 16)
    if @day.is_between_doughs() { @pointer.drop_presses() }
    @pointer.keep_up(@day.meal.hand, frame_ms, @day.meal.stage != :waiting)
    _ = @day.advance(frame_ms, @pointer.guide())
  }
}

fn Shift.go_to(edit self, place: Vector, ms: Int) {
  @pointer.move(1, place)
  @play(ms)
}

fn Shift.click_plate(edit self) {
  @pointer.press(1, plate_place)
  @day.press(plate_place)
  @pointer.lift(1, false)
}

// Drags to the middle, and slips out, in 700 ms.
fn Shift.fold_from(edit self, place: Vector) {
  @pointer.press(1, place)
  @go_to(middle, 400)
  @pointer.lift(1, false)
  @go_to(resting_place, 300)
}

fn Shift.finish_stroke(edit self) { @play(@day.meal.pounder.ms_to_fall()) }

// A day whose first stroke has just started, with the hand still in the water.
fn begun() -> Shift {
  var shift = Shift { day: Day(1) }
  while shift.day.meal.stage == :waiting { shift.go_to(water_bowl, 1) }
  shift
}

test "a day has each dish firm, medium and soft, and medium cassava is first" (seed: Int) {
  titles = Day(seed).orders.map(order => order.title())
  expect titles[0] == "Medium cassava"
  expect titles.sorted() == [
    "Firm cassava", "Firm cocoyam", "Firm yam", "Medium cassava", "Medium cocoyam", "Medium yam",
    "Soft cassava", "Soft cocoyam", "Soft yam",
  ]
}

test "any of the other eight orders can come second" {
  expect Set.of(List.filled_by(100, seed => Day(seed).orders[1].title())).size == 8
}

test "until the hand is wet, no clock runs and the plate calls nothing" {
  var shift = Shift { day: Day(1) }
  shift.play(5000)
  shift.click_plate()
  expect (shift.day.ms_left(), shift.day.meal.ms_left()) == (180_000, 60_000)
  expect (shift.day.takings(), shift.day.meal.drops()) == (0, 0)
  shift.go_to(water_bowl, 2500)
  expect shift.day.meal.tally.strokes == 1 and not shift.day.meal.is_called
  expect shift.day.plates.is_empty()
}

test "a check puts off a call, and the next dough starts uncalled, at her slower beat" {
  var shift = begun()
  for _ in 0..2 { shift.click_plate() }
  shift.go_to(middle, 3000)
  expect shift.day.meal.pounder.is_holding and shift.day.plates.is_empty()
  shift.go_to(resting_place, 200)
  shift.finish_stroke()
  [plate] = copy shift.day.plates else panic("one plate should have been served")
  expect (plate.meal.dough.remaining().size, plate.meal.smoothness(), plate.pay()) == (10, 0, 0)

  // The clocks and the hand stand still, and a press calls nothing.
  ms_left = shift.day.ms_left()
  shift.click_plate()
  shift.play(1999)
  expect shift.day.meal == plate.meal and shift.day.order() == plate.order
  shift.play(1)
  expect shift.day.order() == shift.day.orders[1] and shift.day.next_order() == shift.day.orders[2]
  expect shift.day.meal.pace.strokes_a_minute() == 27 and shift.day.ms_left() == ms_left
  expect shift.day.meal.pounder.ms_to_fall() == 2200
  shift.finish_stroke()
  expect shift.day.meal.tally.strokes == 1 and shift.day.plates.size == 1
}

test "four clean exits carry over to the next dough, and so does the hand's water" {
  var shift = begun()
  shift.play(200)
  for stroke in 1..=4 {
    shift.fold_from(Vector { y: 60.0 })
    if stroke == 4 { shift.click_plate() }
    shift.finish_stroke()
  }

  wetness = shift.day.meal.hand.wetness
  expect shift.day.plates.size == 1 and shift.day.meal.water > 0 and wetness > 0
  shift.play(2000)
  expect shift.day.meal.pace.strokes_a_minute() == 55 and shift.day.meal.water == 0
  expect shift.day.meal.hand.wetness == wetness and shift.day.meal.hand.at == resting_place

  lump = copy shift.day.meal.dough.lumps[0]
  shift.fold_from(lump.at)
  shift.finish_stroke()
  expect shift.day.meal.dough.lumps[0].size == lump.size - 6
}

fn Shift.flick(edit self, from: Vector) {
  @pointer.press(1, from)
  @pointer.move(1, middle)
  @pointer.lift(1, true)
}

test "a press on the plate during a fold calls at once, and the fold is struck" {
  var shift = begun()
  shift.play(500)
  shift.flick(shift.day.meal.dough.lumps[1].at)
  shift.click_plate()
  expect shift.day.meal.is_called
  shift.finish_stroke()
  expect shift.day.plates.size == 1 and shift.day.plates[0].meal.dough.lumps[1].size == 8
}

test "flicks that are waiting for the pestle as the dough is served don't go on in the next" {
  var shift = begun()
  shift.click_plate()
  shift.play(1890)
  for from in [Vector { x: -100.0 }, Vector { y: 100.0 }] { shift.flick(from) }
  shift.play(3000)
  expect shift.day.plates.size == 1 and shift.day.meal.elapsed_ms > 900
  expect shift.day.meal.dragged == 0.0 and shift.day.meal.hand.at == resting_place
}

test "a finger that's held through a cut doesn't take over in the next dough" {
  var shift = begun()
  shift.click_plate()
  shift.pointer.press(1, water_bowl)
  shift.pointer.press(2, Vector { y: 100.0 })
  shift.play(4200)
  shift.pointer.press(3, water_bowl)
  for id in [1, 3] { shift.pointer.lift(id, true) }
  shift.pointer.move(2, middle)
  shift.play(600)
  expect shift.day.plates.size == 1 and shift.day.meal.hand.at == middle
  expect shift.day.meal.dragged == 0.0
}

test "a drag that's cut short by the minute doesn't go on in the next dough" {
  is_finger_lifted = each(false, true)
  var shift = begun()
  shift.play(59_700)
  shift.pointer.press(1, Vector { y: 100.0 })
  shift.go_to(middle, 300)
  expect shift.day.meal.hand.is_gripping and shift.day.meal.has_folded()
  if is_finger_lifted { shift.pointer.lift(1, true) }
  shift.play(2000)
  fresh = copy shift.day.meal.dough
  shift.play(1000)
  expect shift.day.meal.dough == fresh and shift.day.meal.dragged == 0.0
  expect shift.day.meal.hand.at == if is_finger_lifted { resting_place } else { middle }
}

test "a hand that's kept in the mortar all day is never struck, and earns nothing" {
  var shift = begun()
  for served in 0..3 {
    expect not shift.day.meal.hand.is_underneath() and shift.day.meal.hand.cling == 0
    shift.go_to(middle, 59_999)
    expect shift.day.plates.size == served and shift.day.meal.pounder.is_holding
    shift.play(1)
    expect shift.day.plates.size == served + 1 and shift.day.meal.tally.strokes == 0
    expect shift.day.is_over() == (served == 2) and not shift.day.is_closed
    shift.play(2000)
  }

  expect shift.day.is_closed and shift.day.plates.size == 3 and shift.day.takings() == 0
}

test "the day's end serves a dough that has some of its minute left" {
  var shift = begun()
  shift.click_plate()
  shift.finish_stroke()
  for _ in 0..2 { shift.play(62_000) }
  shift.play(2000)
  expect shift.day.meal.elapsed_ms == 0 and shift.day.meal.ms_left() == 58_100
  shift.go_to(middle, 58_099)
  expect shift.day.plates.size == 3 and shift.day.meal.pounder.is_holding
  shift.play(16)
  expect shift.day.plates.size == 4 and shift.day.ms_left() == 0 and shift.day.next_order() is none
}

test "a dough's last stroke counts toward its pay, and the next dough starts a whole beat" {
  var shift = begun()
  shift.day.meal = struck_at(59_000, [10, 10], ordered: :medium, water: 20_000)
  shift.play(999)
  expect shift.day.meal.smoothness() == 84 and shift.day.meal.drops() == 200
  shift.play(1)
  [plate] = copy shift.day.plates else panic("one plate should have been served")
  expect plate.meal.smoothness() == 86 and shift.day.takings() == 14
  expect plate.meal.dough.remaining().map(lump => lump.size) == [8, 10]
  shift.play(2000)
  expect shift.day.meal.pounder.ms_to_fall() == 1900 and shift.day.ms_left() == 120_000
}

test "the day's end brings a last stroke" {
  var shift = begun()
  shift.click_plate()
  shift.finish_stroke()
  shift.go_to(water_bowl, 2000)
  for _ in 0..2 { shift.play(62_000) }
  expect shift.day.meal.ms_left() == 58_100
  for _ in 0..30 { shift.finish_stroke() }
  expect shift.day.meal.tally.strokes == 30 and shift.day.meal.landed_ms == 57_000
  shift.pointer.press(1, shift.day.meal.dough.lumps[0].at)
  shift.go_to(middle, 500)
  shift.pointer.lift(1, false)
  shift.go_to(water_bowl, 599)
  size = shift.day.meal.dough.lumps[0].size
  expect shift.day.advance(16, shift.pointer.guide())
    .any(event => event is :landed(some(:clean), _))
  expect shift.day.plates.size == 4 and shift.day.ms_left() == 0
  expect shift.day.plates[3].meal.dough.lumps[0].size == size - 2
}

test "a dough's minute and the day that run out together bring just one last stroke" {
  var shift = begun()
  for _ in 0..3 { shift.play(62_000) }
  expect shift.day.is_closed and shift.day.ms_left() == 0
  expect shift.day.plates.map(plate => plate.meal.tally.strokes) == [32, 32, 32]
}

test "a dough that starts as the day is ending needs half a second for a last stroke" {
  (ms_left, strokes) = each((1, 0), (499, 0), (500, 1))
  var shift = begun()
  shift.day.meal = struck_at(58_100 - ms_left, [10], ordered: :medium)
  shift.click_plate()
  shift.finish_stroke()
  shift.play(2000)
  for _ in 0..2 { shift.play(62_000) }
  expect shift.day.ms_left() == ms_left
  shift.play(ms_left)
  expect shift.day.plates.size == 4 and shift.day.plates[3].meal.tally.strokes == strokes
}

test "a last stroke that's checked costs the next dough its rhythm, and doesn't hold it up" {
  var shift = begun()
  shift.day.meal = struck_at(59_000, [10, 10], rhythm: 4, ordered: :medium)
  shift.go_to(middle, 1000)
  expect shift.day.plates.map(plate => plate.meal.smoothness()) == [84]
  shift.play(2000)
  expect shift.day.meal.pace.rhythm == 0 and shift.day.meal.pounder.ms_to_fall() == 1600
}

test "closing for the day brings no last stroke" {
  var shift = begun()
  shift.day.meal = struck_at(30_000, [10, 10], ordered: :medium)
  shift.play(1000)
  shift.day.close()
  expect shift.day.plates.map(plate => plate.meal.smoothness()) == [84]
}

test "the day ends when all nine orders have been served" {
  var shift = begun()
  for served in 0..9 {
    expect not shift.day.is_over() and (shift.day.next_order() is none) == (served == 8)
    shift.click_plate()
    shift.finish_stroke()
    shift.play(2000)
  }

  expect shift.day.is_closed and shift.day.ms_left() == 180_000 - 9 * 1900
  expect shift.day.plates.map(plate => plate.order) == shift.day.orders
}

test "closing serves a dough that's in the mortar, but not one that's being shown" {
  (ms, plates) = each((0, 1), (1900, 1), (3899, 1), (3900, 2))
  var shift = begun()
  shift.click_plate()
  shift.play(min(ms, 1900))
  shift.play(ms - min(ms, 1900))
  for _ in 0..2 {
    shift.day.close()
    shift.play(5000)
    expect shift.day.is_closed and shift.day.plates.size == plates
  }
}

test "a deft turner, who pays no heed to softness, is paid for each plate" {
  var day = Day(each(1, 2)), demo = Demo(1200.0)
  while not day.is_closed {
    demo.steer(day.meal, 16)
    _ = day.advance(16, demo.guide)
  }

  expect day.plates.size >= 4 and day.plates.count(plate => plate.meal.smoothness() == 100) >= 3
  expect 40 <= day.takings() < day.plates.sum(plate => plate.order.recipe.price)
}

type Gesture = move(i8, i8) | drag(i8, i8) | dip | call | wait(u8)

test "however a day is played, no stroke lands on the hand, and no plate changes once it's served" (
  gestures: List<Gesture>,
) {
  var shift = begun()
  for gesture in gestures {
    match gesture {
      :move(x, y) => shift.pointer.move(1, Vector { x: F64(x), y: F64(y) } * 3.0)
      :drag(x, y) => shift.fold_from(Vector { x: F64(x), y: F64(y) })
      :dip => shift.pointer.move(1, water_bowl)
      :call => shift.click_plate()
      :wait(ticks) => for _ in 0..ticks {
        before = copy shift.day
        shift.play(10)
        expect shift.day.plates[..before.plates.size] == before.plates
        expect not (shift.day.meal.hand.is_underneath() and shift.day.meal.pounder.is_down())
        expect shift.day.meal.pounder.beat == shift.day.meal.pace.beat()
      }
    }
  }
}
