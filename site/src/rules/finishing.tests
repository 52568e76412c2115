// How the hand finishes a drag that has been let go on the dough.
import math { tau }

import ./game { Game, begun, middle }
import ./hand { Hand, full }
import ./meal { Meal }
import ./vector { Vector, polar }
import ./yard { is_under_pestle, plate_place, resting_place, water_bowl }

// Any place on the dough, out to its very edge.
data Spot { direction: u8, distance: Int where 0 <= it <= 171 }

fn Spot.place(self) -> Vector { polar(F64(@direction) * tau / 256.0, F64(@distance)) }

fn Spot.within_reach(self) -> Vector { Vector { x: @place().x, y: max(@place().y, -150.0) } }

// Plays for `ms`, and gives the hand as it was at the end of its first grip.
fn hand_as_it_opens(edit game: Game, ms: Int) -> Hand {
  var hand = copy game.meal().hand, has_opened = false
  for _ in 0..ms / 16 {
    game.play(16)
    has_opened = has_opened or (hand.is_gripping and not game.meal().hand.is_gripping)
    if not has_opened { hand = copy game.meal().hand }
  }

  hand
}

// This much cling leaves a hand a third of its speed.
const heavy_cling = 3000

test "however soon a drag is let go, the hand drags to that place unless it's heavy with dough" (
  from: Spot,
  to: Spot,
  ms: u8,
  is_finger: Bool,
) {
  var game = begun()
  game.play(200)
  game.move(from.place())
  game.play(500)
  game.flick(from.place(), to.place(), ms, is_finger: is_finger)
  game.move(Vector { y: 260.0 })
  hand = hand_as_it_opens(edit game, 400)
  expect hand.is_gripping and not game.meal().hand.is_gripping
  expect hand.at.distance_to(to.within_reach()) <= 2.0 or hand.cling >= heavy_cling
}

// Somewhere outside the mortar for the hand to wait.
table Post | place: Vector {
  bowl     | water_bowl
  plate    | plate_place
  front    | Vector { y: 290.0 }
  left     | Vector { x: -260.0, y: -100.0 }
}

// A finger's flick, which starts from 200 ms before the first stroke lands to 310 ms after.
data Flick { hand_at: Post, moment: u8, from: Spot, to: Spot, ms: Int where 0 <= it <= 120 }

fn after(flick: Flick) -> Game {
  var game = begun()
  game.play(200)
  game.move(flick.hand_at.place)
  game.play(1500 + 2 * Int(flick.moment))
  game.flick(flick.from.place(), flick.to.place(), flick.ms, is_finger: true)
  game
}

test "wherever the hand and the pestle are, a flick is carried out, and the hand then leaves" (
  flick: Flick,
) {
  var game = after(flick)
  hand = hand_as_it_opens(edit game, 1600)
  expect hand.is_gripping and not game.meal().hand.is_underneath()
  expect hand.at.distance_to(flick.to.within_reach()) <= 2.0 or hand.cling >= heavy_cling
}

type Target = outside(Post) | dough(Spot) | flick_start | flick_end
type Interruption = press(Target) | slide(Target) | lift | next_frame

fn Interruption.perform(self, edit game: Game, flick: Flick) {
  match self {
    :press(target) => if not game.is_button_down { game.press(target.place(flick)) }
    :slide(target) => if game.is_button_down { game.move(target.place(flick)) }
    :lift => if game.is_button_down { game.lift(is_finger: true) }
    :next_frame => {}
  }
}

fn Target.place(self, flick: Flick) -> Vector {
  match self {
    :outside(post) => post.place
    :dough(spot) => spot.place()
    :flick_start => flick.from.place()
    :flick_end => flick.to.place()
  }
}

test "a flick folds the dough just the same, whatever is pressed while it's being finished" (
  flick: Flick,
  interruptions: List<Interruption>,
) {
  if flick.from.place() == flick.to.place() { return }
  var left_alone = after(flick), game = after(flick), frame = 0
  loop {
    if interruptions.get(frame) is some(interruption) { interruption.perform(edit game, flick) }
    frame += 1
    was_gripping = left_alone.meal().hand.is_gripping
    left_alone.play(16)
    if was_gripping and not left_alone.meal().hand.is_gripping or frame > 60 { return }
    game.play(16)
    expect game.meal().dough == left_alone.meal().dough
  }
}

fn Game.tap(edit self, place: Vector) { @flick(place, place, 0, is_finger: true) }

// These three lumps are too far apart for a fold of one to bring another into the ring.
fn Game.flick_lump(edit self, which: Int) {
  @flick(@meal().dough.lumps[1 + 3 * which].at, middle, 0, is_finger: true)
}

// Plays until the hand is idle, and gives each of those lumps that it brought into the ring.
fn Game.lumps_folded(edit self) -> List<Int> {
  var folded = List<Int>()
  for _ in 0..75 {
    @play(16)
    for which in 0..3 {
      is_in = is_under_pestle(@meal().dough.lumps[1 + 3 * which].at)
      if is_in and not folded.has(which) { folded.push(which) }
    }
  }

  folded
}

fn after_a_flick() -> Game {
  var game = begun()
  game.play(300)
  game.flick_lump(0)
  game
}

test "of several presses during a fold, the hand answers the latest" {
  (earlier, later) =
    each((Post.bowl.place, Post.left.place), (middle, water_bowl), (plate_place, water_bowl))
  var game = after_a_flick()
  game.tap(earlier)
  game.tap(later)
  expect game.lumps_folded() == [0] and game.meal().hand.at == later
  expect (game.meal().hand.wetness == full) == (later == water_bowl)
}

test "a click on the bowl during a fold wets the hand, though the mouse has moved on" {
  var game = after_a_flick()
  game.drag(water_bowl, water_bowl, 16)
  game.move(Post.left.place)
  expect game.lumps_folded() == [0]
  expect game.meal().hand.wetness == full and game.meal().hand.at == Post.left.place
}

test "a tap on the dough is no fold, so the next press is answered at once" {
  var game = begun()
  game.play(300)
  game.tap(middle)
  game.tap(water_bowl)
  for _ in 0..30 {
    game.play(16)
    expect not game.meal().hand.is_underneath()
  }
}

test "a second flick waits its turn, and isn't lost to a tap" {
  var game = after_a_flick()
  game.flick_lump(1)
  game.tap(each(water_bowl, plate_place, middle))
  expect game.lumps_folded() == [0, 1] and not game.meal().hand.is_underneath()
}

test "a second flick that began outside the mortar brings the hand out, back in, and out for good" {
  var game = begun(), entries = 0
  game.drag(Vector { y: -63.0 }, middle, 0)
  game.drag(Vector { x: 213.0, y: -57.0 }, middle, 0)
  game.move(Post.left.place)
  for _ in 0..150 {
    was_underneath = game.meal().hand.is_underneath()
    game.play(10)
    if game.meal().hand.is_underneath() and not was_underneath { entries += 1 }
  }

  // Neither drag is this long by itself, since the dough ends 172 from the middle.
  expect entries == 2 and game.meal().dragged > 200.0 and game.meal().hand.at == Post.left.place
}

test "a flick from the far corner of the yard is carried out, though the hand has far to go" {
  var game = begun()
  game.move(Post.left.place)
  game.play(600)
  game.flick(Vector { x: 351.0, y: 369.0 }, middle, 0, is_finger: true)
  expect hand_as_it_opens(edit game, 1000).at.length() <= 2.0
  game.finish_stroke()
  expect game.meal().pace.recent == [:clean]
}

test "a flick along the dough's very edge isn't over until the hand has taken hold" {
  (from, to) = (Spot { direction: 9, distance: 169 }, Spot { direction: 10, distance: 171 })
  var game = after(Flick { hand_at: :bowl, moment: 0, from, to, ms: 0 })
  expect hand_as_it_opens(edit game, 1600).is_gripping
}

test "of several flicks during a fold, the hand carries out the latest" {
  var game = after_a_flick()
  game.flick_lump(1)
  game.flick_lump(2)
  expect game.lumps_folded() == [0, 2] and game.meal().hand.at == resting_place
}

test "a press just where the last one was doesn't drag its lump back out" {
  var game = after_a_flick()
  place = game.meal().dough.lumps[1].at
  game.press(place)
  game.play(800)
  expect game.meal().hand.at == place and game.meal().hand.is_gripping
  expect is_under_pestle(game.meal().dough.lumps[1].at)
}

test "a hand that's slowed by cling gives up a long drag after 250 ms" {
  var game = begun()
  game.play(200)
  game.press(Vector { x: -170.0 })
  game.play(500)
  game.move(Vector { x: 170.0 })
  game.lift(is_finger: true)
  game.play(250)
  expect game.meal().hand.is_gripping and game.meal().hand.at.x < 150.0
  game.play(1)
  expect not game.meal().hand.is_gripping
}

test "a pause drops a fold that's unfinished, and one that's waiting" {
  var game = after_a_flick()
  game.flick_lump(1)
  game.play(100)
  game.pointer.drop_presses_and_withdraw()
  expect game.lumps_folded().is_empty() and game.meal().hand.at == resting_place
}

test "before she begins, a flick doesn't keep the hand from the bowl" {
  var game = Game.of_meal(Meal(:cassava, 1))
  game.flick_lump(0)
  game.tap(water_bowl)
  game.play(500)
  expect game.meal().stage == :pounding and game.meal().dragged == 0.0
}
