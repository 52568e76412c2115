import ./yard { water_bowl }

fn guide_for(edit hand: Hand, guide: Guide, ms: Int, is_pestle_down: Bool = false) {
  for _ in 0..ms / 10 { hand.follow(guide, 10, is_pestle_down) }
}

// How long a hand takes to get out from the middle, after it has dragged the dough that far.
fn retreat_ms(distance: F64, wetness: Level, lumps_held: Int = 1) -> Int {
  var hand = Hand { at: Vector {}, wetness }, ms = 0
  hand.gather(distance, lumps_held, 1.0)
  while hand.is_underneath() {
    hand.follow(Guide {}, 10, false)
    ms += 10
  }

  ms
}

test "the bowl wets the hand, and folding dries it" {
  var hand = Hand()
  expect hand.is_dry()
  guide_for(edit hand, Guide { aim: water_bowl }, 400)
  expect hand.wetness == full
  hand.gather(100.0, 1, 1.0)
  expect hand.wetness == 8300 and hand.cling == 1600
}

test "a hand is dry when it's less than a quarter wet" {
  expect Hand { wetness: 2499 }.is_dry() and not Hand { wetness: 2500 }.is_dry()
}

test "a greedy fold slows the retreat, and so does a dry hand" {
  expect retreat_ms(0.0, full) == 80
  expect retreat_ms(100.0, full) == 160
  expect retreat_ms(100.0, full, lumps_held: 4) == 210
  expect retreat_ms(300.0, full) == 330
  expect retreat_ms(100.0, 0) == 320
}

test "the dough lets go once the hand is out" {
  var hand = Hand { at: Vector {}, cling: full }
  guide_for(edit hand, Guide {}, 500)
  expect hand.cling == full
  guide_for(edit hand, Guide {}, 200)
  expect hand.cling == 0
}

test "a hand that's too full can't grip" {
  var hand = Hand { at: Vector {}, cling: full }
  guide_for(edit hand, Guide { aim: Vector {}, press: Press { at: Vector {} } }, 100)
  expect not hand.is_gripping
}

test "a hand with any room left can grip, right out to the dough's edge" {
  edge = Vector { x: 171.0 }
  var hand = Hand { at: edge, cling: full - 1 }
  hand.follow(Guide { aim: edge, press: Press { at: edge } }, 10, false)
  expect hand.is_gripping
}

test "the hand takes hold where the press was, though the pointer has moved on" {
  press = Vector { x: -110.0 }
  var hand = Hand(), gripped_at = resting_place
  while not hand.is_gripping {
    gripped_at = hand.at
    hand.follow(Guide { aim: Vector {}, press: Press { at: press } }, 1, false)
  }

  expect gripped_at.distance_to(press) <= 10.0
  hand.follow(Guide { aim: Vector {} }, 1, false)
  expect not hand.is_gripping
}

test "a press outside the mortar scoops from the dough's edge" {
  var hand = Hand()
  guide_for(edit hand, Guide { press: Press { at: resting_place } }, 100)
  expect not hand.is_gripping
  guide_for(edit hand, Guide { aim: Vector { y: 150.0 }, press: Press { at: resting_place } }, 200)
  expect hand.is_gripping
}

test "the hand waits at the rim while the pestle is down" {
  var hand = Hand()
  guide_for(edit hand, Guide { aim: Vector {} }, 1000, is_pestle_down: true)
  expect 200.0 <= hand.at.length() < 201.0
  guide_for(edit hand, Guide { aim: Vector {} }, 10)
  expect hand.is_underneath()
}

test "the hand can't reach behind the mortar, and doesn't stay in it instead" {
  var hand = Hand { at: Vector { y: -140.0 } }
  guide_for(edit hand, Guide { aim: Vector { y: -400.0 } }, 1000)
  expect hand.at.y >= -150.0 and not hand.is_underneath()
}

fn place_in_dough(x: i8, y: i8) -> Vector { Vector { x: F64(x), y: F64(y) } }

// The claims only put a limit on the speed, which a hand that never moved would keep to.
test "a hand with far to go moves at its top speed" (x: i8, y: i8, cling: Level, step: Step) {
  var hand = Hand { at: place_in_dough(x, y), cling }
  hand.follow(Guide { aim: water_bowl }, step, false)
  speed = hand.at.distance_to(place_in_dough(x, y)) * 1000.0 / F64(step)

  // A top speed is a whole number.
  expect speed.is_near(2600.0 / (1.0 + F64(cling) / 1500.0), 1.0)
}

// The longest way out is 380 units, which takes 1.13 s at a crawl.
test "however much clings to it, a hand that's sent out gets out" (x: i8, y: i8, cling: Level) {
  var hand = Hand { at: place_in_dough(x, y), cling }
  guide_for(edit hand, Guide {}, 1140)
  expect not hand.is_underneath()
}

test "a hand that slides round the rim doesn't outrun a free one" (moves: List<(i8, i8, Step)>) {
  var hand = Hand()
  for (x, y, step) in moves {
    for _ in 0..20 {
      before = hand.at
      hand.follow(Guide { aim: place_in_dough(x, y) * 3.0 }, step, true)
      expect before.distance_to(hand.at) <= 2.6 * F64(step) + rounding
    }
  }
}

test "a pointer that's nowhere doesn't lose the hand" {
  var hand = Hand()
  guide_for(edit hand, Guide { aim: Vector { x: F64.nan(), y: F64.infinity() } }, 100)
  guide_for(edit hand, Guide { aim: water_bowl }, 600)
  expect is_in_water(hand.at)
}
