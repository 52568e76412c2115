// Returns what came of each step, leaving out those in which the stroke just went on.
fn run(edit pounder: Pounder, ms: Int, is_hand_underneath: Bool) -> List<Stroke> {
  var strokes = List<Stroke>()
  for _ in 0..ms / 10 {
    stroke = pounder.advance(10, is_hand_underneath)
    if stroke != :underway { strokes.push(stroke) }
  }

  strokes
}

test "a stroke lands once every beat" {
  var pounder = Pounder()
  expect run(edit pounder, 1890, false).is_empty()
  expect run(edit pounder, 10, false) == [:landed]
  pounder.take_up(1100)
  expect run(edit pounder, 3300, false) == [:landed, :landed, :landed]
}

test "the pestle rests, rises to its full height, hangs and falls" {
  var pounder = Pounder(), heights = List<Int>()
  for ms in [70, 60, 380, 1130, 130, 130] {
    _ = run(edit pounder, ms, false)
    heights.push(pounder.height())
  }

  expect heights == [0, 70, 235, 235, 193, 0]
}

test "she holds a checked stroke for as long as the hand stays, and then starts a new one" {
  var pounder = Pounder()
  _ = run(edit pounder, 1000, false)
  expect run(edit pounder, 20_000, true) == [:checked]
  expect pounder.height() == hand_room
  expect run(edit pounder, 1770, false) == [:resumed]
  expect run(edit pounder, 10, false) == [:landed]
}

test "a hand that darts in at the last instant is spared" {
  var pounder = Pounder()
  _ = run(edit pounder, 1890, false)
  expect run(edit pounder, 10, true) == [:checked]
}
