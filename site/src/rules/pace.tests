fn after(exits: [Exit]) -> Pace {
  var pace = Pace()
  for exit in exits { pace.remember(exit) }
  pace
}

expect exit_with(200) == :clean
expect exit_with(199) == :close

test "each clean exit quickens the beat, until all that she remembers are clean" {
  beats = List.filled_by(6, count => after(List.filled(count, Exit.clean)).beat())
  expect beats == [1900, 1700, 1500, 1300, 1100, 1100]
}

test "a check ends the rhythm, and slows her until it's forgotten" {
  var pace = after([:clean, :clean, :clean, :clean, :late])
  expect pace.rhythm == 0 and pace.beat() == 1600
  for _ in 0..3 { pace.remember(:clean) }
  expect pace.beat() == 1600
  pace.remember(:clean)
  expect pace.rhythm == 4 and pace.beat() == 1100
}

test "a close exit keeps the rhythm, but eases the beat" {
  pace = after([:clean, :clean, :clean, :clean, :close])
  expect pace.rhythm == 4 and pace.beat() == 1300
}

test "she never slows to a crawl" { expect after([:late, :late, :late, :late]).beat() == 2300 }

test "the beat is shown in strokes a minute, to the nearest one" {
  expect Pace().strokes_a_minute() == 32
  expect after([:clean, :clean]).strokes_a_minute() == 40
}

test "nothing before the last four exits affects the beat" (earlier: List<Exit>, last: [Exit; 4]) {
  var exits = earlier
  exits.extend(last)
  expect after(exits).beat() == after(last).beat()
}
