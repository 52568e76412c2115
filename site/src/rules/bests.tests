fn best_of(scores: [(Int, Int)]) -> Text? {
  var bests = Bests {}
  for (smoothness, ms) in scores { bests.record(:yam, Score { smoothness, ms }) }
  expect bests.with_dish(:cassava) is none
  bests.with_dish(:yam).map(best => best.summary())
}

expect best_of([(0, 5000)]) is none
expect best_of([(70, 60_000), (40, 1000)]) == "70%"
expect best_of([(99, 20_000), (100, 59_000)]) == "100% in 59.0 s"
expect best_of([(100, 41_000), (100, 32_590), (100, 33_000)]) == "100% in 32.5 s"
expect not Score { smoothness: 70, ms: 1000 }.beats(Score { smoothness: 70, ms: 60_000 })

test "only more takings are a new best, and none at all never are" {
  expect not BestDay {}.is_beaten_by(0) and BestDay {}.is_beaten_by(1)
  var best = BestDay { takings: 34 }
  expect not best.is_beaten_by(34) and best.is_beaten_by(35)
  for takings in [Size(35), 0, 34] { best.record(takings) }
  expect best.takings == 35
}
