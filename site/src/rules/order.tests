import ./softness { softness_of }

const medium_cassava = Order { recipe: :cassava, softness: :medium }
const soft_yam = Order { recipe: :yam, softness: :soft }
const firm_cocoyam = Order { recipe: :cocoyam, softness: :firm }

// `water` is in hundredths of a drop.
fn pay(order: Order, smoothness: Int, water: Int) -> Int {
  order.pay_for(smoothness, softness_of(water))
}

test "a plate pays by its smoothness, and the wrong softness halves that" {
  expect pay(medium_cassava, 100, 15_000) == 20 and pay(medium_cassava, 100, 14_999) == 10
  for smoothness in [99, 85] {
    expect pay(medium_cassava, smoothness, 24_900) == 14
    expect pay(medium_cassava, smoothness, 25_000) == 7
  }

  expect [84, 60, 59].map(smoothness => pay(medium_cassava, smoothness, 20_000)) == [8, 8, 0]
  expect pay(soft_yam, 90, 34_900) == 21 and pay(soft_yam, 90, 35_000) == 10
  expect pay(firm_cocoyam, 100, 0) == 40
}

test "the reason names the smoothness, and any halving" {
  expect firm_cocoyam.reason_for(100, :firm)
    == "100% smooth earns all 40 cedis, and it's firm, as ordered."
  expect soft_yam.reason_for(90, :soggy)
    == "90% smooth earns 21 of 30 cedis, halved because it's soggy and not soft."
  expect medium_cassava.reason_for(59, :medium) == "59% smooth is too lumpy to sell."
}
