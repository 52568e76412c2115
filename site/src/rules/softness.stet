// How soft a dough is, which goes by the water that has been worked into it.
import ./hand { full }

// Water is measured as the hand's wetness is, and a fully wet hand holds 100 drops.
pub const drop = full / 100

pub table Softness | title: Str | least_drops: Int {
  firm             | "Firm"     | 0
  medium           | "Medium"   | 150
  soft             | "Soft"     | 250
  soggy            | "Soggy"    | 350
}

// Nobody orders it soggy, and that has no upper limit.
pub fn Softness.most_drops(self) -> Int {
  require self != :soggy

  Softness.all[Int(self) + 1].least_drops - 1
}

pub fn Softness.is_firmer_than(self, other: Softness) -> Bool { @least_drops < other.least_drops }

pub fn softness_of(water: Int) -> Softness {
  claim (result == :firm) == (water < 15_000)
  claim (result == :medium) == (15_000 <= water < 25_000)
  claim (result == :soft) == (25_000 <= water < 35_000)
  claim (result == :soggy) == (35_000 <= water)

  if water >= Softness.soggy.least_drops * drop { return :soggy }
  if water >= Softness.soft.least_drops * drop { return :soft }
  if water >= Softness.medium.least_drops * drop { :medium } else { :firm }
}

expect [0, 14_999, 15_000, 24_999, 25_000, 34_999, 35_000].map(softness_of)
  == [:firm, :firm, :medium, :medium, :soft, :soft, :soggy]
