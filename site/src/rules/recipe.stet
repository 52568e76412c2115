// The dishes that can be made. Each is lumpier and stickier than the one before, and its
// price at the chop bar is in cedis.

pub table Recipe | title: Str | character: Str | soup: Str        | stickiness: F64 | price: Int {
  cassava        | "Cassava"  | "Forgiving"    | "light soup"     | 1.0             | 20
  yam            | "Yam"      | "Lumpy"        | "groundnut soup" | 1.2             | 30
  cocoyam        | "Cocoyam"  | "Very sticky"  | "palm nut soup"  | 1.45            | 40
}

// The proof that greed clings, in hand.stet, is for the dishes in these ranges.
claim every recipe: Recipe {
  1.0 <= recipe.stickiness <= 1.5 and recipe.lump_sizes().size <= 50
}

pub fn Recipe.lump_sizes(self) -> List<Size> {
  match self {
    :cassava => [18, 10, 14, 9, 20, 12, 10, 16, 8, 13]
    :yam => [22, 12, 16, 10, 20, 15, 9, 18, 12, 24, 10, 14, 17, 11]
    :cocoyam => [26, 14, 19, 12, 22, 16, 10, 20, 14, 25, 12, 18, 21, 11, 23, 15, 9, 17]
  }
}

// How much there is to pound away in a fresh dough.
pub fn Recipe.lumpiness(self) -> Int {
  claim result > 0

  @lump_sizes().sum(size => Int(size))
}
