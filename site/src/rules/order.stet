// What a customer of the chop bar asks for, and what they pay for what they get.
import ./recipe { Recipe }
import ./softness { Softness }

pub data Order { recipe: Recipe, softness: Softness }

pub fn Order.title(self) -> Text { "{@softness.title} {@recipe.name}" }

// What a plate would earn if its softness were right, in cedis.
pub fn Order.pay_for_smoothness(self, smoothness: Int) -> Int {
  tenths = match smoothness {
    100 => 10
    85..=99 => 7
    60..=84 => 4
    else => 0
  }

  @recipe.price * tenths / 10
}

pub fn Order.pay_for(self, smoothness: Int, softness: Softness) -> Int {
  spec earned = cedis_earned(@recipe, smoothness)
  claim if 0 <= smoothness <= 100 {
    result == if softness == @softness { earned } else { earned / 2 }
  }

  // Nobody pays more than the price, or all of it for a plate with a fault.
  claim 0 <= result <= @recipe.price
  claim (result == @recipe.price) == (smoothness == 100 and softness == @softness)

  pay = @pay_for_smoothness(smoothness)
  if softness == @softness { pay } else { pay / 2 }
}

// The pay is written out here, so that a slip in a price or a share doesn't change it too.
pub spec fn cedis_earned(recipe: Recipe, smoothness: Int) -> Int {
  (all, most, part) = match recipe {
    :cassava => (20, 14, 8)
    :yam => (30, 21, 12)
    :cocoyam => (40, 28, 16)
  }

  if smoothness >= 100 { return all }
  if smoothness >= 85 { return most }
  if smoothness >= 60 { part } else { 0 }
}

pub proof fn smoother_never_pays_less(order: Order, softness: Softness, less: Int, more: Int) {
  require 0 <= less <= more <= 100
  claim order.pay_for(less, softness) <= order.pay_for(more, softness)
}

// Why `pay_for` comes to what it does.
pub fn Order.reason_for(self, smoothness: Int, softness: Softness) -> Text {
  pay = @pay_for_smoothness(smoothness)
  if pay == 0 { return "{smoothness}% smooth is too lumpy to sell." }
  share = if pay == @recipe.price { "all" } else { "{pay} of" }
  earned = "{smoothness}% smooth earns {share} {@recipe.price} cedis"
  if softness == @softness { return "{earned}, and it's {softness.name}, as ordered." }
  "{earned}, halved because it's {softness.name} and not {@softness.name}."
}
