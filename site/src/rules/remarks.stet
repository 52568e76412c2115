// What the pounder says. She's the only teacher that the player has.
import ./laws { least_water }
import ./meal { Meal, full_rhythm }

pub fn remark_on(meal: Meal) -> Str {
  match meal.stage {
    :waiting => "Wet your hand in the bowl, and I'll begin."
    :pounding => advice(meal)
    :served if meal.smoothness() == 100 => "Ayekoo! Not one lump."
    :served => "The soup is ready. Let's see."
  }
}

// More water would only spoil an order that's soft enough.
pub fn wants_water(meal: Meal) -> Bool {
  claim if meal.ordered is some(wanted) {
    result == (meal.hand.is_dry() and meal.water < least_water(wanted))
  } else {
    result == meal.hand.is_dry()
  }

  meal.hand.is_dry() and (meal.is_single() or meal.is_too_firm())
}

fn advice(meal: Meal) -> Str {
  if meal.pounder.is_holding { return "Ei! Take your hand out." }
  if meal.is_too_soft() { return "Ei, too much water! It's too soft." }
  if meal.is_called { return "One more stroke, and I'll serve it." }
  if wants_water(meal) { return "Your hand is dry. Dip it, or it will stick." }
  if meal.smoothness() == 100 and meal.is_too_firm() {
    return "Smooth, but too firm. Work in more water."
  }

  last_exit = meal.pace.recent.last() else return "Drag a lump into the ring, then slip out."
  match last_exit {
    :late => "No harm done. Fold less, and leave sooner."
    :close => "That was close. A little sooner."
    :clean if meal.pace.rhythm >= full_rhythm => "Now we're dancing!"
    :clean => "Good. I'm starting to trust that hand."
  }
}
