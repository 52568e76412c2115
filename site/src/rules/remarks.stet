// What the pounder says. She's the only teacher that the player has.
import ./meal { Meal, full_rhythm }

pub fn remark_on(meal: Meal) -> Str {
  match meal.stage {
    :waiting => "Wet your hand in the bowl, and I'll begin."
    :pounding => advice(meal)
    :served if meal.smoothness() == 100 => "Ayekoo! Not one lump."
    :served => "The soup is ready. Let's see."
  }
}

fn advice(meal: Meal) -> Str {
  if meal.pounder.is_holding { return "Ei! Take your hand out." }
  if meal.hand.is_dry() { return "Your hand is dry. Dip it, or it will stick." }
  last_exit = meal.pace.recent.last() else return "Drag a lump into the ring, then slip out."
  match last_exit {
    :late => "No harm done. Fold less, and leave sooner."
    :close => "That was close. A little sooner."
    :clean if meal.pace.rhythm >= full_rhythm => "Now we're dancing!"
    :clean => "Good. I'm starting to trust that hand."
  }
}
