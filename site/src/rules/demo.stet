// A turner who plays by herself, with the same pointer that a player has. She shows how it's done
// on the first screen, and the tests use her to check that each dish can be made smooth.
import ./flow { handful }
import ./hand { Guide, Press, full }
import ./meal { Meal }
import ./vector { Vector }
import ./yard { mortar_radius, water_bowl }

type Intent = wait | reach(Vector) | drag | leave

// `speed` is how fast she moves the pointer, in units a second.
pub type Demo { speed: F64, pub readonly guide: Guide = Guide {}, intent: Intent = :wait }

pub fn Demo.new(speed: F64) -> Demo { Demo { speed } }

pub fn Demo.steer(edit self, meal: Meal, ms: Int) {
  goal = match @intent {
    :wait | :leave => place_to_wait(meal)
    :reach(lump) => lump
    :drag => Vector {}
  }

  @guide.aim += (goal - @guide.aim).limited_to(@speed * F64(ms) / 1000.0)
  has_arrived = meal.hand.at.distance_to(goal) < 14.0
  match @intent {
    :wait if has_arrived and is_time_to_fold(meal) => @intent = :reach(best_handful(meal))
    :reach(_) if has_arrived => {
      @guide.press = Press { at: @guide.aim }
      @intent = :drag
    }
    :drag if has_arrived or meal.hand.cling == full => {
      @guide.press = none
      @intent = :leave
    }
    :leave if not meal.hand.is_underneath() => @intent = :wait
    else => {}
  }
}

fn place_to_wait(meal: Meal) -> Vector {
  if meal.hand.wetness < full / 2 { water_bowl } else { Vector { y: mortar_radius + 30.0 } }
}

fn is_time_to_fold(meal: Meal) -> Bool {
  meal.stage == :pounding and not meal.has_folded() and meal.pounder.elapsed_ms < 400
}

// Where the lump is that has the most to pound within a handful of it.
fn best_handful(meal: Meal) -> Vector {
  lumps = meal.dough.remaining()
  best = lumps.max_by(lump => {
    lumps.filter(other => other.at.distance_to(lump.at) < handful).sum(other => Int(other.size))
  })

  best?.at else Vector {}
}
