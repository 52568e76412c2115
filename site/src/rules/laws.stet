// The rules that a meal's claims refer to, for proofs only. The figures that README.md gives are
// written out, so that a slip in one of the code's constants doesn't change them too.
import ./dough { Lump }
import ./flow { handful }
import ./hand { Hand, cling_from, full }
import ./meal { Meal, Stage }
import ./order { Order }
import ./pace { Pace }
import ./pounder { Pounder, Step }
import ./softness { Softness }
import ./vector { Vector }
import ./yard { resting_place }

// No lump comes, goes or grows, and none loses more than 6 for each stroke that lands.
pub spec fn shrinks_only_when_struck(before: Meal, after: Meal) -> Bool {
  strokes = after.tally.strokes - before.tally.strokes
  strokes >= 0
    and after.dough.lumps.size == before.dough.lumps.size
    and every i, lump in before.dough.lumps {
      0 <= lump.size - after.dough.lumps[i].size <= 6 * strokes
    }
}

// A gripping hand's water goes into the dough, all of it. An open hand loses none and gives none.
pub spec fn takes_what_hand_loses(before: Meal, after: Meal) -> Bool {
  lost = before.hand.wetness - after.hand.wetness
  if after.hand.is_gripping {
    lost >= 0 and after.water == before.water + lost
  } else {
    lost <= 0 and after.water == before.water
  }
}

// How far the dough has been dragged in this stroke, once the hand has taken its step.
pub spec fn dragged_after(meal: Meal, hand: Hand) -> F64 {
  if hand.is_gripping { meal.dragged + meal.hand.at.distance_to(hand.at) } else { meal.dragged }
}

// A stroke comes due on the beat. So does a last one as the time runs out, even if she's holding
// the pestle, unless it's under half a second since a stroke landed or the dough started.
pub spec fn comes_due(meal: Meal, step: Step) -> Bool {
  is_last = meal.elapsed_ms + step == meal.allowed_ms and meal.allowed_ms - meal.landed_ms >= 500
  meal.stage == :pounding and (meal.pounder.is_due(step) or is_last)
}

// It's 30 units, but for rounding.
pub spec fn is_real_fold(dragged: F64) -> Bool { dragged >= 30.0 - 1e-6 }

// Whether the pace has gone from `earlier` to what it should be, once a stroke has come due.
pub spec fn is_judged(earlier: Pace, meal: Meal, dragged: F64) -> Bool {
  if meal.hand.is_underneath() { return meal.pace.follows(earlier, :late) }
  if not is_real_fold(dragged) { return identical(meal.pace, earlier) }
  meal.pace.follows(earlier, if meal.clear_ms >= 200 { :clean } else { :close })
}

// Whether the stroke is nearer by just the step, unless she was holding it for the hand.
pub spec fn keeps_time(earlier: Pounder, meal: Meal, step: Step) -> Bool {
  passed = if earlier.is_holding { 0 } else { step }
  meal.pounder.ms_to_fall() == earlier.ms_to_fall() - passed
    and meal.pounder.is_holding == (earlier.is_holding and meal.hand.is_underneath())
}

// A checked stroke starts again from where she held it, which saves the 130 ms of lifting it there.
pub spec fn starts_a_beat(pounder: Pounder) -> Bool {
  pounder.ms_to_fall() == pounder.beat - if pounder.is_holding { 130 } else { 0 }
}

// A single meal is done once it's smooth. An order is done only as a stroke lands, if it has been
// called for, or is smooth and has the water that it needs.
pub spec fn stage_once_begun(meal: Meal, has_landed: Bool) -> Stage {
  is_smooth = every lump in meal.dough.lumps { lump.size == 0 }
  is_done = match meal.ordered {
    none => is_smooth
    some(wanted) =>
      has_landed and (meal.is_called or (is_smooth and meal.water >= least_water(wanted)))
  }

  if is_done or meal.elapsed_ms == meal.allowed_ms { :served } else { :pounding }
}

pub spec fn least_water(softness: Softness) -> Int {
  match softness {
    :firm => 0
    :medium => 15_000
    :soft => 25_000
    :soggy => 35_000
  }
}

pub spec fn moved_by_hand(lump: Lump, before: Hand, after: Hand) -> Lump {
  if after.is_gripping { lump.folded(before.at, after.at - before.at) } else { lump }
}

// The cling once the hand has dragged the dough to `place`, with each lump that's in its handful.
pub spec fn cling_after(meal: Meal, place: Vector) -> Int {
  from = meal.hand.at
  held = meal.dough.lumps.count(lump => lump.size != 0 and lump.at.distance_to(from) <= handful)
  gathered = cling_from(from.distance_to(place), meal.hand.wetness, held, meal.recipe.stickiness)
  min(meal.hand.cling + gathered, full)
}

pub spec fn is_for(meal: Meal, order: Order) -> Bool {
  meal.recipe == order.recipe and meal.ordered == order.softness
}

// Whether `next` is a new dough that starts a whole beat, with just her pace and the hand's water
// carried over from `last`.
pub spec fn starts_afresh(last: Meal, next: Meal) -> Bool {
  sizes = next.recipe.lump_sizes()
  next.stage == :pounding
    and next.elapsed_ms == 0
    and next.landed_ms == 0
    and next.water == 0
    and next.dragged == 0.0
    and not next.is_called
    and identical(next.pace, last.pace)
    and not next.pounder.is_holding
    and next.pounder.ms_to_fall() == last.pace.beat()
    and next.hand.at == resting_place
    and not next.hand.is_underneath()
    and next.hand.cling == 0
    and not next.hand.is_gripping
    and next.hand.wetness == last.hand.wetness
    and next.dough.lumps.size == sizes.size
    and every i in 0..sizes.size { next.dough.lumps[i].size == sizes[i] }
}
