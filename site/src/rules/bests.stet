// The best that the player has done with each dish, and in a day at the chop bar.
import json { Json }

import ./recipe { Recipe }

pub data Score { smoothness: Int, ms: Int }
pub Score is Json

// Time only counts between two doughs with no lumps, or serving early would be a way to win.
pub fn Score.beats(self, other: Score) -> Bool {
  @smoothness > other.smoothness
    or (@smoothness == 100 and other.smoothness == 100 and @ms < other.ms)
}

pub fn seconds_text(ms: Int) -> Text { "{ms / 1000}.{ms % 1000 / 100} s" }

pub fn Score.summary(self) -> Text {
  if @smoothness == 100 { "100% in {seconds_text(@ms)}" } else { "{@smoothness}%" }
}

pub data Bests { by_dish: Map<Text, Score> = Map() }
pub Bests is Json

pub fn Bests.with_dish(self, recipe: Recipe) -> Score? { @by_dish.get(recipe.name) }

// A dough that hasn't been smoothed at all sets no record.
pub fn Bests.is_beaten_by(self, recipe: Recipe, score: Score) -> Bool {
  score.beats(@with_dish(recipe) else Score { smoothness: 0, ms: 0 })
}

pub fn Bests.record(edit self, recipe: Recipe, score: Score) {
  claim if old @is_beaten_by(recipe, score) { @with_dish(recipe) == score }

  // No best is ever lost or made worse.
  claim every dish, best in old @by_dish {
    @by_dish.get(dish) is some(now) and (now == best or (dish == recipe.name and now.beats(best)))
  }

  // No other dish's best changes, and none gains one.
  claim every dish: Text {
    dish == recipe.name or @by_dish.get(dish) == (old @by_dish).get(dish)
  }

  // These say it by the figures, in case `beats` is wrong. A best gives way only to a smoother
  // dough, or to a quicker one when both have no lumps, and then it always does.
  claim if old @with_dish(recipe) is some(best) {
    is_quicker = score.smoothness == 100 and best.smoothness == 100 and score.ms < best.ms
    @with_dish(recipe)
      == if score.smoothness > best.smoothness or is_quicker { score } else { best }
  }

  claim if old @with_dish(recipe) is none {
    @with_dish(recipe) == if score.smoothness > 0 { some(score) } else { none }
  }

  if @is_beaten_by(recipe, score) { @by_dish[recipe.name] = score }
}

// Takings of 0 stand for no best yet.
pub data BestDay { takings: Size = 0 }
pub BestDay is Json

pub fn BestDay.is_beaten_by(self, takings: Int) -> Bool { takings > @takings }

pub fn BestDay.record(edit self, takings: Size) {
  claim @takings == max(old @takings, takings)

  if @is_beaten_by(takings) { @takings = takings }
}
