// What's being cooked: a single meal, or a day at the chop bar. The page and the tests play both
// through this.
import ./day { Day }
import ./hand { Guide }
import ./meal { Event, Meal }
import ./pointer { Pointer }
import ./vector { Vector }

// A single meal stays in the mortar this long once it's served, so that a last hurried tap presses
// no button of the results.
const linger_ms = 1400

pub type Cooking = single(meal: Meal, lingered_ms: Int) | bar(Day)

pub fn Cooking.of_meal(take meal: Meal) -> Cooking { :single(meal, 0) }

// The meal that's in the mortar, or that has just been served from it.
pub fn Cooking.meal(self) -> read Meal {
  match self {
    :single(meal, _) => meal
    :bar(day) => day.meal
  }
}

// Whether the last dough has been served.
pub fn Cooking.is_over(self) -> Bool {
  match self {
    :single(meal, _) => meal.stage == :served
    :bar(day) => day.is_over()
  }
}

// Whether the last dough has also been in view for long enough.
pub fn Cooking.is_ready_for_results(self) -> Bool {
  match self {
    :single(_, lingered_ms) => lingered_ms >= linger_ms
    :bar(day) => day.is_closed
  }
}

// Only the chop bar has a plate to press.
pub fn Cooking.press(edit self, place: Vector) {
  if edit self is :bar(day) { day.press(place) }
}

// Serves any dough that's in the mortar as it is, and makes no more.
pub fn Cooking.end_early(edit self) {
  match edit self {
    :single(meal, _) => meal.serve()
    :bar(day) => day.close()
  }
}

// One frame of play by the player's pointer.
pub fn Cooking.play_frame(edit self, edit pointer: Pointer, ms: Int) -> List<Event> {
  if @meal().stage == :served { pointer.drop_presses() }
  pointer.keep_up(@meal().hand, ms, @meal().stage != :waiting)
  @advance(ms, pointer.guide())
}

pub fn Cooking.advance(edit self, ms: Int, guide: Guide) -> List<Event> {
  match edit self {
    :single(meal, lingered_ms) => {
      events = meal.advance(ms, guide)
      if meal.stage == :served { lingered_ms += ms }
      events
    }
    :bar(day) => day.advance(ms, guide)
  }
}
