// One meal, from the first dip of the hand until it's served. This brings the pounder, the hand
// and the dough together, and knows nothing about the page.
import ./dough { Dough, Lump, total_size }
import ./flow { Motion, handful }
import ./hand { Guide, Hand, keeps_to_speed }
import ./laws {
  cling_after, comes_due, dragged_after, is_for, is_judged, is_real_fold, keeps_time, moved_by_hand,
  shrinks_only_when_struck, stage_once_begun, starts_a_beat, starts_afresh, takes_what_hand_loses,
}
import ./order { Order }
import ./pace { Exit, Pace, exit_with }
import ./pounder { Pounder, Step, longest_step_ms }
import ./recipe { Recipe }
import ./replay { explanations_join, is_explained, is_quiet, quiet_explains_itself }
import ./softness { Softness, drop, softness_of }
import ./vector { Vector, rounding }
import ./yard { is_in_water, is_under_pestle }

// The fufu is served when the soup is ready, however lumpy it is.
pub const meal_ms = 60_000

// She needs this long to lift the pestle for one last stroke as the time runs out.
const last_lift_ms = 500

// She pounds gently until she trusts the hand, and each clean exit in a row adds 1 to her blow.
const gentlest_blow = 2
pub const full_rhythm = 4

// Her trust is earned by turning the dough, so a stroke needs this much dragging to have an exit.
const shortest_fold = 30.0

// She waits with the pestle in the dough until the turner's hand is wet.
pub type Stage = waiting | pounding | served

// What happened in a step, for the page to show and to sound. A stroke has no exit if the hand
// sat it out, and `struck` has the lumps as they were before the blow.
pub type Event =
  | began
  | dipped
  | gripped
  | flowed(Motion)
  | let_go
  | pulled_free
  | landed(exit: Exit?, struck: List<Lump>)
  | checked
  | resumed

pub data Tally { strokes: Int = 0, clean_exits: Int = 0, checks: Int = 0, best_rhythm: Int = 0 }

pub type Meal {
  pub readonly recipe: Recipe,
  pub readonly dough: Dough,
  pub readonly hand: Hand,
  pub readonly pounder: Pounder = Pounder(),
  pub readonly pace: Pace = Pace(),
  pub readonly stage: Stage = :waiting,
  pub readonly elapsed_ms: Int = 0,
  // A dough has less than its minute only if the chop bar's day ends first.
  pub readonly allowed_ms: Int = meal_ms,
  // The time at which a stroke last landed, or 0 until one has.
  pub readonly landed_ms: Int = 0,
  pub readonly tally: Tally = Tally {},
  // These two are how the exit is judged: how far the hand has dragged the dough during this
  // stroke, along its path, and how long it has been out of the mortar.
  pub readonly dragged: F64 = 0.0,
  pub readonly clear_ms: Int = 0,
  // What the dough has taken off the hand, in the units of the hand's wetness.
  pub readonly water: Int = 0,
  // Only a dough for the chop bar has a softness that was ordered, or can be called for.
  pub readonly ordered: Softness? = none,
  pub readonly is_called: Bool = false,
}
  // There's always room under the pestle for a hand that's in the mortar.
  claim not @hand.is_underneath() or @pounder.height() >= 70
  claim @pounder.beat == @pace.beat()
  claim @pounder.elapsed_ms <= @elapsed_ms - @landed_ms
  claim total_size(@dough.lumps) <= @recipe.lumpiness()
  claim every method { shrinks_only_when_struck(old self, self) }
  claim @water >= 0
  claim every method { @water >= old @water }
  claim every method { @recipe == old @recipe and @ordered == old @ordered }
  // A call is for good.
  claim every method { @is_called or not old @is_called }
  // No meal outlasts its time, which is a minute at most.
  claim 0 <= @elapsed_ms <= @allowed_ms <= 60_000
  claim @elapsed_ms < @allowed_ms or @stage == :served
  claim every method { @allowed_ms == old @allowed_ms }
  // The time never runs out on a pestle that's left hanging, unless she holds it for the hand.
  claim if @elapsed_ms == @allowed_ms and @elapsed_ms - @landed_ms >= 500 { @pounder.is_holding }

pub fn Meal.new(recipe: Recipe, seed: Int, ordered: Softness? = none) -> Meal {
  claim result.ms_left() == 60_000 and result.landed_ms == 0

  Meal { recipe, dough: Dough(recipe.lump_sizes(), seed), hand: Hand(), ordered }
}

// The chop bar's next dough. She has already begun, and keeps her pace.
pub fn Meal.followed_by(self, order: Order, seed: Int, day_ms_left: Int) -> Meal {
  proved require day_ms_left > 0
  claim is_for(result, order) and starts_afresh(self, result)
  claim result.allowed_ms == min(60_000, day_ms_left)

  Meal {
    ..Meal(order.recipe, seed, ordered: order.softness),
    hand: @hand.rested(),
    pounder: Pounder(beat: @pace.beat()),
    pace: copy @pace,
    stage: :pounding,
    allowed_ms: min(meal_ms, day_ms_left),
  }
}

// A single meal is made by itself, and not for an order at the chop bar.
pub fn Meal.is_single(self) -> Bool { @ordered is none }

pub fn Meal.ms_left(self) -> Int { @allowed_ms - @elapsed_ms }

fn Meal.has_time_to_lift(self) -> Bool { @allowed_ms - @landed_ms >= last_lift_ms }

fn Meal.is_last_stroke_due(self, step: Step) -> Bool { step == @ms_left() and @has_time_to_lift() }

// How long the hand has to get out, which is less than her beat says if the last stroke is next.
pub fn Meal.ms_to_stroke(self) -> Int {
  // The player has fair warning of each stroke, the last one included.
  claim if @stage == :pounding and not @pounder.is_holding {
    every step: Step {
      step > @ms_left() or comes_due(self, step) == (result <= step)
    }
  }

  if @has_time_to_lift() { min(@pounder.ms_to_fall(), @ms_left()) } else { @pounder.ms_to_fall() }
}

// The steps of a drag may add up to a hair less than its length.
pub fn Meal.has_folded(self) -> Bool { @dragged >= shortest_fold - rounding }

pub fn Meal.blow(self) -> Size {
  claim result == min(2 + @pace.rhythm, 6)

  gentlest_blow + min(@pace.rhythm, full_rhythm)
}

// The share of the lumps that has been pounded away, in percent. It's rounded down, so that only a
// dough with no lump at all is 100% smooth.
pub fn Meal.smoothness(self) -> Int {
  claim 0 <= result <= 100
  claim (result == 100) == every lump in @dough.lumps { lump.size == 0 }
  claim if total_size(@dough.lumps) == @recipe.lumpiness() { result == 0 }

  at_first = @recipe.lumpiness()
  (at_first - @dough.lumpiness()) * 100 / at_first
}

pub fn Meal.drops(self) -> Int { @water / drop }

pub fn Meal.softness(self) -> Softness { softness_of(@water) }

pub fn Meal.is_too_firm(self) -> Bool {
  @ordered is some(wanted) and @softness().is_firmer_than(wanted)
}

pub fn Meal.is_too_soft(self) -> Bool {
  @ordered is some(wanted) and wanted.is_firmer_than(@softness())
}

// These two say what a call and a serving change, for the claims about a whole day.
pub spec fn Meal.as_called(self) -> Meal { Meal { ..self, is_called: true } }

pub spec fn Meal.as_served(self) -> Meal { Meal { ..self, stage: :served } }

// Has an order served after the next stroke that lands.
pub fn Meal.call(edit self) {
  claim identical(self, if old @stage == :pounding { old @as_called() } else { old self })

  if @stage == :pounding { @is_called = true }
}

pub fn Meal.serve(edit self) {
  claim identical(self, old @as_served())

  @stage = :served
}

pub fn Meal.advance(edit self, ms: Int, guide: Guide) -> List<Event> {
  // However long the time is, every lump ends up where the events say and at the size they say.
  claim is_explained(old self, self, result)

  // Unless the player presses, nothing but a stroke disturbs a lump.
  claim if guide.press is none and @tally.strokes == old @tally.strokes {
    identical(@dough, old @dough)
  }

  claim if old @stage == :served { identical(self, old self) and result.is_empty() }

  claim @is_called == old @is_called
  claim old @elapsed_ms <= @elapsed_ms <= old @elapsed_ms + max(ms, 0)
  claim if old @stage == :pounding { @stage != :waiting }

  // All of the time is played, in steps that go by the player's guide.
  claim before Meal.step(_, _, given) { identical(given, guide) }
  claim if old @stage == :pounding and @stage == :pounding {
    @elapsed_ms == old @elapsed_ms + max(ms, 0)
  }

  var events = List<Event>(), left = ms
  while left > 0 and @stage != :served {
    // The events so far explain the steps so far, and each step's are joined on below.
    invariant is_explained(old self, self, events)
    invariant if old @stage == :pounding {
      @stage != :waiting and @elapsed_ms == old @elapsed_ms + ms - left
    }

    step = min(min(left, @ms_left()), longest_step_ms)
    spec midway = self
    news = @step(step, guide)
    proof explanations_join(old self, midway, self, events, news)
    events.append(news)
    left -= step
  }

  events
}

// The rules of the game are stated here. `move_hand` and `swing` each claim their part of them.
fn Meal.step(edit self, step: Step, guide: Guide) -> List<Event> {
  proved require step <= @ms_left()

  // A stroke that comes due is checked if the hand is underneath, and otherwise it lands.
  spec is_due = comes_due(old self, step)
  claim if is_due and @hand.is_underneath() {
    @pounder.is_holding and @tally.strokes == old @tally.strokes
  }

  claim if is_due and not @hand.is_underneath() {
    not @pounder.is_holding and @tally.strokes == old @tally.strokes + 1
  }

  claim if not is_due {
    @tally.strokes == old @tally.strokes and identical(@pace, old @pace)
  }

  // She has always had half a second to lift the pestle for a stroke that lands.
  claim if @tally.strokes == old @tally.strokes {
    @landed_ms == old @landed_ms
  } else {
    @landed_ms == @elapsed_ms and @landed_ms - old @landed_ms >= 500
  }

  // A check costs the rhythm, and never brings a quicker beat.
  spec was_held = old @pounder.is_holding
  claim if is_due and not was_held and @hand.is_underneath() {
    @pace.rhythm == 0 and @pounder.beat >= old @pounder.beat
  }

  // Only an exit changes her pace, and each is judged by how long the hand has been out.
  claim @clear_ms == if @hand.is_underneath() { 0 } else { old @clear_ms + step }
  claim if is_due and not was_held { is_judged(old @pace, self, dragged_after(old self, @hand)) }

  // A hand that she has checked isn't judged again, even by a last stroke.
  claim if was_held { identical(@pace, old @pace) }

  // Every drag counts toward the next exit, until a stroke lands or she resumes one that she held.
  spec is_due_or_held = is_due or (old @stage == :pounding and was_held)
  claim if is_due_or_held and not @hand.is_underneath() {
    @dragged == 0.0
  } else {
    identical(@dragged, dragged_after(old self, @hand))
  }

  // Nothing is gained without turning the dough.
  claim if not is_real_fold(dragged_after(old self, @hand)) {
    @pounder.beat >= old @pounder.beat
      and @pace.rhythm <= old @pace.rhythm
      and @tally.clean_exits == old @tally.clean_exits
  }

  // Until it's due, a stroke keeps time. She holds a checked one just until the hand is out.
  claim if old @stage == :pounding and not is_due { keeps_time(old @pounder, self, step) }

  // The next stroke then has its whole beat.
  claim if is_due { starts_a_beat(@pounder) }

  // The hand goes no faster than its cling allows.
  claim keeps_to_speed(old @hand, @hand, step)

  // A hand that's outside never goes in by itself.
  claim if old @hand.is_called_out(guide) and not old @hand.is_underneath() {
    not @hand.is_underneath()
  }

  // Until the hand is out, its cling changes only by a fold.
  claim if @hand.is_underneath() {
    @hand.cling == if @hand.is_gripping { cling_after(old self, @hand.at) } else { old @hand.cling }
  }

  // The dough gains just the water that a drag takes off the hand.
  claim takes_what_hand_loses(old self, self)

  // No lump comes, goes or grows, and none shrinks unless a stroke lands.
  claim @dough.lumps.size == old @dough.lumps.size
  claim every i, lump in old @dough.lumps { @dough.lumps[i].size <= lump.size }
  claim if @tally.strokes == old @tally.strokes {
    every i, lump in old @dough.lumps { @dough.lumps[i].size == lump.size }
  }

  // A gripping hand takes the lumps with it, and then a stroke that lands takes her blow off those
  // under the pestle. With neither, they stay just as they were.
  claim every i, lump in old @dough.lumps {
    moved = moved_by_hand(lump, old @hand, @hand)
    has_landed = is_due and not @hand.is_underneath()
    identical(@dough.lumps[i], if has_landed { moved.struck(old @blow()) } else { moved })
  }

  claim is_explained(old self, self, result)
  claim if @hand.is_gripping { guide.press is not none }

  // The clock starts once the hand is wet. It then runs even while she holds a stroke, until the
  // time is up or the dough is done.
  claim if old @stage == :waiting {
    @elapsed_ms == old @elapsed_ms and @stage == if @hand.is_dry() { :waiting } else { :pounding }
  }

  claim if old @stage == :pounding {
    @elapsed_ms == old @elapsed_ms + step
      and @stage == stage_once_begun(self, is_due and not @hand.is_underneath())
  }

  by_hand = @move_hand(step, guide)
  spec midway = self
  by_pounder: List<Event> = match @stage {
    :waiting => @begin_once_wet()
    :pounding => @swing(step)
    :served => []
  }

  proof explanations_join(old self, midway, self, by_hand, by_pounder)
  by_hand + by_pounder
}

fn Meal.move_hand(edit self, step: Step, guide: Guide) -> List<Event> {
  claim is_explained(old self, self, result)
  claim if @hand.is_gripping { guide.press is not none }
  claim identical(self, Meal {
    ..old self,
    hand: @hand,
    dough: @dough,
    dragged: @dragged,
    clear_ms: @clear_ms,
    water: @water,
  })

  claim takes_what_hand_loses(old self, self)
  claim identical(@dragged, dragged_after(old self, @hand))
  claim @clear_ms == if @hand.is_underneath() { 0 } else { old @clear_ms + step }
  claim keeps_to_speed(old @hand, @hand, step)
  claim if old @hand.is_called_out(guide) and not old @hand.is_underneath() {
    not @hand.is_underneath()
  }

  claim if @hand.is_underneath() {
    @hand.cling == if @hand.is_gripping { cling_after(old self, @hand.at) } else { old @hand.cling }
  }

  claim @dough.lumps.size == old @dough.lumps.size
  claim every i, lump in old @dough.lumps {
    identical(@dough.lumps[i], moved_by_hand(lump, old @hand, @hand))
  }

  before = copy @hand
  @hand.follow(guide, step, @pounder.is_down())
  @clear_ms = if @hand.is_underneath() { 0 } else { @clear_ms + step }
  events = hand_events(before, @hand)
  proof quiet_explains_itself(old self, events)
  if not @hand.is_gripping { return events }

  by = @hand.at - before.at
  lumps_held = @dough.remaining().count(lump => lump.at.distance_to(before.at) <= handful)
  prove lumps_held
    == @dough.lumps.count(lump => lump.size != 0 and lump.at.distance_to(before.at) <= handful)
  @dough.fold(before.at, by)
  wetness = @hand.wetness
  @hand.gather(by.length(), lumps_held, @recipe.stickiness)
  @water += wetness - @hand.wetness
  @dragged += by.length()
  events + [:flowed(:fold(before.at, by))]
}

fn hand_events(before: Hand, after: Hand) -> List<Event> {
  claim is_quiet(result)

  var events = List<Event>()
  if is_in_water(after.at) and not is_in_water(before.at) { events.push(:dipped) }
  if after.is_gripping and not before.is_gripping { events.push(:gripped) }
  if before.is_gripping and not after.is_gripping { events.push(:let_go) }
  if before.cling > 0 and after.cling == 0 { events.push(:pulled_free) }
  events
}

fn Meal.begin_once_wet(edit self) -> List<Event> {
  proved require @stage == :waiting

  if @hand.is_dry() { return [] }
  @stage = :pounding
  [:began]
}

fn Meal.swing(edit self, step: Step) -> List<Event> {
  proved require @stage == :pounding and step <= @ms_left()

  spec is_due = comes_due(old self, step)
  spec was_held = old @pounder.is_holding
  spec lands = is_due and not old @hand.is_underneath()
  spec is_checked = is_due and not was_held and old @hand.is_underneath()
  claim identical(@hand, old @hand) and @dough.lumps.size == old @dough.lumps.size
  claim @tally.strokes == old @tally.strokes + if lands { 1 } else { 0 }
  claim if lands {
    every i, lump in old @dough.lumps { identical(@dough.lumps[i], lump.struck(old @blow())) }
  } else {
    identical(@dough, old @dough)
  }

  claim if lands { not @pounder.is_holding }
  claim @landed_ms == if lands { @elapsed_ms } else { old @landed_ms }
  claim if is_checked {
    @pounder.is_holding and @pace.rhythm == 0 and @pounder.beat >= old @pounder.beat
  }

  claim if is_due and not was_held {
    is_judged(old @pace, self, old @dragged)
  } else {
    identical(@pace, old @pace)
  }

  claim if is_due { starts_a_beat(@pounder) }
  claim if not lands and not is_checked { keeps_time(old @pounder, self, step) }

  claim @clear_ms == old @clear_ms and @water == old @water
  spec resumes = was_held and not old @hand.is_underneath()
  claim if lands or resumes { @dragged == 0.0 } else { identical(@dragged, old @dragged) }
  claim if not is_real_fold(old @dragged) { @tally.clean_exits == old @tally.clean_exits }
  claim is_explained(old self, self, result)
  claim @elapsed_ms == old @elapsed_ms + step and @stage == stage_once_begun(self, lands)

  // Whatever the hand did while she waited for it to get out earns it no exit.
  if @pounder.is_holding and not @hand.is_underneath() { @dragged = 0.0 }

  stroke = if @is_last_stroke_due(step) {
    @pounder.bring_down(@hand.is_underneath())
  } else {
    @pounder.advance(step, @hand.is_underneath())
  }

  events: List<Event> = match stroke {
    :underway => []
    :landed => {
      struck = @dough.remaining().filter(lump => is_under_pestle(lump.at))
      exit = if @has_folded() { some(exit_with(@clear_ms)) } else { none }
      @dough.strike(@blow())
      @tally.strokes += 1
      if exit is some(judged) { note_exit(judged, edit @pace, edit @pounder, edit @tally) }
      @dragged = 0.0
      @landed_ms = @elapsed_ms + step
      [:flowed(:blow), :landed(exit, struck)]
    }
    :checked => {
      note_exit(:late, edit @pace, edit @pounder, edit @tally)
      [:checked]
    }
    :resumed => [:resumed]
  }

  @elapsed_ms += step
  if @elapsed_ms == @allowed_ms or @is_done(stroke == :landed) { @stage = :served }
  events
}

fn Meal.is_done(self, has_landed: Bool) -> Bool {
  is_smooth = @dough.lumpiness() == 0
  if @is_single() { return is_smooth }
  has_landed and (@is_called or (is_smooth and not @is_too_firm()))
}

fn note_exit(exit: Exit, edit pace: Pace, edit pounder: Pounder, edit tally: Tally) {
  proved require pounder.is_between_strokes()

  pace.remember(exit)
  pounder.take_up(pace.beat())
  if exit == :clean { tally.clean_exits += 1 }
  if exit == :late { tally.checks += 1 }
  tally.best_rhythm = max(tally.best_rhythm, pace.rhythm)
}
