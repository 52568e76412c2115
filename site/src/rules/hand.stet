// The turner's hand. It follows the player's pointer as fast as the dough lets it.
import ./pounder { Step }
import ./vector { Vector, rounding }
import ./yard {
  far_reach, is_behind_mortar, is_in_mortar, is_in_water, is_on_dough, is_within_reach,
  mortar_radius, resting_place, within_reach,
}

// Wetness and cling are measured in ten-thousandths.
pub const full = 10_000
pub type Level = Int where 0 <= it <= full

// A free hand's speed is in units a second, and this much cling halves it.
const free_speed = 2600
const halving_cling = 1500

// The hand closes most of the gap to the pointer in this time, which smooths a jerky mouse.
const lag_ms = 24.0

// Easing alone would never quite get it there, so it closes a gap this small at once.
const last_gap = 0.5

// It takes hold once it's this near the place that was pressed.
const grip_distance = 10.0

// It can't pass behind the mortar, so it heads for this place when it has to go round.
const way_round = Vector { y: mortar_radius + 60.0 }

// While the pointer is behind the mortar, the hand keeps at least this far from the middle.
const standoff = mortar_radius + 30.0

const wetting_per_ms = 60

// These are for each unit of distance that the dough is dragged.
const drying = 17.0
const wet_cling = 13.0
const dry_cling = 44.0
const cling_per_lump = 3.0

// Where the pointer went down. `number` tells a press from an earlier one in just the same place.
pub data Press { at: Vector, number: Int = 0 }

// What the hand is asked to do: go to `aim` and, if there's a press, drag the dough from there. The
// press may be one that has been let go, and that the hand has yet to carry out.
pub data Guide { aim: Vector = resting_place, press: Press? = none }

// A press outside the mortar can't lead the hand behind it, or away from a pointer that's there.
fn Guide.press_to_go_to(self) -> Press? {
  press = try @press
  if is_in_mortar(press.at) or is_in_mortar(@aim) { return press }
  if is_behind_mortar(press.at) or is_behind_mortar(@aim) { none } else { press }
}

pub type Hand {
  pub readonly at: Vector = resting_place,
  pub readonly wetness: Level = 0,
  pub readonly cling: Level = 0,
  pub readonly is_gripping: Bool = false,
  // The press whose place the hand has already got to.
  reached_press: Press? = none,
  // It has given up on a pointer that went behind the mortar, and is open until that comes back in.
  has_given_up: Bool = false,
}
  claim is_within_reach(@at)

pub fn Hand.new() -> Hand {
  claim not result.is_underneath()

  Hand {}
}

// The hand as it waits for a new dough.
pub fn Hand.rested(self) -> Hand { Hand { wetness: @wetness } }

pub fn Hand.is_underneath(self) -> Bool { is_in_mortar(@at) }

// The arm runs straight from the hand toward the turner. Once the hand is out of the mortar, all of
// the arm is more than twice the pestle's radius from where it lands.
pub proof fn arm_is_clear(hand: Hand, on_arm: Vector) {
  require on_arm.x == hand.at.x and hand.at.y <= on_arm.y and on_arm.is_modest()
  claim hand.is_underneath() or on_arm.length() > 2.0 * yard.pestle_radius
}

pub fn Hand.is_dry(self) -> Bool { @wetness < full / 4 }

pub fn Hand.has_reached_press(self, guide: Guide) -> Bool {
  @reached_press is some(press) and guide.press == press
}

pub fn top_speed(cling: Level) -> Int { free_speed * halving_cling / (halving_cling + cling) }

// More dough on the hand never makes it faster, and no amount can trap it in the mortar.
pub proof fn cling_slows_but_never_traps(less: Level, more: Level) {
  claim if less <= more { top_speed(more) <= top_speed(less) }
  claim top_speed(more) >= 300
}

// Whether a hand that went from `before` to `after` in `ms` was no faster than its cling allowed.
pub spec fn keeps_to_speed(before: Hand, after: Hand, ms: Step) -> Bool {
  before.at.distance_to(after.at) <= F64(top_speed(before.cling) * ms) / 1000.0 + rounding
}

// Whether the pointer is outside the mortar, with no press in it that the hand has yet to get to.
pub spec fn Hand.is_called_out(self, guide: Guide) -> Bool {
  is_awaited = guide.press is some(press) and is_in_mortar(press.at) and @reached_press != press
  not is_in_mortar(guide.aim) and not is_awaited
}

// Moves for one step. If the hand is gripping afterward, it took the dough with it.
pub fn Hand.follow(edit self, guide: Guide, step: Step, is_pestle_down: Bool) {
  claim if is_pestle_down and not old @is_underneath() { not @is_underneath() }
  claim if old @is_called_out(guide) and not old @is_underneath() { not @is_underneath() }
  claim keeps_to_speed(old self, self, step)
  claim if @is_gripping { guide.press is not none and is_on_dough(old @at) }
  claim if @is_underneath() {
    @cling == old @cling and @wetness == old @wetness
  } else {
    @cling == 0
  }

  // It's wetted only in the bowl, which is too far from the dough for a gripping hand to get to.
  claim if @is_gripping { @wetness == old @wetness } else { @wetness >= old @wetness }

  // It takes hold only once it has been to the place that was pressed, so it drags nothing there.
  claim if @is_gripping { @reached_press is not none }
  claim if @reached_press is some(press) {
    has_just_arrived = old @at.distance_to(within_reach(press.at)) <= 10.0
    (has_just_arrived and identical(guide.press, some(press)))
      or (old @reached_press == press and guide.press == press)
  }

  target = @choose_target(guide)
  @is_gripping = @can_drag() and is_on_dough(@at)
  has_no_business_inside = not (@is_underneath() or is_in_mortar(guide.aim) or is_in_mortar(target))
  @move_toward(target, step, is_pestle_down or has_no_business_inside)

  proof bowl_is_out_of_a_step(old @at, @at)
  if not @is_underneath() { @cling = 0 }
  if is_in_water(@at) { @wetness = min(@wetness + wetting_per_ms * step, full) }
}

proof fn bowl_is_out_of_a_step(from: Vector, to: Vector) {
  require is_within_reach(from) and is_within_reach(to)
  claim if is_on_dough(from) and from.distance_to(to) <= 27.0 { not is_in_water(to) }
}

fn Hand.can_drag(self) -> Bool {
  @reached_press is not none and not @has_given_up and @cling < full
}

// After a press, the hand goes there first, and stays open on the way. Otherwise it would drag
// whatever dough it was over, and a quick player's drag would miss its lump.
fn Hand.choose_target(edit self, guide: Guide) -> Vector {
  if not @has_reached_press(guide) { @reached_press = none }
  if guide.press_to_go_to() is some(press) and @reached_press is none {
    place = within_reach(press.at)
    if @at.distance_to(place) > grip_distance { return place }
    @reached_press = press
    @has_given_up = false
  }

  if is_in_mortar(guide.aim) { @has_given_up = false }
  if is_behind_mortar(guide.aim) {
    @target_for_aim_behind(guide.aim)
  } else {
    within_reach(guide.aim)
  }
}

// The hand drags toward the pointer as far as it can reach, and then leaves by the pointer's side.
// Once it's out, it waits on its own side.
fn Hand.target_for_aim_behind(edit self, aim: Vector) -> Vector {
  claim identical(self, Hand { ..old self, has_given_up: @has_given_up })
  claim is_within_reach(result)
  claim if not @is_underneath() or not old @can_drag() { not is_in_mortar(result) }

  if @can_drag() and @is_underneath() and @at.y > far_reach + 1.0 { return within_reach(aim) }
  @has_given_up = true
  if @at.length() >= standoff { return @at }
  side = if @is_underneath() { aim.x } else { @at.x }
  Vector { x: if side < 0.0 { -standoff } else { standoff }, y: @at.y }
}

fn Hand.move_toward(edit self, target: Vector, step: Step, must_stay_out: Bool) {
  proved require is_within_reach(target)
  claim if must_stay_out and not old @is_underneath() { not @is_underneath() }
  claim keeps_to_speed(old self, self, step)

  goal = if must_stay_out and is_across_mortar(@at, target) { way_round } else { target }
  gap = goal - @at
  eased = if gap.length() < last_gap { gap } else { gap * share_closed_in(step) }
  longest = F64(top_speed(@cling) * step) / 1000.0
  var next = shifted(@at, eased, longest)

  // A hand that has to stay out slides round the rim.
  if must_stay_out and is_in_mortar(next) {
    next = shifted(@at, within_reach(next.with_length(mortar_radius + 0.5)) - @at, longest)
    if is_in_mortar(next) { return }
  }

  @at = next
}

// Whether `target` is outside the mortar on its other side, with the mortar in the way.
fn is_across_mortar(place: Vector, target: Vector) -> Bool {
  if place.x * target.x >= 0.0 or is_in_mortar(target) { return false }
  at_center_line = place.toward(target, place.x / (place.x - target.x))
  is_in_mortar(at_center_line)
}

// Moves `by`, but no further than `longest`, and not out of reach.
fn shifted(place: Vector, by: Vector, longest: F64) -> Vector {
  proved require is_within_reach(place) and by.is_modest() and 0.1 <= longest <= 100.0
  claim is_within_reach(result)
  claim place.distance_to(result) <= longest + rounding

  stride = by.limited_to(longest)
  next = within_reach(place + stride)

  // Keeping within reach can only shorten the stride along each axis.
  prove (next.x - place.x).abs() <= stride.x.abs() + 1e-11
  prove (next.y - place.y).abs() <= stride.y.abs() + 1e-11
  proof no_longer(next - place, stride, longest)
  next
}

proof fn no_longer(short: Vector, long: Vector, longest: F64) {
  require long.x.abs() <= 101.0 and long.y.abs() <= 101.0 and 0.1 <= longest <= 100.0
  require long.length() <= longest + rounding / 10.0
  require short.x.abs() <= long.x.abs() + 1e-11 and short.y.abs() <= long.y.abs() + 1e-11
  claim short.length() <= longest + rounding
}

type Share = F64 where 0.0 <= it <= 1.0

fn share_closed_in(step: Step) -> Share { 1.0 - (-F64(step) / lag_ms).exp() }

// How much dough sticks to a hand that drags it this far.
pub fn cling_from(distance: F64, wetness: Level, lumps_held: Int, stickiness: F64) -> Level {
  dryness = F64(full - wetness) / F64(full)
  rate = wet_cling + (dry_cling - wet_cling) * dryness + cling_per_lump * F64(lumps_held)
  (distance * rate * stickiness).round().to_int_clamped(0, full)
}

// One more lump, one more unit of drag, or a hand that's a tenth drier: each makes more dough
// cling. The ranges cover any step that moves the hand by a unit or more, in any dish.
pub proof fn greed_clings(distance: F64, wetness: Level, lumps_held: Int, stickiness: F64) {
  require 1.0 <= distance <= 27.0 and 0 <= lumps_held <= 50 and 1.0 <= stickiness <= 1.5

  spec cling = cling_from(distance, wetness, lumps_held, stickiness)
  claim cling_from(distance, wetness, lumps_held + 1, stickiness) > cling
  claim cling_from(distance + 1.0, wetness, lumps_held, stickiness) > cling
  claim if wetness >= 1000 {
    cling_from(distance, wetness - 1000, lumps_held, stickiness) > cling
  }
}

// Dragging dough dries the hand, and makes more of the dough cling to it.
pub fn Hand.gather(edit self, distance: F64, lumps_held: Int, stickiness: F64) {
  claim @cling >= old @cling and @wetness <= old @wetness
  claim @cling == min(old @cling + cling_from(distance, old @wetness, lumps_held, stickiness), full)
  claim identical(@at, old @at)

  @cling = min(@cling + cling_from(distance, @wetness, lumps_held, stickiness), full)
  @wetness -= (distance * drying).round().to_int_clamped(0, @wetness)
}
