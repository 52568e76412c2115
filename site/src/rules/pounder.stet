// The pounder's stroke. The pestle rests in the dough, rises, hangs and falls, once every beat.
import ./pace { Beat, opening_beat_ms }

// How high the foot of the pestle is above the dough, in the units of yard.stet. A hand fits under
// it from `hand_room` up.
pub const hand_room = 70
pub const full_height = 235

// The pestle stays in the dough until `dwell_ms` into the beat, and has made room for a hand by
// `lift_ms`.
const dwell_ms = 70
pub const lift_ms = 130
const rise_ms = 380
pub const fall_ms = 260

// Time passes in short steps, so that a hand can't cross the mortar between two of them.
pub const longest_step_ms = 10
pub type Step = Int where 1 <= it <= longest_step_ms

// What came of a step. When she has `checked` a stroke, she holds it until she has `resumed`.
pub type Stroke = underway | landed | checked | resumed

pub type Pounder {
  pub readonly beat: Beat = opening_beat_ms,
  pub readonly elapsed_ms: Int = 0,
  pub readonly is_holding: Bool = false,
}
  claim 0 <= @elapsed_ms < @beat
  claim if @is_holding { @elapsed_ms == lift_ms }

pub fn Pounder.new(beat: Beat = opening_beat_ms) -> Pounder { Pounder { beat } }

pub fn Pounder.ms_to_fall(self) -> Int { @beat - @elapsed_ms }

// While the pestle is down, there's no room under it for a hand.
pub fn Pounder.is_down(self) -> Bool { not @is_holding and @elapsed_ms < lift_ms }

pub fn Pounder.is_due(self, step: Step) -> Bool { not @is_holding and step >= @ms_to_fall() }

// The fall is fastest at its end, and covers the last `hand_room` in the instant that it lands.
pub fn Pounder.height(self) -> Int {
  claim (result < hand_room) == @is_down()

  if @is_holding { return hand_room }
  if @is_down() {
    return max(@elapsed_ms - dwell_ms, 0) * hand_room / (lift_ms - dwell_ms)
  }

  swing = min(eased(@elapsed_ms - lift_ms, rise_ms), eased(@ms_to_fall(), fall_ms))
  hand_room + swing.clamp(0, 1000) * (full_height - hand_room) / 1000
}

// Goes from 0 to 1000 as `ms` goes to `total_ms`, quickly at first.
fn eased(ms: Int, total_ms: Int) -> Int {
  left = max(total_ms - ms, 0)
  1000 - 1000 * left * left / (total_ms * total_ms)
}

// Goes on with her beat for one step.
pub fn Pounder.advance(edit self, step: Step, is_hand_underneath: Bool) -> Stroke {
  spec is_due = old @is_due(step)
  claim (result == :checked) == (is_due and is_hand_underneath and not old @is_holding)
  claim (result == :landed) == (is_due and not is_hand_underneath)
  claim (result == :resumed) == (old @is_holding and not is_hand_underneath)
  claim @is_holding == (result == :checked or (old @is_holding and is_hand_underneath))

  // A stroke comes due when its beat is up, and one that lands starts the next beat.
  claim old @is_due(step) == (not old @is_holding and old @elapsed_ms + step >= @beat)
  claim if result == :landed { @ms_to_fall() == @beat }

  // The pestle never comes down on a hand.
  claim if is_hand_underneath and not old @is_down() { not @is_down() }

  if @is_holding {
    @is_holding = is_hand_underneath
    return if is_hand_underneath { :underway } else { :resumed }
  }

  if @is_due(step) { return @bring_down(is_hand_underneath) }
  @elapsed_ms += step
  :underway
}

// Makes the stroke now, wherever she is in her beat, and even if she's holding it.
pub fn Pounder.bring_down(edit self, is_hand_underneath: Bool) -> Stroke {
  claim (result == :checked) == (is_hand_underneath and not old @is_holding)
  claim (result == :landed) == not is_hand_underneath
  claim result != :resumed
  claim @is_holding == is_hand_underneath
  claim if result == :landed { @ms_to_fall() == @beat }

  // The pestle never comes down on a hand.
  claim if is_hand_underneath { not @is_down() }

  if @is_holding and is_hand_underneath { return :underway }

  // A checked stroke starts again from the height that she held it at.
  @is_holding = is_hand_underneath
  @elapsed_ms = if is_hand_underneath { lift_ms } else { 0 }
  if is_hand_underneath { :checked } else { :landed }
}

pub fn Pounder.is_between_strokes(self) -> Bool { @elapsed_ms <= lift_ms }

// She changes her pace only between strokes, so a new beat never hurries one that's under way.
pub fn Pounder.take_up(edit self, beat: Beat) {
  proved require @is_between_strokes()

  @beat = beat
}
