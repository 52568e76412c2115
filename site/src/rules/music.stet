// What's heard, and when. Players join in as the rhythm grows, and a check silences them all.
import ./meal { Event, Meal }

// The number of a xylophone's bar is its place in a scale of five notes.
pub type Sound =
  | thud
  | crunch
  | splash
  | squelch
  | snap
  | gasp
  | shaker
  | bell
  | drum
  | xylophone(bar: Int)

const pulses_a_stroke = 6

// The bell plays the standard West African timeline of twelve pulses, which spans two strokes.
const timeline = "x.x.xx.x.x.x"
const melody = "5.42.30.23.4"

pub fn sounds_of(event: Event) -> List<Sound> {
  match event {
    :landed(_, struck) => if struck.is_empty() { [:thud] } else { [:thud, :crunch] }
    :dipped => [:splash]
    :gripped => [:squelch]
    :pulled_free => [:snap]
    :checked => [:gasp]
    :began | :flowed(_) | :let_go | :resumed => []
  }
}

// Which pulse of the timeline the meal is on, or none while she isn't keeping time.
pub fn pulse_of(meal: Meal) -> Int? {
  if meal.stage != :pounding or meal.pounder.is_holding { return none }
  in_stroke = meal.pounder.elapsed_ms * pulses_a_stroke / meal.pounder.beat
  meal.tally.strokes % 2 * pulses_a_stroke + in_stroke
}

pub fn accompaniment(pulse: Int, rhythm: Int) -> List<Sound> {
  var sounds = List<Sound>()
  if rhythm >= 1 { sounds.push(:shaker) }
  if rhythm >= 2 and timeline[pulse] == 'x' { sounds.push(:bell) }
  if rhythm >= 3 and pulse % pulses_a_stroke is 3 | 4 { sounds.push(:drum) }
  if rhythm >= 4 and melody[pulse].to_digit(10) is some(bar) { sounds.push(:xylophone(bar)) }
  sounds
}
