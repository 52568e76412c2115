// What's shown over the scene during a meal.
import ./rules/hand { full }
import ./rules/meal { meal_ms }
import ./rules/pace { exits_remembered }
import ./rules/remarks { remark_on }
import ./rules/vector { Vector }
import ./session
import ./stage

pub view Gauges(clock: Str) {
  live seconds_left = session.meal.ms_left().ceil_div(1000)
  live wetness = session.meal.hand.wetness * 100 / full

  <dl class="gauges">
    <div class="smooth">
      <dt>"Smooth"</dt>
      <dd>"{session.meal.smoothness()}%"<Bar percent={session.meal.smoothness()}/></dd>
    </div>
    <div class="time" class.low={@seconds_left <= 10}>
      <dt>{clock}</dt>
      <dd>"{@seconds_left} s"<Bar percent={@seconds_left * 100_000 / meal_ms}/></dd>
    </div>
    <div class="hand" class.low={session.meal.hand.is_dry()}>
      <dt>"Hand"</dt>
      <dd>
        if session.meal.hand.is_dry() { "Dry" } else { "Wet" } <Bar percent={@wetness}/>
      </dd>
    </div>
    <div class="beat">
      <dt>"Beat"</dt>
      <dd>"{session.meal.pace.strokes_a_minute()}"<small>"/min"</small><RecentExits/></dd>
    </div>
  </dl>
}

pub view Bar(percent: Int) {
  <span class="bar" aria-hidden="true"><span style.width="{percent}%"></span></span>
}

// These are just the exits that she sets her pace from.
view RecentExits() {
  <span class="exits">
    for i in 0..exits_remembered {
      if session.meal.pace.recent.get(i) is some(exit) {
        <span class="exit-{exit.name}" role="img" aria-label="{exit.name} exit"></span>
      } else {
        <span></span>
      }
    }
  </span>
}

pub view Speech() {
  live corner = stage.view_from.to_window(Vector { x: 62.0, y: -440.0 })

  <p
    class="speech"
    class.alarmed={session.meal.pounder.is_holding}
    role="status"
    style.left="{@corner.x}px"
    style.top="{@corner.y}px"
  >
    {remark_on(session.meal)}
  </p>
}
