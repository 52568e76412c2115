// What's shown over the scene during a day at the chop bar, beside the meal's own gauges.
import ./gauges { Bar, Gauges }
import ./rules/day { Day, Plate }

// The water's bar is full at this many drops.
const drops_shown = 400

pub view Counter(day: Day) {
  live seconds_left = day.ms_left().ceil_div(1000)

  <div class="counter">
    <Gauges clock="Dough"/>
    <dl class="gauges orders">
      <div class="order"><dt>"Order"</dt><dd>{day.order().title()}</dd></div>
      <div class="next"><dt>"Next"</dt><dd>{day.next_order()?.title() else "None"}</dd></div>
      <Water day={day}/>
      <div class="day" class.low={@seconds_left <= 10}>
        <dt>"Day"</dt><dd>"{@seconds_left} s"</dd>
      </div>
      <div class="takings"><dt>"Takings"</dt><dd>{day.takings()}<small>" cedis"</small></dd></div>
    </dl>
  </div>
}

view Water(day: Day) {
  live wanted = day.order().softness

  <div
    class="water"
    class.low={day.meal.is_too_soft()}
    class.right={day.meal.softness() == @wanted}
  >
    <dt>"Water, wants {@wanted.least_drops}–{@wanted.most_drops()}"</dt>
    <dd>
      "{day.meal.drops().with_noun("drop", "drops")}, {day.meal.softness().name}"
      <Bar percent={min(day.meal.drops() * 100 / drops_shown, 100)}/>
      <span
        class="range"
        style.margin-left="{share_of_bar(@wanted.least_drops)}%"
        style.width="{share_of_bar(@wanted.most_drops() + 1 - @wanted.least_drops)}%"
      ></span>
    </dd>
  </div>
}

fn share_of_bar(drops: Int) -> F64 { F64(drops) * 100.0 / F64(drops_shown) }

pub view Receipt(plate: Plate) {
  <p class="receipt" role="status">
    <b>"{plate.order.title()}: {plate.pay()} cedis"</b>
    <span>{plate.reason()}</span>
  </p>
}
