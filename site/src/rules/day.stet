// A day at the chop bar: one dough after another, each for an order, until the time is up.
import random

import ./hand { Guide }
import ./meal { Event, Meal }
import ./order { Order }
import ./recipe { Recipe }
import ./softness { Softness }
import ./vector { Vector }
import ./yard { is_on_plate }

pub const day_ms = 180_000
const cut_ms = 2000

// A dough that has been served. Its pay and its cut both come from this one meal.
pub data Plate { order: Order, meal: Meal }

pub fn Plate.pay(self) -> Int { @order.pay_for(@meal.smoothness(), @meal.softness()) }

pub fn Plate.reason(self) -> Text { @order.reason_for(@meal.smoothness(), @meal.softness()) }

// Once `meal` has been served, it's the last of the plates, and stays here while its cut is shown.
pub type Day {
  pub readonly orders: List<Order>,
  pub readonly meal: Meal,
  pub readonly plates: List<Plate> = [],
  // This is set once the last plate has been shown, or the player has closed early.
  pub readonly is_closed: Bool = false,
  seed: Int,
  // The time that the doughs before this one took, and how long this one's cut has been shown.
  earlier_ms: Int = 0,
  shown_ms: Int = 0,
}

pub fn Day.new(seed: Int) -> Day {
  orders = shuffled_orders(seed)
  Day { orders, meal: Meal(orders[0].recipe, seed, ordered: orders[0].softness), seed }
}

fn shuffled_orders(seed: Int) -> List<Order> {
  first = Order { recipe: :cassava, softness: :medium }
  var rest = List<Order>(), rng = random.new(seed)
  for recipe in Recipe.all {
    for softness in [Softness.firm, Softness.medium, Softness.soft] {
      order = Order { recipe, softness }
      if order != first { rest.push(order) }
    }
  }

  rng.shuffle(edit rest)
  [first] + rest
}

pub fn Day.ms_left(self) -> Int { day_ms - @earlier_ms - @meal.elapsed_ms }

pub fn Day.dough_ms_left(self) -> Int { min(@meal.ms_left(), @ms_left()) }

pub fn Day.takings(self) -> Int { @plates.sum(plate => plate.pay()) }

pub fn Day.is_between_doughs(self) -> Bool { @meal.stage == :served }

// A day is over as soon as its last plate is served, though that plate's cut has yet to be shown.
pub fn Day.is_over(self) -> Bool {
  @is_closed or @plates.size == @orders.size or @ms_left() == 0
}

fn Day.position(self) -> Int {
  @plates.size - if @is_between_doughs() { 1 } else { 0 }
}

pub fn Day.order(self) -> Order { @orders[@position()] }

pub fn Day.next_order(self) -> Order? {
  if @is_over() { none } else { @orders.get(@position() + 1) }
}

pub fn Day.press(edit self, place: Vector) {
  if is_on_plate(place) { @meal.call() }
}

// Each call plays just one dough or one cut, and drops any time that's left when that ends. So the
// page sees every plate as it's served, and every dough as it starts.
pub fn Day.advance(edit self, ms: Int, guide: Guide) -> List<Event> {
  if @is_closed { return [] }
  if @is_between_doughs() {
    @shown_ms += ms
    if @shown_ms >= cut_ms { @move_on() }
    return []
  }

  order = @order()
  events = @meal.advance(min(ms, @ms_left()), guide)
  if @ms_left() == 0 { @meal.serve() }
  if @meal.stage == :served { @plates.push(Plate { order, meal: @meal }) }
  events
}

fn Day.move_on(edit self) {
  order = @next_order() else {
    @is_closed = true
    return
  }

  @earlier_ms += @meal.elapsed_ms
  @shown_ms = 0
  @meal = @meal.followed_by(order, @seed + @plates.size)
}

pub fn Day.close(edit self) {
  if not @is_between_doughs() {
    order = @order()
    @meal.serve()
    @plates.push(Plate { order, meal: @meal })
  }

  @is_closed = true
}
