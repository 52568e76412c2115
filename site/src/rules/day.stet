// A day at the chop bar: one dough after another, each for an order, until the time is up.
import random

import ./hand { Guide }
import ./laws { is_for, starts_afresh }
import ./meal { Event, Meal }
import ./order { Order, cedis_earned }
import ./recipe { Recipe }
import ./replay { is_explained }
import ./softness { Softness, softness_of }
import ./vector { Vector }
import ./yard { is_on_plate }

pub const day_ms = 180_000
const cut_ms = 2000

// A dough that has been served. Its pay and its cut both come from this one meal.
pub data Plate { order: Order, meal: Meal }

pub fn Plate.pay(self) -> Int {
  spec earned = cedis_earned(@order.recipe, @meal.smoothness())
  claim result == if softness_of(@meal.water) == @order.softness { earned } else { earned / 2 }

  // The full price is never paid for a dough with a lump in it.
  claim 0 <= result <= @order.recipe.price
  claim if result == @order.recipe.price {
    every lump in @meal.dough.lumps { lump.size == 0 }
  }

  @order.pay_for(@meal.smoothness(), @meal.softness())
}

pub fn Plate.reason(self) -> Text { @order.reason_for(@meal.smoothness(), @meal.softness()) }

// Once `meal` has been served, it's the last of the plates, and stays here while its cut is shown.
pub type Day {
  pub readonly orders: List<Order>,
  pub readonly meal: Meal,
  pub readonly plates: List<Plate> = [],
  // This is set once the last plate has been shown, or the player has closed early.
  pub readonly is_closed: Bool = false,
  seed: Int,
  // The time that the doughs before this one took, and how long this one's cut has been shown.
  earlier_ms: Int = 0,
  shown_ms: Int = 0,
}
  claim @orders.size == 9 and every order in @orders { order.softness != :soggy }
  // The orders are made in turn, and each has one plate at most.
  claim 0 <= @position() < 9 and is_for(@meal, @orders[@position()])
  claim every i, plate in @plates {
    plate.order == @orders[i] and is_for(plate.meal, plate.order)
  }
  claim if @is_between_doughs() { identical(@plates[@plates.size - 1].meal, @meal) }
  // A plate that has been served never changes, and nor do the orders.
  claim every method {
    @orders == old @orders
      and @plates.size >= old @plates.size
      and every i, plate in old @plates { identical(@plates[i], plate) }
  }
  // A dough has its minute, or what's left of the day.
  claim @meal.allowed_ms == min(60_000, 180_000 - @earlier_ms)
  // No day outlasts its three minutes, or ends with a dough left in the mortar.
  claim 0 <= @ms_left() <= 180_000 and @earlier_ms >= 0
  claim if @is_over() { @is_between_doughs() }
  claim if not @is_between_doughs() { @shown_ms == 0 }

pub fn Day.new(seed: Int) -> Day {
  claim result.orders[0] == Order { recipe: :cassava, softness: :medium }
  claim every order: Order { result.orders.has(order) == (order.softness != :soggy) }
  claim result.ms_left() == 180_000 and result.plates.is_empty()
  claim result.meal.stage == :waiting and result.meal.water == 0 and not result.meal.is_called

  orders = shuffled_orders(seed)
  Day { orders, meal: Meal(orders[0].recipe, seed, ordered: orders[0].softness), seed }
}

fn shuffled_orders(seed: Int) -> List<Order> {
  first = Order { recipe: :cassava, softness: :medium }
  var rest = List<Order>(), rng = random.new(seed)
  for recipe in Recipe.all {
    for softness in [Softness.firm, Softness.medium, Softness.soft] {
      order = Order { recipe, softness }
      if order != first { rest.push(order) }
    }
  }

  rng.shuffle(edit rest)
  [first] + rest
}

pub fn Day.ms_left(self) -> Int { day_ms - @earlier_ms - @meal.elapsed_ms }

pub fn Day.takings(self) -> Int {
  claim result == @plates.sum(plate => plate.pay()) and result >= 0

  @plates.sum(plate => plate.pay())
}

pub fn Day.is_between_doughs(self) -> Bool { @meal.stage == :served }

// A day is over as soon as its last plate is served, though that plate's cut has yet to be shown.
pub fn Day.is_over(self) -> Bool {
  @is_closed or @plates.size == @orders.size or @ms_left() == 0
}

fn Day.position(self) -> Int {
  @plates.size - if @is_between_doughs() { 1 } else { 0 }
}

pub fn Day.order(self) -> Order { @orders[@position()] }

pub fn Day.next_order(self) -> Order? {
  if @is_over() { none } else { @orders.get(@position() + 1) }
}

pub fn Day.press(edit self, place: Vector) {
  spec calls = is_on_plate(place) and old @meal.stage == :pounding
  claim identical(self, Day { ..old self, meal: @meal })
  claim identical(@meal, if calls { old @meal.as_called() } else { old @meal })

  if is_on_plate(place) { @meal.call() }
}

// Each call plays just one dough or one cut, and drops any time that's left when that ends. So the
// page sees every plate as it's served, and every dough as it starts.
pub fn Day.advance(edit self, ms: Int, guide: Guide) -> List<Event> {
  claim if old @is_closed { identical(self, old self) }

  // A dough in the mortar is played by the meal's rules, while both clocks run. Nothing else
  // serves it, and it gets its plate as it's served.
  claim before Meal.advance(_, _, given) { identical(given, guide) }
  claim if not old @is_between_doughs() {
    is_explained(old @meal, @meal, result)
      and @meal.water >= old @meal.water
      and @meal.is_called == old @meal.is_called
      and @ms_left() == old @ms_left() - (@meal.elapsed_ms - old @meal.elapsed_ms)
      and @plates.size == old @plates.size + (if @is_between_doughs() { 1 } else { 0 })
      and @shown_ms == 0
      and not @is_closed
  }

  claim if old @meal.stage == :pounding and not @is_between_doughs() {
    @ms_left() == old @ms_left() - max(ms, 0)
  }

  claim Meal.serve never called

  // Nothing moves while a plate is shown. After two seconds the next dough starts, or the day
  // closes.
  spec is_showing = old @is_between_doughs() and not old @is_closed
  claim if is_showing {
    identical(@plates, old @plates) and @ms_left() == old @ms_left()
  }

  claim if is_showing and old @shown_ms + ms < 2000 {
    identical(self, Day { ..old self, shown_ms: old @shown_ms + ms })
  }

  claim if is_showing and old @shown_ms + ms >= 2000 {
    if old @plates.size == 9 or old @ms_left() == 0 {
      @is_closed and identical(@meal, old @meal)
    } else {
      not @is_closed and starts_afresh(old @meal, @meal)
    }
  }

  if @is_closed { return [] }
  if @is_between_doughs() {
    @shown_ms += ms
    if @shown_ms >= cut_ms { @move_on() }
    return []
  }

  order = @order()
  events = @meal.advance(ms, guide)
  if @meal.stage == :served { @plates.push(Plate { order, meal: @meal }) }
  events
}

fn Day.move_on(edit self) {
  proved require @is_between_doughs()

  order = @next_order() else {
    @is_closed = true
    return
  }

  @earlier_ms += @meal.elapsed_ms
  @shown_ms = 0
  @meal = @meal.followed_by(order, @seed + @plates.size, day_ms - @earlier_ms)
}

pub fn Day.close(edit self) {
  claim @is_closed and identical(@meal, old @meal.as_served())
  claim @plates.size == old @plates.size + if old @is_between_doughs() { 0 } else { 1 }

  if not @is_between_doughs() {
    order = @order()
    @meal.serve()
    @plates.push(Plate { order, meal: @meal })
  }

  @is_closed = true
}
