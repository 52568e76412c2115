// Days that earn something, played by going only by what's drawn.
import test_tabs { BrowserTab, css, wait }

import ./bar_player {
  begin_day, close_now, open_bar, point, press_plate, receipt, serve_dough, shift,
}
import ./player { bowl, find_lump, gauge, middle, outside }

with test_tabs

const old_bests = `{"by_dish":{"cassava":{"smoothness":40,"ms":60000}}}`

fn number_on(tab: BrowserTab, name: Str) -> Int {
  gauge(tab, name).replace("%", " ").cut(' ').0.to_int()
    else panic("the gauge should start with a number")
}

// Flicks in a lump each stroke until the cassava is 60% smooth, with water only while it's firm.
pub fn make_first_dough(tab: BrowserTab) {
  begin_day(tab)
  wait(250ms)
  var beat = 1900ms
  while number_on(tab, "smooth") < 60 {
    point(tab, find_lump(tab, shift: shift))
    tab.pointer_down()
    point(tab, middle)
    wait(100ms)
    tab.pointer_up()
    point(tab, if number_on(tab, "softness") < 130 { bowl } else { outside })
    wait(beat - 100ms)
    beat = max(beat - 200ms, 1100ms)
  }
}

// Returns while the plate is shown.
fn sell_first_plate(tab: BrowserTab) {
  make_first_dough(tab)
  press_plate(tab)
  wait(1s)
  expect receipt(tab).first() == "Medium cassava: 8 cedis" and gauge(tab, "takings") == "8 cedis"
}

// The other tab's write is never heard, so the page has to look again.
fn set_best(tab: BrowserTab, takings: Int) {
  tab.store(:local, "best_day", "\{\"takings\":{takings}}", is_heard: false)
}

test "only more takings replace the best, and a dish's best is left as it was" {
  set_time_limit(240s)
  (best, record) = each((8, "Your best day took 8 cedis."), (7, "Your best day yet!"))
  tab = open_bar()
  tab.store(:local, "bests", old_bests)
  set_best(tab, best)
  sell_first_plate(tab)
  wait(2s)
  serve_dough(tab)
  close_now(tab)
  expect tab.texts(css("h1")) == ["Takings: 8 cedis"] and tab.texts(css(".record")) == [record]
  expect tab.texts(css(".sales td:last-child")) == ["8", "0"]
  expect tab.texts(css(".sales td:nth-child(3)")) == ["Medium", "Firm"]
  tab.reload()
  expect tab.texts(css(".best-day")) == ["Best: 8 cedis"] and tab.texts(css(".best")) == ["40%"]
  expect tab.stored(:local, "bests") == old_bests
}

test "going back to the first screen drops the takings" {
  set_time_limit(120s)
  tab = open_bar()
  sell_first_plate(tab)
  tab.click("Pause")
  tab.click("Back to the first screen")
  expect tab.is_visible("Open the chop bar") and tab.count(css(".best-day, .best")) == 0
}

test "the best is kept as the ninth plate is served, before its cut has gone" {
  set_time_limit(240s)
  tab = open_bar()
  sell_first_plate(tab)
  tab.set_frame_rate(10)
  for _ in 0..8 {
    expect tab.stored(:local, "best_day") is none
    wait(2s)
    press_plate(tab)
    wait(1100ms)
  }

  tab.press("escape")
  expect receipt(tab).size == 2 and not tab.is_visible("Taking a breath")
  tab.reload()
  expect tab.texts(css(".best-day")) == ["Best: 8 cedis"] and tab.count(css(".best")) == 0
}

test "a best day that can't be read is ignored" {
  tab = player.open_page()
  tab.store(:local, "best_day", each(`{"takings":-5}`, `{"takings":`))
  tab.reload()
  expect tab.count(css(".best-day")) == 0
  tab.click("Open the chop bar")
  close_now(tab)
  expect tab.count(css(".record")) == 0
}
