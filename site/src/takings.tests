// Days that earn something, played by going only by what's drawn.
import test_tabs { BrowserTab, css, wait }

import ./bar_player { close_now, make_first_dough, open_bar, press_plate, receipt, serve_dough }
import ./player { gauge, open_page }

with test_tabs

const old_bests = `{"by_dish":{"cassava":{"smoothness":40,"ms":60000}}}`

// Returns while the plate is shown.
fn sell_first_plate(tab: BrowserTab) {
  make_first_dough(tab)
  press_plate(tab)
  wait(1s)
  expect receipt(tab).first() == "Medium cassava: 8 cedis" and gauge(tab, "takings") == "8 cedis"
}

// The other tab's write is never heard, so the page has to look again.
fn set_best(tab: BrowserTab, takings: Int) {
  tab.store(:local, "best_day", "\{\"takings\":{takings}}", is_heard: false)
}

test "only more takings replace the best, and a dish's best is left as it was" {
  set_time_limit(240s)
  (best, record) = each((8, "Your best day took 8 cedis."), (7, "Your best day yet!"))
  tab = open_bar()
  tab.store(:local, "bests", old_bests)
  set_best(tab, best)
  sell_first_plate(tab)
  wait(2s)
  serve_dough(tab)
  close_now(tab)
  expect tab.texts(css("h1")) == ["Takings: 8 cedis"] and tab.texts(css(".record")) == [record]
  expect tab.texts(css(".sales td:last-child")) == ["8", "0"]
  expect tab.texts(css(".sales td:nth-child(3)")) == ["Medium", "Firm"]
  tab.reload()
  expect tab.texts(css(".best-day")) == ["Best: 8 cedis"] and tab.texts(css(".best")) == ["40%"]
  expect tab.stored(:local, "bests") == old_bests
}

test "going back to the first screen drops the takings" {
  set_time_limit(120s)
  tab = open_bar()
  sell_first_plate(tab)
  tab.click("Pause")
  tab.click("Back to the first screen")
  expect tab.is_visible("Open the chop bar") and tab.count(css(".best-day, .best")) == 0
}

test "the best is kept as the ninth plate is served, before its cut has gone" {
  set_time_limit(240s)
  tab = open_bar()
  sell_first_plate(tab)
  tab.set_frame_rate(10)
  for _ in 0..8 {
    expect tab.stored(:local, "best_day") is none
    wait(2s)
    press_plate(tab)
    wait(1100ms)
  }

  tab.press("escape")
  expect receipt(tab).size == 2 and not tab.is_visible("Taking a breath")
  tab.reload()
  expect tab.texts(css(".best-day")) == ["Best: 8 cedis"] and tab.count(css(".best")) == 0
}

test "a best day that can't be read is ignored" {
  tab = open_page()
  tab.store(:local, "best_day", each(`{"takings":-5}`, `{"takings":`))
  tab.reload()
  expect tab.count(css(".best-day")) == 0
  tab.click("Open the chop bar")
  close_now(tab)
  expect tab.count(css(".record")) == 0
}
