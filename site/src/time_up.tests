// What the page shows of the last stroke, and of a dough that's served without one.
import test_tabs { BrowserTab, TestColor, becomes_true, css, wait }

import ./bar_player { begin_day, close_now, open_bar, receipt }
import ./player {
  begin_meal, bowl, find_lump, flick, gauge, has_lump_within, is_pestle_raised, open_page, point,
  remark, serve_now,
}
import ./rules/vector { Vector }

with test_tabs

// The light burns down toward the back of the rim, and this is just clear of the pestle.
const back_of_rim = Vector { x: 70.0, y: -203.0 }
const amber = TestColor { r: 255, g: 162, b: 31, a: 255 }

fn figures(tab: BrowserTab) -> List<Text> { tab.texts(css(".figures dd")) }

// Flicks just one lump into the ring, by the side that's away from its neighbor. That takes 100 ms.
fn flick_one_lump_in(tab: BrowserTab) {
  lump = find_lump(tab)
  grip = lump.turned(-0.15)
  flick(tab, grip, grip - lump.with_length(92.0))
}

// Returns 300 ms after the 31st stroke, if she has just begun.
fn wait_for_last_beat(tab: BrowserTab) {
  tab.set_frame_rate(10)
  wait(59_100ms)
  tab.set_frame_rate(20)
  wait(100ms)
}

test "the last fold is struck and sets a best, and the pestle stays down until the cut" {
  set_time_limit(120s)
  tab = open_page()
  begin_meal(tab)
  wait_for_last_beat(tab)
  flick_one_lump_in(tab)
  point(tab, bowl)
  wait(500ms)
  expect is_pestle_raised(tab) and gauge(tab, "smooth") == "0%"
  for pause in [300ms, 1s] {
    wait(pause)
    expect not is_pestle_raised(tab) and gauge(tab, "smooth") == "1%"
  }

  wait(500ms)
  expect figures(tab) == ["1%", "10", "60.0 s", "32", "1", "0"]
  expect tab.texts(css(".aside")) == ["Your best yet!"]
  tab.reload()
  expect tab.texts(css(".best")) == ["1%"]
}

test "the rim's light warns of the last stroke, and a hand that stays is checked and not struck" {
  set_time_limit(120s)
  tab = open_page()
  begin_meal(tab)
  wait_for_last_beat(tab)
  flick_one_lump_in(tab)
  wait(400ms)
  expect player.color(tab, back_of_rim) == amber
  wait(2s)
  expect figures(tab) == ["0%", "10", "60.0 s", "31", "0", "1"]
}

test "the clock is red for its last ten seconds, and the results come a moment after it stops" {
  set_time_limit(120s)
  tab = open_page()
  tab.set_frame_rate(10)
  begin_meal(tab)
  wait(49_900ms)
  expect gauge(tab, "time") == "11 s" and tab.count(css(".time.low")) == 0
  wait(100ms)
  expect gauge(tab, "time") == "10 s" and tab.count(css(".time.low")) == 1

  wait(9800ms)
  tab.set_frame_rate(20)
  expect becomes_true(1s, () => remark(tab) == "The soup is ready. Let's see.")
  wait(1200ms)
  tab.click("Pause")
  expect figures(tab).is_empty() and not tab.is_visible("Taking a breath")
  wait(300ms)
  expect figures(tab) == ["0%", "10", "60.0 s", "32", "0", "0"]
}

test "a plate is of the dough as its last stroke left it" {
  set_time_limit(120s)
  tab = open_bar()
  begin_day(tab)
  wait_for_last_beat(tab)
  flick_one_lump_in(tab)
  point(tab, bowl)
  wait(800ms)
  expect receipt(tab) == ["Medium cassava: 0 cedis", "1% smooth is too lumpy to sell."]
  wait(2s)
  expect ["time", "day", "beat"].map(name => gauge(tab, name)) == ["60 s", "120 s", "35/min"]
}

test "serving or closing from the pause menu leaves a lump in the ring unstruck" {
  is_at_bar = each(false, true)
  tab = if is_at_bar { open_bar() } else { open_page() }
  if is_at_bar { begin_day(tab) } else { begin_meal(tab) }
  wait(2200ms)
  expect not has_lump_within(tab, 50.0)
  flick_one_lump_in(tab)
  point(tab, bowl)
  wait(600ms)
  expect has_lump_within(tab, 50.0)
  if is_at_bar {
    close_now(tab)
    expect tab.texts(css(".sales td:nth-child(2)")) == ["0%"]
  } else {
    serve_now(tab)
    expect figures(tab) == ["0%", "10", "2.9 s", "1", "0", "0"]
  }
}
