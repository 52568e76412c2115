import test_tabs { BrowserTab, css, wait }

import ./bar_player { add_handful, begin_day, open_bar }
import ./player { bowl, drag, gauge, middle, open_page, outside, point, remark }
import ./rules/vector { Vector }

with test_tabs

test "a day opens with medium cassava, and its clocks wait for a wet hand" {
  set_time_limit(120s)
  tab = open_bar()
  wait(5s)
  expect ["order", "water", "time", "day", "takings"].map(name => gauge(tab, name))
    == ["Medium cassava", "0 drops, firm", "60 s", "180 s", "0 cedis"]
  expect tab.texts(css(".water dt")) == ["Water, wants 150–249"]
  expect gauge(tab, "next").words().list().size == 2 and gauge(tab, "next") != "Medium cassava"

  begin_day(tab)
  wait(300ms)
  point(tab, Vector { y: 103.0 })
  wait(200ms)
  drag(tab, Vector { y: 103.0 }, middle, 300ms)
  point(tab, outside)
  wait(200ms)
  expect gauge(tab, "water") == "17 drops, firm"
  for place in [bowl, middle, outside] {
    point(tab, place)
    wait(200ms)
  }

  wait(1s)
  expect ["water", "time", "day"].map(name => gauge(tab, name))
    == ["17 drops, firm", "58 s", "178 s"]
}

// Where a part of the water's gauge starts and ends, in drops.
fn span_of(tab: BrowserTab, part: Str) -> (F64, F64) {
  (bar, box) = (tab.bounding_box(css(".water .bar")), tab.bounding_box(css(".water {part}")))
  drops_a_pixel = 400.0 / bar.width
  (((box.x - bar.x) * drops_a_pixel).round(), ((box.x + box.width - bar.x) * drops_a_pixel).round())
}

test "the gauge and her remarks follow the water, a handful at a time" {
  set_time_limit(120s)
  tab = open_bar()
  for (drops, softness) in [(100, "firm"), (200, "medium"), (300, "soft"), (400, "soggy")] {
    add_handful(tab)
    expect gauge(tab, "water") == "{drops} drops, {softness}" and gauge(tab, "hand") == "Dry"
    expect span_of(tab, ".bar span") == (0.0, F64(drops))
      and span_of(tab, ".range") == (150.0, 250.0)
    expect (remark(tab) == "Your hand is dry. Dip it, or it will stick.") == (drops == 100)
    expect (remark(tab) == "Ei, too much water! It's too soft.") == (drops >= 300)
  }
}

test "a day's clocks stop in a pause, and going back keeps the dish that was chosen" {
  tab = open_page()
  tab.resize(650, 1081)
  tab.click("Yam")
  tab.click("Open the chop bar")
  begin_day(tab)
  wait(1500ms)
  tab.press("escape")
  wait(3s)
  expect gauge(tab, "day") == "179 s" and not tab.is_visible("Serve it as it is")
  tab.click("Back to the first screen")
  expect tab.is_checked("Yam")
  tab.click("Start turning")
  expect tab.texts(css(".gauges dd")) == ["0%", "60 s", "Dry", "32/min"]
}

test "the chop bar's button and all of its gauges are in view on a phone, either way up" {
  set_time_limit(120s)
  (short, long) = each((320, 568), (360, 640), (390, 844))
  (width, height) = each((short, long), (long, short))
  tab = open_page()
  tab.resize(width, height)
  button = tab.bounding_box("Open the chop bar")
  expect button.y + button.height <= F64(height)
  tab.click("Open the chop bar")
  for name in ["order", "next", "time", "day", "takings", "water"] {
    box = tab.bounding_box(css(".gauges .{name}"))
    expect box.y + box.height <= F64(height) and box.x + box.width <= F64(width)
    expect not tab.overflows_horizontally(css(".gauges .{name}"))
  }
}
