import math { tau }
import test_tabs { BrowserTab, css, wait }

import ./bar_player { begin_day, open_bar, serve_dough }
import ./picture/camera { Area, Camera }
import ./picture/serving { serving_frame }
import ./player { begin_meal, middle, open_page, outside, play_first_stroke, point, serve_now }
import ./rules/vector { Vector, polar }

with test_tabs

test "a meal that's left alone is served after a minute, with every lump" {
  tab = open_page()
  tab.set_frame_rate(10)
  set_time_limit(120s)
  begin_meal(tab)
  wait(60_500ms)
  expect player.remark(tab) == "The soup is ready. Let's see."
  tab.press("escape")
  wait(1500ms)
  expect tab.texts(css("h1")) == ["Mostly lumps"]
  expect tab.texts(css(".figures dd")) == ["0%", "10", "60.0 s", "32", "0", "0"]
  expect tab.name_of(css("#scene")) == "The fufu cut open, showing 10 lumps"
}

test "the figures count what was done, and the next meal starts afresh" {
  tab = open_page()
  play_first_stroke(tab)
  for _ in 0..2 {
    point(tab, middle)
    wait(2s)
    point(tab, outside)
    wait(200ms)
  }

  wait(4400ms)
  serve_now(tab)
  expect tab.texts(css(".dish-name")) == ["Cassava fufu with light soup"]
  expect tab.texts(css(".figures dd")) == ["1%", "10", "10.8 s", "3", "1", "2"]
  tab.click("Pound another")
  wait(2s)
  expect tab.texts(css(".gauges dd")) == ["0%", "60 s", "Dry", "32/min"]
}

// Where the cut is drawn: above a meal's results, or under a day's gauges.
const above_results = Area { width: 650.0, height: 455.4 }
const under_gauges = Area { top: 161.0, width: 650.0, height: 920.0 }

// Whether the cut face has a lump's color at `place`, which is measured from its middle.
fn is_lump_on_face(tab: BrowserTab, room: Area, place: Vector) -> Bool {
  pixel = Camera(serving_frame, room).to_window(place + Vector { x: -84.0, y: -34.0 })
  tab.color_at(css("#scene"), pixel.x, pixel.y).b < 120
}

// Finds the middle of each separate patch of a lump's color, on a grid over the cut face.
fn lumps_drawn(tab: BrowserTab, room: Area) -> List<Vector> {
  var found = List<Vector>()
  for row in -11..=11 {
    for column in -13..=13 {
      place = Vector { x: F64(column) * 12.0, y: F64(row) * 12.0 }
      if place.x.hypot(place.y / 0.88) > 160.0 { continue }
      if is_lump_on_face(tab, room, place) { found.push(place) }
    }
  }

  var middles = List<Vector>()
  while found.pop() is some(first) {
    var patch: List<Vector> = [first], total = Vector {}, count = 0.0
    while patch.pop() is some(place) {
      patch.append(found.filter(other => other.distance_to(place) < 18.0))
      found.retain(other => other.distance_to(place) >= 18.0)
      total += place
      count += 1.0
    }

    middles.push(total / count)
  }

  middles
}

// Measures the patch round `inside` along 12 rays, and gives the radius of a circle as large.
fn radius_drawn(tab: BrowserTab, inside: Vector) -> F64 {
  var squares = 0.0
  for ray in 0..12 {
    direction = polar(F64(ray) * tau / 12.0, 1.0)

    // A lump is drawn a little flattened.
    outward = Vector { x: direction.x, y: direction.y * 0.85 }
    var reach = 16.0
    for stride in [8.0, 4.0, 2.0, 1.0, 0.5] {
      is_inside = is_lump_on_face(tab, above_results, inside + outward * reach)
      reach += if is_inside { stride } else { -stride }
    }

    squares += reach * reach
  }

  (squares / 12.0).sqrt()
}

test "the cut face shows as many lumps as the figures say, each at its size" {
  set_time_limit(120s)
  tab = open_page()
  tab.click("Start turning")
  serve_now(tab)
  wait(2s)
  radii = lumps_drawn(tab, above_results).map(place => radius_drawn(tab, place)).sorted()
  expect radii.size == 10

  // A lump's outline is ragged, and its corners are rounded off, so it measures a little small.
  for i, size in [8, 9, 10, 10, 12, 13, 14, 16, 18, 20] {
    expect 0.85 < radii[i] / (4.0 + 0.9 * F64(size)) < 1.05
  }
}

test "a meal is served whole, and then cut open" {
  set_time_limit(120s)
  tab = open_page()
  tab.click("Start turning")
  serve_now(tab)
  wait(100ms)
  expect lumps_drawn(tab, above_results).is_empty()
  wait(1600ms)
  expect lumps_drawn(tab, above_results).size == 10
}

test "a day's plate is already cut open when its receipt comes" {
  set_time_limit(120s)
  tab = open_bar()
  begin_day(tab)
  serve_dough(tab)
  wait(50ms)
  expect lumps_drawn(tab, under_gauges).size == 10
}

test "a best is kept for its own dish, through a worse meal and a reload" {
  tab = open_page()
  play_first_stroke(tab)
  serve_now(tab)
  expect tab.texts(css(".aside")) == ["Your best yet!"]
  tab.click("Pound another")
  serve_now(tab)
  expect tab.texts(css(".aside")) == ["Your best is 1%."]
  tab.reload()
  expect tab.count(css(".best")) == 1
  expect tab.texts(css(".dish:first-of-type .best")) == ["1%"]
}

test "a best is kept though the tab is left as soon as the meal ends" {
  set_time_limit(240s)
  tab = open_page()
  play_first_stroke(tab)
  tab.set_frame_rate(10)
  wait(58_300ms)
  expect player.remark(tab) == "The soup is ready. Let's see."
  tab.hide()
  wait(1m)
  tab.reload()
  expect tab.texts(css(".best")) == ["1%"]
}

test "a meal doesn't undo the bests that another tab saved while it was being made" {
  tab = open_page()
  play_first_stroke(tab)
  theirs = `{"cassava": {"smoothness": 40, "ms": 60000}, "yam": {"smoothness": 100, "ms": 41000}}`
  tab.store(:local, "bests", "\{\"by_dish\": {theirs}}", is_heard: each(true, false))
  serve_now(tab)
  expect tab.texts(css(".aside")) == ["Your best is 40%."]
  tab.reload()
  expect tab.texts(css(".best")) == ["40%", "100% in 41.0 s"]
}

test "a best that can't be saved is reported, and still counts until the page is closed" {
  tab = open_page()
  tab.set_storage_full(true)
  play_first_stroke(tab)
  serve_now(tab)
  expect tab.has_text(css("body"), "couldn't be saved")
  tab.click("Dismiss")
  tab.click("Pound another")
  serve_now(tab)
  expect tab.texts(css(".aside")) == ["Your best is 1%."]
}

test "the demo's meals set no record" {
  set_time_limit(120s)
  tab = open_page()
  tab.set_frame_rate(10)
  wait(62s)
  expect tab.is_visible("Start turning") and tab.count(css(".best")) == 0
}

test "bests that can't be read are ignored" {
  tab = open_page()
  tab.store(:local, "bests", "\{\"by_dish\": 7")
  tab.reload()
  expect tab.is_visible("Start turning") and tab.count(css(".best")) == 0
}
