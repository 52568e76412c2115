// Where the cut face is drawn, and that the page leaves it clear.
import test_tabs { BoundingBox, BrowserTab, css, wait }

import ./bar_player { add_handful, make_first_dough, open_bar, serve_dough }
import ./player { begin_meal, fold_from, open_page, outside, point, serve_now }

with test_tabs

// The box round the cut face, which is 392 by 345 in the picture's own units.
fn face_of(tab: BrowserTab) -> BoundingBox {
  whole = tab.bounding_box(css("#scene"))
  window_size = Viewport { width: whole.width, height: whole.height, pixel_ratio: 1.0 }
  has_panel = tab.count(css(".panel")) == 1
  left_over = room_in(window_size, has_panel, gauges_height + orders_height)
  camera = Camera(serving_frame, if has_panel { left_over } else { beside_gauges(left_over) })

  // The face really is there if it's dough, and not soup, just inside each side.
  for (x, y) in [(-274.0, -34.0), (106.0, -34.0), (-84.0, -200.0), (-84.0, 132.0)] {
    pixel = camera.to_window(Vector { x, y })
    expect tab.color_at(css("#scene"), pixel.x, pixel.y).b > 100
  }

  corner = camera.to_window(Vector { x: -280.0, y: -206.5 })
  BoundingBox {
    x: corner.x,
    y: corner.y,
    width: 392.0 * camera.scale,
    height: 345.0 * camera.scale,
  }
}

// A box that's scrolled to can be a fraction of a pixel out.
fn is_inside(inner: BoundingBox, outer: BoundingBox) -> Bool {
  outer.x - 1.0 < inner.x
    and outer.y - 1.0 < inner.y
    and inner.x + inner.width < outer.x + outer.width + 1.0
    and inner.y + inner.height < outer.y + outer.height + 1.0
}

fn expect_a_clear_face(tab: BrowserTab) {
  face = face_of(tab)
  expect is_inside(face, tab.bounding_box(css("#scene")))
  covers = tab.bounding_boxes(css("main > :not(canvas, dialog)"))
  expect covers.filter(box => box.overlaps(face)) == []
}

pub fn expect_the_cut_and_verdict_in_view(tab: BrowserTab) {
  expect_a_clear_face(tab)
  (panel, verdict) = (tab.bounding_box(css(".panel")), tab.bounding_box(css("h1")))
  expect is_inside(panel, tab.bounding_box(css("#scene"))) and is_inside(verdict, panel)
  for button in tab.bounding_boxes(css(".choices button")) {
    expect is_inside(button, panel) and not button.overlaps(verdict)
  }
}

// These results are among the longest, with a best and a run of clean exits to tell of.
fn serve_cocoyam_in(width: Int, height: Int) -> BrowserTab {
  tab = open_page()
  tab.click("Cocoyam")
  begin_meal(tab)
  for beat in [1900ms, 1700ms, 1500ms] {
    wait(200ms)
    fold_from(tab, Vector { y: 100.0 })
    point(tab, outside)
    wait(beat - 700ms)
  }

  tab.resize(width, height)
  serve_now(tab)
  wait(2s)
  expect tab.texts(css(".aside")) == ["Your best yet! You made 3 clean exits without a check."]
  tab
}

test "in a short upright window, the results leave all 18 lumps in view" {
  set_time_limit(120s)
  (button, next_screen) = each(("Pound another", "Pause"), ("Change dish", "Start turning"))
  tab = serve_cocoyam_in(320, 454)
  expect tab.name_of(css("#scene")) == "The fufu cut open, showing 18 lumps"
  expect_the_cut_and_verdict_in_view(tab)
  tab.scroll_by(css(".details"), 0.0, 200.0)
  expect is_inside(tab.bounding_box(css(".aside")), tab.bounding_box(css(".details")))
  tab.tap(button)
  expect tab.is_visible(next_screen)
}

// The smallest windows either way up, those where the layout changes, and some common ones.
const windows: List<(Int, Int)> = [
  (320, 454), (320, 568), (375, 553), (390, 700), (454, 454), (599, 639), (640, 640), (768, 1024),
  (568, 300), (568, 320), (568, 378), (568, 379), (568, 567), (600, 400), (700, 300), (844, 390),
  (960, 640), (1280, 300), (1280, 720),
]

fn in_each_window(tab: BrowserTab, check: fn()) {
  for (width, height) in windows {
    tab.resize(width, height)
    wait(100ms)
    check()
  }
}

test "in any window, a meal's results leave the cut clear, and show the verdict and both buttons" {
  set_time_limit(240s)
  tab = serve_cocoyam_in(568, 300)
  in_each_window(tab, () => expect_the_cut_and_verdict_in_view(tab))

  // They also open that way, though a button takes the focus.
  tab.set_frame_rate(10)
  in_each_window(tab, () => {
    tab.click("Pound another")
    serve_now(tab)
    wait(1700ms)
    expect_the_cut_and_verdict_in_view(tab)
  })
}

test "in any window, a day's cut is clear of its receipt, its gauges and the last screen" {
  set_time_limit(360s)
  tab = open_bar()
  make_first_dough(tab)

  // The wrong softness makes for the longest receipt.
  for _ in 0..2 { add_handful(tab) }
  serve_dough(tab)
  expect tab.has_text(css(".receipt"), "halved")
  tab.click("Pause")
  in_each_window(tab, () => expect_a_clear_face(tab))
  tab.click("Close for the day")
  in_each_window(tab, () => expect_the_cut_and_verdict_in_view(tab))
}
