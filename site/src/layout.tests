// That style.css agrees with layout.stet, and that the page leaves the cut face clear.
import test_tabs { BrowserTab, css, wait }

import ./bar_player { add_handful, close_now, make_first_dough, open_bar, serve_dough }
import ./cut_face { expect_a_clear_face, expect_the_cut_and_verdict_in_view, is_inside, window_of }
import ./player { begin_meal, fold_from, open_page, outside, point, serve_now }
import ./rules/vector { Vector }

with test_tabs

// These results are among the longest, with a best and a run of clean exits to tell of.
fn serve_cocoyam_in(width: Int, height: Int) -> BrowserTab {
  tab = open_page()
  tab.click("Cocoyam")
  begin_meal(tab)
  for beat in [1900ms, 1700ms, 1500ms] {
    wait(200ms)
    fold_from(tab, Vector { y: 100.0 })
    point(tab, outside)
    wait(beat - 700ms)
  }

  tab.resize(width, height)
  serve_now(tab)
  wait(2s)
  expect tab.texts(css(".aside")) == ["Your best yet! You made 3 clean exits without a check."]
  tab
}

test "in a short upright window, the results leave all 18 lumps in view" {
  set_time_limit(120s)
  (button, next_screen) = each(("Pound another", "Pause"), ("Change dish", "Start turning"))
  tab = serve_cocoyam_in(320, 454)
  expect tab.name_of(css("#scene")) == "The fufu cut open, showing 18 lumps"
  expect_the_cut_and_verdict_in_view(tab)
  tab.scroll_by(css(".details"), 0.0, 200.0)
  expect is_inside(tab.bounding_box(css(".aside")), tab.bounding_box(css(".details")))
  tab.tap(button)
  expect tab.is_visible(next_screen)
}

// The smallest windows either way up, those where the layout changes, and some common ones.
const windows: List<(Int, Int)> = [
  (320, 454), (320, 568), (375, 553), (390, 700), (454, 454), (599, 639), (640, 640), (768, 1024),
  (568, 300), (568, 320), (568, 378), (568, 379), (568, 567), (600, 400), (700, 300), (844, 390),
  (960, 640), (1280, 300), (1280, 720),
]

fn in_each_window(tab: BrowserTab, check: fn()) {
  for (width, height) in windows {
    tab.resize(width, height)
    wait(100ms)
    check()
  }
}

test "in any window, a panel reaches just to the picture's room" {
  set_time_limit(120s)
  tab = open_bar()
  close_now(tab)
  in_each_window(tab, () => {
    (room, panel) = (room_beside_panel(window_of(tab)), tab.bounding_box(css(".panel")))
    if room.left > 0.0 {
      expect (panel.x + panel.width).is_near(room.left, 0.1)
    } else {
      // In the smallest windows it needs more than its share, and hides some of the soup.
      expect panel.x == 0.0 and panel.y < room.height + 0.1
      expect room.height < 300.0 or panel.y.is_near(room.height, 0.1)
    }
  })
}

test "in any window, the gauges reach just to the picture's room" {
  set_time_limit(120s)
  is_at_bar = each(false, true)
  tab = open_page()
  tab.click(if is_at_bar { "Open the chop bar" } else { "Start turning" })
  in_each_window(tab, () => {
    gauges = tab.bounding_box(css(if is_at_bar { ".counter" } else { ".gauges" }))
    top = room_for_yard(window_of(tab), is_at_bar).top
    if top > 0.0 {
      expect gauges.y == 0.0 and gauges.height == top
    } else {
      // They're a little slimmer than their room, or further left, in some windows.
      expect -0.1 < room_for_plate(window_of(tab)).left - (gauges.x + gauges.width) < 10.1
    }
  })
}

test "in any window, a meal's results leave the cut clear, and show the verdict and both buttons" {
  set_time_limit(240s)
  tab = serve_cocoyam_in(568, 300)
  in_each_window(tab, () => expect_the_cut_and_verdict_in_view(tab))

  // They also open that way, though a button takes the focus.
  tab.set_frame_rate(10)
  in_each_window(tab, () => {
    tab.click("Pound another")
    serve_now(tab)
    wait(1700ms)
    expect_the_cut_and_verdict_in_view(tab)
  })
}

test "in any window, a day's cut is clear of its receipt, its gauges and the last screen" {
  set_time_limit(360s)
  tab = open_bar()
  make_first_dough(tab)

  // The wrong softness makes for the longest receipt.
  for _ in 0..2 { add_handful(tab) }
  serve_dough(tab)
  expect tab.has_text(css(".receipt"), "halved")
  tab.click("Pause")
  in_each_window(tab, () => expect_a_clear_face(tab))
  tab.click("Close for the day")
  in_each_window(tab, () => expect_the_cut_and_verdict_in_view(tab))
}
