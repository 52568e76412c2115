import test_tabs { BrowserTab, TestColor, css, wait }

import ./player {
  begin_meal, bowl, color, is_hand_at, is_hand_in_bowl, is_pestle_raised, middle, open_page, point,
  skin,
}
import ./rules/vector { Vector, polar }
import ./rules/yard { resting_place }

with test_tabs

test "the hand follows the pointer, and the pestle lifts once it's wet" {
  tab = open_page()
  tab.click("Start turning")
  wait(1s)
  expect not is_hand_in_bowl(tab) and not is_pestle_raised(tab)
  point(tab, bowl)
  wait(1s)
  expect is_hand_in_bowl(tab) and is_pestle_raised(tab)
}

test "Escape pauses the stroke, and Escape again goes on with it" {
  tab = open_page()
  begin_meal(tab)
  wait(1850ms)
  point(tab, middle)
  tab.press("escape")
  expect tab.is_visible("Taking a breath")
  wait(1s)
  expect not is_pestle_raised(tab)
  tab.press("escape")
  expect not tab.is_visible("Taking a breath")
  wait(1s)
  expect is_pestle_raised(tab)
}

test "Escape that's held down pauses or resumes just once" {
  repeats = each(1, 2)
  tab = open_page()
  tab.click("Start turning")
  for is_paused in [true, false] {
    tab.key_down("escape")
    for _ in 0..repeats { tab.key_repeat("escape") }
    tab.key_up("escape")
    expect tab.is_visible("Taking a breath") == is_paused
  }
}

test "leaving the tab pauses a meal, but not the first screen" {
  tab = open_page()
  tab.hide()
  tab.show()
  expect not tab.is_visible("Taking a breath")
  begin_meal(tab)
  tab.hide()
  tab.show()
  expect tab.is_visible("Taking a breath")
}

test "the dish that's chosen is the one in the mortar, and is still chosen afterward" {
  tab = open_page()
  tab.click("Cocoyam")
  tab.click("Start turning")
  wait(100ms)
  dough = color(tab, Vector { x: -166.0 })
  expect dough.b > dough.g
  tab.click("Pause")
  tab.click("Change dish")
  expect tab.is_checked("Cocoyam")
}

test "the sound can be turned off, and stays off" {
  tab = open_page()
  expect tab.attribute("Sound", "aria-pressed") == "true"
  tab.click("Sound")
  tab.reload()
  expect tab.attribute("Sound", "aria-pressed") == "false"
}

test "a button that's let go during a pause doesn't keep hold of the dough" {
  tab = open_page()
  begin_meal(tab)
  wait(400ms)
  lump = player.find_lump(tab)
  point(tab, lump)
  tab.pointer_down()
  wait(300ms)
  tab.press("escape")
  tab.pointer_up()
  tab.click("Keep turning")
  point(tab, middle)
  wait(300ms)
  point(tab, bowl)
  wait(400ms)
  expect player.is_lump_at(tab, lump) and not player.is_lump_at(tab, middle)
}

test "the pointer still finds the bowl after the window has changed shape" {
  tab = open_page()
  tab.click("Start turning")
  tab.resize(1000, 460)
  wait(100ms)
  tab.point_at(css("#scene"), 604.0, 395.0)
  wait(500ms)
  expect player.gauge(tab, "hand") == "Wet"
}

test "the hand is drawn at the pointer in a window with more dots than a canvas has" {
  set_time_limit(120s)
  (width, height, x, y) = each((5000, 460, 2604.0, 395.0), (325, 5070, 267.0, 2735.0))
  tab = open_page()
  tab.click("Start turning")
  tab.resize(width, height, pixel_ratio: 2.0)
  wait(100ms)
  tab.point_at(css("#scene"), x, y)
  wait(300ms)
  expect player.gauge(tab, "hand") == "Wet"
  expect tab.color_at(css("#scene"), x - 3.0, y + 8.0) == skin
}

test "each screen's main button is in view on a phone, either way up" {
  (width, height) = each((375, 667), (844, 390))
  tab = open_page()
  tab.resize(width, height)
  for button in ["Start turning", "Pound another"] {
    box = tab.bounding_box(button)
    expect box.y + box.height <= F64(height) and box.x + box.width <= F64(width)
    tab.click(button)
    player.serve_now(tab)
  }
}

test "nothing spills out of the gauges or a panel on a phone" {
  set_time_limit(120s)
  (short, long) = each((320, 568), (360, 640), (390, 844))
  (width, height) = each((short, long), (long, short))
  tab = open_page()
  tab.resize(width, height)
  expect not tab.overflows_horizontally(css(".panel"))
  tab.click("Start turning")
  expect not tab.overflows_horizontally(css(".gauges"))
  player.serve_now(tab)
  expect not tab.overflows_horizontally(css(".panel"))
}

test "pressing things at random breaks nothing" {
  set_time_limit(120s)
  open_page().run_random_steps(40)
}

// The page hears no move from a mouse that's flicked out of the window, or a pen that's lifted.
test "a pointer that goes straight from the dough to off the picture isn't checked" {
  tab = open_page()
  begin_meal(tab)
  point(tab, middle)
  wait(500ms)
  tab.hover("Sound")
  wait(2s)
  expect player.gauge(tab, "beat") == "32/min"
}

test "a pause just before the stroke doesn't get a hand that's beside the mortar checked" {
  tab = open_page()
  begin_meal(tab)
  point(tab, Vector { x: -230.0, y: -40.0 })
  wait(1800ms)
  tab.press("escape")
  tab.press("escape")
  wait(500ms)
  expect player.gauge(tab, "beat") == "32/min"
}

test "a mouse that carries on over the far rim makes a clean exit, by the side that it's on" {
  (pointer, side) = each((Vector { y: -330.0 }, 1.0), (Vector { x: -120.0, y: -260.0 }, -1.0))
  tab = open_page()
  begin_meal(tab)
  wait(400ms)
  player.fold_from(tab, Vector { y: 100.0 })
  point(tab, pointer)
  wait(1100ms)
  expect player.gauge(tab, "beat") == "35/min"
  expect is_hand_at(tab, Vector { x: side * 230.0 })
}

test "a mouse that passes behind the mortar as the stroke falls isn't checked" {
  (left, right) = (Vector { x: -260.0, y: -100.0 }, Vector { x: 260.0, y: -100.0 })
  tab = open_page()
  begin_meal(tab)
  point(tab, left)
  wait(1450ms)
  point(tab, Vector { y: -300.0 })
  wait(300ms)
  expect is_hand_at(tab, left)
  point(tab, right)
  wait(800ms)
  expect is_hand_at(tab, right) and player.gauge(tab, "beat") == "32/min"
}

test "a drag that's let go on the move is a real fold if it was long enough" {
  set_time_limit(120s)
  (distance, beat, clean_exits) = each((35.0, "35/min", 1), (25.0, "32/min", 0))
  tab = open_page()
  tab.set_frame_rate(60)
  begin_meal(tab)
  point(tab, Vector { y: 89.0 })
  wait(600ms)
  tab.pointer_down()
  player.sweep(Vector { y: 89.0 }, Vector { y: 89.0 - distance }, 100, place => point(tab, place))
  tab.pointer_up()
  point(tab, player.outside)
  wait(1300ms)
  expect player.gauge(tab, "beat") == beat and tab.count(css(".exit-clean")) == clean_exits
}

type Loss = off_the_picture | escape | hidden_tab

test "however the pointer is lost, a hand in the mortar leaves, and one outside stays put" {
  set_time_limit(120s)
  (place, is_outside) = each((middle, false), (Vector { x: 300.0 }, true))
  tab = open_page()
  begin_meal(tab)
  point(tab, place)
  wait(500ms)
  expect is_hand_at(tab, place)
  match each(Loss.off_the_picture, Loss.escape, Loss.hidden_tab) {
    :off_the_picture => tab.hover("Sound")
    :escape => for _ in 0..2 { tab.press("escape") }
    :hidden_tab => {
      tab.hide()
      tab.show()
      tab.press("escape")
    }
  }

  wait(300ms)
  expect is_hand_at(tab, place) == is_outside
  expect is_outside or is_hand_at(tab, resting_place)
}

fn colors_round_pestle(tab: BrowserTab) -> List<TestColor> {
  List.filled_by(24, i => color(tab, polar(F64(i) * 0.262, 66.0)))
}

// The pestle stays down until the hand is wet, so the hand stops just outside the rim.
test "the drawn arm, which leans, is clear of the pestle wherever the hand is on the rim" {
  set_time_limit(120s)
  tab = open_page()
  tab.click("Start turning")
  wait(100ms)
  untouched = colors_round_pestle(tab)
  for i in 0..=8 {
    place = polar(-0.84 + F64(i) * 0.6025, 201.0)
    point(tab, place)
    wait(500ms)
    expect is_hand_at(tab, place) and colors_round_pestle(tab) == untouched
  }
}
