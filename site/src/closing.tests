import test_tabs { BrowserTab, css, wait }

import ./bar_player { begin_day, close_now, open_bar, press_plate, receipt, serve_dough }
import ./cut_face { expect_the_cut_and_verdict_in_view }
import ./player { gauge, middle, open_page, play_first_stroke, point, remark, serve_now }

with test_tabs

fn cells(tab: BrowserTab) -> List<Text> { tab.texts(css(".sales tbody td")) }

table lumps_in(order: Str) -> Int {
  "Firm cassava" or "Medium cassava" or "Soft cassava" => 10
  "Firm yam" or "Medium yam" or "Soft yam" => 14
  else                                     => 18
}

fn shows_lumps(tab: BrowserTab, count: Int) -> Bool {
  tab.name_of(css("#scene")) == "The fufu cut open, showing {count} lumps"
}

test "closing serves the dough in the mortar, even before she has begun" {
  tab = open_bar()
  close_now(tab)
  expect tab.texts(css("h1")) == ["Takings: 0 cedis"] and shows_lumps(tab, 10)
  expect cells(tab) == ["Medium cassava", "0%", "Firm", "0"]
  tab.click("Open again")
  expect gauge(tab, "day") == "180 s"
    and remark(tab) == "Wet your hand in the bowl, and I'll begin."
}

test "each day opens with medium cassava, and the dish that was chosen outlasts them all" {
  tab = open_page()
  tab.click("Yam")
  tab.click("Open the chop bar")
  close_now(tab)
  tab.click("Open again")
  expect gauge(tab, "order") == "Medium cassava"
  close_now(tab)
  tab.click("First screen")
  expect tab.is_checked("Yam")
}

test "a meal's new best isn't announced again at the end of a day" {
  tab = open_page()
  play_first_stroke(tab)
  serve_now(tab)
  expect tab.texts(css(".aside")) == ["Your best yet!"]
  tab.click("Change dish")
  tab.click("Open the chop bar")
  close_now(tab)
  expect tab.texts(css("h1")) == ["Takings: 0 cedis"] and not tab.has_text(css(".panel"), "best")
}

test "closing during a cut adds no plate, and each row shows its own cut" {
  set_time_limit(120s)
  tab = open_bar()
  second = gauge(tab, "next")
  begin_day(tab)
  serve_dough(tab)
  wait(2s)
  serve_dough(tab)
  close_now(tab)
  expect cells(tab) == ["Medium cassava", "0%", "Firm", "0", second, "0%", "Firm", "0"]
  expect lumps_in(second) != 10 and shows_lumps(tab, lumps_in(second))
  tab.click("Medium cassava")
  expect shows_lumps(tab, 10) and tab.texts(css(".sales [aria-current=true]")) == ["Medium cassava"]
  expect tab.texts(css(".reason")) == ["Medium cassava: 0% smooth is too lumpy to sell."]
}

test "a hand that stays in the mortar all day gets three plates and no pay" {
  set_time_limit(300s)
  tab = open_bar()
  tab.set_frame_rate(10)
  begin_day(tab)
  point(tab, middle)
  wait(1s)
  for day_left in ["120 s", "60 s", "0 s"] {
    wait(58s)
    expect remark(tab) == "Ei! Take your hand out."
    wait(2s)
    expect receipt(tab).size == 2 and gauge(tab, "day") == day_left
    wait(2s)
  }

  expect tab.texts(css("h1")) == ["Takings: 0 cedis"] and tab.count(css(".sales tbody tr")) == 3
  expect tab.count(css(".record")) == 0 and tab.stored(:local, "best_day") is none
}

test "nine plates end the day, and the last screen fits a phone" {
  set_time_limit(240s)
  tab = open_bar()
  tab.set_frame_rate(10)
  begin_day(tab)
  var orders = List<Text>()
  for _ in 0..9 {
    orders.push(gauge(tab, "order"))
    press_plate(tab)
    wait(2s)
    expect receipt(tab).size == 2 and (gauge(tab, "next") == "None") == (orders.size == 9)
    wait(1900ms)
  }

  wait(200ms)
  expect tab.texts(css(".sales button")) == orders
  for (width, height) in [(320, 568), (568, 320), (390, 844), (844, 390)] {
    tab.resize(width, height)
    box = tab.bounding_box("Open again")
    expect box.y + box.height <= F64(height) and not tab.overflows_horizontally(css(".sales"))
    for order in [orders[0], orders[8]] {
      tab.click(order)
      expect shows_lumps(tab, lumps_in(order))
    }
  }
}

// The rows that have the arrow, counting from 1.
fn marked_rows(tab: BrowserTab) -> List<Int> {
  List
    .filled_by(9, i => i + 1)
    .filter(row => tab.is_visible(css(".sales tbody tr:nth-child({row}) .mark")))
}

test "the last screen opens with the ninth row in view, and only a click moves its mark" {
  set_time_limit(360s)
  (width, height) = each((390, 700), (568, 320), (320, 454), (568, 300))
  tab = open_bar()
  tab.set_frame_rate(10)
  begin_day(tab)
  second = gauge(tab, "next")
  for served in 0..9 {
    press_plate(tab)
    if served == 8 { tab.resize(width, height) }
    wait(3900ms)
  }

  wait(200ms)
  (list, heading) =
    (tab.bounding_box(css(".sales")), tab.bounding_box(css(".sales th:first-child")))
  ninth = tab.bounding_box(css(".sales tbody tr:nth-child(9)"))
  expect heading.y + heading.height <= ninth.y
  expect (ninth.y + ninth.height).floor() <= min(list.y + list.height, F64(height)).ceil()
  expect marked_rows(tab) == [9] and not ninth.overlaps(tab.bounding_box(css(".choices")))
  expect_the_cut_and_verdict_in_view(tab)
  tab.scroll_by(css(".sales"), 0.0, -300.0)
  tab.hover(second)
  expect marked_rows(tab) == [9]
  tab.click(second)
  expect marked_rows(tab) == [2] and shows_lumps(tab, lumps_in(second))
}
