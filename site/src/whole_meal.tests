import test_tabs { BrowserTab, css, wait }

import ./cut_face { expect_the_cut_and_verdict_in_view }
import ./player { begin_meal, bowl, find_lump, flick, gauge, middle, open_page, point }

with test_tabs

table beat_shown_as(shown: Str) -> Duration {
  "32/min" => 1900ms
  "35/min" => 1700ms
  "40/min" => 1500ms
  "46/min" => 1300ms
  "55/min" => 1100ms
  else     => panic("a clean player shouldn't see {shown}")
}

// Flicks one lump in and goes back to the water. It starts and ends 300 ms after a stroke.
fn turn_once(tab: BrowserTab) {
  beat = beat_shown_as(gauge(tab, "beat"))
  flick(tab, find_lump(tab), middle)
  point(tab, bowl)
  wait(beat - 100ms)
}

test "someone who goes only by what's drawn can make the fufu smooth" {
  set_time_limit(240s)
  tab = open_page()
  begin_meal(tab)
  wait(250ms)
  var strokes = 0
  while gauge(tab, "smooth") != "100%" {
    turn_once(tab)
    strokes += 1
  }

  expect player.remark(tab) == "Ayekoo! Not one lump."
  tab.resize(568, 320)
  wait(3100ms)
  expect tab.texts(css("h1")) == ["Smooth as silk"]
  expect_the_cut_and_verdict_in_view(tab)
  expect tab.name_of(css("#scene")) == "The fufu cut open, showing 0 lumps"

  // The first four strokes take 6.4 seconds, and each of the rest takes 1.1.
  tenths = 64 + (strokes - 4) * 11
  time = "{tenths / 10}.{tenths % 10} s"
  expect tab.texts(css(".figures dd")) == ["100%", "0", time, "{strokes}", "{strokes}", "0"]
  praise = "Your best yet! You made {strokes} clean exits without a check."
  expect tab.texts(css(".aside")) == [praise]
  tab.click("Change dish")
  expect tab.texts(css(".best")) == ["100% in {time}"]
}
