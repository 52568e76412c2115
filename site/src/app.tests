import test_tabs { BrowserTab, css, wait }

import ./player { begin_meal, bowl, color, middle, open_page, point }
import ./rules/vector { Vector }

with test_tabs

fn is_pestle_raised(tab: BrowserTab) -> Bool { tab.color_at(css("#scene"), 312.0, 410.0).a == 255 }

fn is_hand_in_bowl(tab: BrowserTab) -> Bool {
  seen = color(tab, bowl + Vector { y: 50.0 })
  seen.r > seen.b
}

test "the hand follows the pointer, and the pestle lifts once it's wet" {
  tab = open_page()
  tab.click("Start turning")
  wait(1s)
  expect not is_hand_in_bowl(tab) and not is_pestle_raised(tab)
  point(tab, bowl)
  wait(1s)
  expect is_hand_in_bowl(tab) and is_pestle_raised(tab)
}

test "Escape pauses the stroke, and Escape again goes on with it" {
  tab = open_page()
  begin_meal(tab)
  wait(1850ms)
  point(tab, middle)
  tab.press("escape")
  expect tab.is_visible("Taking a breath")
  wait(1s)
  expect not is_pestle_raised(tab)
  tab.press("escape")
  expect not tab.is_visible("Taking a breath")
  wait(1s)
  expect is_pestle_raised(tab)
}

test "leaving the tab pauses a meal, but not the first screen" {
  tab = open_page()
  tab.hide()
  tab.show()
  expect not tab.is_visible("Taking a breath")
  begin_meal(tab)
  tab.hide()
  tab.show()
  expect tab.is_visible("Taking a breath")
}

test "the dish that's chosen is the one in the mortar, and is still chosen afterward" {
  tab = open_page()
  tab.click("Cocoyam")
  tab.click("Start turning")
  wait(100ms)
  dough = color(tab, Vector { x: -166.0 })
  expect dough.b > dough.g
  tab.click("Pause")
  tab.click("Change dish")
  expect tab.is_checked("Cocoyam")
}

test "the sound can be turned off, and stays off" {
  tab = open_page()
  expect tab.attribute("Sound", "aria-pressed") == "true"
  tab.click("Sound")
  tab.reload()
  expect tab.attribute("Sound", "aria-pressed") == "false"
}
