// How the page fits windows of all sizes.
import random
import test_tabs { BrowserTab, becomes_true, css, open_blank_tab, role, wait }
import ./helpers { drag, open_harbor, shows_mud, shows_water, wind_shown }

with test_tabs

fn open_phone(width: Int, height: Int) -> BrowserTab {
  tab = open_blank_tab()
  tab.add_touch_screen()
  tab.resize(width, height)
  tab.visit("/")
  tab.set_frame_rate(5)
  wait(400ms)
  tab
}

// Slides a finger up the middle of an element, between two distances from the window's top.
fn swipe(tab: BrowserTab, target: Str, from: F64, to: F64) {
  box = tab.bounding_box(target)
  tab.finger_down(target, box.width / 2.0, from - box.y)
  tab.finger_move(target, box.width / 2.0, to - box.y)
  tab.finger_up()
  wait(400ms)
}

test "on a phone held sideways, a swipe under the picture scrolls to the toolbar" {
  set_time_limit(2m)
  (width, height) = each((915, 330), (932, 330), (844, 300))
  tab = open_phone(width, height)
  picture = tab.bounding_box(css("canvas"))
  expect picture.y + picture.height + 44.0 <= F64(height)
  expect shows_mud(tab, 27.0, 1.8) and shows_water(tab, 27.0, 2.3)
  swipe(tab, css("main"), F64(height) - 10.0, 100.0)
  toolbar = tab.bounding_box(css(".toolbar"))
  expect 0.0 <= toolbar.y and toolbar.y + toolbar.height <= F64(height)
  expect tab.is_disabled("Undo") and wind_shown(tab) == "Calm"
}

test "the narrowest phone doesn't scroll sideways" {
  expect not open_phone(320, 700).overflows_horizontally(css("html"))
}

fn expect_fit(tab: BrowserTab, width: Int, height: Int) {
  tab.resize(width, height)
  picture = tab.bounding_box(css("canvas"))
  expect picture.y == 0.0 and picture.height + 44.0 <= F64(height)
  expect not tab.overflows_horizontally(css("html"))

  // The picture is 48 m wide, and the lighthouse's mast ends 16.2 m up. Curlew's ends at 13 m.
  meter = picture.width / 48.0
  expect picture.height >= 17.0 * meter
  expect tab.bounding_box(css("h1")).y + tab.bounding_box(css("h1")).height
    <= picture.height - 13.0 * meter

  // A tag's letters are 46 cm high.
  expect 0.46 * meter >= 11.0 or tab.is_visible(css(".pool-levels"))

  // It's as wide as the page, unless it would then be too high.
  expect picture.width == F64(min(width, 1920)) or picture.height + 50.0 >= F64(height)
}

test "the whole harbor fits any window, with room under it for a swipe" {
  set_time_limit(3m)
  has_touch = each(true, false)
  tab = if has_touch { open_phone(960, 700) } else { open_harbor() }

  // The sizes share a tab, since opening one is slow. They lean toward the small.
  var sizes = random.new(if has_touch { 1 } else { 2 })
  for _ in 0..100 {
    (widths, heights) = (1 + sizes.below(3681), 1 + sizes.below(1901))
    expect_fit(tab, 320 + sizes.below(widths), 300 + sizes.below(heights))
  }
}

test "it fits at each width where the styles change, when the lists have their longest words" {
  set_time_limit(3m)
  tab = if each(true, false) { open_phone(960, 700) } else { open_harbor() }
  tab.click("Blow east")
  wait(4s)
  tab.click("Pause")
  for words in ["aground, tilted", "tugging"] { expect tab.has_text(css(".fleet"), words) }
  for width in [
    320, 368, 369, 640, 641, 1184, 1185, 1200, 1201, 1248, 1249, 1296, 1297, 1920, 4000,
  ] {
    for height in [300, 481, 608, 609, 2200] { expect_fit(tab, width, height) }
  }
}

test "a drag digs where the pointer is, in a window of any shape" {
  set_time_limit(2m)
  (width, height) = each((844, 300), (1920, 400), (320, 300))
  tab = open_phone(width, height)
  drag(tab, (22.0, 1.5), (22.0, 5.0))
  wait(2s)
  expect shows_mud(tab, 22.0, 4.6) and shows_water(tab, 22.0, 5.4) and shows_water(tab, 24.0, 4.6)
}

// Whether a part of Help is wholly inside both the dialog and the window.
fn shows_in_help(tab: BrowserTab, part: Str, height: Int) -> Bool {
  (dialog, box) = (tab.bounding_box(role(:dialog)), tab.bounding_boxes(part)[0])
  max(dialog.y, 0.0) <= box.y and box.y + box.height <= min(dialog.y + dialog.height, F64(height))
}

fn is_help_at_top(tab: BrowserTab, height: Int) -> Bool {
  shows_in_help(tab, css("dialog h2"), height)
    and shows_in_help(tab, css("dialog strong", text: "Drag the sky"), height)
}

test "Help opens at its top in a short window, even after it was scrolled down and closed" {
  set_time_limit(2m)
  (width, height) = each((844, 340), (390, 664), (1366, 650))
  tab = open_phone(width, height)
  for _ in 0..2 {
    tab.click("Help")
    wait(400ms)
    expect is_help_at_top(tab, height)
    tab.scroll_by(role(:dialog), 0.0, 2000.0)
    wait(400ms)
    expect shows_in_help(tab, "Close", height)
    tab.click("Close")
  }
}

test "in any window, Help opens at its top, and the keys reach its end and close it" {
  set_time_limit(3m)
  tab = open_harbor()
  var sizes = random.new(3)
  for round in 0..16 {
    height = 300 + sizes.below(700)
    tab.resize(320 + sizes.below(1200), height)
    if round % 2 == 0 { tab.click("Help") } else { tab.press("?") }
    wait(400ms)
    expect is_help_at_top(tab, height)
    tab.press(if round % 4 < 2 { "end" } else { "tab" })
    expect becomes_true(2s, () => shows_in_help(tab, "Close", height))
    tab.press(if round % 4 == 3 { "enter" } else { "escape" })
    expect tab.count(role(:dialog)) == 0
  }
}

test "a finger scrolls Help" {
  tab = open_phone(844, 340)
  tab.click("Help")
  for _ in 0..4 { swipe(tab, role(:dialog), 290.0, 50.0) }
  expect shows_in_help(tab, "Close", 340) and not is_help_at_top(tab, 340)
}

test "a narrow or a low window lists the pools, and only an upright phone is told to turn" {
  set_time_limit(2m)
  (list, advice) = (css(".pool-levels"), "Turn your phone sideways for a bigger harbor.")
  tab = open_phone(390, 664)
  expect tab.is_visible(list) and tab.texts(list) == ["Pool 6.00 m"]
  tab.click("Deep Dock")
  expect tab.texts(list) == ["No pools"] and tab.is_visible(advice)
  tab.resize(844, 390)
  expect not tab.is_visible(advice)
  tab.resize(1366, 480)
  expect tab.is_visible(list)
  tab.resize(1366, 481)
  expect not tab.is_visible(list)
}
