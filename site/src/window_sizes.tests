// How the page fits phones, and windows of all sizes.
import random
import test_tabs { BrowserTab, css, wait }
import ./helpers {
  build_dam, drag, open_harbor, open_phone, shows_mud, shows_water, swipe, wind_shown,
}

with test_tabs

test "on a phone held sideways, a swipe under the picture scrolls to the toolbar" {
  set_time_limit(2m)
  (width, height) = each((915, 330), (932, 330), (844, 300))
  tab = open_phone(width, height)
  picture = tab.bounding_box(css("canvas"))
  expect picture.y + picture.height + 44.0 <= F64(height)
  expect shows_mud(tab, 27.0, 1.8) and shows_water(tab, 27.0, 2.3)
  swipe(tab, css("main"), F64(height) - 10.0, 100.0)
  toolbar = tab.bounding_box(css(".toolbar"))
  expect 0.0 <= toolbar.y and toolbar.y + toolbar.height <= F64(height)
  expect tab.is_disabled("Undo") and wind_shown(tab) == "Calm"
}

test "the narrowest phone doesn't scroll sideways" {
  expect not open_phone(320, 700).overflows_horizontally(css("html"))
}

fn expect_fit(tab: BrowserTab, width: Int, height: Int) {
  tab.resize(width, height)
  picture = tab.bounding_box(css("canvas"))
  expect picture.y == 0.0 and picture.height + 44.0 <= F64(height)
  expect not tab.overflows_horizontally(css("html"))

  // The picture is 48 m wide, and the lighthouse's mast ends 16.2 m up. Curlew's ends at 13 m.
  meter = picture.width / 48.0
  expect picture.height >= 17.0 * meter
  expect tab.bounding_box(css("h1")).y + tab.bounding_box(css("h1")).height
    <= picture.height - 13.0 * meter

  // A tag's letters are 46 cm high.
  expect 0.46 * meter >= 11.0 or tab.is_visible(css(".pool-levels"))

  // It's as wide as the page, unless it would then be too high.
  expect picture.width == F64(min(width, 1920)) or picture.height + 50.0 >= F64(height)
}

test "the whole harbor fits any window, with room under it for a swipe" {
  set_time_limit(3m)
  has_touch = each(true, false)
  tab = if has_touch { open_phone(960, 700) } else { open_harbor() }

  // The sizes share a tab, since opening one is slow. They lean toward the small.
  var sizes = random.new(if has_touch { 1 } else { 2 })
  for _ in 0..100 {
    (widths, heights) = (1 + sizes.below(3681), 1 + sizes.below(1901))
    expect_fit(tab, 320 + sizes.below(widths), 300 + sizes.below(heights))
  }
}

test "it fits at each width where the styles change, when the lists have their longest words" {
  set_time_limit(3m)
  tab = if each(true, false) { open_phone(960, 700) } else { open_harbor() }
  tab.click("Blow east")
  wait(4s)
  tab.click("Pause")
  for words in ["aground, tilted", "tugging"] { expect tab.has_text(css(".fleet"), words) }
  for width in [
    320, 368, 369, 640, 641, 1184, 1185, 1200, 1201, 1248, 1249, 1296, 1297, 1920, 4000,
  ] {
    for height in [300, 481, 608, 609, 2200] { expect_fit(tab, width, height) }
  }
}

test "a drag digs where the pointer is, in a window of any shape" {
  set_time_limit(2m)
  (width, height) = each((844, 300), (1920, 400), (320, 300))
  tab = open_phone(width, height)
  drag(tab, (22.0, 1.5), (22.0, 5.0))
  wait(2s)
  expect shows_mud(tab, 22.0, 4.6) and shows_water(tab, 22.0, 5.4) and shows_water(tab, 24.0, 4.6)
}

test "a narrow or a low window lists the pools, and only an upright phone is told to turn" {
  set_time_limit(2m)
  (list, advice) = (css(".pool-levels"), "Turn your phone sideways for a bigger harbor.")
  tab = open_phone(390, 664)
  expect tab.is_visible(list) and tab.texts(list) == ["Pool 6.00 m"]
  tab.click("Deep Dock")
  expect tab.texts(list) == ["No pools"] and tab.is_visible(advice)
  tab.resize(844, 390)
  expect not tab.is_visible(advice)
  tab.resize(1366, 480)
  expect tab.is_visible(list)
  tab.resize(1366, 481)
  expect not tab.is_visible(list)
}

test "the page fits a phone, and the harbor is painted again at the new size" {
  tab = open_harbor()
  (width, height) = each((340, 700), (844, 390))
  tab.resize(width, height, pixel_ratio: 2.0)
  wait(400ms)
  expect not tab.overflows_horizontally(css("html"))
  expect shows_water(tab, 22.0, 5.5) and not shows_water(tab, 22.0, 6.5)
  expect tab.bounding_box(css("p", text: "You can drag the boats, too."))
    .overlaps(tab.bounding_box(css("canvas")))
}

test "Still the water is beside Reset, and takes the toolbar no extra row" {
  tab = open_harbor()
  for (width, first) in [(340, "Undo"), (1190, "Blow west"), (1280, "Blow west")] {
    tab.resize(width, 700)
    (reset, still) = (tab.bounding_box("Reset"), tab.bounding_box("Still the water"))
    expect 0.0 <= still.x - reset.x - reset.width <= 10.0
    for button in ["Still the water", "Help"] {
      expect tab.bounding_box(button).y.is_near(tab.bounding_box(first).y, 5.0)
    }
  }
}

test "a narrow window lists the pools under the picture, and a dam's hint says to blow" {
  set_time_limit(3m)
  tab = open_harbor()

  // The tag's letters are 46 cm high, which is 11.5 pixels here.
  tab.resize(1201, 700)
  expect not tab.is_visible("6.00 m")
  tab.resize(390, 800)
  wait(400ms)
  expect tab.is_visible("6.00 m")
  build_dam(tab)
  wait(3s)
  expect tab.texts(css(".hint")) == ["Blow, then let go, and leave the whole harbor to rock."]
  wait(57s)
  levels = css(".pool-levels span")
  expect tab.texts(levels) == ["6.55 m", "6.68 m"]
  for (width, height) in [(390, 800), (800, 390), (1200, 700)] {
    tab.resize(width, height)
    picture = tab.bounding_box(css("canvas"))
    boxes = tab.bounding_boxes(levels)
    expect not boxes[0].overlaps(boxes[1])
    for box in boxes {
      expect 0.0 <= box.x <= F64(width) - box.width and box.y + box.height <= F64(height)
      expect 0.0 <= box.y - picture.y - picture.height <= 16.0

      // Six letters of 11 pixels are about 34 wide, and the padding is 16.
      expect box.width > 52.0
    }
  }
}
