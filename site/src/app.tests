import test_tabs { css, wait }
import ./helpers { build_dam, open_harbor, shows_mud, shows_water, wind_shown }

with test_tabs

test "the page opens on level water, six meters up, over the old harbor's mud" {
  tab = open_harbor()
  for x in [5.0, 23.0, 34.0] {
    expect shows_water(tab, x, 5.7) and not shows_water(tab, x, 6.3)
  }

  expect shows_mud(tab, 27.0, 1.8) and shows_water(tab, 27.0, 2.3)
  expect shows_mud(tab, 10.0, 6.3)
}

test "the sound is off until it's asked for, and the harbor keeps going while it plays" {
  tab = open_harbor()
  expect tab.attribute("Sound", "aria-pressed") == "false"
  tab.click("Sound")
  tab.click("Blow east")
  wait(3s)
  tab.click("Blow east")
  wait(2s)
  expect tab.attribute("Sound", "aria-pressed") == "true" and wind_shown(tab) == "Calm"
  tab.click("Sound")
  expect tab.attribute("Sound", "aria-pressed") == "false"
}

test "the page fits a phone, and the harbor is painted again at the new size" {
  tab = open_harbor()
  (width, height) = each((340, 700), (844, 390))
  tab.resize(width, height, pixel_ratio: 2.0)
  wait(400ms)
  expect not tab.overflows_horizontally(css("html"))
  expect shows_water(tab, 22.0, 5.5) and not shows_water(tab, 22.0, 6.5)
  expect tab.bounding_box(css("p", text: "You can drag the boats, too."))
    .overlaps(tab.bounding_box(css("canvas")))
}

test "Still the water is beside Reset, and takes the toolbar no extra row" {
  tab = open_harbor()
  for (width, first) in [(340, "Undo"), (1190, "Blow west"), (1280, "Blow west")] {
    tab.resize(width, 700)
    (reset, still) = (tab.bounding_box("Reset"), tab.bounding_box("Still the water"))
    expect 0.0 <= still.x - reset.x - reset.width <= 10.0
    for button in ["Still the water", "Help"] {
      expect tab.bounding_box(button).y.is_near(tab.bounding_box(first).y, 5.0)
    }
  }
}

test "a narrow window lists the pools under the picture, and a dam's hint says to blow" {
  set_time_limit(3m)
  tab = open_harbor()

  // The tag's letters are 46 cm high, which is 11.5 pixels here.
  tab.resize(1201, 700)
  expect not tab.is_visible("6.00 m")
  tab.resize(390, 800)
  wait(400ms)
  expect tab.is_visible("6.00 m")
  build_dam(tab)
  wait(3s)
  expect tab.texts(css(".hint")) == ["Blow, then let go, and leave the whole harbor to rock."]
  wait(57s)
  levels = css(".pool-levels span")
  expect tab.texts(levels) == ["6.55 m", "6.68 m"]
  for (width, height) in [(390, 800), (800, 390), (1200, 700)] {
    tab.resize(width, height)
    picture = tab.bounding_box(css("canvas"))
    boxes = tab.bounding_boxes(levels)
    expect not boxes[0].overlaps(boxes[1])
    for box in boxes {
      expect 0.0 <= box.x <= F64(width) - box.width and box.y + box.height <= F64(height)
      expect 0.0 <= box.y - picture.y - picture.height <= 16.0

      // Six letters of 11 pixels are about 34 wide, and the padding is 16.
      expect box.width > 52.0
    }
  }
}

test "random use doesn't break the page" {
  set_time_limit(3m)
  open_harbor().run_random_steps(25)
}
