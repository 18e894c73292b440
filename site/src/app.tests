import test_tabs { css, wait }
import ./helpers { open_harbor, shows_mud, shows_water, wind_shown }

with test_tabs

test "the page opens on level water, six meters up, over the old harbor's mud" {
  tab = open_harbor()
  for x in [5.0, 23.0, 34.0] {
    expect shows_water(tab, x, 5.7) and not shows_water(tab, x, 6.3)
  }

  expect shows_mud(tab, 27.0, 1.8) and shows_water(tab, 27.0, 2.3)
  expect shows_mud(tab, 10.0, 6.3)
}

test "the sound is off until it's asked for, and the harbor keeps going while it plays" {
  tab = open_harbor()
  expect tab.attribute("Sound", "aria-pressed") == "false"
  tab.click("Sound")
  tab.click("Blow east")
  wait(3s)
  tab.click("Blow east")
  wait(2s)
  expect tab.attribute("Sound", "aria-pressed") == "true" and wind_shown(tab) == "Calm"
  tab.click("Sound")
  expect tab.attribute("Sound", "aria-pressed") == "false"
}

test "the page fits a phone, and the harbor is painted again at the new size" {
  tab = open_harbor()
  (width, height) = each((340, 700), (844, 390))
  tab.resize(width, height, pixel_ratio: 2.0)
  wait(400ms)
  expect not tab.overflows_horizontally(css("html"))
  expect shows_water(tab, 22.0, 5.5) and not shows_water(tab, 22.0, 6.5)
}

test "random use doesn't break the page" {
  set_time_limit(3m)
  open_harbor().run_random_steps(25)
}
