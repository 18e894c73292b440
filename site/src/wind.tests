// Blowing by a drag, the arrows or the buttons.
import test_tabs { css, wait }
import ./helpers { color_at, drag_sky, open_harbor, shows_water, wind_shown }

with test_tabs

test "a drag piles the water downwind, and it sloshes back when the drag ends" {
  set_time_limit(2m)
  tab = open_harbor()
  drag_sky(tab, 30.0, 15.0)
  wait(6s)
  expect wind_shown(tab) == "Gale, 40 kn ←"
  expect shows_water(tab, 4.6, 7.0) and not shows_water(tab, 33.5, 5.6)

  tab.pointer_up()
  wait(7s)
  expect wind_shown(tab) == "Calm"
  expect shows_water(tab, 34.5, 6.2) and not shows_water(tab, 20.0, 5.7)
}

test "the arrow keys blow while they're held, and cancel each other" {
  tab = open_harbor()
  tab.key_down("right")
  wait(1s)
  expect wind_shown(tab) == "Gale, 40 kn →"
  tab.key_down("left")
  wait(2s)
  expect wind_shown(tab) == "Calm"
  tab.key_up("right")
  wait(1s)
  expect wind_shown(tab) == "Gale, 40 kn ←"
  tab.key_up("left")
  wait(2s)
  expect wind_shown(tab) == "Calm"
}

test "Shift makes an arrow's gale a breeze, whether it's pressed before the arrow or after" {
  set_time_limit(2m)
  (key, arrow) = each(("right", "→"), ("left", "←"))
  tab = open_harbor()
  tab.key_down("shift")
  tab.key_down(key)
  wait(1s)
  expect wind_shown(tab) == "Fresh breeze, 12 kn {arrow}"
  tab.key_up("shift")
  wait(1s)
  expect wind_shown(tab) == "Gale, 40 kn {arrow}"
  tab.key_down("shift")
  wait(1s)
  expect wind_shown(tab) == "Fresh breeze, 12 kn {arrow}"
  tab.key_up("shift")
  wait(1s)
  tab.key_up(key)
  wait(2s)
  expect wind_shown(tab) == "Calm"
}

test "Shift alone doesn't weaken a button's gale" {
  tab = open_harbor()
  tab.click("Blow east")
  tab.key_down("shift")
  wait(1s)
  expect wind_shown(tab) == "Gale, 40 kn →"
}

test "a button keeps the wind up until it's pressed again, or a drag takes over" {
  tab = open_harbor()
  tab.click("Blow east")
  wait(1s)
  expect wind_shown(tab) == "Gale, 40 kn →" and tab.attribute("Blow east", "aria-pressed") == "true"
  tab.click("Blow east")
  wait(2s)
  expect wind_shown(tab) == "Calm"

  tab.click("Blow west")
  drag_sky(tab, 20.0, 25.0)
  wait(1s)
  expect wind_shown(tab) == "Fresh breeze, 20 kn →"
  tab.pointer_up()
  wait(1s)
  expect wind_shown(tab) == "Calm" and tab.attribute("Blow west", "aria-pressed") == "false"
}

test "a second finger doesn't disturb a drag, and an interrupted touch ends it" {
  tab = open_harbor()
  tab.finger_down(css("canvas"), 200.0, 100.0)
  tab.finger_move(css("canvas"), 500.0, 100.0)
  tab.finger_down(css("canvas"), 700.0, 120.0, finger: 2)
  tab.finger_move(css("canvas"), 100.0, 120.0, finger: 2)
  tab.finger_up(finger: 2)
  wait(1s)
  expect wind_shown(tab) == "Gale, 40 kn →"
  tab.cancel_touch()
  wait(2s)
  expect wind_shown(tab) == "Calm"
}

test "the lighthouse's pennant streams downwind" {
  (button, downwind, upwind) = each(("Blow east", 46.6, 46.0), ("Blow west", 46.0, 46.6))
  tab = open_harbor()
  tab.click(button)
  wait(1s)
  expect color_at(tab, downwind, 15.9).b < 120 and color_at(tab, upwind, 15.9).b > 120
}
