// Hauling a boat by her hull or by her buttons.
import test_tabs { css, wait }
import ./helpers {
  drag, haul, is_ticked, open_dock, open_harbor, places, point_at, pools_shown, saved,
  shows_marigold, states, wind_shown,
}

with test_tabs

test "a hull keeps the part that was taken hold of under the pointer" {
  tab = open_dock()
  tab.click("Cast off Marigold")
  haul(tab, 29.5, 29.5)
  wait(1s)
  expect shows_marigold(tab, 23.7) and not shows_marigold(tab, 23.3)
  point_at(tab, 27.5, 14.0)
  wait(2s)
  expect shows_marigold(tab, 21.7) and not shows_marigold(tab, 21.3)
  expect wind_shown(tab) == "Calm" and tab.is_disabled("Undo")
}

test "a haul leaves a steady gale blowing, and goes against it" {
  tab = open_dock()
  tab.click("Cast off Marigold")
  tab.click("Blow east")
  haul(tab, 26.9, 23.0)
  wait(2200ms)
  expect wind_shown(tab) == "Gale, 40 kn →" and not shows_marigold(tab, 27.0)
  expect shows_marigold(tab, 24.5)
}

test "a sail is sky, and a drag that began elsewhere passes through a hull" {
  (x, y, wind, digs) = each((14.5, 9.0, "Gale, 40 kn →", false), (14.5, 1.5, "Calm", true))
  tab = open_dock()
  tab.click("Cast off Marigold")
  point_at(tab, x, y)
  tab.pointer_down()
  for along in [26.9, 35.0] { point_at(tab, along, 6.2) }
  wait(400ms)
  expect wind_shown(tab) == wind and tab.is_enabled("Undo") == digs
  expect tab.count(css("canvas.hauling")) == 0
}

test "a haul ends a pause, and is ended by leaving the window or the harbor" {
  tab = open_dock()
  tab.click("Pause")
  haul(tab, 15.4, 30.0)
  wait(1s)
  expect states(tab)[1] == "tugging at her line" and tab.count(css("canvas.hauling")) == 1
  if each(true, false) {
    tab.hide()
    tab.show()
  } else {
    tab.press_in("Old Harbor", "enter")
  }

  wait(2s)
  expect states(tab)[1] == "afloat" and tab.count(css("canvas.hauling")) == 0
}

test "the buttons haul a boat from the keyboard, a meter for each press" {
  tab = open_dock()
  tab.click("Cast off Marigold")
  for _ in 0..3 { tab.press_in("Haul Marigold west", "enter") }
  wait(2s)
  expect shows_marigold(tab, 20.7) and not shows_marigold(tab, 20.3)
  tab.press_in("Haul Marigold east", "enter")
  wait(1s)
  expect shows_marigold(tab, 21.7) and not shows_marigold(tab, 21.3)
}

test "a boat that's made fast is hauled only to the end of her line" {
  tab = open_dock()
  haul(tab, 15.4, 30.0)
  wait(5s)
  expect 15_700 < places(tab)[1] < 16_500 and states(tab)[1] == "tugging at her line"
  expect wind_shown(tab) == "Calm" and tab.is_disabled("Undo")
  expect saved(tab).basin.depths[20..220].all(depth => depth == 4500)
}

test "Pip stops at her bank until it's dug away, and then pushes Curlew ahead of her" {
  set_time_limit(4m)
  tab = open_harbor()
  tab.click("Cast off Pip")
  haul(tab, 6.9, 15.0)
  wait(10s)
  tab.pointer_up()
  stopped = places(tab, harbor: "old_harbor")[0]
  expect 7500 < stopped < 8100 and pools_shown(tab) == "A pool stands at 6.00 m."
  haul(tab, F64(stopped) / 1000.0, 6.9)
  wait(1s)
  tab.pointer_up()
  expect states(tab)[0] == "adrift"

  drag(tab, (8.0, 5.1), (12.0, 5.1))
  wait(1m)
  expect not is_ticked(tab, "Bring Pip out of her pool")
  tab.click("Cast off Curlew")
  haul(tab, F64(places(tab, harbor: "old_harbor")[0]) / 1000.0, 12.5)
  wait(10s)
  [pip, curlew, ..] = places(tab, harbor: "old_harbor") else panic("there should be four boats")
  expect (pip - 12_500).abs() < 50 and curlew > 16_600
  expect is_ticked(tab, "Bring Pip out of her pool")
}
