// Shaping the mud, by a drag or by the spade's keys.
import test_tabs { css, wait }
import ./helpers {
  drag, middle_column, open_dock, open_harbor, point_at, pools_shown, saved, shows_mud, shows_water,
  wind_shown,
}

with test_tabs

test "dragging the mud up raises a bank and makes no wind, and one Undo takes it away" {
  tab = open_harbor()
  expect tab.is_disabled("Undo")
  drag(tab, (22.0, 1.5), (22.0, 5.0))
  wait(2s)
  expect shows_mud(tab, 22.0, 4.8) and shows_water(tab, 22.0, 5.25) and wind_shown(tab) == "Calm"
  tab.click("Undo")
  wait(2s)
  expect shows_mud(tab, 22.0, 2.1) and shows_water(tab, 22.0, 4.8) and tab.is_disabled("Undo")
}

test "only a press in the water or the mud digs" {
  tab = open_harbor()
  point_at(tab, 22.0, 4.0)
  drag(tab, (22.0, 14.0), (22.0, 1.0))
  drag(tab, (2.0, 4.0), (22.0, 1.0))
  expect tab.is_disabled("Undo")
}

test "a click that opens a menu doesn't dig" {
  tab = open_harbor()
  point_at(tab, 22.0, 4.0)
  tab.right_click(css("canvas"))
  tab.key_down("ctrl")
  drag(tab, (22.0, 4.0), (23.0, 4.0))
  expect tab.is_disabled("Undo")
}

test "the keys move the spade, heap the mud and take it back" {
  tab = open_harbor()
  tab.click("Deep Dock")

  // The spade starts at 24.1 m, on mud that's 1.5 m high.
  for key in ["a", "a", "a", "d", "w", "w", "w", "s"] { tab.press(key) }

  // Pointing at the sky takes the spade out of the picture.
  point_at(tab, 1.0, 15.0)
  wait(1s)
  expect shows_mud(tab, 22.5, 2.3) and shows_water(tab, 22.5, 2.75) and shows_water(tab, 24.1, 2.0)
  tab.press("ctrl+z")
  wait(1s)
  expect shows_mud(tab, 22.5, 2.75)
}

test "beside a steep heap, W lowers no mud and S raises none" {
  set_time_limit(2m)
  (walks, key, rise) = each((5, "w", 500), (3, "s", -500))
  tab = open_dock()
  for _ in 0..12 { tab.press("w") }
  for _ in 0..walks { tab.press("d") }
  before = saved(tab).plan
  tab.press(key)
  after = saved(tab).plan
  expect after[middle_column + 4 * walks] == before[middle_column + 4 * walks] + rise
  for column, bed in after { expect (bed - before[column]) * rise >= 0 }
}

test "W at the foot of Pip's bank doesn't drain her pool" {
  set_time_limit(4m)
  tab = open_harbor()
  tab.click("Blow east")
  wait(6s)
  tab.click("Blow east")
  wait(1m)
  tab.press("c")
  drag(tab, (14.3, 3.0), (14.3, 0.3))
  wait(3s)
  tab.press("c")
  expect pools_shown(tab) == "A pool stands at 6.52 m."
  before = saved(tab, harbor: "old_harbor").basin.beds[63]
  point_at(tab, 12.7, 1.0)
  tab.press("w")
  wait(20s)
  expect saved(tab, harbor: "old_harbor").basin.beds[63] == before + 500
  expect pools_shown(tab) == "A pool stands at 6.52 m."
}

test "A and D stop the spade at the quays, which W and S leave alone" {
  set_time_limit(2m)
  tab = open_dock()
  for _ in 0..30 { tab.press("a") }
  tab.press("w")
  for _ in 0..60 { tab.press("d") }
  tab.press("s")
  wait(2s)

  // These are the columns at 3.9 m, 4.1 m, 43.9 m and 44.1 m.
  beds = saved(tab).basin.beds
  expect [19, 20, 219, 220].map(column => beds[column]) == [8400, 2000, 1000, 8400]
}

test "S stops at half a meter, and a press that moves no mud is no step for Undo" {
  set_time_limit(2m)
  tab = open_dock()
  for (key, height) in [("s", 1000), ("s", 500), ("s", 500), ("ctrl+z", 1000), ("ctrl+z", 1500)] {
    tab.press(key)
    wait(1400ms)
    expect saved(tab).basin.beds[middle_column] == height
      and tab.is_disabled("Undo") == (height == 1500)
  }
}
