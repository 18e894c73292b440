import test_tabs { becomes_true, css, wait }
import ./helpers {
  color_at, drag, haul, open_harbor, point_at, pools_shown, shows_mud, shows_water, wind_shown,
}

with test_tabs

test "dragging the mud up raises a bank and makes no wind, and one Undo takes it away" {
  tab = open_harbor()
  expect tab.is_disabled("Undo")
  drag(tab, (22.0, 1.5), (22.0, 5.0))
  wait(2s)
  expect shows_mud(tab, 22.0, 4.8) and shows_water(tab, 22.0, 5.25) and wind_shown(tab) == "Calm"
  tab.click("Undo")
  wait(2s)
  expect shows_mud(tab, 22.0, 2.1) and shows_water(tab, 22.0, 4.8) and tab.is_disabled("Undo")
}

test "only a press in the water or the mud digs" {
  tab = open_harbor()
  point_at(tab, 22.0, 4.0)
  drag(tab, (22.0, 14.0), (22.0, 1.0))
  drag(tab, (2.0, 4.0), (22.0, 1.0))
  expect tab.is_disabled("Undo")
}

test "the pool keeps its level through a gale that empties the shore beside it" {
  tab = open_harbor()
  tab.click("Blow east")
  always(() => pools_shown(tab) == "A pool stands at 6.00 m.", () => wait(5s))
  expect shows_water(tab, 4.5, 5.7) and not shows_water(tab, 4.5, 6.2)
  expect not shows_water(tab, 12.6, 5.7)
}

test "digging through its bank joins the pool to the harbor" {
  tab = open_harbor()
  drag(tab, (8.0, 5.0), (12.0, 5.0))
  wait(3s)
  expect pools_shown(tab) == "" and shows_water(tab, 10.8, 5.3)
}

test "a tag is drawn in the mud under the pool, and goes with it" {
  tab = open_harbor()

  // This is the tag's east end, clear of its lettering and its blended edge.
  color = color_at(tab, 8.1, 4.2)
  expect (color.r, color.g, color.b) == (0x17, 0x39, 0x4b)
  drag(tab, (9.0, 5.3), (12.0, 5.3))
  wait(3s)
  expect shows_mud(tab, 8.1, 4.2)
}

test "another harbor starts calm, and Reset brings its own bottom back until that's undone" {
  tab = open_harbor()
  tab.click("Blow east")
  tab.click("Deep Dock")
  drag(tab, (10.8, 1.0), (10.8, 4.0))

  // Choosing the harbor that's already chosen loses nothing.
  tab.click("Deep Dock")
  wait(1s)
  expect wind_shown(tab) == "Calm" and shows_water(tab, 5.0, 3.0) and shows_mud(tab, 10.8, 3.8)
  tab.click("Reset")
  wait(400ms)
  expect shows_water(tab, 10.8, 3.8)
  tab.click("Undo")
  wait(1s)
  expect shows_mud(tab, 10.8, 3.8)
  tab.click("The Bar")
  expect tab.is_disabled("Undo")
}

test "Undo leaves the water piled up where it is, and Reset lays it level" {
  tab = open_harbor()
  drag(tab, (26.0, 2.5), (27.0, 2.5))
  tab.click("Blow west")
  wait(6s)
  tab.click("Undo")
  wait(400ms)
  expect shows_water(tab, 4.6, 7.0) and not shows_water(tab, 33.5, 5.7)
  tab.click("Reset")
  wait(400ms)
  expect not shows_water(tab, 4.6, 7.0) and shows_water(tab, 33.5, 5.7)
  expect pools_shown(tab) == "A pool stands at 6.00 m."
}

test "a click that opens a menu doesn't dig" {
  tab = open_harbor()
  point_at(tab, 22.0, 4.0)
  tab.right_click(css("canvas"))
  tab.key_down("ctrl")
  drag(tab, (22.0, 4.0), (23.0, 4.0))
  expect tab.is_disabled("Undo")
}

test "a surge behind the bar gets no tag or feat, and the pool that it leaves is tagged" {
  set_time_limit(3m)
  tab = open_harbor()
  tab.click("The Bar")
  tab.click("Blow west")
  wait(5s)
  tab.click("Blow west")
  always(() => pools_shown(tab) == "", () => wait(4s))
  wait(56s)
  expect becomes_true(20s, () => pools_shown(tab).starts_with("A pool stands at 6.0"))
  expect not tab.texts(css(".feats .done")).any(feat => feat.contains("Leave a pool"))
}

test "the tags of two pools that are close together are both drawn whole" {
  set_time_limit(2m)
  tab = open_harbor()

  // Curlew has to be out of the way, since a press on her hull would haul her.
  for name in ["Curlew", "Marigold"] { tab.click("Cast off {name}") }
  haul(tab, 15.4, 24.5)
  wait(5s)
  tab.pointer_up()
  tab.click("Make fast Curlew")
  for x in [14.0, 16.0, 18.0] {
    drag(tab, (x, 5.8), (x, 7.5))
    wait(3s)
  }

  wait(30s)
  expect pools_shown(tab).ends_with("A pool stands at 7.41 m. A pool stands at 7.44 m.")

  // Both tags reach under the bank between their pools, and each is 85 cm high.
  heights = List.filled_by(16, i => 3.5 + 0.2 * F64(i))
  expect heights.count(y => not shows_mud(tab, 16.0, y)) >= 8
}
