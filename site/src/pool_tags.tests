// The tags that give the pools' levels.
import test_tabs { becomes_true, css, wait }
import ./helpers { color_at, drag, haul, open_harbor, pools_shown, shows_mud, shows_water }

with test_tabs

test "the pool keeps its level through a gale that empties the shore beside it" {
  tab = open_harbor()
  tab.click("Blow east")
  always(() => pools_shown(tab) == "A pool stands at 6.00 m.", () => wait(5s))
  expect shows_water(tab, 4.5, 5.7) and not shows_water(tab, 4.5, 6.2)
  expect not shows_water(tab, 12.6, 5.7)
}

test "digging through its bank joins the pool to the harbor" {
  tab = open_harbor()
  drag(tab, (8.0, 5.0), (12.0, 5.0))
  wait(3s)
  expect pools_shown(tab) == "" and shows_water(tab, 10.8, 5.3)
}

test "a tag is drawn in the mud under the pool, and goes with it" {
  tab = open_harbor()

  // This is the tag's east end, clear of its lettering and its blended edge.
  color = color_at(tab, 8.1, 4.2)
  expect (color.r, color.g, color.b) == (0x17, 0x39, 0x4b)
  drag(tab, (9.0, 5.3), (12.0, 5.3))
  wait(3s)
  expect shows_mud(tab, 8.1, 4.2)
}

test "a surge behind the bar gets no tag or feat, and the pool that it leaves is tagged" {
  set_time_limit(3m)
  tab = open_harbor()
  tab.click("The Bar")
  tab.click("Blow west")
  wait(5s)
  tab.click("Blow west")
  always(() => pools_shown(tab) == "", () => wait(4s))
  wait(56s)
  expect becomes_true(20s, () => pools_shown(tab).starts_with("A pool stands at 6.0"))
  expect not tab.texts(css(".feats .done")).any(feat => feat.contains("Leave a pool"))
}

test "the tags of two pools that are close together are both drawn whole" {
  set_time_limit(2m)
  tab = open_harbor()

  // Curlew has to be out of the way, since a press on her hull would haul her.
  for name in ["Curlew", "Marigold"] { tab.click("Cast off {name}") }
  haul(tab, 15.4, 24.5)
  wait(5s)
  tab.pointer_up()
  tab.click("Make fast Curlew")
  for x in [14.0, 16.0, 18.0] {
    drag(tab, (x, 5.8), (x, 7.5))
    wait(3s)
  }

  wait(30s)
  expect pools_shown(tab).ends_with("A pool stands at 7.41 m. A pool stands at 7.44 m.")

  // Both tags reach under the bank between their pools, and each is 85 cm high.
  heights = List.filled_by(16, i => 3.5 + 0.2 * F64(i))
  expect heights.count(y => not shows_mud(tab, 16.0, y)) >= 8
}
