// Casting boats off and making them fast.
import test_tabs { css, wait }
import ./helpers { is_ticked, open_dock, open_harbor, places, shift_marigold, shows_ring, states }

with test_tabs

const names = ["Pip", "Curlew", "Marigold", "Dunlin"]

test "a boat's button casts her off and makes her fast, and ends a pause" {
  tab = open_harbor()
  tab.click("Pause")
  tab.click("Cast off Curlew")
  expect tab.texts(css(".fleet .state")) == ["afloat", "adrift", "afloat", "afloat"]
  expect tab.texts(css(".fleet .moor")) == ["Cast off", "Make fast", "Cast off", "Cast off"]
  expect tab.attribute("Pause", "aria-pressed") == "false" and tab.is_focused("Make fast Curlew")
  tab.click("Make fast Curlew")
  expect tab.texts(css(".fleet .sloop .state")) == ["afloat"] and tab.is_disabled("Undo")
}

test "a loose boat has no lines and stays put, until her button hauls her a meter" {
  set_time_limit(3m)
  tab = open_dock()
  wait(200ms)
  expect shows_ring(tab, 21.0) and shows_ring(tab, 32.8)
  tab.click("Cast off Marigold")
  wait(1m)
  expect not shows_ring(tab, 21.0) and not shows_ring(tab, 32.8)
  expect states(tab)[2] == "adrift" and places(tab)[2] == 26_900
  tab.click("Haul Marigold west")
  wait(5s)
  expect places(tab)[2] == 25_900
}

test "a boat that's made fast across a post rides out a gale on lines to the posts beyond" {
  set_time_limit(3m)
  tab = open_dock()
  shift_marigold(tab)
  expect places(tab)[2] == 23_000

  // With Curlew loose, the only lines on the east side of the first post can be Marigold's.
  tab.click("Cast off Curlew")
  wait(200ms)
  expect shows_ring(tab, 10.2) and shows_ring(tab, 32.8) and not shows_ring(tab, 21.0)
  tab.click("Make fast Curlew")
  for seconds in [6, 60] {
    tab.click("Blow east")
    for _ in 0..seconds {
      wait(1s)
      expect 21_500 < places(tab)[2] < 24_500
    }
  }
}

test "a gale packs the loose boats against the east quay, where they're rafted up" {
  set_time_limit(3m)
  tab = open_dock()
  for name in names { tab.click("Cast off {name}") }
  tab.click("Blow east")
  wait(1m)
  for name in names {
    expect not is_ticked(tab, "Raft up all four boats")
    tab.click("Make fast {name}")
    before = places(tab)
    wait(1s)
    for i, x in places(tab) { expect (x - before[i]).abs() < 100 }
  }

  expect is_ticked(tab, "Raft up all four boats")
  expect 23_000 < places(tab)[0] < 25_700 and places(tab) == places(tab).sorted()
}
