// Whole jobs with the boats, as someone would do them on the page.
import test_tabs { wait }
import ./helpers {
  drag, haul, is_ticked, open_dock, open_harbor, places, pools_shown, saved, shift_marigold,
  shows_ring, states, wind_shown,
}

with test_tabs

const names = ["Pip", "Curlew", "Marigold", "Dunlin"]

test "a boat that's made fast is hauled only to the end of her line" {
  tab = open_dock()
  haul(tab, 15.4, 30.0)
  wait(5s)
  expect 15_700 < places(tab)[1] < 16_500 and states(tab)[1] == "tugging at her line"
  expect wind_shown(tab) == "Calm" and tab.is_disabled("Undo")
  expect saved(tab).basin.depths[20..220].all(depth => depth == 4500)
}

test "a loose boat has no lines and stays put, until her button hauls her a meter" {
  set_time_limit(3m)
  tab = open_dock()
  wait(200ms)
  expect shows_ring(tab, 21.0) and shows_ring(tab, 32.8)
  tab.click("Cast off Marigold")
  wait(1m)
  expect not shows_ring(tab, 21.0) and not shows_ring(tab, 32.8)
  expect states(tab)[2] == "adrift" and places(tab)[2] == 26_900
  tab.click("Haul Marigold west")
  wait(5s)
  expect places(tab)[2] == 25_900
}

test "a boat that's made fast across a post rides out a gale on lines to the posts beyond" {
  set_time_limit(3m)
  tab = open_dock()
  shift_marigold(tab)
  expect places(tab)[2] == 23_000

  // With Curlew loose, the only lines on the east side of the first post can be Marigold's.
  tab.click("Cast off Curlew")
  wait(200ms)
  expect shows_ring(tab, 10.2) and shows_ring(tab, 32.8) and not shows_ring(tab, 21.0)
  tab.click("Make fast Curlew")
  for seconds in [6, 60] {
    tab.click("Blow east")
    for _ in 0..seconds {
      wait(1s)
      expect 21_500 < places(tab)[2] < 24_500
    }
  }
}

test "a gale packs the loose boats against the east quay, where they're rafted up" {
  set_time_limit(3m)
  tab = open_dock()
  for name in names { tab.click("Cast off {name}") }
  tab.click("Blow east")
  wait(1m)
  for name in names {
    expect not is_ticked(tab, "Raft up all four boats")
    tab.click("Make fast {name}")
    before = places(tab)
    wait(1s)
    for i, x in places(tab) { expect (x - before[i]).abs() < 100 }
  }

  expect is_ticked(tab, "Raft up all four boats")
  expect 23_000 < places(tab)[0] < 25_700 and places(tab) == places(tab).sorted()
}

test "Pip stops at her bank until it's dug away, and then pushes Curlew ahead of her" {
  set_time_limit(4m)
  tab = open_harbor()
  tab.click("Cast off Pip")
  haul(tab, 6.9, 15.0)
  wait(10s)
  tab.pointer_up()
  stopped = places(tab, harbor: "old_harbor")[0]
  expect 7500 < stopped < 8100 and pools_shown(tab) == "A pool stands at 6.00 m."
  haul(tab, F64(stopped) / 1000.0, 6.9)
  wait(1s)
  tab.pointer_up()
  expect states(tab)[0] == "adrift"

  drag(tab, (8.0, 5.1), (12.0, 5.1))
  wait(1m)
  expect not is_ticked(tab, "Bring Pip out of her pool")
  tab.click("Cast off Curlew")
  haul(tab, F64(places(tab, harbor: "old_harbor")[0]) / 1000.0, 12.5)
  wait(10s)
  [pip, curlew, ..] = places(tab, harbor: "old_harbor") else panic("there should be four boats")
  expect (pip - 12_500).abs() < 50 and curlew > 16_600
  expect is_ticked(tab, "Bring Pip out of her pool")
}
