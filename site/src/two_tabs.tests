// Two tabs that have the same harbors and logbook.
import random
import test_tabs { BrowserTab, css, wait }
import ./helpers {
  blow_gale, build_dam, drag, dredge, has_dam, middle_column, open_dock, open_harbor, places,
  point_at, reload, saved, shift_marigold, shows_marigold_at, shows_mud, shows_water, states,
}

with test_tabs

fn all_stored(tab: BrowserTab) -> List<(Text, Text?)> {
  tab.stored_keys(:local).map(key => (key, tab.stored(:local, key)))
}

test "an untouched tab overwrites nothing as its dam rises, and its own reload loses none of that" {
  set_time_limit(2m)
  first = open_harbor()
  first.store(:local, "logbook", `{"done":["ground","perch"]}`)
  build_dam(first)
  first.hide()
  before = all_stored(first)
  second = open_harbor()
  expect not has_dam(second)
  wait(3s)
  reload(second)
  expect has_dam(second) and all_stored(second) == before

  // What it watched gives way to anything that's saved afterward.
  first.show()
  first.click("Reset")
  reload(second)
  wait(2s)
  expect shows_water(second, 27.0, 2.3)
}

test "a tab that was left behind goes on from the other's digging, whatever is done in it" {
  set_time_limit(6m)
  (first, second) = (open_harbor(), open_harbor())
  drag(second, (20.0, 3.0), (20.0, 4.0))
  build_dam(first)
  dredge(first)
  for key in each(["right", "right"], ["w", "ctrl+z"], ["ctrl+z", "ctrl+z"], ["a", "d"]) {
    second.press(key)
  }

  second.click("Deep Dock")
  first.close()
  wait(1s)
  expect shows_water(second, 22.0, 0.75)
  reload(second)
  second.click("Old Harbor")
  wait(2s)
  expect has_dam(second) and shows_mud(second, 20.0, 3.8)
}

test "of two tabs that blow on one harbor at the same time, the one touched last is saved" {
  set_time_limit(3m)
  (first, second) = (open_harbor(), open_harbor())
  first.click("Blow east")
  wait(600ms)
  second.click("Blow west")
  wait(7s)
  second.close()
  wait(2s)
  reload(first)
  expect shows_water(first, 4.6, 7.0) and not shows_water(first, 33.5, 5.7)
}

fn dam_the_middle(tab: BrowserTab) {
  drag(tab, (24.1, 1.0), (24.1, 7.5))
  wait(5s)
}

test "W in a second tab leaves the first tab's dam standing" {
  set_time_limit(2m)
  (first, second) = (open_dock(), open_harbor())
  dam_the_middle(first)
  second.press("w")
  expect saved(second).plan[middle_column] == 7500
  wait(2s)
  expect saved(second).basin.beds[middle_column] == 7500 and shows_mud(second, 24.1, 7.2)
}

test "S in a second tab digs from the bottom that the first tab's Undo left" {
  set_time_limit(2m)
  first = open_dock()
  dam_the_middle(first)
  second = open_harbor()
  first.click("Undo")
  wait(5s)
  second.press("s")
  expect saved(second).plan[middle_column] == 1000
  wait(1s)
  expect shows_mud(second, 24.1, 0.8) and shows_water(second, 24.1, 4.0)
}

test "whatever either tab has done, W and S go half a meter from the bottom that was last dug" {
  set_time_limit(3m)
  var choices = random.new(each(1, 2, 3))
  tabs = [open_dock(), open_harbor()]
  tabs[0].press("w")
  for _ in 0..40 {
    (tab, column) = (tabs[choices.below(2)], 90 + 4 * choices.below(5))
    x = 0.2 * F64(column) + 0.1
    match choices.below(6) {
      0 | 1 => drag(tab, (x, 0.3), (x, F64(choices.below(10))))
      2 => tab.press("ctrl+z")
      3 => wait(400ms)
      else => {
        (key, rise) = if choices.below(2) == 0 { ("w", 500) } else { ("s", -500) }
        before = saved(tab).plan
        point_at(tab, x, 0.3)
        tab.press(key)
        expect saved(tab).plan[column] == (before[column] + rise).clamp(500, 7500)
      }
    }
  }
}

test "two tabs that handle the boats in turn lose nothing, and an untouched one saves nothing" {
  set_time_limit(3m)
  first = open_dock()
  second = open_harbor()
  shift_marigold(first)
  first.click("Cast off Pip")
  wait(2s)
  expect places(first)[2] == 23_000 and states(second)[0] == "afloat"

  // Its button is out of date, and mustn't make her fast again.
  second.click("Cast off Pip")
  second.click("Haul Pip east")
  wait(2s)
  expect shows_marigold_at(second, 23.0) and states(second)[0] == "adrift"
  first.click("Cast off Dunlin")
  expect places(first) == [7900, 15_400, 23_000, 38_600]
}

test "a stilling outlasts another tab's rocking, and changes no other harbor" {
  set_time_limit(2m)
  (tab, other) = (open_harbor(), open_harbor())
  blow_gale(tab, "right")
  tab.click("Deep Dock")
  left = saved(tab, harbor: "old_harbor")
  other.click("Deep Dock")
  blow_gale(other, "right")
  tab.press("c")
  wait(3s)
  expect saved(tab).basin.depths[20..220].all(depth => depth == 4500)
  expect saved(tab, harbor: "old_harbor") == left
}

test "two tabs that log feats at the same time keep them all" {
  set_time_limit(2m)
  (first, second) = (open_harbor(), open_harbor())
  first.click("Blow east")
  for berth in [15.4, 26.9, 38.6] { drag(second, (berth, 1.0), (berth, 7.5)) }
  wait(4s)
  expect first.has_text(css(".feats .done"), "Ground three boats at once")
  expect first.texts(css(".feats .done")) == second.texts(css(".feats .done"))
}
