// W and S, which heap the mud up and dig it out.
import test_tabs { BrowserTab, wait }
import ./helpers { drag, open_dock, open_harbor, saved, shows_mud, shows_water }

with test_tabs

// The spade's keys start in this column, at 24.1 m.
const middle = 120

fn dam_the_middle(tab: BrowserTab) {
  drag(tab, (24.1, 1.0), (24.1, 7.5))
  wait(5s)
}

test "W in a second tab leaves the first tab's dam standing" {
  set_time_limit(2m)
  (first, second) = (open_dock(), open_harbor())
  dam_the_middle(first)
  second.press("w")
  expect saved(second).plan[middle] == 7500
  wait(2s)
  expect saved(second).basin.beds[middle] == 7500 and shows_mud(second, 24.1, 7.2)
}

test "S in a second tab digs from the bottom that the first tab's Undo left" {
  set_time_limit(2m)
  first = open_dock()
  dam_the_middle(first)
  second = open_harbor()
  first.click("Undo")
  wait(5s)
  second.press("s")
  expect saved(second).plan[middle] == 1000
  wait(1s)
  expect shows_mud(second, 24.1, 0.8) and shows_water(second, 24.1, 4.0)
}
