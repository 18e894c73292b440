// What Undo and Reset bring back.
import test_tabs { wait }
import ./helpers { drag, open_harbor, pools_shown, shows_mud, shows_water, wind_shown }

with test_tabs

test "another harbor starts calm, and Reset brings its own bottom back until that's undone" {
  tab = open_harbor()
  tab.click("Blow east")
  tab.click("Deep Dock")
  drag(tab, (10.8, 1.0), (10.8, 4.0))

  // Choosing the harbor that's already chosen loses nothing.
  tab.click("Deep Dock")
  wait(1s)
  expect wind_shown(tab) == "Calm" and shows_water(tab, 5.0, 3.0) and shows_mud(tab, 10.8, 3.8)
  tab.click("Reset")
  wait(400ms)
  expect shows_water(tab, 10.8, 3.8)
  tab.click("Undo")
  wait(1s)
  expect shows_mud(tab, 10.8, 3.8)
  tab.click("The Bar")
  expect tab.is_disabled("Undo")
}

test "Undo leaves the water piled up where it is, and Reset lays it level" {
  tab = open_harbor()
  drag(tab, (26.0, 2.5), (27.0, 2.5))
  tab.click("Blow west")
  wait(6s)
  tab.click("Undo")
  wait(400ms)
  expect shows_water(tab, 4.6, 7.0) and not shows_water(tab, 33.5, 5.7)
  tab.click("Reset")
  wait(400ms)
  expect not shows_water(tab, 4.6, 7.0) and shows_water(tab, 33.5, 5.7)
  expect pools_shown(tab) == "A pool stands at 6.00 m."
}
