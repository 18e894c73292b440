// How the boats settle on stilled water.
import test_tabs { wait }
import ./helpers { drag, open_dock, open_harbor, places, reload, states }

with test_tabs

test "stretched lines draw the boats in just as far, whether you stay, visit or reload" {
  set_time_limit(2m)
  tab = open_dock()
  tab.click("Blow west")
  wait(3s)
  tab.press("c")
  expect (places(tab)[0] - 5770).abs() <= 50 and (places(tab)[1] - 14_630).abs() <= 50
  match each("stay", "visit", "reload") {
    "visit" => for harbor in ["The Bar", "Deep Dock"] { tab.click(harbor) }
    "reload" => reload(tab)
    else => {}
  }

  for _ in 0..25 {
    wait(200ms)

    // A press of the harbor that's already chosen saves it.
    tab.click("Deep Dock")
    expect places(tab)[0] <= 6260 and places(tab)[1] <= 14_860
  }

  expect places(tab)[0] >= 6160 and places(tab)[1] >= 14_760
}

test "a boat that's barely touching the mud keeps one row on stilled water" {
  set_time_limit(4m)
  (harbor, from, to) =
    each(("Old Harbor", (8.0, 5.5), (8.0, 7.0)), ("The Saltings", (17.0, 0.5), (17.0, 0.5)))
  tab = open_harbor()
  tab.click(harbor)
  drag(tab, from, to)
  wait(10s)
  tab.press("c")
  wait(30s)
  rows = states(tab)
  always(() => states(tab) == rows, () => wait(1m))
}
