// What begins a pause, and what ends one.
import test_tabs { BrowserTab, wait }
import ./helpers { drag_sky, open_dock, open_harbor, wind_shown }

with test_tabs

fn is_paused(tab: BrowserTab) -> Bool { tab.attribute("Pause", "aria-pressed") == "true" }

test "a pause outlasts what changes nothing, and is ended by W, a real Undo or Reset" {
  tab = open_dock()
  for key in ["p", "a", "d", "ctrl+z"] {
    tab.press(key)
    expect is_paused(tab)
  }

  tab.click("Deep Dock")
  expect is_paused(tab)
  for key in ["w", "ctrl+z"] {
    tab.press(key)
    expect not is_paused(tab)
    tab.press("p")
    expect is_paused(tab)
  }

  tab.click("Reset")
  expect not is_paused(tab)
}

test "a pause holds the harbor still, until it's blown on again" {
  tab = open_harbor()
  drag_sky(tab, 10.0, 30.0)
  wait(1s)
  tab.press("p")
  tab.pointer_up()
  wait(2s)
  expect wind_shown(tab) == "Gale, 40 kn →" and tab.attribute("Pause", "aria-pressed") == "true"
  tab.click("Blow west")
  wait(1s)
  expect wind_shown(tab) == "Gale, 40 kn ←" and tab.attribute("Pause", "aria-pressed") == "false"
}

test "holding P pauses once" {
  tab = open_harbor()
  tab.key_down("p")
  tab.key_repeat("p")
  tab.key_up("p")
  expect tab.attribute("Pause", "aria-pressed") == "true"
}
