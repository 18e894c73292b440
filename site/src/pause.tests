import test_tabs { BrowserTab }
import ./helpers { open_dock }

with test_tabs

fn is_paused(tab: BrowserTab) -> Bool { tab.attribute("Pause", "aria-pressed") == "true" }

test "a pause outlasts what changes nothing, and is ended by W, a real Undo or Reset" {
  tab = open_dock()
  for key in ["p", "a", "d", "ctrl+z"] {
    tab.press(key)
    expect is_paused(tab)
  }

  tab.click("Deep Dock")
  expect is_paused(tab)
  for key in ["w", "ctrl+z"] {
    tab.press(key)
    expect not is_paused(tab)
    tab.press("p")
    expect is_paused(tab)
  }

  tab.click("Reset")
  expect not is_paused(tab)
}
