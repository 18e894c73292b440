// What Shift, Ctrl and a held key's repeats do to the shortcuts.
import test_tabs { role, wait }
import ./helpers { open_dock, open_harbor, wind_shown }

with test_tabs

test "the letter keys do nothing while Shift is held, and the buttons still work" {
  tab = open_harbor()
  tab.key_down("shift")
  tab.key_down("right")
  wait(1s)
  for key in ["c", "p", "w", "s"] { tab.press(key) }
  expect wind_shown(tab) == "Fresh breeze, 12 kn →" and tab.is_disabled("Undo")
  expect tab.attribute("Pause", "aria-pressed") == "false"
  tab.click("Still the water")
  expect wind_shown(tab) == "Calm"
}

test "a held key's repeats don't undo a button that's pressed meanwhile" {
  set_time_limit(2m)
  key = each("p", "c", "left", "right")
  tab = open_harbor()
  tab.key_down(key)
  for button in ["Blow east", "Pause", "Blow west"] {
    tab.click(role(:button, button))
    tab.key_repeat(key)
    expect tab.attribute(role(:button, button), "aria-pressed") == "true"
    expect tab.attribute(role(:button, "Pause"), "aria-pressed") == "{button == "Pause"}"
  }
}

test "the spade's keys and Undo do repeat" {
  tab = open_harbor()
  tab.key_down("w")
  tab.key_repeat("w")
  tab.key_up("w")
  tab.key_down("ctrl")
  tab.key_down("z")
  expect not tab.is_disabled("Undo")
  tab.key_repeat("z")
  expect tab.is_disabled("Undo")
}

test "Ctrl+C is left to the browser" {
  tab = open_dock()
  tab.click("Blow east")
  tab.press("ctrl+c")
  expect tab.attribute("Blow east", "aria-pressed") == "true"
}
