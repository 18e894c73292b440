import test_tabs { role, wait }
import ./helpers { drag_sky, open_harbor, point_at, shows_mud, shows_water, wind_shown }

with test_tabs

test "the keys move the spade, heap the mud and take it back" {
  tab = open_harbor()
  tab.click("Deep Dock")

  // The spade starts at 24.1 m, on mud that's 1.5 m high.
  for key in ["a", "a", "a", "d", "w", "w", "w", "s"] { tab.press(key) }

  // Pointing at the sky takes the spade out of the picture.
  point_at(tab, 1.0, 15.0)
  wait(1s)
  expect shows_mud(tab, 22.5, 2.3) and shows_water(tab, 22.5, 2.75) and shows_water(tab, 24.1, 2.0)
  tab.press("ctrl+z")
  wait(1s)
  expect shows_mud(tab, 22.5, 2.75)
}

test "undoing in the middle of a drag ends the drag" {
  tab = open_harbor()
  point_at(tab, 22.0, 4.0)
  tab.pointer_down()
  tab.press("ctrl+z")
  point_at(tab, 30.0, 4.0)
  tab.pointer_up()
  wait(1s)
  expect not shows_mud(tab, 22.0, 3.5) and not shows_mud(tab, 26.0, 3.5) and tab.is_disabled("Undo")
}

test "a pause holds the harbor still, until it's blown on again" {
  tab = open_harbor()
  drag_sky(tab, 10.0, 30.0)
  wait(1s)
  tab.press("p")
  tab.pointer_up()
  wait(2s)
  expect wind_shown(tab) == "Gale, 40 kn →" and tab.attribute("Pause", "aria-pressed") == "true"
  tab.click("Blow west")
  wait(1s)
  expect wind_shown(tab) == "Gale, 40 kn ←" and tab.attribute("Pause", "aria-pressed") == "false"
}

test "the help lists the keys, and leaves none stuck down" {
  tab = open_harbor()
  tab.key_down("right")
  tab.click("Help")
  expect tab.has_text(role(:dialog), "Heap the mud up")
  expect tab.has_text(role(:dialog), "a breeze of 12 kn while you hold Shift")
  for words in ["Drag a hull", "Cast off", "Make fast", "Still the water"] {
    expect tab.has_text(role(:dialog), words)
  }

  tab.key_up("right")
  tab.click("Close")
  wait(2s)
  expect tab.count(role(:dialog)) == 0 and wind_shown(tab) == "Calm"
}

test "the letter keys do nothing while Shift is held, and the buttons still work" {
  tab = open_harbor()
  tab.key_down("shift")
  tab.key_down("right")
  wait(1s)
  for key in ["c", "p", "w", "s"] { tab.press(key) }
  expect wind_shown(tab) == "Fresh breeze, 12 kn →" and tab.is_disabled("Undo")
  expect tab.attribute("Pause", "aria-pressed") == "false"
  tab.click("Still the water")
  expect wind_shown(tab) == "Calm"
}

test "holding P pauses once" {
  tab = open_harbor()
  tab.key_down("p")
  tab.key_repeat("p")
  tab.key_up("p")
  expect tab.attribute("Pause", "aria-pressed") == "true"
}

test "a held key's repeats don't undo a button that's pressed meanwhile" {
  set_time_limit(2m)
  key = each("p", "c", "left", "right")
  tab = open_harbor()
  tab.key_down(key)
  for button in ["Blow east", "Pause", "Blow west"] {
    tab.click(role(:button, button))
    tab.key_repeat(key)
    expect tab.attribute(role(:button, button), "aria-pressed") == "true"
    expect tab.attribute(role(:button, "Pause"), "aria-pressed") == "{button == "Pause"}"
  }
}

test "the spade's keys and Undo do repeat" {
  tab = open_harbor()
  tab.key_down("w")
  tab.key_repeat("w")
  tab.key_up("w")
  tab.key_down("ctrl")
  tab.key_down("z")
  expect not tab.is_disabled("Undo")
  tab.key_repeat("z")
  expect tab.is_disabled("Undo")
}
