// What Undo, Reset, Help, stilling, a change of harbor and leaving the window each let go of.
import test_tabs { BrowserTab, css, wait }
import ./helpers {
  drag_sky, haul, open_dock, open_harbor, places, point_at, saved, shows_mud, wind_shown,
}

with test_tabs

fn wind_soon_after(tab: BrowserTab) -> Text {
  wait(2s)
  wind_shown(tab)
}

test "a Blow button stays on through Undo, Help and the same harbor, until Reset" {
  set_time_limit(2m)
  tab = open_dock()
  tab.press("w")
  tab.click("Blow east")
  for buttons in [["Undo"][..], ["Help", "Close"], ["Deep Dock"]] {
    for button in buttons { tab.click(button) }
    expect wind_soon_after(tab) == "Gale, 40 kn →"
    expect tab.attribute("Blow east", "aria-pressed") == "true"
  }

  tab.click("Reset")
  expect tab.attribute("Blow east", "aria-pressed") == "false" and wind_soon_after(tab) == "Calm"
}

test "a held arrow blows on through Reset and the same harbor, until another is chosen" {
  set_time_limit(2m)
  tab = open_dock()
  tab.key_down("right")
  for button in ["Reset", "Deep Dock"] {
    tab.click(button)
    expect wind_soon_after(tab) == "Gale, 40 kn →"
  }

  tab.click("The Bar")
  expect wind_soon_after(tab) == "Calm"
  tab.key_repeat("right")
  expect wind_soon_after(tab) == "Calm"
}

test "only Reset and a change of harbor put the spade away" {
  set_time_limit(2m)
  tab = open_dock()
  for (button, stays) in [
    ("Undo", true), ("Still the water", true), ("Deep Dock", true), ("Reset", false),
    ("The Bar", false), ("Help", true),
  ] {
    tab.press("w")
    tab.press_in(button, "enter")
    expect tab.count(css("canvas.digging")) == if stays { 1 } else { 0 }
  }
}

test "undoing in the middle of a drag ends the drag" {
  tab = open_harbor()
  point_at(tab, 22.0, 4.0)
  tab.pointer_down()
  tab.press("ctrl+z")
  point_at(tab, 30.0, 4.0)
  tab.pointer_up()
  wait(1s)
  expect not shows_mud(tab, 22.0, 3.5) and not shows_mud(tab, 26.0, 3.5) and tab.is_disabled("Undo")
}

test "leaving the window lets go of the keys and the drag" {
  tab = open_harbor()
  tab.key_down("right")
  drag_sky(tab, 10.0, 30.0)
  tab.hide()
  tab.show()
  wait(2s)
  expect wind_shown(tab) == "Calm"
}

test "after a stilling, an arrow that's still held has to be pressed again" {
  set_time_limit(2m)
  tab = open_dock()
  tab.key_down("right")
  wait(3s)
  tab.press("c")
  always(
    () => wind_shown(tab) == "Calm",
    () => for _ in 0..5 {
      tab.key_repeat("right")
      wait(1s)
    },
  )
  tab.key_up("right")
  tab.key_down("right")
  wait(1s)
  expect wind_shown(tab) == "Gale, 40 kn →"
}

test "stilling ends a drag of the sky, the mud or a hull" {
  set_time_limit(2m)
  tab = open_dock()
  tab.click("Cast off Marigold")
  match each("sky", "mud", "hull") {
    "sky" => drag_sky(tab, 10.0, 30.0)
    "hull" => haul(tab, 26.9, 22.0)
    else => {
      point_at(tab, 22.0, 1.5)
      tab.pointer_down()
    }
  }

  wait(1s)
  tab.press("c")
  stilled = saved(tab)
  point_at(tab, 35.0, 4.0)
  wait(2s)
  expect wind_shown(tab) == "Calm" and saved(tab).basin == stilled.basin
  expect places(tab)[2] == stilled.boats[2].x
}

test "a harbor comes back unpaused and calm, even if an arrow is still held" {
  tab = open_harbor()
  tab.key_down("right")
  wait(1s)
  tab.press("p")
  for harbor in ["The Bar", "Old Harbor"] { tab.click(harbor) }
  tab.key_repeat("right")
  always(() => wind_shown(tab) == "Calm", () => wait(1s))
  expect tab.attribute("Pause", "aria-pressed") == "false"
  tab.key_up("right")
  tab.key_down("right")
  wait(1s)
  expect wind_shown(tab) == "Gale, 40 kn →"
}
