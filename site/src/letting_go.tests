// What Undo, Reset, Help, stilling, a change of harbor and leaving the window each let go of.
import test_tabs { BrowserTab, css, wait }
import ./helpers { open_dock, wind_shown }

with test_tabs

fn wind_soon_after(tab: BrowserTab) -> Text {
  wait(2s)
  wind_shown(tab)
}

test "a Blow button stays on through Undo, Help and the same harbor, until Reset" {
  set_time_limit(2m)
  tab = open_dock()
  tab.press("w")
  tab.click("Blow east")
  for buttons in [["Undo"][..], ["Help", "Close"], ["Deep Dock"]] {
    for button in buttons { tab.click(button) }
    expect wind_soon_after(tab) == "Gale, 40 kn →"
    expect tab.attribute("Blow east", "aria-pressed") == "true"
  }

  tab.click("Reset")
  expect tab.attribute("Blow east", "aria-pressed") == "false" and wind_soon_after(tab) == "Calm"
}

test "a held arrow blows on through Reset and the same harbor, until another is chosen" {
  set_time_limit(2m)
  tab = open_dock()
  tab.key_down("right")
  for button in ["Reset", "Deep Dock"] {
    tab.click(button)
    expect wind_soon_after(tab) == "Gale, 40 kn →"
  }

  tab.click("The Bar")
  expect wind_soon_after(tab) == "Calm"
  tab.key_repeat("right")
  expect wind_soon_after(tab) == "Calm"
}

test "only Reset and a change of harbor put the spade away" {
  set_time_limit(2m)
  tab = open_dock()
  for (button, stays) in [
    ("Undo", true), ("Still the water", true), ("Deep Dock", true), ("Reset", false),
    ("The Bar", false), ("Help", true),
  ] {
    tab.press("w")
    tab.press_in(button, "enter")
    expect tab.count(css("canvas.digging")) == if stays { 1 } else { 0 }
  }
}
