// What Still the water and C do to the water, the gauge and the boats.
import test_tabs { BrowserTab, css, wait }
import ./helpers {
  blow_gale, charted, drag, is_ticked, latest, open_dock, open_harbor, places, pools_shown, reload,
  saved, shows_mud, shows_water, states, wind_shown,
}
import ./model/harbor { original_boats }

with test_tabs

fn staffs(tab: BrowserTab) -> (Int, Int) { (latest(tab, "west"), latest(tab, "east")) }

test "the button levels the water at once, turns the wind off, and leaves nothing to undo" {
  set_time_limit(3m)
  tab = open_dock()
  tab.click("Blow east")
  wait(3s)
  expect (latest(tab, "west") - 550).abs() <= 10 and (latest(tab, "east") - 700).abs() <= 10
  tab.click("Still the water")
  expect staffs(tab) == (600, 600) and wind_shown(tab) == "Calm"
  expect tab.attribute("Blow east", "aria-pressed") == "false"
  wait(1m)
  expect (charted(tab, "west") + charted(tab, "east")).all(level => level == 600)
  expect tab.is_disabled("Undo")
}

test "the rhythm, the logbook and the chart's old swings stay" {
  set_time_limit(3m)
  tab = open_dock()
  blow_gale(tab, "right")
  wait(40s)
  expect tab.texts(css(".rhythm")) == ["Rhythm: 12.0 s there and back"]
  tab.press("c")
  wait(10s)
  expect tab.texts(css(".rhythm")) == ["Rhythm: 12.0 s there and back"]
  expect is_ticked(tab, "Time the false tide")
  for line in ["west", "east"] {
    levels = charted(tab, line)
    expect levels.size == 600 and levels[500..].all(level => level == 600)
    expect levels[380..499].any(level => level > 610) and levels[380..499].any(level => level < 590)
  }
}

test "a swing that's cut short gives no rhythm and no tick" {
  set_time_limit(3m)
  tab = open_dock()
  blow_gale(tab, "right")
  wait(5s)
  tab.press("c")
  wait(1m)
  expect tab.texts(css(".rhythm")) == ["Blow, then let go, to time its rhythm"]
  expect not is_ticked(tab, "Time the false tide")
}

test "a dredged dock keeps its bottom and its Undo, and is still after a reload at once" {
  set_time_limit(3m)
  tab = open_dock()
  drag(tab, (4.1, 0.3), (43.9, 0.3))
  wait(10s)
  blow_gale(tab, "left")
  tab.press("c")
  expect staffs(tab) == (500, 500) and tab.is_enabled("Undo")
  reload(tab)
  expect shows_mud(tab, 22.0, 0.3) and shows_water(tab, 22.0, 0.75)
  always(() => staffs(tab) == (500, 500), () => wait(10s))
}

test "loose boats stop where they are, and the others keep their lines" {
  set_time_limit(3m)
  tab = open_dock()
  for name in ["Marigold", "Dunlin"] { tab.click("Cast off {name}") }
  blow_gale(tab, "right")
  tab.press("c")
  stopped = places(tab)
  expect (stopped[2] - 30_000).abs() < 600 and (stopped[3] - 41_000).abs() < 600
  wait(1m)
  for i in 2..4 {
    expect states(tab)[i] == "adrift" and (places(tab)[i] - stopped[i]).abs() <= 50
  }

  for i in 0..2 {
    expect saved(tab).boats[i].berth == original_boats(:deep_dock)[i].berth
  }
}

test "a press ends a pause, and floats a boat that the gale had grounded" {
  tab = open_harbor()
  blow_gale(tab, "right")
  tab.click("Pause")
  expect states(tab)[1].starts_with("aground")
  tab.click("Still the water")
  expect tab.attribute("Pause", "aria-pressed") == "false" and staffs(tab) == (600, 600)
  expect not states(tab)[1].starts_with("aground")
  expect pools_shown(tab) == "A pool stands at 6.00 m."
}

test "stretched lines draw the boats in just as far, whether you stay, visit or reload" {
  set_time_limit(2m)
  tab = open_dock()
  tab.click("Blow west")
  wait(3s)
  tab.press("c")
  expect (places(tab)[0] - 5770).abs() <= 50 and (places(tab)[1] - 14_630).abs() <= 50
  match each("stay", "visit", "reload") {
    "visit" => for harbor in ["The Bar", "Deep Dock"] { tab.click(harbor) }
    "reload" => reload(tab)
    else => {}
  }

  for _ in 0..25 {
    wait(200ms)

    // A press of the harbor that's already chosen saves it.
    tab.click("Deep Dock")
    expect places(tab)[0] <= 6260 and places(tab)[1] <= 14_860
  }

  expect places(tab)[0] >= 6160 and places(tab)[1] >= 14_760
}

test "a boat that's barely touching the mud keeps one row on stilled water" {
  set_time_limit(4m)
  (harbor, from, to) =
    each(("Old Harbor", (8.0, 5.5), (8.0, 7.0)), ("The Saltings", (17.0, 0.5), (17.0, 0.5)))
  tab = open_harbor()
  tab.click(harbor)
  drag(tab, from, to)
  wait(10s)
  tab.press("c")
  wait(30s)
  rows = states(tab)
  always(() => states(tab) == rows, () => wait(1m))
}
