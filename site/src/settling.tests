// How the boats settle on stilled water.
import test_tabs { wait }
import ./helpers { open_dock, places, reload }

with test_tabs

test "stretched lines draw the boats in just as far, whether you stay, visit or reload" {
  set_time_limit(2m)
  tab = open_dock()
  tab.click("Blow west")
  wait(3s)
  tab.press("c")
  expect (places(tab)[0] - 5770).abs() <= 50 and (places(tab)[1] - 14_630).abs() <= 50
  match each("stay", "visit", "reload") {
    "visit" => for harbor in ["The Bar", "Deep Dock"] { tab.click(harbor) }
    "reload" => reload(tab)
    else => {}
  }

  for _ in 0..25 {
    wait(200ms)

    // A press of the harbor that's already chosen saves it.
    tab.click("Deep Dock")
    expect places(tab)[0] <= 6260 and places(tab)[1] <= 14_860
  }

  expect places(tab)[0] >= 6160 and places(tab)[1] >= 14_760
}
