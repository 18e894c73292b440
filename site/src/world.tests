import test_tabs { css, wait }
import ./helpers { build_dam, has_dam, open_harbor, pools_shown, shows_water, wind_shown }

with test_tabs

test "a dam, its pools and its Undo are still there after a gale in another harbor" {
  set_time_limit(3m)
  tab = open_harbor()
  build_dam(tab)
  wait(1m)
  expect pools_shown(tab) == "A pool stands at 6.55 m. A pool stands at 6.68 m."
  tab.click("The Bar")
  tab.click("Blow east")
  wait(5s)
  tab.click("Old Harbor")
  for _ in 0..3 {
    expect wind_shown(tab) == "Calm" and tab.has_text(css(".fleet .trawler"), "aground")
    expect pools_shown(tab) == "A pool stands at 6.55 m. A pool stands at 6.68 m."
    wait(2s)
    expect has_dam(tab)
  }

  tab.click("Undo")
  wait(2s)
  expect not has_dam(tab) and shows_water(tab, 27.0, 2.3)
}

test "a dam that was left while it was still rising is carried through" {
  tab = open_harbor()
  build_dam(tab)
  wait(400ms)
  expect not has_dam(tab)
  tab.click("The Bar")
  expect tab.is_disabled("Undo")
  tab.click("Old Harbor")
  wait(2s)
  expect has_dam(tab)
}
