// What's kept of the mud and the water, over a visit elsewhere or a reload.
import test_tabs { BrowserTab, css, wait }
import ./helpers {
  build_dam, drag, dredge, has_dam, latest, open_harbor, pools_shown, reload, shows_mud,
  shows_water, wind_shown,
}

with test_tabs

fn chosen(tab: BrowserTab) -> Text { tab.texts(css(`.segmented [aria-pressed="true"]`)).join("") }

// The bottom is read from the picture, and the water from the end of the chart, in centimeters.
fn expect_dock(tab: BrowserTab, bottom: F64, water: Int) {
  expect chosen(tab) == "Deep Dock"
  expect shows_mud(tab, 22.0, bottom - 0.2) and shows_water(tab, 22.0, bottom + 0.25)
  expect latest(tab, "west") == water
}

test "a dam, its pools and its Undo are still there after a gale in another harbor" {
  set_time_limit(3m)
  tab = open_harbor()
  build_dam(tab)
  wait(1m)
  expect pools_shown(tab) == "A pool stands at 6.55 m. A pool stands at 6.68 m."
  tab.click("The Bar")
  tab.click("Blow east")
  wait(5s)
  tab.click("Old Harbor")
  for _ in 0..3 {
    expect wind_shown(tab) == "Calm" and tab.has_text(css(".fleet .trawler"), "aground")
    expect pools_shown(tab) == "A pool stands at 6.55 m. A pool stands at 6.68 m."
    wait(2s)
    expect has_dam(tab)
  }

  tab.click("Undo")
  wait(2s)
  expect not has_dam(tab) and shows_water(tab, 27.0, 2.3)
}

test "a dam that was left while it was still rising is carried through" {
  tab = open_harbor()
  build_dam(tab)
  wait(400ms)
  expect not has_dam(tab)
  tab.click("The Bar")
  expect tab.is_disabled("Undo")
  tab.click("Old Harbor")
  wait(2s)
  expect has_dam(tab)
}

test "a dredged dock opens as it was left, with nothing to undo" {
  set_time_limit(4m)
  (tab, _) = (open_harbor(), open_harbor())
  dredge(tab)
  wait(1m)
  expect_dock(tab, 0.5, 500)
  reload(tab)
  expect_dock(tab, 0.5, 500)
  expect tab.is_disabled("Undo")
}

test "a pool that a gale topped up keeps its level over a visit and a reload" {
  set_time_limit(3m)
  tab = open_harbor()
  tab.click("Blow east")
  wait(6s)
  tab.click("Blow east")
  wait(1m)
  expect pools_shown(tab) == "A pool stands at 6.52 m."
  for harbor in ["Deep Dock", "Old Harbor"] { tab.click(harbor) }
  expect pools_shown(tab) == "A pool stands at 6.52 m."
  reload(tab)
  expect pools_shown(tab) == "A pool stands at 6.52 m."
}

test "a reload at once loses no drag and no Undo" {
  set_time_limit(2m)
  tab = open_harbor()
  build_dam(tab)
  reload(tab)
  wait(1600ms)
  expect has_dam(tab)
  drag(tab, (27.0, 7.0), (27.0, 2.0))
  wait(2s)
  expect not has_dam(tab)
  tab.click("Undo")
  reload(tab)
  wait(1600ms)
  expect has_dam(tab)
}

test "a reload in a gale finds the water piled up, and no wind" {
  tab = open_harbor()
  tab.click("Blow west")
  wait(6s)
  reload(tab)
  expect wind_shown(tab) == "Calm"
    and shows_water(tab, 4.6, 7.0)
    and not shows_water(tab, 33.5, 5.7)
}

test "what Reset or Undo leaves is kept, and another harbor keeps its dam" {
  set_time_limit(4m)
  tab = open_harbor()
  build_dam(tab)
  wait(2s)
  dredge(tab)
  wait(2s)
  tab.click("Reset")
  wait(400ms)
  expect_dock(tab, 1.5, 600)
  tab.click("Undo")
  wait(1m)
  reload(tab)
  expect_dock(tab, 0.5, 500)
  tab.click("Reset")
  reload(tab)
  expect_dock(tab, 1.5, 600)
  tab.click("Old Harbor")
  wait(400ms)
  expect has_dam(tab)
}

test "a damaged harbor starts afresh, and the others and the logbook are kept" {
  set_time_limit(3m)
  tab = open_harbor()
  build_dam(tab)
  wait(3s)
  dredge(tab)
  wait(1s)
  tab.click("Pause")
  text = tab.stored(:local, "harbor/deep_dock") else panic("it wasn't saved")
  first_depth = each("1", "9007199254740991", "9223372036854775807", "mud")
  tab.store(
    :local,
    "harbor/deep_dock",
    text.replace(`"depths":[0,`, `"depths":[` + "{first_depth},"),
  )
  reload(tab)
  expect_dock(tab, 1.5, 600)
  expect tab.has_text(css(".feats .done"), "Put a boat on the mud")
  tab.click("Old Harbor")
  wait(400ms)
  expect has_dam(tab)
}

test "an older logbook keeps its ticks, and an unknown choice opens Old Harbor" {
  tab = open_harbor()
  tab.store(:local, "logbook", `{"done":["ground","flood"]}`)
  tab.store(:local, "chosen-harbor", "atlantis")
  reload(tab)
  expect chosen(tab) == "Old Harbor" and tab.texts(css(".score")) == ["2 of 10"]
}

test "the harbors are kept while the browser refuses to save, and saved once it relents" {
  set_time_limit(2m)
  tab = open_harbor()
  tab.set_storage_full(true)
  build_dam(tab)
  dredge(tab)
  wait(1s)
  tab.click("Old Harbor")
  wait(2s)
  expect has_dam(tab) and tab.stored(:local, "harbor/old_harbor") is none
  tab.set_storage_full(false)
  wait(2s)
  reload(tab)
  expect has_dam(tab)
  tab.click("Deep Dock")
  wait(400ms)
  expect shows_water(tab, 22.0, 0.75)
}
