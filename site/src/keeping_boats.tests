// What's kept of the boats, over a visit elsewhere or a reload.
import json
import test_tabs { BrowserTab, css, wait }
import ./helpers {
  build_dam, has_dam, haul, open_dock, open_harbor, places, pools_shown, reload, saved,
  shift_marigold, shows_marigold_at, shows_ring, states,
}

with test_tabs

fn are_all_fast(tab: BrowserTab) -> Bool {
  tab.texts(css(".fleet .moor")) == ["Cast off", "Cast off", "Cast off", "Cast off"]
}

test "the boats are kept over a visit and a reload, until Reset makes them fast in their berths" {
  set_time_limit(2m)
  tab = open_dock()
  shift_marigold(tab)
  tab.click("Cast off Dunlin")
  left = saved(tab).boats
  tab.click("The Bar")
  wait(400ms)
  expect are_all_fast(tab) and shows_marigold_at(tab, 26.9) and shows_ring(tab, 21.0)
  for reloads in [false, true] {
    if reloads { reload(tab) } else { tab.click("Deep Dock") }
    wait(2s)
    expect shows_marigold_at(tab, 23.0) and saved(tab).boats == left
    expect shows_ring(tab, 32.8) and not shows_ring(tab, 21.0)
    expect states(tab)[3] == "adrift" and tab.is_disabled("Undo")
  }

  tab.click("Reset")
  expect places(tab) == [6900, 15_400, 26_900, 38_600] and are_all_fast(tab)
  expect tab.is_disabled("Undo")
}

test "a dam is kept with the boats in their berths, if they're misplaced, unreadable or missing" {
  set_time_limit(4m)
  tab = open_harbor()
  tab.click("Cast off Pip")
  build_dam(tab)
  wait(1m)
  tab.click("Pause")
  tab.resize(800, 390)
  var dammed = saved(tab, harbor: "old_harbor")
  dammed.boats[0].x = 38_600
  misplaced = json.encode(dammed)

  // This is how the page saved a harbor before its boats could be handled.
  older = json.fill(
    `{"basin":{"beds":?,"depths":?},"plan":?}`,
    dammed.basin.beds,
    dammed.basin.depths,
    dammed.plan,
  )
  for text in [misplaced, misplaced.replace(`"x":38600`, `"x":"east"`), older] {
    tab.store(:local, "harbor/old_harbor", text)
    reload(tab)
    expect has_dam(tab) and are_all_fast(tab)
    expect pools_shown(tab) == "A pool stands at 6.55 m. A pool stands at 6.68 m."
    expect tab.is_visible("6.55 m") and tab.is_visible("6.68 m")
    tab.click("Pause")
    berths = saved(tab, harbor: "old_harbor").boats.filter_map(boat => boat.berth?.x)
    expect berths == [6900, 15_400, 26_900, 38_600]
    for i, x in places(tab, harbor: "old_harbor") { expect (x - berths[i]).abs() < 50 }
  }
}

test "a reload at once loses no finished haul, and no press of a button" {
  tab = open_dock()
  tab.click("Cast off Marigold")
  haul(tab, 26.9, 25.0)
  wait(1s)
  tab.pointer_up()
  reload(tab)
  expect shows_marigold_at(tab, 25.0) and states(tab)[2] == "adrift"
  tab.click("Haul Marigold west")
  reload(tab)
  wait(1s)
  expect shows_marigold_at(tab, 24.0)
}

test "a drifting boat is saved every second" {
  tab = open_dock()
  tab.click("Cast off Pip")
  tab.click("Blow east")
  wait(1200ms)
  earlier = places(tab)[0]
  wait(1s)
  expect places(tab)[0] > earlier + 500
}

test "boats that were handled while the browser refused to save are saved once it relents" {
  tab = open_dock()
  tab.set_storage_full(true)
  shift_marigold(tab)
  tab.set_storage_full(false)
  wait(2s)
  reload(tab)
  expect shows_marigold_at(tab, 23.0) and are_all_fast(tab)
}

test "an older harbor isn't saved again just because another is played" {
  tab = open_dock()
  tab.click("Cast off Pip")
  dock = saved(tab)
  older = json.encode(dock).cut_text(`,"boats"`).0 + "}"
  tab.click("Old Harbor")
  tab.store(:local, "harbor/deep_dock", older)
  reload(tab)
  tab.click("Cast off Pip")
  expect tab.stored(:local, "harbor/deep_dock") == older
}
