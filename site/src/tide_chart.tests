import test_tabs { BrowserTab, css, wait }
import ./helpers { color_at, drag, drag_sky, latest, open_dock, open_harbor, point_at }
import ./model/harbor { Harbor }

with test_tabs

test "in a wind toward the east, the chart falls at the west staff and rises at the east" {
  tab = open_harbor()
  expect latest(tab, "west") == 600 and latest(tab, "east") == 600
  tab.click("Blow east")
  wait(5s)

  var harbor = Harbor(:old_harbor)
  for _ in 0..5 * 120 { harbor.step(1.0) }
  expect latest(tab, "west") < 500 and latest(tab, "east") > 700

  // The page can be a frame behind, which makes a few centimeters' difference.
  expect (latest(tab, "west") - harbor.basin.surface(77) / 10).abs() <= 3
  expect (latest(tab, "east") - harbor.basin.surface(193) / 10).abs() <= 3
  tab.click("Reset")
  expect latest(tab, "west") == 600 and latest(tab, "east") == 600
}

test "the deep dock's rhythm is Merian's, and is forgotten when its bottom changes" {
  set_time_limit(2m)
  untimed: List<Text> = ["Blow, then let go, to time its rhythm"]
  tab = open_harbor()
  tab.click("Deep Dock")
  drag_sky(tab, 20.0, 22.0)
  wait(3s)
  tab.pointer_up()
  expect tab.texts(css(".rhythm")) == untimed
  wait(16s)

  // 2 × 40 m / √(9.81 m/s² × 4.5 m) is 12.04 s.
  expect tab.texts(css(".rhythm")) == ["Rhythm: 12.0 s there and back"]
  drag(tab, (22.0, 1.0), (22.0, 3.0))
  wait(400ms)
  expect tab.texts(css(".rhythm")) == untimed
}

test "after a long gale the saltings show no rhythm while they're choppy, and then the slow one" {
  set_time_limit(3m)
  tab = open_harbor()
  tab.click("The Saltings")
  tab.click("Blow east")
  wait(6s)
  tab.click("Blow east")
  wait(20s)
  expect tab.texts(css(".rhythm")) == ["Blow, then let go, to time its rhythm"]
  wait(40s)
  expect tab.texts(css(".rhythm")) == ["Rhythm: 23.1 s there and back"]
  expect tab.has_text(css(".feats .done"), "Slow the rhythm")
  expect not tab.has_text(css(".feats .done"), "Hurry the rhythm")
}

test "the chart still shows the water when the whole bottom is dredged or heaped" {
  set_time_limit(2m)
  (harbor, height) = each(("Old Harbor", 0.3), ("Deep Dock", 7.5))
  tab = open_harbor()
  tab.click(harbor)
  point_at(tab, 4.5, 1.0)
  tab.pointer_down()
  for x in [4.5, 44.0] { point_at(tab, x, height) }
  tab.pointer_up()
  tab.click("Blow east")
  wait(15s)

  box = tab.attribute(css(".chart svg"), "viewBox") else panic("the chart has no viewBox")
  [_, top, _, span] = box.split(' ').list().filter_map(word => word.to_int())
    else panic("the viewBox has another form")
  for line in ["west", "east"] { expect -top - span <= latest(tab, line) <= -top }

  // The seven labels share the chart's height equally, and each is in the middle of its share.
  expect tab.texts(css(".scale span"))
    == List.filled_by(7, row => "{(-top - span * (2 * row + 1) / 14) / 100} m")
}

test "the key is above the chart with a sample of each line, and the time axis has only times" {
  tab = open_harbor()
  expect tab.texts(css(".times span")) == ["A minute ago", "Now"]
  chart = tab.bounding_box(css(".chart"))
  for (line, name) in [("west", "West staff"), ("east", "East staff")] {
    expect tab.texts(css(".legend .{line}")) == [name]
    sample = tab.bounding_box(css(".legend .{line} .sample"))
    expect sample.width >= 20.0 and sample.height == 2.0 and sample.y < chart.y
  }
}

fn shows_staff(tab: BrowserTab, x: F64, y: F64) -> Bool {
  color = color_at(tab, x, y)
  (color.r, color.g, color.b) == if x < 24.0 { (0xb3, 0x4a, 0x2e) } else { (0x14, 0x65, 0x7f) }
}

test "the staffs stand behind the boats, and show above them" {
  tab = open_harbor()

  // These are Curlew's keel, side, cabin and sail, and then Dunlin's keel, side and cabin.
  for (x, y, beside) in [
    (15.4, 5.5, 14.8), (15.4, 6.25, 15.0), (15.4, 6.98, 15.1), (15.4, 8.6, 15.0),
    (38.6, 5.6, 39.0), (38.6, 6.3, 39.0), (38.6, 6.8, 39.0),
  ] {
    expect color_at(tab, x, y) == color_at(tab, beside, y)
  }

  expect shows_staff(tab, 15.4, 12.2) and shows_staff(tab, 38.6, 9.5)
}

test "each staff is drawn in its line's color, and is read there when the boats have gone" {
  tab = open_dock()
  for name in ["Pip", "Curlew", "Marigold", "Dunlin"] { tab.click("Cast off {name}") }
  for x in [15.4, 38.6] {
    for y in if x < 24.0 { [7.35, 11.2, 12.2] } else { [8.6, 9.5, 10.2] } {
      expect shows_staff(tab, x, y)
    }

    // Its pale edge shows through the water.
    expect Int(color_at(tab, x - 0.13, 2.5).r) > Int(color_at(tab, x - 0.5, 2.5).r) + 15
  }

  tab.click("Blow west")
  wait(6s)
  var harbor = Harbor(:deep_dock)
  for _ in 0..6 * 120 { harbor.step(-1.0) }
  expect (latest(tab, "west") - harbor.basin.surface(77) / 10).abs() <= 3
  expect (latest(tab, "east") - harbor.basin.surface(193) / 10).abs() <= 3
}
