// How the picture and the list show what the water does to the boats.
import test_tabs { css, wait }
import ./helpers { color_at, open_harbor }
import ./model/harbor { Harbor }

with test_tabs

test "a gale grounds the upwind boat, and the slosh back floats her again" {
  set_time_limit(2m)
  tab = open_harbor()
  expect tab.texts(css(".fleet li > span:first-child")) == ["Pip", "Curlew", "Marigold", "Dunlin"]
  expect tab.texts(css(".fleet .state")) == ["afloat", "afloat", "afloat", "afloat"]
  tab.click("Blow west")
  wait(5s)
  expect tab.texts(css(".fleet li:has(.aground) span:first-child")) == ["Dunlin"]
  expect tab.has_text(css(".fleet .launch"), "aground, tilted")
  tab.click("Blow west")
  wait(6s)
  expect not tab.has_text(css(".fleet .launch"), "aground")
}

test "the trawler is drawn on her waterline, and moves downwind until her line holds her" {
  tab = open_harbor()
  expect color_at(tab, 23.9, 6.35).b < 70 and color_at(tab, 30.35, 6.8).b > 70
  tab.click("Blow east")
  wait(3s)
  expect tab.texts(css(".fleet .trawler .state")) == ["tugging at her line"]
  expect color_at(tab, 23.9, 6.35).b > 70 and color_at(tab, 30.35, 6.8).b < 70
}

test "the grounded sloop is drawn bow down, at the angle that the list gives" {
  tab = open_harbor()
  tab.click("Blow east")
  wait(5s)
  state = tab.texts(css(".fleet .sloop .state")).join("")
  degrees = state.strip_prefix("aground, tilted ")?.strip_suffix("°")?.to_float()
    else panic("she isn't aground")

  var harbor = Harbor(:old_harbor)
  for _ in 0..5 * 120 { harbor.step(1.0) }
  middle = harbor.boats[1].place()

  // The peak of her red mainsail is 4.4 m above the middle of her waterline.
  lean = degrees.to_radians()
  sail = color_at(tab, middle.x + 4.4 * lean.sin(), middle.y + 4.4 * lean.cos())
  expect degrees > 10.0 and sail.r > sail.b + 80
}
