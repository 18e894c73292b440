// How the page fits windows of all sizes.
import test_tabs { BrowserTab, css, open_blank_tab, wait }
import ./helpers { shows_mud, shows_water, wind_shown }

with test_tabs

fn open_phone(width: Int, height: Int) -> BrowserTab {
  tab = open_blank_tab()
  tab.add_touch_screen()
  tab.resize(width, height)
  tab.visit("/")
  tab.set_frame_rate(5)
  wait(400ms)
  tab
}

// Slides a finger up the window, between two distances from its top.
fn swipe(tab: BrowserTab, x: F64, from: F64, to: F64) {
  tab.finger_down(css("main"), x, from - tab.bounding_box(css("main")).y)
  tab.finger_move(css("main"), x, to - tab.bounding_box(css("main")).y)
  tab.finger_up()
  wait(400ms)
}

test "on a phone held sideways, a swipe under the picture scrolls to the toolbar" {
  set_time_limit(2m)
  (width, height) = each((915, 330), (932, 330), (844, 300))
  tab = open_phone(width, height)
  picture = tab.bounding_box(css("canvas"))
  expect picture.y + picture.height + 44.0 <= F64(height)
  expect shows_mud(tab, 27.0, 1.8) and shows_water(tab, 27.0, 2.3)
  swipe(tab, F64(width) / 2.0, F64(height) - 10.0, 100.0)
  toolbar = tab.bounding_box(css(".toolbar"))
  expect 0.0 <= toolbar.y and toolbar.y + toolbar.height <= F64(height)
  expect tab.is_disabled("Undo") and wind_shown(tab) == "Calm"
}

test "the narrowest phone doesn't scroll sideways" {
  expect not open_phone(320, 700).overflows_horizontally(css("html"))
}
