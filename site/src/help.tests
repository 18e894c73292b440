// What Help says, and that all of it can be reached.
import random
import test_tabs { BrowserTab, becomes_true, css, role, wait }
import ./helpers { open_harbor, open_phone, swipe, wind_shown }

with test_tabs

test "the help lists the keys, and leaves none stuck down" {
  tab = open_harbor()
  tab.key_down("right")
  tab.click("Help")
  expect tab.has_text(role(:dialog), "Heap the mud up")
  expect tab.has_text(role(:dialog), "a breeze of 12 kn while you hold Shift")
  for words in ["Drag a hull", "Cast off", "Make fast", "Still the water"] {
    expect tab.has_text(role(:dialog), words)
  }

  tab.key_up("right")
  tab.click("Close")
  wait(2s)
  expect tab.count(role(:dialog)) == 0 and wind_shown(tab) == "Calm"
}

// Whether a part of Help is wholly inside both the dialog and the window.
fn shows_in_help(tab: BrowserTab, part: Str, height: Int) -> Bool {
  (dialog, box) = (tab.bounding_box(role(:dialog)), tab.bounding_boxes(part)[0])
  max(dialog.y, 0.0) <= box.y and box.y + box.height <= min(dialog.y + dialog.height, F64(height))
}

fn is_help_at_top(tab: BrowserTab, height: Int) -> Bool {
  shows_in_help(tab, css("dialog h2"), height)
    and shows_in_help(tab, css("dialog strong", text: "Drag the sky"), height)
}

test "Help opens at its top in a short window, even after it was scrolled down and closed" {
  set_time_limit(2m)
  (width, height) = each((844, 340), (390, 664), (1366, 650))
  tab = open_phone(width, height)
  for _ in 0..2 {
    tab.click("Help")
    wait(400ms)
    expect is_help_at_top(tab, height)
    tab.scroll_by(role(:dialog), 0.0, 2000.0)
    wait(400ms)
    expect shows_in_help(tab, "Close", height)
    tab.click("Close")
  }
}

test "in any window, Help opens at its top, and the keys reach its end and close it" {
  set_time_limit(3m)
  tab = open_harbor()
  var sizes = random.new(3)
  for round in 0..16 {
    height = 300 + sizes.below(700)
    tab.resize(320 + sizes.below(1200), height)
    if round % 2 == 0 { tab.click("Help") } else { tab.press("?") }
    wait(400ms)
    expect is_help_at_top(tab, height)
    tab.press(if round % 4 < 2 { "end" } else { "tab" })
    expect becomes_true(2s, () => shows_in_help(tab, "Close", height))
    tab.press(if round % 4 == 3 { "enter" } else { "escape" })
    expect tab.count(role(:dialog)) == 0
  }
}

test "a finger scrolls Help" {
  tab = open_phone(844, 340)
  tab.click("Help")
  for _ in 0..4 { swipe(tab, role(:dialog), 290.0, 50.0) }
  expect shows_in_help(tab, "Close", 340) and not is_help_at_top(tab, 340)
}
