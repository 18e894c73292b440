// Steps and questions for the page's tests. Places are in the harbor's meters.
import test_tabs { BrowserTab, TestColor, css, open_blank_tab, open_tab, wait }
import ./model/snapshot { Snapshot }

// The spade's keys start in this column, at 24.1 m.
pub const middle_column = 120

// A small window and few frames keep the tests quick. The harbor takes the same steps at any rate.
pub fn open_harbor() -> BrowserTab {
  tab = open_tab("/")
  tab.resize(960, 700)
  tab.set_frame_rate(5)
  wait(400ms)
  tab
}

pub fn open_dock() -> BrowserTab {
  tab = open_harbor()
  tab.click("Deep Dock")
  tab
}

pub fn open_phone(width: Int, height: Int) -> BrowserTab {
  tab = open_blank_tab()
  tab.add_touch_screen()
  tab.resize(width, height)
  tab.visit("/")
  tab.set_frame_rate(5)
  wait(400ms)
  tab
}

// Slides a finger up the middle of an element, between two distances from the window's top.
pub fn swipe(tab: BrowserTab, target: Str, from: F64, to: F64) {
  box = tab.bounding_box(target)
  tab.finger_down(target, box.width / 2.0, from - box.y)
  tab.finger_move(target, box.width / 2.0, to - box.y)
  tab.finger_up()
  wait(400ms)
}

pub fn reload(tab: BrowserTab) {
  tab.reload()
  tab.set_frame_rate(5)
  wait(400ms)
}

pub fn pixel_of(tab: BrowserTab, x: F64, y: F64) -> (F64, F64) {
  box = tab.bounding_box(css("canvas"))
  (x * box.width / 48.0, box.height - y * box.width / 48.0)
}

pub fn color_at(tab: BrowserTab, x: F64, y: F64) -> TestColor {
  (left, top) = pixel_of(tab, x, y)
  tab.color_at(css("canvas"), left, top)
}

pub fn shows_water(tab: BrowserTab, x: F64, y: F64) -> Bool {
  color = color_at(tab, x, y)
  color.b > color.r + 50
}

pub fn shows_mud(tab: BrowserTab, x: F64, y: F64) -> Bool {
  color = color_at(tab, x, y)
  color.r > color.g + 15 and color.g > color.b
}

pub fn point_at(tab: BrowserTab, x: F64, y: F64) {
  (left, top) = pixel_of(tab, x, y)
  tab.point_at(css("canvas"), left, top)
}

// Drags through the sky, and keeps holding.
pub fn drag_sky(tab: BrowserTab, from: F64, to: F64) {
  point_at(tab, from, 14.0)
  tab.pointer_down()
  point_at(tab, to, 14.0)
}

// Holds an arrow for three seconds.
pub fn blow_gale(tab: BrowserTab, key: Str) {
  tab.key_down(key)
  wait(3s)
  tab.key_up(key)
}

pub fn wind_shown(tab: BrowserTab) -> Text { tab.texts(css(".wind")).join("") }

pub fn drag(tab: BrowserTab, from: (F64, F64), to: (F64, F64)) {
  point_at(tab, from.0, from.1)
  tab.pointer_down()
  point_at(tab, to.0, to.1)
  tab.pointer_up()

  // This takes the spade out of the picture.
  point_at(tab, 1.0, 15.0)
}

pub fn pools_shown(tab: BrowserTab) -> Text {
  tab.name_of(css("canvas")).replace("The harbor, from the side.", "").trim()
}

pub fn build_dam(tab: BrowserTab) { drag(tab, (27.0, 2.0), (27.0, 7.5)) }

pub fn dredge(tab: BrowserTab) {
  tab.click("Deep Dock")
  drag(tab, (4.1, 0.3), (43.9, 0.3))
}

pub fn has_dam(tab: BrowserTab) -> Bool { shows_mud(tab, 27.0, 7.4) and shows_mud(tab, 27.0, 4.0) }

// Presses a hull amidships, moves the pointer, and keeps holding.
pub fn haul(tab: BrowserTab, from: F64, to: F64) {
  point_at(tab, from, 6.2)
  tab.pointer_down()
  point_at(tab, to, 6.2)
}

pub fn states(tab: BrowserTab) -> List<Text> { tab.texts(css(".fleet .state")) }

// Her sides are yellow.
pub fn shows_marigold(tab: BrowserTab, x: F64) -> Bool {
  color = color_at(tab, x, 6.4)
  color.r > 180 and color.b < 70
}

// Her stern is 3.4 m west of her middle at this height.
pub fn shows_marigold_at(tab: BrowserTab, x: F64) -> Bool {
  shows_marigold(tab, x - 3.3) and not shows_marigold(tab, x - 3.5)
}

pub fn saved(tab: BrowserTab, harbor: Str = "deep_dock") -> Snapshot {
  text = tab.stored(:local, "harbor/{harbor}") else panic("it wasn't saved")
  Snapshot.read(text) else panic("it can't be read")
}

// Where each boat's middle was last saved, in millimeters.
pub fn places(tab: BrowserTab, harbor: Str = "deep_dock") -> List<Int> {
  saved(tab, harbor: harbor).boats.map(boat => boat.x)
}

// A line ends in a dark ring, which is `x` along and 8 m up.
pub fn shows_ring(tab: BrowserTab, x: F64) -> Bool {
  color = color_at(tab, x, 7.98)
  color.r < 75 and color.b > color.r
}

// Marigold is cast off, hauled to 23 m and made fast across the middle post.
pub fn shift_marigold(tab: BrowserTab) {
  tab.click("Cast off Marigold")
  haul(tab, 26.9, 23.0)
  wait(5s)
  tab.pointer_up()
  tab.click("Make fast Marigold")
}

// The levels on a line of the chart, in centimeters. Its path is of the form "M0 -600L1 -550".
pub fn charted(tab: BrowserTab, line: Str) -> List<Int> {
  path = tab.attribute(css("path.{line}"), "d") else panic("the line has no path")
  points = path.replace("M", "L").split('L').list()[1..]
  points.map(point => point.cut('-').1?.to_int() else panic("the path has another form"))
}

pub fn latest(tab: BrowserTab, line: Str) -> Int {
  charted(tab, line).last() else panic("the line is empty")
}

pub fn is_ticked(tab: BrowserTab, feat: Str) -> Bool {
  tab.texts(css(".feats .done")).has("{feat} (done)")
}
