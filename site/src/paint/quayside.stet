// What stands on the quays: the harbormaster's cottage in the west, and the light in the east.
import ../model/harbor { Harbor }
import ../model/layouts { quay_height }
import ../model/units { Point }
import ./flags { paint_pennant }
import ./pen { Pen }

const slate = "#34495a"
const whitewash = "#fffaf0"
const red = "#d24a37"
const lamplight = "#ffd873"

pub fn paint_quayside(pen: Pen, harbor: Harbor) {
  (wind, seconds) = (harbor.wind, harbor.seconds())
  pen.placed(Point(0.0, quay_height), 0.0, 1.0, () => {
    paint_smoke(pen, Point(1.85, 4.2), wind, seconds)
    paint_cottage(pen)
  })

  pen.placed(Point(46.3, quay_height), 0.0, 1.0, () => {
    paint_lighthouse(pen, seconds)
    paint_pennant(pen, red, Point(0.0, 7.7), 1.3, wind, seconds)
  })

  // The harbormaster leans into the wind.
  pen.placed(Point(3.4, quay_height), 0.3 * wind, 1.0, () => paint_harbormaster(pen))
}

fn paint_cottage(pen: Pen) {
  pen.box("#9c5540", 1.6, 2.8, 0.5, 1.35)
  pen.box(whitewash, 0.0, 0.0, 2.6, 2.5)
  pen.box("rgb(60 50 40 / 0.14)", 0.0, 2.25, 2.6, 0.25)
  pen.shape(slate, [(0.0, 2.5), (0.0, 3.7), (1.9, 3.7), (2.85, 2.5)])
  pen.box("#24708a", 1.55, 0.0, 0.7, 1.7)
  pen.disc(lamplight, 2.1, 0.9, 0.05)
  pen.box(slate, 0.3, 0.95, 0.9, 0.9)
  for pane in 0..4 {
    pen.box(lamplight, 0.36 + 0.42 * F64(pane % 2), 1.01 + 0.42 * F64(pane / 2), 0.36, 0.36)
  }
}

fn paint_smoke(pen: Pen, chimney: Point, wind: F64, seconds: F64) {
  for puff in 0..24 {
    age = (F64(puff) / 24.0 + seconds * 0.22).floor_mod(1.0)
    x = chimney.x + age * (6.0 * wind + 0.35 * (age * 7.0 + F64(puff)).sin())
    y = chimney.y + age * (3.2 - 2.4 * wind.abs())
    pen.disc("rgb(255 255 255 / {0.42 * (1.0 - age)})", x, y, 0.14 + 0.45 * age)
  }
}

fn paint_lighthouse(pen: Pen, seconds: F64) {
  tower = [(-1.05, 0.0), (-0.6, 4.8), (0.6, 4.8), (1.05, 0.0)]
  pen.shape(whitewash, tower)
  pen.inside(tower, () => {
    for band in [1.4, 3.3] { pen.box(red, -1.1, band, 2.2, 0.95) }
    pen.shape("rgb(40 50 80 / 0.14)", [(-1.1, 0.0), (-1.1, 4.8), (-0.25, 4.8), (-0.45, 0.0)])
  })

  pen.line(slate, 0.5, [(0.0, 0.0), (0.0, 0.85)])
  pen.disc(slate, 0.0, 2.82, 0.14)
  pen.disc("rgb(255 226 140 / {0.22 + 0.16 * (seconds * 1.5).sin()})", 0.0, 5.35, 1.2)
  pen.box(slate, -0.48, 4.8, 0.96, 1.0)
  pen.box(lamplight, -0.38, 5.0, 0.76, 0.7)
  pen.line(slate, 0.16, [(-0.85, 4.85), (0.85, 4.85)])
  pen.line(slate, 0.06, [(0.0, 6.2), (0.0, 7.75)])
  pen.shape(red, [(-0.68, 5.75), (0.0, 6.35), (0.68, 5.75)])
}

fn paint_harbormaster(pen: Pen) {
  pen.line(slate, 0.15, [(-0.12, 0.0), (0.0, 0.8), (0.12, 0.0)])
  pen.shape("#f2b02e", [(-0.27, 0.45), (-0.16, 1.15), (0.16, 1.15), (0.27, 0.45)])
  pen.disc("#e9b48f", 0.0, 1.28, 0.16)
  pen.oval(whitewash, 0.07, 1.16, 0.12, 0.1)
  pen.line(slate, 0.12, [(-0.12, 1.42), (0.2, 1.4)])
}
