// Each boat is drawn with its bow to the east and its waterline at 0, and then put in place.
import ../model/boat { Boat }
import ../model/fleet { Vessel, outline, rail_width, sheer }
import ../model/units { Point }
import ./flags { paint_pennant }
import ./pen { Pen }

const wood = "#8a5a33"
const cream = "#fbf3df"
const glass = "#3d6478"
const wire = "rgb(45 50 60 / 0.6)"

data Livery { sides: Str, bottom: Str, rail: Str }

table livery(vessel: Vessel) -> Livery {
  :dinghy  => Livery { sides: "#e2553d", bottom: "#f3e6c8", rail: "#fbf3df" }
  :sloop   => Livery { sides: "#fffaf0", bottom: "#a8392f", rail: "#24527a" }
  :trawler => Livery { sides: "#f2b02e", bottom: "#8f2f2a", rail: "#263c4f" }
  :launch  => Livery { sides: "#23705a", bottom: "#c8553a", rail: "#e9c98b" }
}

pub fn paint_boat(pen: Pen, boat: Boat, wind: F64, seconds: F64) {
  pen.placed(boat.place(), boat.angle(), boat.vessel.facing, () => {
    match boat.vessel {
      :dinghy => paint_dinghy(pen)
      :sloop => paint_sloop(pen)
      :trawler => paint_trawler(pen)
      :launch => paint_launch(pen)
    }

    paint_pennant(pen, "#d9412f", masthead(boat.vessel), 0.85, wind * boat.vessel.facing, seconds)
    paint_hull(pen, boat.vessel)
    paint_name(pen, boat.vessel)
  })
}

table masthead(vessel: Vessel) -> Point {
  :dinghy  => Point(0.5, 2.6)
  :sloop   => Point(0.6, 7.0)
  :trawler => Point(1.6, 5.3)
  :launch  => Point(-2.25, 2.0)
}

fn paint_hull(pen: Pen, vessel: Vessel) {
  colors = livery(vessel)
  underside = outline(vessel)
  rail = sheer(vessel)
  hull = underside + rail
  pen.shape(colors.sides, hull)
  pen.inside(hull, () => {
    for plank in 1..=4 {
      pen.line("rgb(40 30 20 / 0.14)", 0.035, rail.map(((x, y)) => (x, y - 0.26 * F64(plank))))
    }

    pen.box(colors.bottom, -4.0, -2.0, 8.0, 2.08)
    pen.box(colors.rail, -4.0, 0.06, 8.0, 0.06)
    pen.shade(["rgb(20 10 20 / 0.35)", "rgb(20 10 20 / 0)"], -1.5, 0.2, hull)
  })

  pen.line(colors.rail, rail_width, rail)
}

fn paint_name(pen: Pen, vessel: Vessel) {
  (bow_x, bow_y) = outline(vessel).last() else return

  // Mirroring it again keeps the name readable on a boat that faces west.
  pen.placed(Point(bow_x * 0.45, bow_y * 0.42), 0.0, vessel.facing, () => {
    pen.write(livery(vessel).rail, vessel.title, Point(0.0, 0.0), 0.24 + 0.13 * bow_y)
  })
}

fn paint_dinghy(pen: Pen) {
  pen.line(wood, 0.08, [(0.5, 0.3), (0.5, 2.6)])
  pen.line("#c99a5b", 0.07, [(0.0, 0.3), (-1.1, 0.85)])
  pen.line("#c99a5b", 0.17, [(-1.05, 0.83), (-1.4, 1.0)])
}

fn paint_sloop(pen: Pen) {
  pen.line(wire, 0.03, [(-2.65, 0.7), (0.6, 6.6), (2.7, 0.9)])
  pen.shape("#b9553a", [(0.5, 1.65), (0.5, 5.2), (-1.0, 4.0), (-2.0, 1.65)])
  for seam in [2.3, 2.95, 3.6] {
    pen.line("rgb(80 25 15 / 0.3)", 0.03, [(0.5, seam), (-2.0 + (seam - 1.65) * 0.43, seam)])
  }

  pen.shape(cream, [(0.95, 5.5), (2.55, 1.25), (1.05, 1.6)])
  pen.line(wood, 0.12, [(0.6, 0.5), (0.6, 7.0)])
  pen.line(wood, 0.1, [(0.6, 1.6), (-2.1, 1.6)])
  pen.shape("#c99a5b", [(-1.2, 0.4), (-1.15, 1.08), (0.2, 1.05), (0.5, 0.4)])
  for x in [-0.8, -0.2] { pen.disc(glass, x, 0.83, 0.11) }
}

fn paint_trawler(pen: Pen) {
  pen.line(wire, 0.03, [(3.5, 1.65), (1.6, 4.9), (-1.0, 3.1)])
  pen.line(wood, 0.14, [(1.6, 1.0), (1.6, 5.3)])
  pen.line(wood, 0.1, [(1.6, 1.9), (0.1, 3.85)])
  pen.line(wire, 0.03, [(0.1, 3.85), (0.1, 2.7)])
  pen.disc("#e2553d", 0.1, 2.55, 0.2)
  pen.box("#263c4f", -2.35, 3.0, 0.42, 0.85)
  pen.box("#d9412f", -2.35, 3.45, 0.42, 0.2)
  pen.shape(cream, [(-2.7, 0.8), (-2.7, 3.0), (-0.6, 3.0), (-0.75, 0.8)])
  pen.line("#d9412f", 0.18, [(-2.85, 3.02), (-0.42, 3.05)])
  for x in [-2.45, -1.87, -1.29] { pen.box(glass, x, 2.1, 0.44, 0.55) }
  pen.disc("#e2553d", -1.7, 1.53, 0.3)
  pen.disc(cream, -1.7, 1.53, 0.16)
  pen.box("#4f86a0", 0.0, 0.9, 0.65, 0.6)
  pen.box("#c99a5b", 0.7, 0.9, 0.6, 0.75)
}

fn paint_launch(pen: Pen) {
  pen.line(wood, 0.06, [(-2.1, 0.6), (-2.25, 2.0)])
  pen.box("#d6a23e", -0.3, 1.6, 0.3, 0.7)
  pen.box("#263c4f", -0.3, 2.2, 0.3, 0.15)
  pen.shape("#a8683a", [(-1.1, 0.4), (-1.1, 1.6), (0.9, 1.6), (1.3, 0.4)])
  for x in [-0.9, -0.28, 0.34] { pen.box("#ffe6a6", x, 0.95, 0.47, 0.42) }
  pen.line(cream, 0.15, [(-1.45, 1.62), (1.05, 1.62)])
}
