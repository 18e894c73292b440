// The far side of the harbor, in hazy colors so that the boats stand out against it.
import ../model/layouts { quay_height, still_level }
import ../model/units { harbor_width }
import ./pen { Pen, rectangle, scatter }

const house_colors = ["#f3dfc6", "#e6bfb0", "#c3d6d6", "#efd9a8", "#f5ebdc", "#cdc6d6"]

pub fn paint_town(pen: Pen) {
  paint_hill(pen, "#c3d0c8", x => 11.2 + 1.2 * (x * 0.13 + 0.2).sin() + 0.45 * (x * 0.37).sin())
  paint_hill(pen, "#a9c0ab", x => hillside(x))
  for tree in 0..34 {
    x = harbor_width * scatter(tree, 7)
    size = 0.25 + 0.2 * scatter(tree, 8)
    pen.oval("#94b19c", x, hillside(x) + 0.1 - 0.7 * scatter(tree, 9), size * 1.2, size)
  }

  paint_church(pen, 11.5, 10.2)
  for house in 0..7 {
    paint_house(pen, house + 40, 4.6 + 1.75 * F64(house), 9.3, 0.75)
  }

  for house in 0..22 {
    if house is 13 | 17 | 18 { continue }
    paint_house(pen, house, 4.0 + 1.8 * F64(house), quay_height - 0.2, 1.0 - 0.012 * F64(house))
  }

  pen.shade(
    ["rgb(236 230 218 / 0.5)", "rgb(236 230 218 / 0.35)", "rgb(236 230 218 / 0)"],
    8.0,
    13.0,
    rectangle(0.0, 8.0, harbor_width, 13.0),
  )
  paint_far_wall(pen)
}

fn hillside(x: F64) -> F64 { 10.0 + 1.25 * (x * 0.11 + 0.5).sin() + 0.2 * (x * 0.5).sin() }

fn paint_hill(pen: Pen, color: Str, height: fn(F64) -> F64) {
  ridge = List.filled_by(65, i => harbor_width * F64(i) / 64.0).map(x => (x, height(x)))
  pen.shape(color, ridge + [(harbor_width, 8.0), (0.0, 8.0)])
}

fn paint_church(pen: Pen, x: F64, ground: F64) {
  pen.box("#e8dfcf", x, ground, 0.7, 2.0)
  pen.shape("#9ea7b0", [
    (x - 0.08, ground + 2.0),
    (x + 0.35, ground + 3.2),
    (x + 0.78, ground + 2.0),
  ])
  pen.disc("#9ea7b0", x + 0.35, ground + 1.6, 0.15)
}

fn paint_house(pen: Pen, house: Int, x: F64, ground: F64, size: F64) {
  width = size * (1.45 + 0.3 * scatter(house, 1))
  eaves = ground + size * (1.15 + 0.6 * scatter(house, 2))
  ridge = eaves + 0.6 * size
  inset = if house % 3 == 0 { width / 2.0 } else { 0.25 }
  roof = if scatter(house, 3) < 0.55 { "#cd9d8a" } else { "#9ea7b0" }
  pen.box(roof, x + width * 0.7, eaves, 0.17, 0.8 * size)
  pen.box(house_colors[house % house_colors.size], x, ground, width, eaves - ground)
  pen.shape(roof, [
    (x - 0.08, eaves),
    (x + inset, ridge),
    (x + width - inset, ridge),
    (x + width + 0.08, eaves),
  ])
  for share in [0.2, 0.64] {
    pen.box("#9fadb5", x + width * share, eaves - 0.48 * size, 0.25 * size, 0.3 * size)
  }

  pen.box("#b3a196", x + width * 0.41, ground, 0.28 * size, 0.55 * size)
}

// The weed on the wall reaches the still water's level, and so shows how far the water has moved.
fn paint_far_wall(pen: Pen) {
  top = quay_height - 0.2
  pen.box("#c6bfb4", 0.0, still_level, harbor_width, top - still_level)
  pen.shade(
    ["#6f7868", "#949c82"],
    3.0,
    still_level,
    rectangle(0.0, 0.0, harbor_width, still_level + 0.05),
  )
  for row in 1..12 {
    y = top - 0.45 * F64(row)
    pen.box("rgb(70 65 60 / 0.09)", 0.0, y, harbor_width, 0.04)
    for stone in 0..9 {
      pen.box("rgb(70 65 60 / 0.06)", harbor_width * scatter(stone, row), y, 0.9, 0.45)
    }
  }

  pen.box("#ded7c9", 0.0, top - 0.16, harbor_width, 0.18)
}
