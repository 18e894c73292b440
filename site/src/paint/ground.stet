// The mud and the two stone quays, cut through as in a diagram.
import ../model/basin { Basin, column_count }
import ../model/layouts { quay_columns, quay_height, quay_width }
import ../model/units { Point, column_middle, harbor_width, meters }
import ./pen { Corner, Pen, scatter }

pub fn paint_mud(pen: Pen, basin: Basin) {
  top = mud_line(basin)
  outline = top + [(harbor_width - quay_width, 0.0), (quay_width, 0.0)]
  pen.shade(["#4a3429", "#77553a", "#a07c50"], 0.0, 7.0, outline)
  pen.inside(outline, () => {
    for share in [0.78, 0.55, 0.3] {
      layer = top.map(((x, y)) => (x, y * share + 0.1 * (x * share * 2.0).sin()))
      pen.line("rgb(50 30 20 / 0.13)", 0.7 - share * 0.6, layer)
    }

    paint_pebbles(pen)
    pen.line("rgb(190 155 100 / 0.5)", 0.9, top)
    pen.line("#d2b27c", 0.36, top)
  })
}

fn mud_line(basin: Basin) -> List<Corner> {
  (first, last) = (quay_columns, column_count - quay_columns - 1)
  var line: List<Corner> = [(quay_width, meters(basin.beds[first]))]
  for column in first..=last {
    line.push((column_middle(column), meters(basin.beds[column])))
  }

  line.push((harbor_width - quay_width, meters(basin.beds[last])))
  line
}

fn paint_pebbles(pen: Pen) {
  for pebble in 0..110 {
    size = 0.04 + 0.11 * scatter(pebble, 1) * scatter(pebble, 2)
    color = if pebble % 3 == 0 { "rgb(240 220 180 / 0.35)" } else { "rgb(40 25 18 / 0.3)" }
    pen.oval(color, harbor_width * scatter(pebble, 3), 6.5 * scatter(pebble, 4), size * 1.6, size)
  }
}

pub fn paint_quays(pen: Pen) {
  paint_quay(pen)
  pen.placed(Point(harbor_width, 0.0), 0.0, -1.0, () => paint_quay(pen))
}

fn paint_quay(pen: Pen) {
  deck: List<Corner> = [(0.0, quay_height + 0.16), (quay_width, quay_height)]
  outline = deck + [(quay_width, 0.0), (0.0, 0.0)]
  pen.shape("#5b5750", outline)
  pen.inside(outline, () => {
    for stone in 0..48 {
      (row, place) = (stone / 4, stone % 4)
      color = "hsl(36 13% {50.0 + 11.0 * scatter(stone, 5)}%)"
      pen.box(color, F64(place) * 1.3 - F64(row % 2) * 0.65 - 0.5, F64(row) * 0.68, 1.23, 0.61)
    }

    pen.shade(["rgb(30 30 32 / 0.6)", "rgb(30 30 32 / 0)"], 0.0, quay_height, outline)
    pen.line("#ddd0b6", 0.6, deck)
  })
}
