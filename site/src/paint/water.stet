// The water is painted over whatever is in it, and lets that show through.
import ../model/basin { Basin, column_count }
import ../model/harbor { Harbor }
import ../model/units { column_middle, meters }
import ./pen { Corner, Pen }

// A film of water that's thinner than this many millimeters is too thin to see.
const thinnest = 12

pub fn paint_water(pen: Pen, harbor: Harbor) {
  for surface in surfaces(harbor.basin) {
    body = surface + [(surface[surface.size - 1].0, 0.0), (surface[0].0, 0.0)]
    pen.shade(
      ["rgb(10 66 104 / 0.86)", "rgb(18 128 156 / 0.74)", "rgb(70 205 205 / 0.66)"],
      1.0,
      7.5,
      body,
    )
    pen.line("rgb(170 245 235 / 0.3)", 0.3, surface.map(((x, y)) => (x, y - 0.16)))
    pen.line("#effffb", 0.08, surface)
  }
}

// The top of each unbroken stretch of water. Each reaches into its shores, which cover its ends.
fn surfaces(basin: Basin) -> List<List<Corner>> {
  var found = List<List<Corner>>(), start = 0
  for end in 0..=column_count {
    if end < column_count and basin.depths[end] >= thinnest { continue }
    if end > start {
      var line: List<Corner> = [shore(basin, start, start - 1)]
      for column in start..end {
        line.push((column_middle(column), meters(basin.surface(column))))
      }

      line.push(shore(basin, end - 1, end))
      found.push(line)
    }

    start = end + 1
  }

  found
}

// Water meets a higher shore on the level, and runs down to a lower one.
fn shore(basin: Basin, wet: Int, dry: Int) -> Corner {
  level = basin.surface(wet)
  (column_middle(dry), meters(min(level, basin.beds.get(dry) else level)))
}
