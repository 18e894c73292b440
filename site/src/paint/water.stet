// The water is painted over whatever is in it, and lets that show through.
import ../model/basin { Basin, column_count }
import ../model/harbor { Harbor }
import ../model/units { column_at, column_middle, meters, ramp }
import ./pen { Corner, Pen, scatter }

// A film of water that's thinner than this many millimeters is too thin to see.
const thinnest = 12

pub fn paint_water(pen: Pen, harbor: Harbor) {
  for stretch in surfaces(harbor.basin) {
    surface = rippled(stretch, harbor)
    body = surface + [(surface[surface.size - 1].0, 0.0), (surface[0].0, 0.0)]
    pen.shade(
      ["rgb(10 66 104 / 0.86)", "rgb(18 128 156 / 0.74)", "rgb(70 205 205 / 0.66)"],
      1.0,
      7.5,
      body,
    )
    pen.line("rgb(170 245 235 / 0.3)", 0.3, surface.map(((x, y)) => (x, y - 0.16)))
    pen.line("#effffb", 0.08, surface)
  }

  paint_foam(pen, harbor)
}

// Ripples are only for show, and are left off pools and shallows.
fn rippled(surface: [Corner], harbor: Harbor) -> List<Corner> {
  length = surface[surface.size - 1].0 - surface[0].0
  height = (0.015 + 0.035 * harbor.wind.abs()) * ramp(length, 10.0, 16.0)
  seconds = harbor.seconds()
  surface.map(((x, y)) => {
    wave =
      ((x - 3.0 * harbor.wind_run) * 3.7 - seconds * 1.3).sin() + (x * 2.1 + seconds * 1.7).sin()
    (x, y + height * wave * ramp(meters(harbor.basin.depths[column_at(x)]), 0.1, 1.0))
  })
}

// The water breaks white where it runs into slower water.
fn paint_foam(pen: Pen, harbor: Harbor) {
  for column in 0..column_count {
    x = column_middle(column)
    foam = ramp(harbor.currents.speed_at(x - 0.3) - harbor.currents.speed_at(x + 0.3), 0.3, 1.4)
    if foam == 0.0 or harbor.basin.depths[column] < 60 { continue }
    for bubble in 0..3 {
      age = (harbor.seconds() * 2.2 + scatter(column, bubble)).floor_mod(1.0)
      y = meters(harbor.basin.surface(column)) + foam * age * (F64(bubble) - 1.0) * 0.38
      pen.disc("rgb(255 255 255 / 0.85)", x + 0.15 * age, y, 0.17 * foam * (1.0 - age))
    }
  }
}

// The top of each unbroken stretch of water. Each reaches into its shores, which cover its ends.
fn surfaces(basin: Basin) -> List<List<Corner>> {
  var found = List<List<Corner>>(), start = 0
  for end in 0..=column_count {
    if end < column_count and basin.depths[end] >= thinnest { continue }
    if end > start {
      var line: List<Corner> = [shore(basin, start, start - 1)]
      for column in start..end {
        line.push((column_middle(column), meters(basin.surface(column))))
      }

      line.push(shore(basin, end - 1, end))
      found.push(line)
    }

    start = end + 1
  }

  found
}

// Water meets a higher shore on the level, and runs down to a lower one.
fn shore(basin: Basin, wet: Int, dry: Int) -> Corner {
  level = basin.surface(wet)
  (column_middle(dry), meters(min(level, basin.beds.get(dry) else level)))
}
