// Decides whether a hull floats or rests on the mud. Lengths are in millimeters.
import ./basin { Basin, column_count }
import ./units { column_mm }

// A corner of a hull, measured from the middle of its waterline.
pub data Offset { x: Int, y: Int }

// `x` and `y` place the middle of the waterline, and `hull` is already tilted. It runs from the
// west end along the keel, so the edges that face down are those that run east.
pub data Footing { x: Int, y: Int, hull: List<Offset>, is_aground: Bool }

// It rests on the mud just when the water is too shallow for its hull, and otherwise floats at the
// water's level. No part of the hull is in the mud.
pub spec fn floats_or_rests_on_mud(footing: Footing, basin: Basin) -> Bool {
  level = between_columns(basin.beds, footing.x) + between_columns(basin.depths, footing.x)
  is_too_shallow = not is_clear(basin, footing.x, level, footing.hull)
  touches_mud = not is_clear(basin, footing.x, footing.y - 1, footing.hull)
  footing.is_aground == is_too_shallow
    and (if is_too_shallow { touches_mud } else { footing.y == level })
    and is_clear(basin, footing.x, footing.y, footing.hull)
    and footing.y >= level
}

// No corner of the hull is in the mud, and no corner of the mud is in the hull. Both are straight
// between their corners, so they can't overlap anywhere else.
spec fn is_clear(basin: Basin, x: Int, y: Int, hull: [Offset]) -> Bool {
  (every corner in hull { y + corner.y >= between_columns(basin.beds, x + corner.x) })
    and every i in 1..hull.size { is_edge_clear(basin, x, y, hull[i - 1], hull[i]) }
}

spec fn is_edge_clear(basin: Basin, x: Int, y: Int, west: Offset, east: Offset) -> Bool {
  every column in 0..column_count {
    passes_over(west, east, column * 200 + 100 - x, basin.beds[column] - y)
  }
}

// If this point is between the ends of the edge, it's on or below the edge's line.
spec fn passes_over(west: Offset, east: Offset, x: Int, y: Int) -> Bool {
  if west.x < x < east.x {
    (y - west.y) * (east.x - west.x) <= (x - west.x) * (east.y - west.y)
  }
}

pub fn footing_at(basin: Basin, x: Int, take hull: List<Offset>) -> Footing {
  claim result.x == x and result.hull == old hull
  claim floats_or_rests_on_mud(result, basin)

  afloat = surface_at(basin, x)
  on_mud = height_on_mud(basin, x, hull)
  Footing { x, y: max(afloat, on_mud), hull, is_aground: on_mud > afloat }
}

// How high the waterline would be if the hull were lowered until it touched the mud.
pub fn height_on_mud(basin: Basin, x: Int, hull: [Offset]) -> Int {
  claim every y: Int { is_clear(basin, x, y, hull) == (y >= result) }

  var highest = bed_at(basin, x + hull[0].x) - hull[0].y
  for point in hull { highest = max(highest, bed_at(basin, x + point.x) - point.y) }
  for end in 1..hull.size {
    invariant every point in hull {
      highest + point.y >= between_columns(basin.beds, x + point.x)
    }

    // It's no higher than it has to be.
    invariant every y: Int {
      if is_clear(basin, x, y, hull) { y >= highest }
    }

    // It's high enough for each edge so far.
    invariant every y: Int {
      every done in 1..end {
        if y >= highest { is_edge_clear(basin, x, y, hull[done - 1], hull[done]) }
      }
    }

    highest = lifted_clear(basin, x, highest, hull[end - 1], hull[end])
  }

  highest
}

// Raises the waterline from `lowest` until no ridge pokes through one edge of the hull.
fn lifted_clear(basin: Basin, x: Int, lowest: Int, west: Offset, east: Offset) -> Int {
  claim every y: Int {
    (y >= lowest and is_edge_clear(basin, x, y, west, east)) == (y >= result)
  }

  (run, rise) = (east.x - west.x, east.y - west.y)
  var highest = lowest
  for column in max((x + west.x) / column_mm, 0)..min((x + east.x) / column_mm + 1, column_count) {
    invariant every y: Int {
      if y >= lowest and is_edge_clear(basin, x, y, west, east) { y >= highest }
    }

    invariant every y: Int {
      every done in 0..min(column, column_count) {
        if y >= highest {
          passes_over(west, east, done * 200 + 100 - x, basin.beds[done] - y)
        }
      }
    }

    along = column * column_mm + column_mm / 2 - x - west.x
    if 0 < along < run {
      highest = max(highest, basin.beds[column] - west.y - (along * rise).floor_div(run))
    }
  }

  highest
}

pub fn bed_at(basin: Basin, x: Int) -> Int { interpolate(basin.beds, x) }

pub fn surface_at(basin: Basin, x: Int) -> Int { bed_at(basin, x) + interpolate(basin.depths, x) }

// The mud and the water run straight from the middle of one column to the middle of the next, as
// they're drawn.
spec fn between_columns(heights: [Int], x: Int) -> Int {
  require heights.size == column_count

  if x <= 100 { return heights[0] }
  if x >= column_count * 200 - 100 { return heights[column_count - 1] }
  west = (x - 100) / 200
  heights[west] + (heights[west + 1] - heights[west]) * ((x - 100) % 200) / 200
}

fn interpolate(heights: [Int], x: Int) -> Int {
  require heights.size == column_count
  claim result == between_columns(heights, x)

  along = max(x - column_mm / 2, 0)
  west = along / column_mm
  if west >= column_count - 1 { return heights[column_count - 1] }
  heights[west] + (heights[west + 1] - heights[west]) * (along % column_mm) / column_mm
}
