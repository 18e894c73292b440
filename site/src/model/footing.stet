// Decides whether a hull floats or rests on the mud. Lengths are in millimeters.
import ./basin { Basin, column_count }
import ./units { column_mm }

// A point of a hull, measured from the middle of its waterline.
pub data Offset { x: Int, y: Int }

// `x` and `y` place the middle of the waterline, and `hull` is already tilted.
pub data Footing { x: Int, y: Int, hull: List<Offset>, is_aground: Bool }

pub spec fn is_right(footing: Footing, basin: Basin) -> Bool {
  level = between_columns(basin.beds, footing.x) + between_columns(basin.depths, footing.x)
  is_too_shallow = any point in footing.hull {
    level + point.y < between_columns(basin.beds, footing.x + point.x)
  }

  touches_mud = any point in footing.hull {
    footing.y + point.y == between_columns(basin.beds, footing.x + point.x)
  }

  is_never_buried = every point in footing.hull {
    footing.y + point.y >= between_columns(basin.beds, footing.x + point.x)
  }

  footing.is_aground == is_too_shallow
    and (if is_too_shallow { touches_mud } else { footing.y == level })
    and is_never_buried
    and footing.y >= level
}

pub fn settle(basin: Basin, x: Int, take hull: List<Offset>) -> Footing {
  claim result.x == x and result.hull == old hull
  claim is_right(result, basin)

  afloat = surface_at(basin, x)
  on_mud = height_on_mud(basin, x, hull)
  Footing { x, y: max(afloat, on_mud), hull, is_aground: on_mud > afloat }
}

// How high the waterline would be if the hull were lowered until it touched the mud.
pub fn height_on_mud(basin: Basin, x: Int, hull: [Offset]) -> Int {
  claim every point in hull { result + point.y >= between_columns(basin.beds, x + point.x) }
  claim any point in hull { result + point.y == between_columns(basin.beds, x + point.x) }

  var highest = bed_at(basin, x + hull[0].x) - hull[0].y
  for point in hull { highest = max(highest, bed_at(basin, x + point.x) - point.y) }
  highest
}

pub fn bed_at(basin: Basin, x: Int) -> Int { interpolate(basin.beds, x) }

pub fn surface_at(basin: Basin, x: Int) -> Int { bed_at(basin, x) + interpolate(basin.depths, x) }

// The mud and the water run straight from the middle of one column to the middle of the next, as
// they're drawn.
spec fn between_columns(heights: [Int], x: Int) -> Int {
  require heights.size == column_count

  if x <= 100 { return heights[0] }
  if x >= column_count * 200 - 100 { return heights[column_count - 1] }
  west = (x - 100) / 200
  heights[west] + (heights[west + 1] - heights[west]) * ((x - 100) % 200) / 200
}

fn interpolate(heights: [Int], x: Int) -> Int {
  require heights.size == column_count
  claim result == between_columns(heights, x)

  along = max(x - column_mm / 2, 0)
  west = along / column_mm
  if west >= column_count - 1 { return heights[column_count - 1] }
  heights[west] + (heights[west + 1] - heights[west]) * (along % column_mm) / column_mm
}
